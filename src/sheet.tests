import ./samples

// The sample's items are bin-1, hex-1 and disk-1, and then the spares bin-2, bin-3, hex-2 and
// disk-2.
fn sample_sheet() -> Sheet { Sheet.new(samples.paper_for("bo")) }

fn ids_in(sheet: Sheet, section: Size) -> List<Text> {
  sheet.section(section).map(index => copy sheet.items[index].question.id)
}

test "a question that was seen is replaced in its place, and one that wasn't is left" {
  var sheet = sample_sheet()
  sheet.mark_seen(0)
  expect sheet.retire_exposed(0)
  expect ids_in(sheet, 0) == ["bin-2", "hex-1"] and ids_in(sheet, 1) == ["disk-1"]
}

test "a finished answer is locked, and so is a draft, with a spare set aside" {
  var sheet = sample_sheet()
  sheet.mark_seen(0)
  sheet.write(0, "1101")
  sheet.put_down(0)
  sheet.mark_seen(1)
  sheet.write(1, "4")
  expect sheet.retire_exposed(0)
  expect sheet.items[0].status is :locked and sheet.items[0].answer == "1101"
  expect sheet.items[1].status == :offered(5) and sheet.items[1].answer == "4"
  expect sheet.items[5].answer == "" and ids_in(sheet, 0) == ["bin-1", "hex-1"]
}

test "moving on from a blank question doesn't answer it" {
  var sheet = sample_sheet()
  sheet.mark_seen(0)
  sheet.write(0, " \n")
  sheet.put_down(0)
  expect sheet.items[0].status is :open
}

test "each spare is used once, and then the question is locked" {
  var sheet = sample_sheet()
  for (expected, had_spare) in [("bin-2", true), ("bin-3", true), ("bin-3", false)] {
    sheet.mark_seen(sheet.section(0)[0])
    expect sheet.retire_exposed(0) == had_spare and ids_in(sheet, 0)[0] == expected
  }

  expect sheet.items[4].status is :locked
}

test "a spare with other points or another topic isn't used" {
  var paper = samples.paper_for("bo")
  paper.spares = [
    Question { id: "a", topic: "binary", points: 3, text: "a" },
    Question { id: "b", topic: "hex", points: 2, text: "b" },
  ]

  var sheet = Sheet.new(paper)
  sheet.mark_seen(0)
  expect not sheet.retire_exposed(0)
}

test "the questions of a closed section are left alone" {
  var sheet = sample_sheet()
  sheet.mark_seen(0)
  before = sheet
  expect sheet.retire_exposed(1) and sheet == before
}
