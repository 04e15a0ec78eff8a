import ./report
import ./samples { after_sleeping, first_reading }

// A build that made no offers saved this. It had replaced bin-1, with its draft of "11", and Bo had
// then typed "101" for bin-2.
const before_offers: [u8] = embed "../test/before-offers.sitting"

// A build that had no `keep` issued the sample exam to Bo.
const before_keeping: [u8] = embed "../test/before-keeping.sitting"

test "a sitting that was issued before there was a choice doesn't allow keeping" {
  expect decode(before_keeping) == Sitting.new(samples.paper_for("bo"))
  expect decode(before_keeping)?.policy.keep == :not_allowed
}

test "a file that has any byte changed, or is cut short, is refused" (position: u16, flip: u8) {
  var contents = encode(Sitting.new(samples.paper_for("ann")))
  expect decode(contents) == Sitting.new(samples.paper_for("ann"))

  index = Int(position) % contents.size
  if flip == 0 { contents.truncate(index) } else { contents[index] ^= flip }
  expect decode(contents) is none
}

test "a draft that an older sitting replaced stays replaced, and its open draft gets an offer" {
  var sitting = decode(before_offers) else panic("an older sitting can be read")
  sitting.catch_up(after_sleeping(first_reading(), 40s), false)
  expect sitting.sheet.items[0].status == :replaced(3) and sitting.sheet.items[0].answer == "11"
  expect sitting.sheet.items[3].status == :offered(4) and sitting.sheet.items[3].answer == "101"
  expect report.text(sitting).contains("Question 1.1 (bin-1) was replaced by bin-2.\n")
}
