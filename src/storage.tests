import ./samples

test "a file that has any byte changed, or is cut short, is refused" (position: u16, flip: u8) {
  var contents = encode(Sitting.new(samples.paper_for("ann")))
  expect decode(contents) == Sitting.new(samples.paper_for("ann"))

  index = Int(position) % contents.size
  if flip == 0 { contents.truncate(index) } else { contents[index] ^= flip }
  expect decode(contents) is none
}
