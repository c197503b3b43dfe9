import ./samples { Edit, edited, plain }

test "a run of changes to one length gives what the last alone does, and can go back" (
  edits: List<Edit>,
  part: u8,
  lengths: List<i8>,
) {
  original = edited(edits)
  index = part % original.parts.size
  var template = copy original, run = LengthRun(plain())
  for frames in lengths.map(it => Int(it)) + [Int(original.parts[index].frames)] {
    run.resize(edit template, index, frames)
    var at_once = copy original
    at_once.resize_part(index, frames)
    expect template == at_once
  }

  expect template == original
}
