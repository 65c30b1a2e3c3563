test "outcomes are numbered in the order in which they first came" (values: [u8]) {
  var numbering = Numbering<u8>.new(), seen = List<u8>()
  for value in values + values {
    seen.push_unique(value)
    expect seen.find(value) == numbering.number_of(value)
  }

  expect numbering.outcomes == seen
}

test "many outcomes are kept in few runs, in whatever order they come" {
  stride = each(1, 389, 999)
  var numbering = Numbering<Int>.new()
  for at in 0..1000 { expect numbering.number_of(at * stride % 1000) == at }
  for at in 0..1000 { expect numbering.find(at * stride % 1000) == at }
  expect numbering.runs.map(run => run.size) == [512, 256, 128, 64, 32, 8]
}
