test "names are numbered in the order that they're first seen, across calls" {
  var numbering = Numbering<Text>()
  expect numbering.number_each(["Bo", "Ann", "Bo"]) == [0, 1, 0]
  expect numbering.number("Cy") == 2 and numbering.number("Ann") == 1
  expect numbering.size() == 3 and numbering.map(name => name.size) == [2, 3, 2]
}
