test "a rectangle is four whole numbers, and may be one cell" {
  expect Rectangle.read("1,2,30,4")
    == Rectangle { northwest: Cell { x: 1, y: 2 }, southeast: Cell { x: 30, y: 4 } }
  expect Rectangle.read("5,6,5,6") is some(one) and "{one}" == "5,6,5,6"
}

test "a rectangle is refused if it isn't four whole numbers, or its corners are swapped" {
  text = each("", "1,2,3", "1,2,3,4,5", "1,2,3,4,", "1,,3,4", "1,2,3.0,4", "3,2,2,4", "1,4,3,3")
  expect Rectangle.read(text) is none
}
