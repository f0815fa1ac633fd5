test "each kind of grid" {
  expect Grid.read("ground") == :ground
  expect Grid.read("0.99925") == :fixed(0.99925)
  expect Grid.read("0.99") == :fixed(0.99)
  expect Grid.read("1.01000000") == :fixed(1.01)
  expect Grid.read("1") == :fixed(1)
}

test "anything else is no grid" {
  expect Grid.read(
    each("", "Ground", "0.98999999", "1.01000001", "0.999250001", "-1", "0,999", "nan")
  ) is none
}

test "a grid is read back as it's shown" (grid: Grid) { expect Grid.read("{grid}") == grid }
