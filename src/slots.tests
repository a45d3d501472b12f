test "a label shows the rack, the level and the position" {
  expect Slot { rack: 3, level: 2, position: 17 }.label() == "R03-L2-P17"
  expect parse_label("R99-L9-P01") == Slot { rack: 99, level: 9, position: 1 }
}

test "a misread label is refused" {
  label = each(
    "",
    "R00-L1-P01",
    "R01-L0-P01",
    "R01-L1-P00",
    "R1-L1-P1",
    "r01-l1-p01",
    "R+1-L1-P01",
    "R01-L1-P011",
  )
  expect parse_label(label) is none
}
