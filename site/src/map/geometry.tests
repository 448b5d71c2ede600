test "an outline leaves out the side that two plots share" {
  expect outline(Field(2, 2), [0, 1]) == "M26 26h40M26 66h40M26 26v40M66 26h40M66 66h40M106 26v40"
}
