test "a layout's every loss is warned of, and it's called worse only if it links no more pairs" {
  (pairs, problems) = (each(-1, 0, 1), each(-1, 0, 1))
  now = Figures { linked_pairs: 5, problems: 3 }
  said = layout_warnings(now, Figures { linked_pairs: 5 + pairs, problems: 3 + problems }).join(" ")
  expect said.contains("fewer pairs") == (pairs < 0)
  expect said.contains("more problems") == (problems > 0)
  expect said.contains("more pairs") == (pairs > 0 and problems > 0)
  expect said.contains("worse") == (pairs <= 0 and not said.is_empty())
}
