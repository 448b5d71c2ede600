import ./sketch { sketch }

fn groups_of(row: Str) -> List<List<Entry>> { find_groups(sketch([row]).plots).split([1, 2, 3, 4]) }

test "blocks that share no variety can't be compared" {
  expect groups_of("A1 A2 B3 B4") == [[1, 2], [3, 4]]
}

test "a chain links varieties that never meet, even if its middle comes last" {
  expect groups_of("A1 A2 B3 B4 C2 C3") == [[1, 2, 3, 4]]
}

test "plots that are in no block link nothing, and nor do empty ones" {
  expect groups_of("1 2 A3 A B B4") == [[1], [2], [3], [4]]
}

test "the largest group comes first, and its pairs are counted" {
  expect groups_of("A1 B2 B3 B4") == [[2, 3, 4], [1]]
  expect find_groups(sketch(["A1 A5 B2 B3 B4"]).plots).comparable_pairs([1, 2, 3, 4, 5, 6]) == 4
}
