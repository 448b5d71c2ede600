import ../rules/samples { stocked, with_standards }

fn row_with_standard(row: Str) -> Trial { with_standards(stocked([row], [2, 1]), [1]) }

test "a preview is shown only for the trial, the box and the draw that it was made from" {
  trial = row_with_standard("A1 A B")
  made = Stage.ready(Preview(Clearing(trial), 7))
  expect stage_of(prospect_of(trial, is_ticked: false), 7, made) == made
  expect stage_of(prospect_of(trial, is_ticked: false), 8, made) == :working
  expect stage_of(prospect_of(trial, is_ticked: true), 7, made) == :working
  expect stage_of(prospect_of(row_with_standard("A A1 B"), is_ticked: false), 7, made) == :working
}

test "an impossible layout is said ahead of a bad draw, and that ahead of refused standards" {
  (no_blocks, mixed) = (row_with_standard("1 2"), row_with_standard("A B1 ~B1"))
  searched = each(Stage.working, :too_large)
  expect stage_of(prospect_of(no_blocks, is_ticked: true), none, searched)
    == :impossible(:no_blocks)
  expect stage_of(prospect_of(mixed, is_ticked: true), none, searched) == :bad_draw
  expect stage_of(prospect_of(mixed, is_ticked: true), 7, searched)
    == :standards_refused(:mixed_by_standards(1))
  expect stage_of(prospect_of(mixed, is_ticked: false), 7, searched) == searched
}
