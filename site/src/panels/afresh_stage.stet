// Decides what the dialog for a fresh layout shows.
import ../rules/clearing { Clearing, movable_standards }
import ../rules/fresh { Draw }
import ../rules/obstacles { Obstacle, obstacle_to }
import ../rules/preview { Preview }
import ../rules/trial { Trial }
import ./background { in_background }

// The dialog shows the first of these that applies.
pub type Stage =
  // Nothing in the form could help, so there's no form.
  | impossible(Obstacle)
  | bad_draw
  | standards_refused(Obstacle)
  | working
  | too_large
  | ready(Preview)

// What the trial and the tick box allow, whatever the draw.
pub type Prospect = impossible(Obstacle) | standards_refused(Obstacle) | possible(Clearing)

pub fn offers_box(trial: Trial) -> Bool { movable_standards(trial) > 0 }

pub fn prospect_of(trial: Trial, is_ticked: Bool) -> Prospect {
  usual = Clearing(trial)
  if obstacle_to(usual) is some(it) { return :impossible(it) }

  // Another tab may take the standards away while the box is ticked.
  if not is_ticked or not offers_box(trial) { return :possible(usual) }
  round_standards = Clearing(trial, staying: :established_and_standards)
  if obstacle_to(round_standards) is some(it) { return :standards_refused(it) }
  :possible(round_standards)
}

// `searched` is what the latest search came to, which may have been for an earlier trial or form.
pub fn stage_of(prospect: Prospect, draw: Draw?, searched: Stage) -> Stage {
  match (prospect, draw, searched) {
    (:impossible(it), _, _) => :impossible(it)
    (_, none, _) => :bad_draw
    (:standards_refused(it), _, _) => :standards_refused(it)
    (:possible(clearing), some(number), :ready(it)) if not it.is_of(clearing, number) => :working
    else => searched
  }
}

// If the page is about to freeze, she can finish typing the number first.
const typing_pause = 400ms

// A short search would give the same draw another layout, so none is tried.
pub fn search_for_layout(clearing: Clearing, draw: Draw) -> Stage {
  await in_background(
    clearing.trial.field,
    reach => if reach == :full { Stage.ready(Preview(clearing, draw)) } else { :too_large },
    pause: typing_pause,
  )
}
