// The trial that's saved in this browser. Every change goes through here, so each can be undone.
import storage
import extra/undo { History }
import ../rules/example { example_trial }
import ../rules/field { Field }
import ../rules/survey { Survey }
import ../rules/trial { Trial }

var history = History<Trial>.new(max_steps: 200)

// Undo would erase what another tab has done, so its change ends the history here.
live store =
  storage.slot("trial", example_trial(), area: :unsent, on.outside_change: @history.clear())

pub live trial = @store.value
pub live survey = Survey(@trial)
pub live standards = @trial.standards()
pub live is_unreadable = @store.is_unreadable
pub live can_undo = @history.can_undo()
pub live can_redo = @history.can_redo()

pub fn change<E>(make_change: fn(edit Trial) fails E) fails E {
  @store.read_again()
  var changed = copy @trial
  @history.change(edit changed, make_change)
  if changed != @trial { @store.set(changed) }
}

pub fn replace_trial(other: Trial) { change(latest => latest = copy other) }

// The new field was worked out from `seen`, so it's dropped if the trial has changed since.
pub fn replace_field(seen: Trial, field: Field) {
  // allow(slow-guard): Saving goes over the whole trial anyway.
  change(latest => if latest == seen { latest.field = field })
}

pub fn step_back() {
  @store.read_again()
  var earlier = copy @trial
  if @history.undo(edit earlier) { @store.set(earlier) }
}

pub fn step_forward() {
  @store.read_again()
  var later = copy @trial
  if @history.redo(edit later) { @store.set(later) }
}
