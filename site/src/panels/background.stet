// Runs a long search in a worker, so that the page stays alive meanwhile.
import worker
import ../rules/field { Field }
import ../rules/reach { Reach, reach_without_worker }

// The worker can't be loaded offline. Then the page searches by itself, as far as suits this field,
// and is frozen until that's done. It waits for `pause` before it starts a full search.
pub fn in_background<R: Owned + Copy>(
  field: Field,
  search: pure fn(Reach) -> R uses nothing,
  pause: Duration? = none,
) -> R {
  if await worker.run(() => search(:full)) is some(found) { return found }
  reach = reach_without_worker(field)
  if reach == :full and pause is some(time) { await sleep(time) }
  search(reach)
}
