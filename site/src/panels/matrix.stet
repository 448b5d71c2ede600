// A square for each pair of varieties, colored by how the two are compared.
import ../rules/comparing { Relation, relation }
import ../rules/plot { Entry }
import ../rules/survey { Survey }
import ../state/saved

pub data Pair { a: Entry, b: Entry }

pub view Matrix(pair: Pair, on.pick: Pair) {
  // Each group's varieties are kept together, so that a group shows as one green square.
  live entries = saved.survey.groups.split(saved.trial.entries()).flat_map(group => group)

  fn pick(pointer: PointerEvent) {
    a = entry_at(@entries, pointer.y / pointer.height) else return
    b = entry_at(@entries, pointer.x / pointer.width) else return
    on.pick(Pair { a, b })
  }

  <figure>
    <svg
      id="matrix"
      viewBox="0 0 {@entries.size} {@entries.size}"
      role="img"
      aria-label="A square for each pair of varieties"
      on.pointerup={pick(event)}
    >
      for kind in Relation.all {
        <path class="pairs-{kind.name}" d={squares(saved.survey, @entries, kind)}/>
      }
      (row, column) = (@entries.find(pair.a) else 0, @entries.find(pair.b) else 0)
      <path class="crosshair" d="M0 {row}h{@entries.size}v.9H0zM{column} 0v{@entries.size}h.9V0z"/>
    </svg>
    <figcaption>
      <span class="key pairs-direct">"Share a block"</span>
      <span class="key pairs-chained">"Linked by a chain"</span>
      <span class="key pairs-apart">"Not linked"</span>
      <span>"Each square is a pair. Pick one to trace it on the map."</span>
    </figcaption>
  </figure>
}

fn entry_at(entries: [Entry], part: F64) -> Entry? {
  entries.get(try (part * F64(entries.size)).floor().to_int())
}

fn squares(survey: Survey, entries: [Entry], kind: Relation) -> Text {
  var path = ""
  for row, a in entries {
    for column, b in entries {
      if a != b and relation(survey, a, b) == kind { path.add("M{column} {row}h.9v.9h-.9z") }
    }
  }

  path
}
