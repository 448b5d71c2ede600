// Any two varieties, and the chain of blocks by which they're compared.
import ../chip { EntryChip }
import ../map/marks { Spotlight, Tie }
import ../rules/comparing { Link, shortest_chain }
import ../rules/plot { Entry, block_name }
import ../state/saved
import ../state/tools
import ./matrix { Matrix, Pair }

var chosen: Pair? = none

// It's the first variety and the last until two are chosen, or if one of those is removed.
live pair: Pair? = listed(@chosen) else first_and_last(saved.trial.entries())

live chain: List<Link>? = if @pair is some(it) {
  shortest_chain(saved.trial.field.plots, it.a, it.b)
} else {
  none
}

fn listed(wanted: Pair?) -> Pair? {
  found = try wanted
  if saved.survey.tallies.has(found.a) and saved.survey.tallies.has(found.b) { found } else { none }
}

fn first_and_last(entries: [Entry]) -> Pair? {
  if entries is [a, .., b] { Pair { a, b } } else { none }
}

pub view Compare() {
  match @pair {
    some(it) => <Comparison a={it.a} b={it.b}/>
    none => <p class="empty">"Add at least two varieties to compare them."</p>
  }
}

view Comparison(a: Entry, b: Entry) {
  <div class="pair">
    <Picker label="First variety" entry={a} on.pick={@chosen = Pair { a: value, b }}/>
    "and"
    <Picker label="Second variety" entry={b} on.pick={@chosen = Pair { a, b: value }}/>
  </div>
  <Matrix pair={Pair { a, b }} on.pick={@chosen = value}/>
  <p class="answer" role="status">{answer(@chain?.size)}</p>
  <ol class="links">
    for link in @chain else [] key link { <LinkItem link={link}/> }
  </ol>
}

fn answer(link_count: Int?) -> Text {
  match link_count {
    none => "These can't be compared. No chain of shared blocks links them."
    some(0) => "Pick two different varieties."
    some(1) => "These share a block, so they're compared directly."
    some(blocks) => "These are compared through a chain of {blocks} blocks."
  }
}

view Picker(label: Str, entry: Entry, on.pick: Entry) {
  <select aria-label={label} value={entry} on.change={on.pick(value)}>
    for variety in saved.trial.varieties {
      <option value={variety.entry}>
        if variety.is_standard { "{variety.name} ★" } else { {variety.name} }
      </option>
    }
  </select>
}

view LinkItem(link: Link) {
  (from, to) = (saved.trial.field.plots[link.from], saved.trial.field.plots[link.to])

  <li>
    <b>"Block {block_name(from.block else 0)}"</b>
    for entry in [from, to].filter_map(plot => plot.entry()) {
      <span><EntryChip entry={entry}/><span class="name">{saved.trial.name_of(entry)}</span></span>
    }
    if from.ground != to.ground {
      <small>"A weak link: one is on wet ground, and one on dry."</small>
    }
  </li>
}

pub view CompareMarks() {
  Pair { a, b } = @pair else return
  field = saved.trial.field
  links = @chain else []
  own_plots = field.indexes_where(plot => plot.entry() == a or plot.entry() == b)

  // Fading the field would get in the way of painting it, or of looking at a third variety.
  if tools.tool == :look and tools.entry is none {
    <Spotlight field={field} plots={own_plots + links.flat_map(link => [link.from, link.to])}/>
  }
  for link in links key link { <Tie field={field} from={link.from} to={link.to}/> }
}
