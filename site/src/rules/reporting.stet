// What it means for a list of findings to be right about a field. Nothing here runs. It covers the
// kinds of problem that SPEC.md names: cut-off groups, crowding and constant neighbors. It also
// covers missing standards.
import ./chains { are_linked }
import ./fairness { is_always_beside, is_crowded, is_in_a_block, missing_count }
import ./field { Field }
import ./findings { Finding, Problem }
import ./plot { Entry }
import ./survey { Hazard }

pub spec fn are_real(findings: [Finding], field: Field) -> Bool {
  every finding in findings { is_real(finding.problem, field) }
}

spec fn is_real(problem: Problem, field: Field) -> Bool {
  match problem {
    :cut_off(group) => is_cut_off(field, group)
    :missing_standard(entry) => missing_count(field, entry) > 0
    :crowded(entry, hazard) => is_crowded(field, entry, hazard)
    :same_neighbor(entry, neighbor) => is_always_beside(field, entry, neighbor)
    :unplanted(_) | :unblocked | :mixed_block(_) | :overplanted(_) => true
  }
}

// Chains link the group's varieties to each other and to no more, though more are in blocks.
pub spec fn is_cut_off(field: Field, group: [Entry]) -> Bool {
  opaque
  group.size > 0
    and (every entry: Entry { group.has(entry) == are_linked(field.plots, entry, group[0]) })
    and any entry: Entry { is_in_a_block(field, entry) and not group.has(entry) }
}

pub spec fn reports(findings: [Finding], problem: Problem) -> Bool {
  any finding in findings { finding.problem == problem }
}

pub spec fn reports_as_cut_off(findings: [Finding], entry: Entry) -> Bool {
  any finding in findings { finding.problem is :cut_off(group) and group.has(entry) }
}

// The varieties in blocks that aren't reported can all be compared.
pub spec fn misses_no_group(findings: [Finding], field: Field) -> Bool {
  every a: Entry {
    every b: Entry {
      if is_in_a_block(field, a) and is_in_a_block(field, b) and not are_linked(field.plots, a, b) {
        reports_as_cut_off(findings, a) or reports_as_cut_off(findings, b)
      }
    }
  }
}

pub spec fn misses_no_standard(findings: [Finding], field: Field, standards: [Entry]) -> Bool {
  every entry in standards {
    if missing_count(field, entry) > 0 { reports(findings, :missing_standard(entry)) }
  }
}

pub spec fn misses_no_crowding(findings: [Finding], field: Field, hazard: Hazard) -> Bool {
  every entry: Entry {
    if is_crowded(field, entry, hazard) { reports(findings, :crowded(entry, hazard)) }
  }
}

pub spec fn misses_no_neighbors(findings: [Finding], field: Field) -> Bool {
  every a: Entry {
    every b: Entry {
      if is_always_beside(field, a, b) {
        reports(findings, :same_neighbor(a, b))
          or (is_always_beside(field, b, a) and reports(findings, :same_neighbor(b, a)))
      }
    }
  }
}

// Of two varieties that are each always beside the other, the one with the lower entry reports it.
pub spec fn reports_neighbors_of(findings: [Finding], field: Field, entry: Entry) -> Bool {
  every other: Entry {
    if is_always_beside(field, entry, other) {
      reports(findings, :same_neighbor(entry, other))
        or (other < entry and is_always_beside(field, other, entry))
    }
  }
}
