// The rules that `reconcile` claims to keep.
part of cases

pub spec fn Case.stands_for(self, finding: Finding, current: Size) -> Bool {
  @is_standing() and @spell == finding.spell and @threshold_set == current
}

// Every spell has a standing case, and every standing case has a spell. No spell has two.
pub spec fn go_together(cases: [Case], found: [Finding], current: Size) -> Bool {
  (every finding in found {
    any case in cases { case.stands_for(finding, current) }
  })
    and every j, case in cases {
      if case.is_standing() {
        (any finding in found { case.stands_for(finding, current) })
          and if spells.are_apart(found) {
            every i in 0..j { not cases[i].is_standing() or cases[i].spell != case.spell }
          }
      }
    }
}

// A continuing spell never opens a second case. If a new case's spell continues an old case, then a
// correction has split the spell, and the old case stands for another part. That part is an earlier
// one, except that a spell which has some of the case's dates goes before one that has none.
pub spec fn opens_no_second_case(
  before: [Case],
  cases: [Case],
  found: [Finding],
  current: Size,
) -> Bool {
  before.size <= cases.size and every finding in found {
    is_new = cases[before.size..].any(case => case.spell == finding.spell)
    every position, was in before {
      if is_new and continues(finding, was.spell) {
        any other in found {
          other != finding
            and continues(other, was.spell)
            and cases[position].stands_for(other, current)
            and goes_before(other.spell, finding.spell, was.spell)
        }
      }
    }
  }
}

spec fn goes_before(a: Spell, b: Spell, recorded: Spell) -> Bool {
  if overlap(a, recorded) == overlap(b, recorded) { a.last < b.first } else { overlap(a, recorded) }
}

// Says whether each spell continues a case that no later one does. That's so when a join is undone:
// the last part continues the joined case, and each of the others the one that was merged into it.
pub spec fn have_a_case_each(cases: [Case], found: [Finding]) -> Bool {
  every i, finding in found {
    any case in cases {
      continues(finding, case.spell)
        and every later in i + 1..found.size { not continues(found[later], case.spell) }
    }
  }
}

// Every change that an officer has to be told of is listed, and nothing else is.
pub spec fn are_just_the_news(
  changes: [Change],
  before: [Case],
  cases: [Case],
  threshold_sets: [List<Threshold>],
) -> Bool {
  (every position, case in cases {
    if is_news(before.get(position), case, threshold_sets) {
      changes.any(change => change.case == case)
    }
  })
    and every change in changes {
      any position, case in cases {
        change.case == case
          and is_news(before.get(position), case, threshold_sets)
          and is_event(change.event, before.get(position), case, cases)
      }
    }
}

// The cases that end now share one order, and those that had ended are reopened or left alone.
pub spec fn end_together(before: [Case], cases: [Case], order: Size) -> Bool {
  before.size <= cases.size and every position, was in before {
    case = cases[position]
    case.is_standing() or if was.is_standing() { case.ending_order() == order } else { case == was }
  }
}

// No case is lost or renumbered, and the new ones take the next numbers.
pub spec fn is_numbered_on(before: [Case], old_count: Int, cases: [Case], count: Int) -> Bool {
  cases.size >= before.size
    and count == old_count + cases.size - before.size
    and every position, case in cases {
      case.number
        == if position < before.size {
          before[position].number
        } else {
          old_count + 1 + position - before.size
        }
    }
}

// Says whether the standing cases are just the spells, in order and judged by today's thresholds.
pub spec fn are_up_to_date(cases: [Case], found: [Finding], current: Size) -> Bool {
  standing = cases.filter(case => case.is_standing())
  standing.size == found.size and every i, case in standing { case.stands_for(found[i], current) }
}

pub spec fn have_own_numbers(cases: [Case], count: Int) -> Bool {
  every j, case in cases {
    case.number <= count and every i in 0..j { cases[i].number != case.number }
  }
}

// Says whether an officer has to be told about a case, given what it `was` if it isn't new.
pub spec fn is_news(was: Case?, case: Case, threshold_sets: [List<Threshold>]) -> Bool {
  earlier = was else return true
  if earlier.is_standing() != case.is_standing() { return true }
  case.is_standing() and any now in (threshold_sets.get(case.threshold_set) else []) {
    now.is_met_by(case.spell)
      and every then in (threshold_sets.get(earlier.threshold_set) else []) {
        then.name != now.name or not then.is_met_by(earlier.spell)
      }
  }
}

// Says whether an event is the word for that news.
pub spec fn is_event(event: Event, was: Case?, case: Case, cases: [Case]) -> Bool {
  tells_status(event, was, case) and match event {
    :withdrawn => every other in cases {
      not (other.is_standing() and overlap(other.spell, case.spell))
    }
    :merged(number) => any other in cases {
      other.number == number and other.is_standing() and overlap(other.spell, case.spell)
    }
    else => true
  }
}

spec fn tells_status(event: Event, was: Case?, case: Case) -> Bool {
  earlier = was else return event is :new and case.is_standing()
  match event {
    :new => false
    :reopened => case.is_standing() and not earlier.is_standing()
    :escalated => case.is_standing() and earlier.is_standing()
    :withdrawn => has_just_ended(earlier, case) and case.ending?.merged_into is none
    :merged(number) => has_just_ended(earlier, case) and case.ending?.merged_into == number
  }
}

spec fn has_just_ended(was: Case, case: Case) -> Bool {
  was.is_standing() and not case.is_standing() and case == Case { ..was, ending: case.ending }
}

// A spell continues a case exactly when no present mark separates it from one of the case's dates.
pub proof fn only_presence_separates(marks: Marks, finding: Finding, recorded: Spell) {
  require spells.is_spell(marks, finding), recorded.first <= recorded.last

  spec first = finding.spell.first
  claim continues(finding, recorded)
    == any session in recorded.first..=recorded.last { is_unbroken(marks, session, first) }

  nearest = max(finding.since, recorded.first)
  prove if continues(finding, recorded) { is_unbroken(marks, nearest, first) }
}

spec fn is_unbroken(marks: Marks, a: Int, b: Int) -> Bool {
  spells.is_never_present(marks, min(a, b), max(a, b) + 1)
}
