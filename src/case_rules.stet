// The rules that `reconcile` claims to keep.
part of cases

pub spec fn Case.stands_for(self, finding: Finding, current: Size) -> Bool {
  @is_standing() and @spell == finding.spell and @threshold_set == current
}

// Every spell has a standing case, and every standing case has a spell. No spell has two.
pub spec fn go_together(cases: [Case], found: [Finding], current: Size) -> Bool {
  (every finding in found {
    any case in cases { case.stands_for(finding, current) }
  })
    and every j, case in cases {
      if case.is_standing() {
        (any finding in found { case.stands_for(finding, current) })
          and if spells.are_apart(found) {
            every i in 0..j { not cases[i].is_standing() or cases[i].spell != case.spell }
          }
      }
    }
}

// A continuing spell never opens a second case. If a new case's spell continues an old case, then a
// correction has split the spell, and the old case has gone to another part.
pub spec fn opens_no_second_case(
  before: [Case],
  cases: [Case],
  found: [Finding],
  current: Size,
) -> Bool {
  before.size <= cases.size and every finding in found {
    is_new = cases[before.size..].any(case => case.spell == finding.spell)
    every position, was in before {
      if is_new and was.is_continued_by(finding) {
        any other in found {
          goes_before(other, finding, was, was.is_joined(before))
            and (cases[position].stands_for(other, current)
              or (was.is_joined(before) and is_merged_for(other, cases[position], cases, current)))
        }
      }
    }
  }
}

// The earlier part has the better right to a case, except that one with some of its own dates goes
// before one with none. For a joined case, one that continues those goes before one that doesn't.
spec fn goes_before(a: Finding, b: Finding, case: Case, is_joined: Bool) -> Bool {
  own = case.own_dates()
  a != b
    and case.is_continued_by(a)
    and if overlap(a.spell, own) != overlap(b.spell, own) {
      overlap(a.spell, own)
    } else if is_joined and continues(a, own) != continues(b, own) {
      continues(a, own)
    } else {
      a.spell.last < b.spell.first
    }
}

spec fn is_merged_for(finding: Finding, case: Case, cases: [Case], current: Size) -> Bool {
  any other in cases {
    other.stands_for(finding, current) and case.merged_into() == other.number
  }
}

// Says whether a spell is the earliest that has some of a case's own dates, or failing that the
// earliest that continues them.
pub spec fn is_own_spell(index: Int, case: Case, found: [Finding]) -> Bool {
  own = case.own_dates()
  0 <= index < found.size
    and if overlap(found[index].spell, own) {
      every earlier in 0..index { not overlap(found[earlier].spell, own) }
    } else {
      continues(found[index], own)
        and (every other in found { not overlap(other.spell, own) })
        and every earlier in 0..index { not continues(found[earlier], own) }
    }
}

// Each joined case stands for its own spell, or is merged into the case that does. That one's own
// dates began no earlier.
pub spec fn go_with_own_spells(
  before: [Case],
  cases: [Case],
  found: [Finding],
  current: Size,
) -> Bool {
  before.size <= cases.size and every position, was in before {
    every index, finding in found {
      if was.is_joined(before) and is_own_spell(index, was, found) {
        any home, latest in before {
          cases[home].stands_for(finding, current)
            and (home == position or cases[position].merged_into() == latest.number)
            and was.own_dates().first <= latest.own_dates().first
        }
      }
    }
  }
}

// Says whether each spell is a joined case's own, or continues another case that no later spell
// does.
pub spec fn have_a_case_each(cases: [Case], found: [Finding]) -> Bool {
  every i, finding in found {
    any case in cases {
      if case.is_joined(cases) {
        is_own_spell(i, case, found)
      } else {
        case.is_continued_by(finding)
          and every later in i + 1..found.size { not case.is_continued_by(found[later]) }
      }
    }
  }
}

// Every change that an officer has to be told of is listed, and nothing else is.
pub spec fn are_just_the_news(
  changes: [Change],
  before: [Case],
  cases: [Case],
  threshold_sets: [List<Threshold>],
) -> Bool {
  (every position, case in cases {
    if is_news(before.get(position), case, threshold_sets) {
      changes.any(change => change.case == case)
    }
  })
    and every change in changes {
      any position, case in cases {
        change.case == case
          and is_news(before.get(position), case, threshold_sets)
          and is_event(change.event, before.get(position), case, before, cases)
      }
    }
}

// The cases that end now share one order, and those that had ended are reopened or left alone,
// except that a joined one may now be merged into another case.
pub spec fn end_together(before: [Case], cases: [Case], order: Size) -> Bool {
  before.size <= cases.size and every position, was in before {
    case = cases[position]
    case.is_standing()
      or if was.is_standing() {
        case.ending_order() == order
      } else {
        case == was or (was.is_joined(before) and is_merged_anew(was, case))
      }
  }
}

spec fn is_merged_anew(was: Case, case: Case) -> Bool {
  case.merged_into() is not none
    and case.ending_order() == was.ending_order()
    and case == Case { ..was, ending: case.ending }
}

// Each case remembers just the thresholds and first days that it had, and those that it has now.
pub spec fn keep_their_pasts(
  before: [Case],
  cases: [Case],
  threshold_sets: [List<Threshold>],
) -> Bool {
  before.size <= cases.size
    and every position, was in before { keeps_its_past(was, cases[position], threshold_sets) }
}

pub spec fn keeps_its_past(was: Case, case: Case, threshold_sets: [List<Threshold>]) -> Bool {
  case.earliest_first() == min(was.earliest_first(), case.spell.first)
    and (if (case.spell, case.threshold_set) == (was.spell, was.threshold_set) {
      case.past == was.past
    })
    and every name: Text {
      case.has_met(name, threshold_sets)
        == (was.has_met(name, threshold_sets) or case.meets(name, threshold_sets))
    }
}

pub spec fn Case.has_met(self, name: Str, threshold_sets: [List<Threshold>]) -> Bool {
  @has_dropped(name) or @meets(name, threshold_sets)
}

pub spec fn Case.meets(self, name: Str, threshold_sets: [List<Threshold>]) -> Bool {
  any threshold in (threshold_sets.get(@threshold_set) else []) {
    threshold.name == name and threshold.is_met_by(@spell)
  }
}

// No case is lost or renumbered, and the new ones take the next numbers.
pub spec fn is_numbered_on(before: [Case], old_count: Int, cases: [Case], count: Int) -> Bool {
  cases.size >= before.size
    and count == old_count + cases.size - before.size
    and every position, case in cases {
      case.number
        == if position < before.size {
          before[position].number
        } else {
          old_count + 1 + position - before.size
        }
    }
}

// Says whether the standing cases are just the spells, in order and judged by today's thresholds,
// and no case is joined.
pub spec fn are_up_to_date(cases: [Case], found: [Finding], current: Size) -> Bool {
  standing = cases.filter(case => case.is_standing())
  standing.size == found.size
    and (every case in cases { case.merged_into() is none })
    and every i, case in standing {
      case.stands_for(found[i], current) and case.owns_from is none
    }
}

pub spec fn have_own_numbers(cases: [Case], count: Int) -> Bool {
  every j, case in cases {
    case.number <= count and every i in 0..j { cases[i].number != case.number }
  }
}

// Says whether an officer has to be told about a case, given what it `was` if it isn't new.
pub spec fn is_news(was: Case?, case: Case, threshold_sets: [List<Threshold>]) -> Bool {
  earlier = was else return true
  if earlier.is_standing() != case.is_standing() { return true }
  case.is_standing() and any now in (threshold_sets.get(case.threshold_set) else []) {
    now.is_met_by(case.spell)
      and every then in (threshold_sets.get(earlier.threshold_set) else []) {
        then.name != now.name or not then.is_met_by(earlier.spell)
      }
  }
}

// Says whether an event is the word for that news.
pub spec fn is_event(event: Event, was: Case?, case: Case, before: [Case], cases: [Case]) -> Bool {
  tells_status(event, was, case) and match event {
    :withdrawn => every other in cases {
      not (other.is_standing() and overlap(other.spell, case.own_dates()))
    }
    :merged(number) => any other in cases {
      other.number == number
        and other.is_standing()
        and (overlap(other.spell, case.own_dates()) or case.has_merged(before))
    }
    else => true
  }
}

spec fn tells_status(event: Event, was: Case?, case: Case) -> Bool {
  earlier = was else return event is :new and case.is_standing()
  match event {
    :new => false
    :reopened => case.is_standing() and not earlier.is_standing()
    :escalated => case.is_standing() and earlier.is_standing()
    :withdrawn => has_just_ended(earlier, case) and case.ending?.merged_into is none
    :merged(number) => has_just_ended(earlier, case) and case.ending?.merged_into == number
  }
}

spec fn has_just_ended(was: Case, case: Case) -> Bool {
  was.is_standing() and not case.is_standing() and case == Case { ..was, ending: case.ending }
}

// A spell continues a case exactly when no present mark separates it from one of the case's dates.
pub proof fn only_presence_separates(marks: Marks, finding: Finding, recorded: Spell) {
  require spells.is_spell(marks, finding), recorded.first <= recorded.last

  spec first = finding.spell.first
  claim continues(finding, recorded)
    == any session in recorded.first..=recorded.last { is_unbroken(marks, session, first) }

  nearest = max(finding.since, recorded.first)
  prove if continues(finding, recorded) { is_unbroken(marks, nearest, first) }
}

spec fn is_unbroken(marks: Marks, a: Int, b: Int) -> Bool {
  spells.is_never_present(marks, min(a, b), max(a, b) + 1)
}
