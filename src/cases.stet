// Brings one student's cases into line with the spells that their register now shows.
//
// A case isn't tied to the date when its spell began, since a late or corrected register can move
// that. It belongs to whichever spell now *continues* the one that it last recorded, which means
// that no present mark separates them.
part proofs/cases

import ./marks { Marks }
import ./spells { Finding, Spell, Threshold }
import ./year { max_sessions }

// A case that no longer stands is kept, so that it can be reopened if the correction is undone.
// `threshold_set` is the position of the thresholds that it was last judged by.
pub data Case { number: Size, spell: Spell, threshold_set: Size, is_standing: Bool }

pub type Event = new | reopened | escalated | withdrawn | merged(into: Int)

// Something that an officer has to be told. A spell that has only grown or ended isn't one.
pub data Change { event: Event, case: Case }

pub spec fn Case.stands_for(self, finding: Finding, current: Size) -> Bool {
  @is_standing and @spell == finding.spell and @threshold_set == current
}

// `found` is the student's spells that meet a threshold of the `current` set, in order of date.
// `case_count` is the whole district's, and numbers the new cases.
pub fn reconcile(
  edit cases: List<Case>,
  found: [Finding],
  threshold_sets: [List<Threshold>],
  current: Size,
  edit case_count: Size,
) -> List<Change> {
  spec before = old cases

  // No case is lost or renumbered, and the new ones take the next numbers.
  claim is_numbered_on(before, old case_count, cases, case_count)

  // Every spell has a standing case, and every standing case has a spell. No spell has two.
  claim every finding in found {
    any case in cases { case.stands_for(finding, current) }
  }

  claim every case in cases {
    if case.is_standing {
      any finding in found { case.stands_for(finding, current) }
    }
  }

  claim if spells.are_apart(found) {
    every j, case in cases {
      every i in 0..j {
        if case.is_standing and cases[i].is_standing { cases[i].spell != case.spell }
      }
    }
  }

  // A continuing spell never opens a second case. If a new case's spell continues an old case, then
  // that spell was split, and the old case stands for another part.
  claim if spells.are_apart(found) {
    every finding in found {
      every position, was in before {
        if continues(finding, was.spell)
            and cases[before.size..].any(case => case.spell == finding.spell) {
          any other in found {
            other != finding
              and continues(other, was.spell)
              and cases[position].stands_for(other, current)
          }
        }
      }
    }
  }

  // Every change that an officer has to be told of is listed, once, and nothing else is.
  claim every position, case in cases {
    if is_news(before.get(position), case, threshold_sets) {
      any change in result { change.case == case }
    }
  }

  claim every change in result {
    any position, case in cases {
      change.case == case
        and is_news(before.get(position), case, threshold_sets)
        and is_event(change.event, before.get(position), case, cases)
    }
  }

  claim if have_own_numbers(before, old case_count) {
    every j, change in result {
      every i in 0..j { result[i].case.number != change.case.number }
    }
  }

  // So a student whose cases are up to date can be passed over.
  claim if spells.are_apart(found) and are_up_to_date(before, found, current) {
    result.is_empty() and cases == before
  }

  pairs = pair_up(cases, found)
  spec var listed = List<Int>()                       // the position of each change's case
  var changes = List<Change>(), homes = List<Size>()  // the position of each spell's case
  for index, finding in found {
    invariant is_numbered_on(before, old case_count, cases, case_count)
    invariant homes.size == index and follows_pairs(before, pairs, homes)
    invariant are_housed(found, current, homes, cases)
    invariant every position, case in cases {
      homes.has(position) or (position < before.size and case == before[position])
    }

    invariant lists_the_news(before, cases, threshold_sets, changes, listed)
    invariant every position in listed { homes.has(position) }
    invariant every change in changes { change.event is :new | :reopened | :escalated }

    spell = finding.spell
    if pairs[index] is some(position) {
      edit case = cases[position]
      news = case.event_on_becoming(spell, threshold_sets, current)
      case = Case { number: case.number, spell, threshold_set: current, is_standing: true }
      if news is some(event) { changes.push(Change { event, case }) }
      spec listed = if news is none { listed } else { listed + [position] }
      homes.push(position)
    } else {
      case_count += 1
      case = Case { number: case_count, spell, threshold_set: current, is_standing: true }
      spec listed = listed + [cases.size]
      homes.push(cases.size)
      cases.push(case)
      changes.push(Change { event: :new, case })
    }
  }

  spec housed = cases
  for position in 0..cases.size {
    invariant cases.size == housed.size
    invariant every p, case in cases {
      case
        == if p < position and not homes.has(p) {
          Case { ..housed[p], is_standing: false }
        } else {
          housed[p]
        }
    }

    invariant lists_the_news(before, cases, threshold_sets, changes, listed)
    invariant every p in listed { p < position or homes.has(p) }
    invariant every change in changes { names_the_heir(change, housed, homes) }

    if not cases[position].is_standing or homes.has(position) { continue }
    cases[position].is_standing = false
    case = cases[position]
    joined = found.find_where(finding => overlap(finding.spell, case.spell))
    event = if joined is some(index) {
      Event.merged(cases[homes[index]].number)
    } else {
      Event.withdrawn
    }

    changes.push(Change { event, case })
    spec listed = listed + [position]
  }

  prove are_housed(found, current, homes, cases)
  prove every position, case in cases {
    if case.is_standing or position >= before.size { homes.has(position) }
  }

  proof if spells.are_apart(found) { spells.apart_are_distinct(found) }
  proof if spells.are_apart(found) and are_up_to_date(before, found, current) {
    each_keeps_its_own(before, found, current, pairs)
    prove every index, home in homes { pairs[index] == home and before[home] == cases[home] }
    prove every position, case in before {
      if case.is_standing { homes.has(position) }
    }

    prove cases.size == before.size by { prove cases.size <= before.size or homes.has(before.size) }
    prove cases == before
    prove every position, case in cases { not is_news(before.get(position), case, threshold_sets) }
    prove listed.size == 0 or listed.has(listed[0])
  }

  changes
}

pub spec fn is_numbered_on(before: [Case], old_count: Int, cases: [Case], count: Int) -> Bool {
  cases.size >= before.size
    and count == old_count + cases.size - before.size
    and every position, case in cases {
      case.number
        == if position < before.size {
          before[position].number
        } else {
          old_count + 1 + position - before.size
        }
    }
}

// Says whether the standing cases are just the spells, in order and judged by today's thresholds.
pub spec fn are_up_to_date(cases: [Case], found: [Finding], current: Size) -> Bool {
  standing = cases.filter(case => case.is_standing)
  standing.size == found.size and every i, case in standing { case.stands_for(found[i], current) }
}

pub spec fn have_own_numbers(cases: [Case], count: Int) -> Bool {
  every j, case in cases {
    case.number <= count and every i in 0..j { cases[i].number != case.number }
  }
}

// Says whether an officer has to be told about a case, given what it `was` if it isn't new.
pub spec fn is_news(was: Case?, case: Case, threshold_sets: [List<Threshold>]) -> Bool {
  earlier = was else return true
  if earlier.is_standing != case.is_standing { return true }
  case.is_standing and any now in (threshold_sets.get(case.threshold_set) else []) {
    now.is_met_by(case.spell)
      and every then in (threshold_sets.get(earlier.threshold_set) else []) {
        then.name != now.name or not then.is_met_by(earlier.spell)
      }
  }
}

// Says whether an event is the word for that news.
pub spec fn is_event(event: Event, was: Case?, case: Case, cases: [Case]) -> Bool {
  tells_status(event, was, case) and match event {
    :withdrawn => every other in cases {
      not (other.is_standing and overlap(other.spell, case.spell))
    }
    :merged(number) => any other in cases {
      other.number == number and other.is_standing and overlap(other.spell, case.spell)
    }
    else => true
  }
}

spec fn tells_status(event: Event, was: Case?, case: Case) -> Bool {
  earlier = was else return event is :new and case.is_standing
  match event {
    :new => false
    :reopened => case.is_standing and not earlier.is_standing
    :escalated => case.is_standing and earlier.is_standing
    :withdrawn | :merged(_) => earlier.is_standing
      and case == Case { ..earlier, is_standing: false }
  }
}

fn Case.event_on_becoming(
  self,
  spell: Spell,
  threshold_sets: [List<Threshold>],
  current: Size,
) -> Event? {
  spec case = Case { number: @number, spell, threshold_set: current, is_standing: true }
  claim (result is not none) == is_news(self, case, threshold_sets)
  claim if result is some(event) { tells_status(event, self, case) }

  if not @is_standing { return :reopened }
  meets_more = threshold_sets[current].any(now => {
    now.is_met_by(spell)
      and not threshold_sets[@threshold_set].any(
        then => then.name == now.name and then.is_met_by(@spell)
      )
  })

  if meets_more { :escalated } else { none }
}

fn overlap(a: Spell, b: Spell) -> Bool {
  // Two spells overlap exactly when some session is within both.
  claim if a.first <= a.last and b.first <= b.last {
    result == any session in a.first..=a.last { b.first <= session <= b.last }
  }

  a.first <= b.last and b.first <= a.last
}

// Their dates needn't overlap, since the recorded absences may have been cleared or declared
// closed.
fn continues(finding: Finding, recorded: Spell) -> Bool {
  finding.since <= recorded.last and recorded.first < (finding.spell.returned else max_sessions)
}

// A spell continues a case exactly when no present mark separates it from one of the case's dates.
pub proof fn only_presence_separates(marks: Marks, finding: Finding, recorded: Spell) {
  require spells.is_spell(marks, finding), recorded.first <= recorded.last

  spec first = finding.spell.first
  claim continues(finding, recorded)
    == any session in recorded.first..=recorded.last { is_unbroken(marks, session, first) }

  nearest = max(finding.since, recorded.first)
  prove if continues(finding, recorded) { is_unbroken(marks, nearest, first) }
}

spec fn is_unbroken(marks: Marks, a: Int, b: Int) -> Bool {
  spells.is_never_present(marks, min(a, b), max(a, b) + 1)
}

// Returns the position of each spell's case, or none if it needs a new one. The latest spell
// chooses first, so when a correction splits a spell, the part that may still be running keeps the
// case.
fn pair_up(cases: [Case], found: [Finding]) -> List<Size?> {
  claim result.size == found.size

  // A spell is only given a case that it continues, and no two spells share one.
  claim every i in 0..found.size {
    if result[i] is some(position) {
      position < cases.size and continues(found[i], cases[position].spell)
    }
  }

  claim every i in 0..found.size {
    every j in 0..i { result[i] is none or result[i] != result[j] }
  }

  // A spell needs a new case only if every case that it continues went to another spell.
  claim every i in 0..found.size {
    every position in 0..cases.size {
      if result[i] is none and continues(found[i], cases[position].spell) { result.has(position) }
    }
  }

  // The same goes for a spell that reopens a case, and the standing cases that it continues.
  claim every i in 0..found.size {
    every position, case in cases {
      if case.is_standing and continues(found[i], case.spell) and not result.has(position) {
        result[i] is some(own) and cases[own].is_standing
      }
    }
  }

  var pairs = List<Size?>.filled(found.size, none)
  for index in reverse 0..found.size { pairs[index] = best_free_case(cases, found[index], pairs) }
  pairs
}

// Of the cases that a spell continues and that aren't taken, returns the one with the highest rank.
fn best_free_case(cases: [Case], finding: Finding, taken: [Size?]) -> Size? {
  claim if result is some(position) {
    position < cases.size and continues(finding, cases[position].spell) and not taken.has(position)
  } else {
    every position in 0..cases.size {
      if continues(finding, cases[position].spell) { taken.has(position) }
    }
  }

  claim every position, case in cases {
    if case.is_standing and continues(finding, case.spell) and not taken.has(position) {
      result is some(best) and cases[best].is_standing
    }
  }

  var best: Size? = none
  for position, case in cases {
    if not continues(finding, case.spell) or taken.has(position) { continue }
    if best is some(other) and cases[other].rank(finding) >= case.rank(finding) { continue }
    best = position
  }

  best
}

// Prefers a case that stands, then one that shares dates with the spell, and then the latest.
fn Case.rank(self, finding: Finding) -> (Bool, Bool, Int) {
  (@is_standing, overlap(@spell, finding.spell), @spell.last)
}
