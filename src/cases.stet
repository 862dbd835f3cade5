// Brings one student's cases into line with the spells that their register now shows.
//
// A case isn't tied to the date when its spell began, since a late or corrected register can move
// that. It belongs to whichever spell now *continues* the one that it last recorded, which means
// that no present mark separates them.
//
// `reconcile` carries out what plan.stet decides. A plan uses joins.stet to find a joined case's
// spell, and offers.stet to let spells choose among cases. In all of these, a `position` is a
// case's in `cases`, an `index` is a spell's in `found`, and a `number` is what an officer sees.
part case_rules, joins, offers, plan, proofs/cases, proofs/offers, proofs/plan

import bytes { Bytes }
import ./marks { Marks }
import ./spells { Finding, Spell, Threshold }
import ./year { Session, max_sessions }

// A case that no longer stands is kept, so that it can be reopened if the correction is undone.
// `threshold_set` is the position of the thresholds that it was last judged by. `owns_from` is
// where its own dates begin, if others have been merged into it.
pub data Case {
  number: Size,
  spell: Spell,
  threshold_set: Size,
  ending: Ending? = none,
  owns_from: Session? = none,
  past: Past? = none,
}

// How a case stopped standing. `order` is higher for those of a student's cases that a later update
// ended. A withdrawn case has no `merged_into`.
pub data Ending { order: Size = 0, merged_into: Size? = none }

// What updates have taken from a case's row, which a call may still be about: the earliest `first`
// that it has had, and the names of the thresholds that it has ever stopped meeting.
pub data Past { first: Session, thresholds: List<Text> }

pub Past is Bytes { is_saved = true }

pub fn Case.earliest_first(self) -> Session { min(@past?.first else @spell.first, @spell.first) }

pub fn Case.has_dropped(self, threshold: Str) -> Bool {
  @past is some(past) and past.thresholds.has(threshold)
}

pub inline fn Case.is_standing(self) -> Bool { @ending is none }

pub fn Case.ending_order(self) -> Size { @ending?.order else 0 }

pub type Event = new | reopened | escalated | withdrawn | merged(into: Int)

// Something that an officer has to be told. A spell that has only grown or ended isn't one.
pub data Change { event: Event, case: Case }

// `found` is the student's spells that meet a threshold of the `current` set, in order of date.
// `case_count` is the whole district's, and numbers the new cases.
pub fn reconcile(
  edit cases: List<Case>,
  found: [Finding],
  threshold_sets: [List<Threshold>],
  current: Size,
  edit case_count: Size,
) -> List<Change> {
  spec before = old cases

  claim is_numbered_on(before, old case_count, cases, case_count)
  claim go_together(cases, found, current)
  claim if spells.are_apart(found) { opens_no_second_case(before, cases, found, current) }
  claim go_with_own_spells(before, cases, found, current)
  claim keep_their_pasts(before, cases, threshold_sets)
  claim are_just_the_news(result, before, cases, threshold_sets)
  claim end_together(before, cases, next_order(before))

  // No case is new if each spell is a joined case's own, or continues another that no later one
  // does.
  claim if have_a_case_each(before, found) { cases.size == before.size }

  // No case is listed twice.
  claim if have_own_numbers(before, old case_count) {
    every j, change in result {
      every i in 0..j { result[i].case.number != change.case.number }
    }
  }

  // `numbering` counts the new cases by their changes.
  claim result.count(change => change.event is :new) == case_count - old case_count

  // The terms on which `update` does without this. A student who has no cases gets one for each
  // spell, in order, and one whose cases are up to date can be passed over.
  claim if before.is_empty() {
    result.size == found.size and every i, change in result {
      change.event is :new
        and change.case.number == old case_count + 1 + i
        and change.case.stands_for(found[i], current)
    }
  }

  claim if spells.are_apart(found) and are_up_to_date(before, found, current) {
    result.is_empty() and cases == before
  }

  order = next_order(cases)
  plan = Plan.new(cases, found)
  Plan { pairs, fates } = plan

  spec var listed = List<Int>()                       // the position of each change's case
  var changes = List<Change>(), homes = List<Size>()  // the position of each spell's case
  for index, finding in found {
    // The cases are numbered as they're opened, and the spells before `index` have theirs.
    invariant is_numbered_on(before, old case_count, cases, case_count)
    invariant homes.size == index and are_housed(found, current, homes, cases)
    invariant follows_pairs(before, pairs, homes, cases)
    invariant keep_their_pasts(before, cases, threshold_sets)
    invariant every home in homes {
      fates.has(:merged(cases[home].number)) or cases[home].owns_from is none
    }

    invariant lists_the_news(before, cases, threshold_sets, changes, listed)

    spell = finding.spell
    if pairs[index] is some(position) {
      owns_from = cases[position].owns_from_on_becoming(finding, cases, fates)
      edit case = cases[position]
      news = case.event_on_becoming(spell, threshold_sets, current)
      past = case.past_on_becoming(spell, threshold_sets, current)
      case = Case { number: case.number, spell, threshold_set: current, owns_from, past }
      if news is some(event) { changes.push(Change { event, case }) }
      spec listed = if news is none { listed } else { listed + [position] }
      homes.push(position)
    } else {
      case_count += 1
      case = Case { number: case_count, spell, threshold_set: current }
      spec listed = listed + [cases.size]
      homes.push(cases.size)
      cases.push(case)
      changes.push(Change { event: :new, case })
    }
  }

  spec housed = cases
  for position in 0..cases.size {
    invariant are_closed_before(position, housed, homes, fates, cases, order)
    invariant lists_the_news(before, cases, threshold_sets, changes, listed)
    invariant every change in changes { tells_the_fate(change, before, housed, homes) }
    invariant changes.count(change => change.event is :new) == case_count - old case_count

    if homes.has(position) { continue }

    // A case that had already ended isn't listed again, even if it now counts for another.
    if edit cases[position].ending is some(earlier) {
      earlier.merged_into = fates[position].merged_into()
      continue
    }

    ending = Ending { order, merged_into: fates[position].merged_into() }
    cases[position].ending = ending
    changes.push(Change { event: ending.event(), case: cases[position] })
    spec listed = listed + [position]
  }

  prove are_housed(found, current, homes, cases)
  prove every position, case in cases {
    if case.is_standing() or position >= before.size { homes.has(position) }
  }

  prove every change in changes { tells_the_fate(change, before, cases, homes) }
  proof news_is_listed(before, cases, threshold_sets, changes, listed, homes)

  prove plan.is_followed(before, cases, found, current)
  proof plan.keeps_own_spells(before, cases, found, current)
  proof if spells.are_apart(found) {
    spells.apart_are_distinct(found)
    plan.opens_none_again(before, cases, found, current)
    if are_up_to_date(before, found, current) {
      nothing_merges(before, found, current, plan)
      nothing_changes(before, found, current, plan, homes, cases)
      no_news(cases, threshold_sets, changes, listed)
    }
  }

  changes
}

fn next_order(cases: [Case]) -> Size {
  claim every case in cases { case.ending_order() < result }

  (cases.map(case => case.ending_order()).max() else 0) + 1
}

fn Ending.event(self) -> Event {
  if @merged_into is some(number) { :merged(number) } else { :withdrawn }
}

fn Case.event_on_becoming(
  self,
  spell: Spell,
  threshold_sets: [List<Threshold>],
  current: Size,
) -> Event? {
  spec case = Case { number: @number, spell, threshold_set: current }
  claim (result is not none) == is_news(self, case, threshold_sets)
  claim if result is some(event) { tells_status(event, self, case) }

  if not @is_standing() { return :reopened }
  meets_more = threshold_sets[current].any(now => {
    now.is_met_by(spell)
      and not threshold_sets[@threshold_set].any(
        then => then.name == now.name and then.is_met_by(@spell)
      )
  })

  if meets_more { :escalated } else { none }
}

// Returns where a case's own dates begin once it stands for a spell, or none if it owns them all.
fn Case.owns_from_on_becoming(self, finding: Finding, cases: [Case], fates: [Fate]) -> Session? {
  claim fates.has(:merged(@number)) or result is none

  // With none merged into it, there's no join left to undo.
  if not fates.has(:merged(@number)) { return none }

  // It was taken as a spare, for dates that weren't its own. Its own have to move to this spell, or
  // the next update would find that it has none.
  if not continues(finding, @own_dates()) { return finding.spell.first }

  // Its spell is taking in another case's dates, which have to stay that case's own.
  for position, fate in fates {
    if fate == :merged(@number) and cases[position].merged_into() != @number {
      return @own_dates().first
    }
  }

  // No join is new, so the boundary stays where it is, however the spell grows or shrinks.
  @owns_from
}

fn Case.past_on_becoming(
  self,
  spell: Spell,
  threshold_sets: [List<Threshold>],
  current: Size,
) -> Past? {
  claim keeps_its_past(
    self,
    Case { number: @number, spell, threshold_set: current, past: result },
    threshold_sets,
  )

  dropped = threshold_sets[@threshold_set].filter(then => {
    then.is_met_by(@spell)
      and not threshold_sets[current].any(now => now.name == then.name and now.is_met_by(spell))
      and not @has_dropped(then.name)
  })

  if dropped.is_empty() and spell.first <= @spell.first { return @past }
  var past = Past { first: @earliest_first(), thresholds: @past?.thresholds else [] }
  for threshold in dropped { past.thresholds.push(threshold.name) }
  past
}
