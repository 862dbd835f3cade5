// Brings one student's cases into line with the spells that their register now shows.
//
// A case isn't tied to the date when its spell began, since a late or corrected register can move
// that. It belongs to whichever spell now *continues* the one that it last recorded, which means
// that no present mark separates them.
part case_rules, joins, proofs/cases, proofs/joins

import bytes { Bytes }
import ./marks { Marks }
import ./spells { Finding, Spell, Threshold }
import ./year { Session, max_sessions }

// A case that no longer stands is kept, so that it can be reopened if the correction is undone.
// `threshold_set` is the position of the thresholds that it was last judged by. `owns_from` is
// where its own dates begin, if others have been merged into it.
pub data Case {
  number: Size,
  spell: Spell,
  threshold_set: Size,
  ending: Ending? = none,
  owns_from: Session? = none,
  past: Past? = none,
}

// How a case stopped standing. `order` is higher for those of a student's cases that a later update
// ended, and is 0 if the casebook is too old to say. A withdrawn case has no `merged_into`.
pub data Ending { order: Size = 0, merged_into: Size? = none }

// What updates have taken from a case's row, which a call may still be about: the earliest `first`
// that it has had, and the names of the thresholds that it has ever stopped meeting.
pub data Past { first: Session, thresholds: List<Text> }

pub Past is Bytes { is_saved = true }

pub fn Case.earliest_first(self) -> Session { min(@past?.first else @spell.first, @spell.first) }

pub fn Case.has_dropped(self, threshold: Str) -> Bool {
  @past is some(past) and past.thresholds.has(threshold)
}

pub inline fn Case.is_standing(self) -> Bool { @ending is none }

fn Case.ending_order(self) -> Size { @ending?.order else 0 }

pub type Event = new | reopened | escalated | withdrawn | merged(into: Int)

// Something that an officer has to be told. A spell that has only grown or ended isn't one.
pub data Change { event: Event, case: Case }

// `found` is the student's spells that meet a threshold of the `current` set, in order of date.
// `case_count` is the whole district's, and numbers the new cases.
pub fn reconcile(
  edit cases: List<Case>,
  found: [Finding],
  threshold_sets: [List<Threshold>],
  current: Size,
  edit case_count: Size,
) -> List<Change> {
  spec before = old cases

  claim is_numbered_on(before, old case_count, cases, case_count)
  claim go_together(cases, found, current)
  claim if spells.are_apart(found) { opens_no_second_case(before, cases, found, current) }
  claim go_with_own_spells(before, cases, found, current)
  claim keep_their_pasts(before, cases, threshold_sets)
  claim are_just_the_news(result, before, cases, threshold_sets)
  claim end_together(before, cases, next_order(before))

  // Undoing a join opens no new case.
  claim if have_a_case_each(before, found) { cases.size == before.size }

  // No case is listed twice.
  claim if have_own_numbers(before, old case_count) {
    every j, change in result {
      every i in 0..j { result[i].case.number != change.case.number }
    }
  }

  // `numbering` counts the new cases by their changes.
  claim result.count(change => change.event is :new) == case_count - old case_count

  // The terms on which `update` does without this. A student who has no cases gets one for each
  // spell, in order, and one whose cases are up to date can be passed over.
  claim if before.is_empty() {
    result.size == found.size and every i, change in result {
      change.event is :new
        and change.case.number == old case_count + 1 + i
        and change.case.stands_for(found[i], current)
    }
  }

  claim if spells.are_apart(found) and are_up_to_date(before, found, current) {
    result.is_empty() and cases == before
  }

  order = next_order(cases)
  plan = Plan.new(cases, found)
  Plan { pairs, heirs } = plan

  spec var listed = List<Int>()                       // the position of each change's case
  var changes = List<Change>(), homes = List<Size>()  // the position of each spell's case
  for index, finding in found {
    // The cases are numbered as they're opened, and the spells before `index` have theirs.
    invariant is_numbered_on(before, old case_count, cases, case_count)
    invariant homes.size == index and are_housed(found, current, homes, cases)
    invariant follows_pairs(before, pairs, homes, cases)
    invariant keep_their_pasts(before, cases, threshold_sets)
    invariant every home in homes {
      heirs.has(cases[home].number) or cases[home].owns_from is none
    }

    invariant lists_the_news(before, cases, threshold_sets, changes, listed)

    spell = finding.spell
    if pairs[index] is some(position) {
      owns_from = cases[position].owns_from_on_becoming(finding, cases, heirs)
      edit case = cases[position]
      news = case.event_on_becoming(spell, threshold_sets, current)
      past = case.past_on_becoming(spell, threshold_sets, current)
      case = Case { number: case.number, spell, threshold_set: current, owns_from, past }
      if news is some(event) { changes.push(Change { event, case }) }
      spec listed = if news is none { listed } else { listed + [position] }
      homes.push(position)
    } else {
      case_count += 1
      case = Case { number: case_count, spell, threshold_set: current }
      spec listed = listed + [cases.size]
      homes.push(cases.size)
      cases.push(case)
      changes.push(Change { event: :new, case })
    }
  }

  spec housed = cases
  for position in 0..cases.size {
    invariant are_closed_before(position, housed, homes, heirs, cases, order)
    invariant lists_the_news(before, cases, threshold_sets, changes, listed)
    invariant every change in changes { names_the_heir(change, before, housed, homes) }
    invariant changes.count(change => change.event is :new) == case_count - old case_count

    if homes.has(position) { continue }

    // A case that had already ended isn't listed again, even if it now counts for another.
    if edit cases[position].ending is some(earlier) {
      earlier.merged_into = heirs[position]
      continue
    }

    ending = Ending { order, merged_into: heirs[position] }
    cases[position].ending = ending
    changes.push(Change { event: ending.event(), case: cases[position] })
    spec listed = listed + [position]
  }

  prove are_housed(found, current, homes, cases)
  prove every position, case in cases {
    if case.is_standing() or position >= before.size { homes.has(position) }
  }

  prove every change in changes { names_the_heir(change, before, cases, homes) }
  proof news_is_listed(before, cases, threshold_sets, changes, listed, homes)

  prove plan.is_followed(before, cases, found, current)
  proof plan.keeps_own_spells(before, cases, found, current)
  proof if spells.are_apart(found) {
    spells.apart_are_distinct(found)
    plan.opens_none_again(before, cases, found, current)
    if are_up_to_date(before, found, current) {
      prove every case in before { not case.is_joined(before) }
      prove every heir in heirs { heir is none }
      nothing_changes(before, found, current, plan, homes, cases)
      no_news(cases, threshold_sets, changes, listed)
    }
  }

  changes
}

fn next_order(cases: [Case]) -> Size {
  claim every case in cases { case.ending_order() < result }

  (cases.map(case => case.ending_order()).max() else 0) + 1
}

fn Ending.event(self) -> Event {
  if @merged_into is some(number) { :merged(number) } else { :withdrawn }
}

fn Case.event_on_becoming(
  self,
  spell: Spell,
  threshold_sets: [List<Threshold>],
  current: Size,
) -> Event? {
  spec case = Case { number: @number, spell, threshold_set: current }
  claim (result is not none) == is_news(self, case, threshold_sets)
  claim if result is some(event) { tells_status(event, self, case) }

  if not @is_standing() { return :reopened }
  meets_more = threshold_sets[current].any(now => {
    now.is_met_by(spell)
      and not threshold_sets[@threshold_set].any(
        then => then.name == now.name and then.is_met_by(@spell)
      )
  })

  if meets_more { :escalated } else { none }
}

fn Case.past_on_becoming(
  self,
  spell: Spell,
  threshold_sets: [List<Threshold>],
  current: Size,
) -> Past? {
  claim keeps_its_past(
    self,
    Case { number: @number, spell, threshold_set: current, past: result },
    threshold_sets,
  )

  dropped = threshold_sets[@threshold_set].filter(then => {
    then.is_met_by(@spell)
      and not threshold_sets[current].any(now => now.name == then.name and now.is_met_by(spell))
      and not @has_dropped(then.name)
  })

  if dropped.is_empty() and spell.first <= @spell.first { return @past }
  var past = Past { first: @earliest_first(), thresholds: @past?.thresholds else [] }
  for threshold in dropped { past.thresholds.push(threshold.name) }
  past
}

fn overlap(a: Spell, b: Spell) -> Bool {
  // Two spells overlap exactly when some session is within both.
  claim if a.first <= a.last and b.first <= b.last {
    result == any session in a.first..=a.last { b.first <= session <= b.last }
  }

  a.first <= b.last and b.first <= a.last
}

// Their dates needn't overlap, since the recorded absences may have been cleared or declared
// closed.
fn continues(finding: Finding, recorded: Spell) -> Bool {
  finding.since <= recorded.last and recorded.first < (finding.spell.returned else max_sessions)
}

fn Case.is_continued_by(self, finding: Finding) -> Bool {
  continues(finding, @spell) or continues(finding, @own_dates())
}

// A student's cases and spells, with which of the cases are on offer, and to which of the spells.
data Offer { cases: [Case], found: [Finding], is_free: [Bool], is_wanting: [Bool] }
  where is_free.size == cases.size and is_wanting.size == found.size

fn Offer.suits(self, index: Size, position: Size) -> Bool {
  index < @found.size
    and position < @cases.size
    and @is_wanting[index]
    and @is_free[position]
    and @cases[position].is_continued_by(@found[index])
}

fn Offer.shares_dates(self, index: Size, position: Size) -> Bool {
  index < @found.size
    and position < @cases.size
    and overlap(@found[index].spell, @cases[position].own_dates())
}

// Returns the position of each spell's case, or none if it gets none. The latest spell chooses
// first. Then a spell that's left without one takes any that it has a better right to, and the
// loser chooses again.
fn Offer.pair_up(self) -> List<Size?> {
  claim terminates
  claim result.size == @found.size

  // A spell is only given a case that it continues, and no two spells share one.
  claim every i in 0..@found.size {
    if result[i] is some(position) { @suits(i, position) }
  }

  claim every i in 0..@found.size {
    every j in 0..i { result[i] is none or result[i] != result[j] }
  }

  // A spell gets none only if every case that it continues went to another spell.
  claim every i in 0..@found.size {
    every position in 0..@cases.size {
      if result[i] is none and @suits(i, position) { result.has(position) }
    }
  }

  // The same goes for a spell that reopens a case, and the standing cases that it continues.
  claim every i in 0..@found.size {
    every position, case in @cases {
      if case.is_standing() and @suits(i, position) and not result.has(position) {
        result[i] is some(own) and @cases[own].is_standing()
      }
    }
  }

  // A spell that gets none has only lost one to a spell that goes before it.
  claim every i in 0..@found.size {
    every j in 0..@found.size {
      if result[i] is none and result[j] is some(position) and @suits(i, position) {
        @turn_of(j, position) < @turn_of(i, position)
      }
    }
  }

  claim if @has_a_case_each() {
    every i, pair in result { pair is not none or not @is_wanting[i] }
  }

  var pairs = List<Size?>.filled(@found.size, none)
  for index in reverse 0..@found.size {
    if @is_wanting[index] { pairs[index] = @best_free_case(index, pairs) }
  }

  // A case only ever passes to a spell whose turn for it is earlier.
  spec var turns = @cases.map(_ => 2 * @found.size)
  while (@find_misplaced(pairs) else @find_overtaken(pairs)) is some((owner, holder)) {
    invariant @bounds_the_turns(turns, pairs)
    invariant @take_all_they_can(pairs)
    invariant every i in 0..@found.size {
      every j in 0..@found.size { i == j or pairs[i] is none or pairs[i] != pairs[j] }
    }

    decreases turns.sum()

    spec earlier = pairs
    spec passed = pairs[holder] else 0
    pairs[owner] = pairs[holder]
    pairs[holder] = @best_free_case(holder, pairs)

    // No case is freed, and the one that the loser takes was free.
    prove every position in 0..@cases.size {
      if earlier.has(position) { pairs.has(position) }
    }

    spec turns = turns.with_item_at(passed, @turn_of(owner, passed))
  }

  pairs
}

// Finds a spell that has no case though it overlaps one, and the spell that holds that case without
// overlapping it.
fn Offer.find_misplaced(self, pairs: [Size?]) -> (Size, Size)? {
  claim if result is some((owner, holder)) { @has_better_right(owner, holder, pairs) }
  claim if result is none {
    every holder in 0..pairs.size {
      every owner in 0..@found.size {
        if @has_better_right(owner, holder, pairs) { owner < holder }
      }
    }
  }

  for holder in 0..@found.size {
    position = pairs[holder] else continue
    if @shares_dates(holder, position) { continue }
    for owner in reverse 0..@found.size {
      if pairs[owner] is none and @suits(owner, position) and @shares_dates(owner, position) {
        return (owner, holder)
      }
    }
  }

  none
}

// Finds the earliest spell that has no case though it continues one that a later spell holds, and
// that later spell. It passes over a case that only the later one overlaps.
fn Offer.find_overtaken(self, pairs: [Size?]) -> (Size, Size)? {
  claim if result is some((owner, holder)) { @has_better_right(owner, holder, pairs) }
  claim if result is none {
    every owner in 0..@found.size {
      every holder in owner + 1..@found.size { not @has_better_right(owner, holder, pairs) }
    }
  }

  for owner in 0..@found.size {
    if pairs[owner] is not none or not @is_wanting[owner] { continue }
    for holder in owner + 1..@found.size {
      position = pairs[holder] else continue
      if @suits(owner, position)
          and (@shares_dates(owner, position) or not @shares_dates(holder, position)) {
        return (owner, holder)
      }
    }
  }

  none
}

// Of the cases that suit a spell and that aren't taken, returns the one with the highest rank.
fn Offer.best_free_case(self, index: Size, taken: [Size?]) -> Size? {
  claim if result is some(position) {
    @suits(index, position) and not taken.has(position)
  } else {
    every position in 0..@cases.size {
      if @suits(index, position) { taken.has(position) }
    }
  }

  claim every position, case in @cases {
    if case.is_standing() and @suits(index, position) and not taken.has(position) {
      result is some(best) and @cases[best].is_standing()
    }
  }

  // Otherwise it's one that the spell overlaps if it can be, and then the one that ended last.
  claim every position, case in @cases {
    if result is some(best)
        and not @cases[best].is_standing()
        and @suits(index, position)
        and not taken.has(position) {
      if @shares_dates(index, position) == @shares_dates(index, best) {
        case.ending_order() <= @cases[best].ending_order()
      } else {
        @shares_dates(index, best)
      }
    }
  }

  var best: Size? = none
  for position in 0..@cases.size {
    if not @suits(index, position) or taken.has(position) { continue }
    if best is some(other) and @rank(index, other) >= @rank(index, position) { continue }
    best = position
  }

  best
}

// Prefers a case that stands, then one that shares dates with the spell, then the one that stood
// most recently, and then the latest.
fn Offer.rank(self, index: Size, position: Size) -> (Bool, Bool, Int, Int) {
  case = @cases[position]
  (case.is_standing(), @shares_dates(index, position), case.ending_order(), case.spell.last)
}
