// Decides what becomes of each of a student's cases. `Plan.new` has the steps, in order.
part of cases

// Where a case has been put so far.
type Place =
  | with_spell(index: Size)  // It will stand for that spell, or be merged into the case that does.
  | single                   // It isn't joined, so a spell may choose it.
  | spare                    // It's joined, but no spell is its own.

// What a case will be after the update, whatever it is now.
type Fate = standing | merged(number: Size) | withdrawn

fn Fate.merged_into(self) -> Size? {
  if self is :merged(number) { number } else { none }
}

// A spell that isn't paired needs a new case. There's a fate for each of the old cases.
data Plan { pairs: List<Pair>, fates: List<Fate> }

fn Plan.new(cases: [Case], found: [Finding]) -> Plan {
  claim result.pairs.size == found.size and result.fates.size == cases.size
  claim are_distinct(result.pairs, cases.size)
  claim result.has_the_fates(cases, found)
  claim result.puts_joins_first(cases, found)
  claim result.loses_fairly(cases, found)
  claim if have_a_case_each(cases, found) { not result.pairs.has(none) }
  claim if (every case in cases { case.merged_into() is none }) {
    result.prefers_standing(cases, found)
  }

  // 1. Each joined case goes with its own spell.
  var places = place_joined(cases, found)

  // 2. The spells that got none choose among the cases that aren't joined.
  var pairs = choose_singles(places, cases, found)
  spec chosen = pairs

  // 3. A standing case that wasn't chosen goes with the spell that has its dates.
  place_unchosen(edit places, pairs, cases, found)

  // 4. A spell that chose no case carries on as the latest that goes with it.
  carry_on_latest(edit pairs, places, cases)
  spec carried = pairs

  // 5. Only a spell that would otherwise be new may take a spare.
  choose_spares(edit pairs, places, cases, found)

  // 6. The cases that no spell has are merged or withdrawn.
  fates = List.filled_by(cases.size, position => fate_of(position, pairs, places, cases))
  plan = Plan { pairs, fates }
  proof plan.is_sound(chosen, carried, places, cases, found)
  plan
}

fn place_joined(cases: [Case], found: [Finding]) -> List<Place> {
  claim are_first_places(result, cases, found)

  cases.map(case => {
    if not case.is_joined(cases) { return Place.single }
    if case.own_spell(found) is some(index) { :with_spell(index) } else { :spare }
  })
}

fn choose_singles(places: [Place], cases: [Case], found: [Finding]) -> List<Pair> {
  proved require are_first_places(places, cases, found)
  claim are_chosen(result, cases, found)
  claim if have_a_case_each(cases, found) {
    every i, choice in result { choice is not none or has_joined_case(i, cases, found) }
  }

  is_offered = places.map(place => place is :single)
  is_wanting = List.filled_by(found.size, index => not places.has(:with_spell(index)))
  prove every position, case in cases { is_offered[position] == not case.is_joined(cases) }
  offer = Offer { cases, found, is_offered, is_wanting }
  offer.pair_up()
}

fn place_unchosen(edit places: List<Place>, chosen: [Pair], cases: [Case], found: [Finding]) {
  proved require are_first_places(places, cases, found) and are_chosen(chosen, cases, found)
  claim are_places(places, chosen, cases, found)

  for position, case in cases {
    is_unchosen = case.is_standing() and places[position] is :single and not chosen.has(position)
    if is_unchosen and case.spell_on_own_dates(found) is some(index) {
      places[position] = :with_spell(index)
    }
  }
}

fn carry_on_latest(edit pairs: List<Pair>, places: [Place], cases: [Case]) {
  require places.size == cases.size
  claim are_carried_on(pairs, old pairs, places, cases)

  for index in 0..pairs.size {
    if pairs[index] is none { pairs[index] = latest_at(index, places, cases) }
  }
}

// Of the cases that go with a spell, returns the one whose own dates begin last.
fn latest_at(index: Size, places: [Place], cases: [Case]) -> Pair {
  require places.size == cases.size
  claim is_latest_at(result, index, places, cases)

  var latest: Pair = none
  for position, place in places {
    if place != :with_spell(index) { continue }
    if latest is some(other) and cases[other].lateness() >= cases[position].lateness() { continue }
    latest = position
  }

  latest
}

// A tie goes to the case that stood most recently.
fn Case.lateness(self) -> (Int, Bool, Int) { (@own_dates().first, @is_standing(), @ending_order()) }

fn choose_spares(edit pairs: List<Pair>, places: [Place], cases: [Case], found: [Finding]) {
  require pairs.size == found.size and places.size == cases.size
  claim have_spares(pairs, old pairs, places, cases, found)

  if not pairs.has(none) or not places.has(:spare) { return }
  is_offered = places.map(place => place is :spare)
  spares = Offer { cases, found, is_offered, is_wanting: pairs.map(pair => pair is none) }.pair_up()
  pairs = List.filled_by(found.size, index => pairs[index] else spares[index])
}

fn fate_of(position: Size, pairs: [Pair], places: [Place], cases: [Case]) -> Fate {
  if pairs.has(position) { return :standing }
  if places[position] is :with_spell(index) and pairs[index] is some(home) {
    return :merged(cases[home].number)
  }

  // A merged case that has no spell stays merged, so that its entries still count.
  if cases[position].merged_into() is some(number) { :merged(number) } else { :withdrawn }
}
