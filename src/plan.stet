// Decides what becomes of each of a student's cases.
part of cases

fn Case.is_spare(self, cases: [Case], found: [Finding]) -> Bool {
  @is_joined(cases) and @own_spell(found) is none
}

// `pairs` has the position of each spell's case, or none if it needs a new one. `heirs` has the
// number that each case will be merged into, if any.
data Plan { pairs: List<Size?>, heirs: List<Size?> }

fn Plan.new(cases: [Case], found: [Finding]) -> Plan {
  claim result.pairs.size == found.size and result.heirs.size == cases.size
  claim are_distinct(result.pairs, cases.size)
  claim result.has_the_heirs(cases, found)
  claim result.puts_joins_first(cases, found)
  claim result.loses_fairly(cases, found)
  claim if have_a_case_each(cases, found) { not result.pairs.has(none) }
  claim if (every case in cases { case.merged_into() is none }) {
    result.prefers_standing(cases, found)
  }

  (chosen, places) = choose_singles(cases, found)
  pairs = fill_in(chosen, places, cases, found)
  heirs = List.filled_by(cases.size, position => {
    if pairs.has(position) { return none }
    index = places[position] else return cases[position].merged_into()
    pairs[index].map(home => cases[home].number)
  })

  plan = Plan { pairs, heirs }
  proof plan.is_sound(chosen, places, cases, found)
  plan
}

// The joined cases go with their own spells, and the other spells choose among the other cases. A
// standing case that isn't chosen goes with the spell that has its dates. Returns each spell's
// choice, and the spell that each of the other cases goes with.
fn choose_singles(cases: [Case], found: [Finding]) -> (List<Size?>, List<Size?>) {
  claim are_chosen(result.0, cases, found)
  claim are_places(result.1, result.0, cases, found)
  claim if have_a_case_each(cases, found) {
    every i, choice in result.0 { choice is not none or has_joined_case(i, cases, found) }
  }

  is_single = cases.map(case => not case.is_joined(cases))
  var places = List.filled_by(cases.size, position => {
    if is_single[position] { none } else { cases[position].own_spell(found) }
  })

  is_wanting = List.filled_by(found.size, index => not places.has(index))
  prove every i in 0..found.size { is_wanting[i] == not has_joined_case(i, cases, found) }
  offer = Offer { cases, found, is_offered: is_single, is_wanting }
  prove if have_a_case_each(cases, found) { offer.has_a_case_each() }
  chosen = offer.pair_up()
  prove are_chosen(chosen, cases, found)

  for position, case in cases {
    if case.is_standing() and is_single[position] and not chosen.has(position) {
      places[position] = case.spell_on_own_dates(found)
    }
  }

  (chosen, places)
}

// A spell that chose no case carries on as the latest that goes with it. Only if there's none may
// it take a joined case that has no spell.
fn fill_in(chosen: [Size?], places: [Size?], cases: [Case], found: [Finding]) -> List<Size?> {
  require chosen.size == found.size and places.size == cases.size
  claim is_filled_in(result, chosen, places, cases, found)

  pairs = List.filled_by(found.size, index => chosen[index] else latest_at(index, places, cases))
  prove every i, pair in pairs { (pair is none) == (chosen[i] is none and not places.has(i)) }
  if not pairs.has(none) or cases.all(case => case.merged_into() is none) { return pairs }

  is_offered = cases.map(case => case.is_spare(cases, found))
  spares = Offer { cases, found, is_offered, is_wanting: pairs.map(pair => pair is none) }.pair_up()
  List.filled_by(found.size, index => pairs[index] else spares[index])
}

// Of the cases that go with a spell, returns the one whose own dates begin last.
fn latest_at(index: Size, places: [Size?], cases: [Case]) -> Size? {
  require places.size == cases.size
  claim if result is some(position) { places.get(position) == some(some(index)) }
  claim every position, place in places {
    if place == index {
      result is some(best) and cases[position].own_dates().first <= cases[best].own_dates().first
    }
  }

  var latest: Size? = none
  for position, place in places {
    if place != index { continue }
    if latest is some(other) and cases[other].lateness() >= cases[position].lateness() { continue }
    latest = position
  }

  latest
}

// A tie goes to the case that stood most recently.
fn Case.lateness(self) -> (Int, Bool, Int) { (@own_dates().first, @is_standing(), @ending_order()) }
