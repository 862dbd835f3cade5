// Decides what becomes of each of a student's cases, beginning with those that have been joined.
part of cases

// A joined case's dates may include those of the cases that were merged into it, and these don't.
// If its spell has shrunk to end before they began, they're just the session where they did.
fn Case.own_dates(self) -> Spell {
  from = @owns_from else 0
  Spell { first: max(@spell.first, from), last: max(@spell.last, from) }
}

fn Case.heir(self) -> Size? { @ending?.merged_into }

fn Case.has_merged(self, cases: [Case]) -> Bool { cases.any(other => other.heir() == @number) }

fn Case.is_joined(self, cases: [Case]) -> Bool { @heir() is not none or @has_merged(cases) }

// Returns the earliest spell that has some of the case's own dates.
fn Case.spell_on_own_dates(self, found: [Finding]) -> Size? {
  found.find_where(finding => overlap(finding.spell, @own_dates()))
}

// Returns the spell that a joined case goes with.
fn Case.own_spell(self, found: [Finding]) -> Size? {
  @spell_on_own_dates(found) else found.find_where(finding => continues(finding, @own_dates()))
}

// `pairs` has the position of each spell's case, or none if it needs a new one. `heirs` has the
// number that each case will be merged into, if any.
data Plan { pairs: List<Size?>, heirs: List<Size?> }

fn Plan.new(cases: [Case], found: [Finding]) -> Plan {
  // The joined cases go with their own spells, and the other spells choose among the other cases.
  is_single = cases.map(case => not case.is_joined(cases))
  var places = List.filled_by(cases.size, position => {
    if is_single[position] { none } else { cases[position].own_spell(found) }
  })

  is_wanting = List.filled_by(found.size, index => not places.has(index))
  var pairs = Offer { cases, found, is_free: is_single, is_wanting }.pair_up()

  // A standing case that wasn't chosen goes with the spell that has its dates.
  for position, case in cases {
    if case.is_standing() and is_single[position] and not pairs.has(position) {
      places[position] = case.spell_on_own_dates(found)
    }
  }

  for index in 0..found.size {
    pairs[index] = pairs[index] else latest_at(index, places, cases)
  }

  if pairs.has(none) and is_single.has(false) { add_last_resorts(edit pairs, cases, found) }

  heirs = List.filled_by(cases.size, position => {
    if pairs.has(position) { return none }
    index = places[position] else return cases[position].heir()
    pairs[index].map(home => cases[home].number)
  })

  Plan { pairs, heirs }
}

// Offers the joined cases that have no spell to the spells that would otherwise be new.
fn add_last_resorts(edit pairs: List<Size?>, cases: [Case], found: [Finding]) {
  is_free = cases.map(case => case.is_joined(cases) and case.own_spell(found) is none)
  taken = Offer { cases, found, is_free, is_wanting: pairs.map(pair => pair is none) }.pair_up()
  for index in 0..found.size { pairs[index] = pairs[index] else taken[index] }
}

// Of the cases that go with a spell, returns the one whose own dates begin last.
fn latest_at(index: Size, places: [Size?], cases: [Case]) -> Size? {
  var latest: Size? = none
  for position, place in places {
    if place != index { continue }
    if latest is some(other) and cases[other].lateness() >= cases[position].lateness() { continue }
    latest = position
  }

  latest
}

// A tie goes to the case that stood most recently.
fn Case.lateness(self) -> (Int, Bool, Int) { (@own_dates().first, @is_standing(), @ending_order()) }

// Returns where a case's own dates begin once it stands for a spell, or none if it owns them all.
fn Case.owns_from_on_becoming(self, finding: Finding, cases: [Case], heirs: [Size?]) -> Session? {
  if not heirs.has(@number) { return none }
  if not continues(finding, @own_dates()) { return finding.spell.first }
  for position, heir in heirs {
    if heir == @number and cases[position].heir() != heir { return @own_dates().first }
  }

  @owns_from
}

// The fourth format saved merges, but no own dates. There, a case's are taken to begin after those
// that were merged while it stood, leaving it at least its last session.
pub fn infer_own_dates(edit cases: List<Case>) {
  if cases.all(case => case.owns_from is not none or not case.has_merged(cases)) { return }
  for position in 0..cases.size {
    case = cases[position]
    var from = case.spell.first
    for merged in cases {
      is_earlier = case.is_standing() or merged.ending_order() < case.ending_order()
      if merged.heir() is none or not is_earlier or merged.spell.first > case.spell.last {
        continue
      }

      from = max(from, min((merged.spell.returned else merged.spell.last) + 1, case.spell.last))
    }

    if from > case.spell.first or case.has_merged(cases) { cases[position].owns_from = from }
  }
}
