// Which cases are joined, which dates are a case's own, and how a spell stands to those dates.
part of cases

// A joined case's dates may include those of the cases that were merged into it, and these don't.
// If its spell has shrunk to end before they began, they're just the session where they did.
fn Case.own_dates(self) -> Spell {
  from = @owns_from else 0
  Spell { first: max(@spell.first, from), last: max(@spell.last, from) }
}

// That case may since have been merged into another.
pub fn Case.merged_into(self) -> Size? { @ending?.merged_into }

// Says whether any of the cases is merged into this one.
pub fn Case.has_merged(self, cases: [Case]) -> Bool {
  cases.any(other => other.merged_into() == @number)
}

fn Case.is_joined(self, cases: [Case]) -> Bool { @merged_into() is not none or @has_merged(cases) }

fn overlap(a: Spell, b: Spell) -> Bool {
  // Two spells overlap exactly when some session is within both.
  claim if a.first <= a.last and b.first <= b.last {
    result == any session in a.first..=a.last { b.first <= session <= b.last }
  }

  a.first <= b.last and b.first <= a.last
}

// Their dates needn't overlap, since the recorded absences may have been cleared or declared
// closed.
fn continues(finding: Finding, recorded: Spell) -> Bool {
  finding.since <= recorded.last and recorded.first < (finding.spell.returned else max_sessions)
}

fn Case.is_continued_by(self, finding: Finding) -> Bool {
  continues(finding, @spell) or continues(finding, @own_dates())
}

// Returns the earliest spell that has some of the case's own dates.
fn Case.spell_on_own_dates(self, found: [Finding]) -> Size? {
  found.find_where(finding => overlap(finding.spell, @own_dates()))
}

// Returns the spell that a joined case goes with.
fn Case.own_spell(self, found: [Finding]) -> Size? {
  claim every index in 0..found.size { (result == index) == is_own_spell(index, self, found) }

  @spell_on_own_dates(found) else found.find_where(finding => continues(finding, @own_dates()))
}
