// What a casebook says about the year as a whole.
import time { Date }
import ./cases { Case }
import ./spells { Threshold }
import ./year { Year }

pub data Cover {
  first_day: Date,  // the day that its sessions are numbered from
  as_of: Date,      // the last day that it has counted
  case_count: Size = 0,
  threshold_sets: List<List<Threshold>> = [],  // each set that the district has had
  entries_edition: List<u8>? = none,           // none until an entry has been recorded
}

pub type Mismatch = other_year(first_day: Date) | already_later(as_of: Date)

pub Mismatch is Shown {
  fn text(self) -> Text {
    match self {
      :other_year(first_day) => "the casebook is for the year that began on {first_day}"
      :already_later(as_of) => "the casebook already runs to {as_of}, and can't go back"
    }
  }
}

// Moves the casebook on to a day. With another year or an earlier day, an update would withdraw
// cases whose registers nobody had corrected.
pub fn Cover.advance(edit self, year: Year, as_of: Date) {
  if year.first_day != @first_day { fail Mismatch.other_year(@first_day) }
  if as_of < @as_of { fail Mismatch.already_later(@as_of) }
  @as_of = as_of
}

// Returns the position of a set of thresholds, which is added if it's new.
pub fn Cover.adopt(edit self, thresholds: List<Threshold>) -> Size {
  if @threshold_sets.find(thresholds) is some(position) { return position }
  @threshold_sets.push(thresholds)
  @threshold_sets.size - 1
}

pub spec fn Cover.meets(self, case: Case, name: Str) -> Bool { case.meets(name, @threshold_sets) }

// Returns the names of the thresholds in a case's row.
pub fn Cover.thresholds_met(self, case: Case) -> List<Text> {
  claim every name: Text { result.has(name) == @meets(case, name) }

  @threshold_sets[case.threshold_set]
    .filter(threshold => threshold.is_met_by(case.spell))
    .map(threshold => threshold.name)
}
