import ./call_file
import ./cases { Ending }
import ./spells { Spell, Threshold }

const today = Date { year: 2024, month: 9, day: 20 }

fn threshold(name: Str, minimum: Int) -> Threshold { Threshold { name, minimum, measure: :absent } }

const september = Cover {
  first_day: Date { year: 2024, month: 9, day: 2 },
  as_of: Date { year: 2024, month: 9, day: 10 },
  threshold_sets: [[threshold("letter", 2)], [threshold("call", 4), threshold("welfare", 10)]],
}

// It begins on the afternoon of September 3rd.
const spell = Spell { first: 3, last: 6, unexplained: 4 }

// Ben's case was withdrawn when the district had another threshold.
const known_cases: CasesByStudent = Map.of_pairs([
  ("ada", [Case { number: 1, spell, threshold_set: 1 }]),
  ("ben", [Case { number: 2, spell, threshold_set: 0, ending: Ending {} }]),
])

fn entry_of(fields: Str) -> Entry {
  call_file.parse("{call_file.header}{fields},done,\n").entries[0]
}

fn problem_with(fields: Str) -> Problem? { entry_of(fields).problem(known_cases, september, today) }

test problem_with {
  "2024-09-03,ada,1,call"    => none
  "2024-09-20,ada,1,call"    => none
  "2024-09-04,ben,2,letter"  => none
  "2024-09-02,ada,1,call"    => :too_early
  "0001-01-01,ada,1,call"    => :too_early
  "2024-09-21,ada,1,call"    => :in_the_future
  "9999-12-31,ada,1,call"    => :in_the_future
  "2024-09-04,ada,2,call"    => :unknown_case
  "2024-09-04,Ada,1,call"    => :unknown_case
  "2024-09-04,ada,1,welfare" => :unknown_threshold
  "2024-09-04,ada,1,letter"  => :unknown_threshold
  "2024-09-04,ben,2,call"    => :unknown_threshold
}

test "an entry is skipped unchecked if it's there already, and the rest go last" {
  (wrong, right) = (entry_of("2024-09-04,eli,9,call"), entry_of("2024-09-04,ada,1,call"))
  noted = Entry { ..right, note: "twice" }
  given = [right, wrong, right, noted]
  var all: List<Entry> = [wrong]
  record(edit all, given, known_cases, september, today)
  expect all == [wrong, right, noted]

  all.clear()
  expect record(edit all, given, known_cases, september, today) fails Refused {
    index: 1,
    problem: :unknown_case,
  }
}
