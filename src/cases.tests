import random
import ./fixtures
import ./model { Slot }

const thresholds = [
  Threshold { name: "call", minimum: 2, measure: :unexplained },
  Threshold { name: "welfare", minimum: 6, measure: :absent },
]

type Student { cases: List<Case> = [], case_count: Size = 0 }

fn Student.update(edit self, slots: [Slot]) -> List<Change> {
  found = fixtures.findings_in(slots, thresholds)
  reconcile(edit @cases, found, [copy thresholds], 0, edit @case_count)
}

fn slots_of(codes: Str) -> List<Slot> { codes.bytes.map(code => Slot { code, is_open: true }) }

// Updates a student's cases with each version of their register, and says what each run reported.
fn history(versions: Str) -> Text {
  var student = Student {}, runs = List<Text>()
  for codes in versions.words() {
    changes = student.update(slots_of(codes))
    runs.push(changes.map(change => "{change.case.number} {change.event}").join(", "))
  }

  runs.join(" | ")
}

test history {
  // A spell continues and ends, and then there's another.
  "N NN NN-N NN-N/NN"     => " | 1 new |  | 2 new"
  "NN NNIIII NNIIIII"     => "1 new | 1 escalated | "
  // A correction moves the start.
  "--NN NNNN /NNN"        => "1 new |  | "
  "NN /NN"                => "1 new | "
  // Its absences are cleared, and there are others with no present mark between.
  "NN --NN"               => "1 new | "
  "--NN NN--"             => "1 new | "
  "NN /-NN"               => "1 new | "
  "NN -- --NN"            => "1 new | 1 withdrawn | 1 reopened"
  "NN/NN NN---"           => "1 new, 2 new | 2 withdrawn"
  "NN/NN NN/// ---NN"     => "1 new, 2 new | 2 withdrawn | "
  "NNNN NN/-NN"           => "1 new | 2 new"
  // The student did come back.
  "NN --/NN"              => "1 new | 2 new, 1 withdrawn"
  "NN -/NN"               => "1 new | 2 new, 1 withdrawn"
  "---NN NN/--"           => "1 new | 2 new, 1 withdrawn"
  // The absence is explained, or was a mistake.
  "NN II II NN"           => "1 new | 1 withdrawn |  | 1 reopened"
  "NN N-"                 => "1 new | 1 withdrawn"
  "NN/// ///NN"           => "1 new | 2 new, 1 withdrawn"
  // Two spells turn out to be one, or one to be two.
  "NN/NN NNNNN NN/NN"     => "1 new, 2 new | 1 merged(2) | 1 reopened"
  "NNNNN NN/NN NN/NNIIII" => "1 new | 2 new | 2 escalated"
  "NNNN/NN NN/NNNN"       => "1 new, 2 new | "
  "NN/NNNN NNNN/NN"       => "1 new, 2 new | "
}

test "two spells that have each had a case need no third" {
  expect history("NNNN/NN NNNN/-- NN/--NN") == "1 new, 2 new | 2 withdrawn | 2 reopened"
  expect history("NN/NNNN NNNN/--NN") == "1 new, 2 new | "
}

test "of the cases that don't stand, a spell takes one that it overlaps, and then the last to stand" {
  expect history("NN/NN/NN NNNNN/NN NN////NN NNNNNNNN NN////NN")
    == "1 new, 2 new, 3 new | 1 merged(2) | 1 reopened, 2 withdrawn | 3 escalated, 1 merged(3)"
      + " | 1 reopened"
  expect history("NN/NN NN/// ///// NNNNN")
    == "1 new, 2 new | 2 withdrawn | 1 withdrawn | 1 reopened"
  expect history("NN/NN NN/// ///// ---NN")
    == "1 new, 2 new | 2 withdrawn | 1 withdrawn | 2 reopened"
  expect history("NN/NN ///// NNNNN") == "1 new, 2 new | 1 withdrawn, 2 withdrawn | 2 reopened"
}

test "after a join, a split lists the running absence" {
  expect history("NN/NN NNNNN NNNNN--NN NNNNN//NN")
    == "1 new, 2 new | 1 merged(2) | 2 escalated | 3 new"
}

test "joins are undone in any order, and along with other corrections" {
  expect history("NN/NN/NN/ NNNNN/NN/ NN/NNNNN/ NN/NN/NN/")
    == "1 new, 2 new, 3 new | 1 merged(2) | 1 reopened, 2 merged(3) | 2 reopened"
  expect history("NN/NN/NN/ NNNNN/NN/ NNNNNNNN/ NN/NNNNN/ NN/NN/NN/")
    == "1 new, 2 new, 3 new | 1 merged(2) | 3 escalated, 2 merged(3) | 1 reopened | 2 reopened"
  expect history("NN/NN/ NNNNN/ NN/II/ NN/NN/")
    == "1 new, 2 new | 1 merged(2) | 1 reopened, 2 withdrawn | 2 reopened"
}

test "a joined case with no spell is only taken by one that would be new" {
  expect history("NN////NN NNNNNNNN NN/NN///")
    == "1 new, 2 new | 2 escalated, 1 merged(2) | 1 reopened"
  expect history("NN/NN/NN NN////NN NNNNNNNN NN/NN///")
    == "1 new, 2 new, 3 new | 2 withdrawn | 3 escalated, 1 merged(3)"
      + " | 1 reopened, 2 reopened, 3 withdrawn"
}

test "a join is remembered while its spell shrinks, or is withdrawn" {
  expect history("NN/NN NNNNN NN--- NN/NN") == "1 new, 2 new | 1 merged(2) |  | 1 reopened"
  expect history("NN/NN NNNNN NN--- NN/// NN/NN")
    == "1 new, 2 new | 1 merged(2) |  | 1 reopened, 2 withdrawn | 2 reopened"
  expect history("NN/NN NNNNN ///// NNNNN NN/NN")
    == "1 new, 2 new | 1 merged(2) | 2 withdrawn | 2 reopened | 1 reopened"
  expect history("NN/NN NNNNN ///// NN/II")
    == "1 new, 2 new | 1 merged(2) | 2 withdrawn | 1 reopened"
}

// Returns the number of each spell's case after the last version of a register, in order of date.
fn final_numbers(versions: Str) -> List<Int> {
  var student = Student {}
  for codes in versions.words() { _ = student.update(slots_of(codes)) }
  student.cases
    .filter(case => case.is_standing())
    .sorted_by(case => case.spell.first)
    .map(case => case.number)
}

test final_numbers {
  // The earliest part that meets a threshold keeps the case, even one that has grown backwards.
  "NN NN-N NN/NN"              => [1, 2]
  "NNNNNNNN NN/NN/NN"          => [1, 2, 3]
  "NNNNNNNN N/NN/NNN"          => [1, 2]
  "---NN NNNNN NN/NN"          => [1, 2]
  "NNNNN ----- NN/NN"          => [1, 2]
  // A part with some of the case's dates goes before one with none.
  "--NNN NN-/NN"               => [2, 1]
  "--NNNNNN NN-/NN/NN"         => [2, 1, 3]
  "--NNN NN-/-NN"              => [1, 2]
  // A part that has had a case of its own takes that again.
  "NN/NN NN/-- NNNNN NN/NN"    => [1, 2]
  "NN/NN NNNNNNNN NN/NN/NN"    => [1, 2, 3]
  // After a join, a split goes by own dates.
  "NNNNN/NN NNNNNNNN NN/NN/NN" => [1, 3, 2]
  "NN/NN NNNNNNN NNNN/NN"      => [2, 3]
  "NN//NN NNNNNN NNN/NN"       => [1, 2]
}

test "however often it's run, each spell opens one case" (seed: u64, gap: u8) {
  slots = model.made_up_year(seed, 120)
  var student = Student {}, changes = List<Change>()
  for end in 0..slots.size by 1 + Int(gap % 16) { changes.append(student.update(slots[..end])) }
  changes.append(student.update(slots))

  opened = changes.filter(change => change.event is :new)
  expect opened.map(change => Int(change.case.spell.first))
    == due_spells(slots).map(dates => dates.0)
  expect changes.all(change => change.event is :new | :escalated)
}

test "a student who is never marked present never has a second case" (seed: u64) {
  var rng = random.new(seed), student = Student {}
  for _ in 0..20 {
    slots = List.filled_by(rng.below(12), _ => Slot {
      code: "NI--"[rng.below(4)],
      is_open: rng.below(3) > 0,
    })

    _ = student.update(slots)
    expect student.case_count <= 1
  }
}

fn random_slots(edit rng: random.Rng, count: Size) -> List<Slot> {
  List.filled_by(count, _ => Slot { code: "/NNN-"[rng.below(5)], is_open: true })
}

test "an absence that had a case isn't listed as new while a later spell has that case" (
  seed: u64,
) {
  var rng = random.new(seed), student = Student {}
  for _ in 0..10 {
    before = copy student.cases
    for change in student.update(random_slots(edit rng, 20)) {
      if change.event is not :new { continue }
      listed = change.case.spell
      for position, was in before {
        own_first = max(was.spell.first, was.owns_from else 0)
        if was.spell.last < listed.first or listed.last < own_first { continue }
        number = student.cases[position].ending?.merged_into else was.number
        expect student.cases[number - 1].spell.last < listed.first
      }
    }
  }
}

test "undoing a join opens no new case, whatever came before" (seed: u64) {
  var rng = random.new(seed), student = Student {}
  for _ in 0..10 {
    apart = random_slots(edit rng, 20)
    _ = student.update(apart)

    var joined = copy apart
    for edit slot in joined {
      if slot.code == '/' { slot.code = "/N-"[rng.below(3)] }
    }

    _ = student.update(joined)
    expect student.update(apart).all(change => change.event is not :new)
  }
}

test "whatever was joined before, an absence that's split off a running spell is listed as new" (
  seed: u64,
) {
  var rng = random.new(seed), student = Student {}
  for _ in 0..10 { _ = student.update(random_slots(edit rng, 20)) }

  so_far = random_slots(edit rng, 18) + slots_of("NN")
  _ = student.update(so_far)
  standing = student.cases.filter_map(case => if case.is_standing() { case.number } else { none })
  _ = student.update(so_far + slots_of("--NN"))
  before = copy student.cases
  [change] = student.update(so_far + slots_of("//NN")) else panic("there isn't just one change")

  // Only with no join may the earlier part reopen a withdrawn case, and leave its own to the later.
  if change.event is :reopened {
    running = before.first_where(case => case.spell.last == 23) else panic("it has no case")
    expect before.all(case => case.ending?.merged_into != running.number)
    expect before[change.case.number - 1].ending?.merged_into is none
    return
  }

  expect change.event is :new and change.case.spell.first == 22
  expect student.cases.all(case => {
    case == change.case or case.is_standing() == standing.has(case.number)
  })
}

// The first and last sessions of the model's spells that meet the thresholds above.
fn due_spells(slots: [Slot]) -> List<(Int, Int)> {
  model.plain_spells(slots)
    .filter(spell => spell.unexplained >= 2 or spell.unexplained + spell.excused >= 6)
    .map(spell => (spell.first, spell.last))
}

test "after any corrections, the reports add up to one case for each spell" (seed: u64) {
  var rng = random.new(seed), slots = model.made_up_year(seed, 20)
  var student = Student {}, officers_list = Set<Int>()
  for _ in 0..30 {
    for _ in 0..=rng.below(4) { slots[rng.below(slots.size)].code = "//NNNI-"[rng.below(7)] }
    for change in student.update(slots) {
      number = change.case.number
      expect officers_list.has(number) == (change.event is not :new | :reopened)
      if change.event is :withdrawn | :merged(_) {
        officers_list.swap_remove(number)
      } else {
        officers_list.add(number)
      }
    }

    standing = student.cases.filter(case => case.is_standing())
    expect officers_list.keys().sorted() == standing.map(case => case.number)
    expect standing.map(case => (Int(case.spell.first), Int(case.spell.last))).sorted()
      == due_spells(slots)

    before = copy student.cases
    expect student.update(slots).is_empty() and student.cases == before
  }
}
