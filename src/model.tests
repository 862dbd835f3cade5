// A plain, session-by-session account of attendance, and made-up years to try it on. It's written
// from SPEC.md and NOTES.md, and calls none of the program's code.
import random

pub data Slot { code: u8, is_open: Bool }

// The tests' codes are / for present, I for excused, N for unexplained and - for unrecorded.
pub fn meaning(slot: Slot) -> Str {
  if not slot.is_open { return "closed" }
  match slot.code {
    '/' => "present"
    'I' => "excused"
    'N' => "unexplained"
    else => "unrecorded"
  }
}

pub data PlainSpell {
  first: Int,
  last: Int,
  excused: Int,
  unexplained: Int,
  unrecorded: Int,
  returned: Int?,
}

pub fn total(slots: [Slot], wanted: Str) -> Int { slots.count(slot => meaning(slot) == wanted) }

fn spell_of(slots: [Slot], absences: [Int], returned: Int?) -> PlainSpell {
  (first, last) = (absences[0], absences[absences.size - 1])
  during = slots[first..last + 1]
  PlainSpell {
    first,
    last,
    excused: total(during, "excused"),
    unexplained: total(during, "unexplained"),
    unrecorded: total(during, "unrecorded"),
    returned,
  }
}

pub fn plain_spells(slots: [Slot]) -> List<PlainSpell> {
  var spells = List<PlainSpell>(), absences = List<Int>()
  for session, slot in slots {
    if meaning(slot) is "excused" | "unexplained" { absences.push(session) }
    if meaning(slot) == "present" and not absences.is_empty() {
      spells.push(spell_of(slots, absences, session))
      absences.clear()
    }
  }

  if not absences.is_empty() { spells.push(spell_of(slots, absences, none)) }
  spells
}

// Codes and closures come in runs. The seed decides whether those last a session or two, or months.
pub fn made_up_year(seed: u64, session_count: Size) -> List<Slot> {
  var rng = random.new(seed), slots = List<Slot>()
  run_length = [1, 3, 10, 100][rng.below(4)]
  var slot = Slot { code: "/IN-"[rng.below(4)], is_open: true }
  for _ in 0..session_count {
    if rng.below(run_length) == 0 { slot.code = "//INN- "[rng.below(7)] }
    if rng.below(run_length) == 0 { slot.is_open = rng.below(3) > 0 }
    slots.push(slot)
  }

  slots
}
