// A plain, session-by-session account of attendance, and made-up years to try it on. It's written
// from SPEC.md and NOTES.md, and calls none of the program's code.
import random

pub data Slot { code: u8, is_open: Bool }

// The tests' codes are / for present, I for excused, N for unexplained and - for unrecorded.
pub fn meaning(slot: Slot) -> Str {
  if not slot.is_open { return "closed" }
  match slot.code {
    '/' => "present"
    'I' => "excused"
    'N' => "unexplained"
    else => "unrecorded"
  }
}

// Codes and closures come in runs. The seed decides whether those last a session or two, or months.
pub fn made_up_year(seed: u64, session_count: Size) -> List<Slot> {
  var rng = random.new(seed), slots = List<Slot>()
  run_length = [1, 3, 10, 100][rng.below(4)]
  var slot = Slot { code: "/IN-"[rng.below(4)], is_open: true }
  for _ in 0..session_count {
    if rng.below(run_length) == 0 { slot.code = "//INN- "[rng.below(7)] }
    if rng.below(run_length) == 0 { slot.is_open = rng.below(3) > 0 }
    slots.push(slot)
  }

  slots
}
