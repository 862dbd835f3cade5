// What officers have done about the cases.
import time { Date }

// `tried` means that nobody was reached, and `again` that it needs doing again.
pub type Outcome = done | tried | again

pub data Entry {
  date: Date,
  student: Text,
  case: Int,  // the number that it was recorded for, whatever has become of that case
  threshold: Text,
  outcome: Outcome,
  note: Text,
}
