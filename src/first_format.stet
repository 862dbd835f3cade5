// Reads a casebook in the first of the `formats`.
import bytes { Bytes }
import time { Date }
import ./buffer { Buffer }
import ./cases
import ./cover { Cover }
import ./formats
import ./pages { Damaged }
import ./spells { Spell, Threshold }

data Casebook { first_day: Date, as_of: Date, students: Map<Text, List<Case>> = Map() }

Casebook is Bytes { is_saved = true }

data Case { number: Int, spell: Spell, thresholds_met: List<Text>, is_standing: Bool }

// Returns the casebook's cover and its pages.
pub fn read(saved: [u8], page_size: Size) -> (Cover, List<List<u8>>) {
  book = bytes.try_decode<Casebook>(saved) else fail Damaged {}
  var case_count = 0
  for _, known in book.students { case_count += known.size }

  var sets = Map<List<Text>, Size>(), all_pages = List<List<u8>>(), page = Buffer.new()
  for student, known in book.students {
    converted = known.map(case => {
      if not (1 <= case.number <= case_count) { fail Damaged {} }
      Case { number, spell, thresholds_met, is_standing } = case
      cases.Case {
        number,
        spell,
        threshold_set: sets.get_or_insert(thresholds_met, sets.size),
        ending: if is_standing { none } else { some(formats.unsaved_ending) },
      }
    })

    pages.put_student(edit page, student, converted)
    if page.size >= page_size {
      all_pages.push(copy page.written())
      page.clear()
    }
  }

  if page.size > 0 { all_pages.push(copy page.written()) }
  threshold_sets = sets.keys().map(names => names.map(name => met_by_any_spell(name)))
  (Cover { first_day: book.first_day, as_of: book.as_of, case_count, threshold_sets }, all_pages)
}

// Only the names of the thresholds that a case met were saved, so these stand in for them.
fn met_by_any_spell(name: Str) -> Threshold { Threshold { name, minimum: 1, measure: :absent } }
