import ./fixtures
import ./model
import ./spells { Measure, Threshold }
import ./year { SessionCount }

test "sifting finds just the spells that meet a threshold" (
  years: List<(u64, SessionCount)>,
  rules: List<(u8, Measure)>,
) {
  students = years.first_items(students_at_once)
    .map(((seed, size)) => fixtures.marks_of(model.made_up_year(seed, size)))
  thresholds = rules.first_items(4)
    .map(((size, measure)) => Threshold { name: "some", minimum: 1 + Int(size % 80), measure })
  expect fixtures.sifted(students, thresholds) == students.map(marks => {
    spells.all_in(marks).filter(finding => thresholds.any(rule => rule.is_met_by(finding.spell)))
  })
}

test "there's room for every student to have as many spells as there can be" {
  slots = "N/".repeat(371).bytes.map(code => model.Slot { code, is_open: true })
  students = List.filled(students_at_once, fixtures.marks_of(slots))
  found = fixtures.sifted(students, [Threshold { name: "any", minimum: 1, measure: :absent }])
  expect found.map(list => list.size) == List.filled(students_at_once, 371)
}
