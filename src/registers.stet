// Reads the register file, which has a line of STUDENT,SCHOOL,CODES for each student. Batches of
// lines are worked on by all cores as they arrive, and their codes aren't kept.
import io
import ./batches
import ./district { District }
import ./marks { Marks }
import ./names
import ./year

pub type Problem =
  | cut_short
  | missing_field
  | bad_name
  | unknown_school
  | too_many_codes
  | unknown_code(session_name: Text)
  | repeated_student

pub data Invalid { line: Int, problem: Problem }

pub Invalid is Shown {
  fn text(self) -> Text {
    message = match @problem {
      :cut_short => "the line has no line break, so the file may have been cut short"
      :missing_field => "expected STUDENT,SCHOOL,CODES"
      :bad_name => "a student's name {names.rule}"
      :unknown_school => "the school isn't in the district file"
      :too_many_codes => "there are more codes than the year has sessions"
      :unknown_code(session_name) => "the code for {session_name} isn't in the district file"
      :repeated_student => "the student already has a line"
    }

    "line {@line}: {message}"
  }
}

// Returns what `summarize` makes of each student's marks, by name and in the file's order. Fails
// for the first line that's wrong.
pub inline fn scan<R: Copy + Owned>(
  take file: io.File,
  district: District,
  summarize: concurrent fn(Marks) -> R,
  batch_bytes: Size = 1 << 18,
) -> Map<Text, R> {
  batches.fold(
    file,
    batch_bytes,
    Gathered<R> {},
    bytes => read_batch(bytes, district, summarize),
    (edit so_far, take batch) => so_far.add(batch),
  ).students
}

// A batch doesn't know where in the file it is, so its line numbers count from its own start. It
// ends at its first invalid line.
type Batch<R> { rows: List<Row<R>> = [], line_count: Int = 0, invalid: Invalid? = none }
type Row<R> { line: Int, student: Text, summary: R }

fn read_batch<R: Copy + Owned>(
  bytes: [u8],
  district: District,
  summarize: fn(Marks) -> R,
) -> Batch<R> {
  var batch = Batch<R> {}, start: Size = 0
  while start < bytes.size {
    batch.line_count += 1
    {
      length = bytes[start..].find('\n') else fail Problem.cut_short
      line = without_decoration(bytes[start..start + length])
      start += length + 1
      if not line.is_empty() {
        (student, marks) = read_line(line, district)
        batch.rows.push(Row { line: batch.line_count, student, summary: summarize(marks) })
      }
    } catch problem {
      batch.invalid = Invalid { line: batch.line_count, problem }
      break
    }
  }

  batch
}

// Any line may have a byte-order mark, since the file may be several schools' exports joined.
fn without_decoration(line: [u8]) -> [u8] {
  unmarked = line.strip_prefix("\u{feff}") else line
  unmarked.strip_suffix("\r") else unmarked
}

simd fn read_line(line: [u8], district: District) -> (Str, Marks) {
  (name, some(rest)) = line.cut(',') else fail Problem.missing_field
  (school, some(codes)) = rest.cut(',') else fail Problem.missing_field
  student = names.parse(name) else fail Problem.bad_name
  school_name = school.utf8() else fail Problem.unknown_school
  calendar = district.calendars.get(school_name) else fail Problem.unknown_school
  if codes.size > district.year.session_count() { fail Problem.too_many_codes }

  var marks = Marks {}
  known = district.codes.classify(codes, calendar, edit marks)
  if known < codes.size {
    fail Problem.unknown_code(year.session_names(district.year.first_day)[known])
  }

  (student, marks)
}

type Gathered<R> { students: Map<Text, R> = Map(), line_count: Int = 0 }

fn Gathered.add(edit self, take batch: Batch<R>) {
  for row in take batch.rows {
    if @students.has(row.student) {
      fail Invalid { line: @line_count + row.line, problem: :repeated_student }
    }

    @students[row.student] = row.summary
  }

  if batch.invalid is some(invalid) { fail Invalid { ..invalid, line: @line_count + invalid.line } }
  @line_count += batch.line_count
}
