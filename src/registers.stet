// Reads the register file, which has a line of STUDENT,SCHOOL,CODES for each student. Batches of
// lines are worked on by all cores as they arrive, and their codes aren't kept.
import io
import ./batches
import ./district { District }
import ./marks { Marks }
import ./mask { Mask }
import ./names
import ./roll { Roll }
import ./year

pub type Problem =
  | cut_short
  | missing_field
  | bad_name
  | unknown_school
  | too_many_codes
  | unknown_code(session_name: Text)
  | repeated_student

pub data Invalid { line: Int, problem: Problem }

pub Invalid is Shown {
  fn text(self) -> Text {
    message = match @problem {
      :cut_short => "the line has no line break, so the file may have been cut short"
      :missing_field => "expected STUDENT,SCHOOL,CODES"
      :bad_name => "a student's name {names.rule}"
      :unknown_school => "the school isn't in the district file"
      :too_many_codes => "there are more codes than the year has sessions"
      :unknown_code(session_name) => "the code for {session_name} isn't in the district file"
      :repeated_student => "the student already has a line"
    }

    "line {@line}: {message}"
  }
}

// Returns the students in the file's order, each with the bytes that `summarize` appends for their
// marks. Fails for the first line that's wrong.
pub inline fn scan(
  take file: io.File,
  district: District,
  summarize: concurrent fn(Marks, edit List<u8>),
  batch_bytes: Size = 1 << 19,
) -> Roll {
  seed = Random.bytes(8).load_le64(0)
  file_size = batches.size_if_regular(file) else 0
  batches.fold(
    file,
    batch_bytes,
    Gathered { roll: Roll.new(seed), file_size },
    bytes => read_batch(bytes, district, seed, summarize),
    (edit so_far, take batch) => so_far.add(batch),
  ).roll
}

// A batch doesn't know where in the file it is, so its line numbers count from its own start. It
// ends at its first invalid line.
type Batch {
  students: roll.Batch,
  size: Size,
  blank_lines: List<Size> = [],  // how many students come before each
  problem: Problem? = none,
}

fn Batch.line_of(self, position: Size) -> Int {
  position + @blank_lines.count(students_before => students_before <= position) + 1
}

// Any line may have one, since the file may be several schools' exports joined.
const byte_order_mark = "\u{feff}"

// Only tells right lines from wrong ones, and leaves it to `problem_in` to say what's wrong.
simd fn read_batch(
  bytes: [u8],
  district: District,
  seed: u64,
  summarize: fn(Marks, edit List<u8>),
) -> Batch {
  session_count = district.year.session_count()
  var students = roll.Batch.new(seed, bytes.size / (session_count + 16) + 1)
  var blank_lines = List<Size>(), marks = Marks {}, start: Size = 0

  // A line is usually for the same school as the one before. `school_field` includes both commas.
  var school_field = bytes[..0], calendar = Mask.new()
  while start < bytes.size {
    var line = bytes[start..]
    if line[0] == byte_order_mark[0] { line = line.strip_prefix(byte_order_mark) else break }
    name_size = names.size_at_start(line)
    var rest = line[name_size..]
    if name_size == 0 {
      start = bytes.size - (after_line_break(rest) else break).size
      blank_lines.push(students.count())
      continue
    }

    if school_field.is_empty() or not rest.starts_with(school_field) {
      (school_field, calendar) = find_school(rest, district) else break
    }

    rest = rest[school_field.size..]
    code_count = district.codes.classify(rest, calendar, edit marks)
    if code_count > session_count { break }
    start = bytes.size - (after_line_break(rest[code_count..]) else break).size
    students.add(line[..name_size], (edit out) => summarize(marks, edit out))
  }

  problem = if start < bytes.size { some(problem_in(bytes[start..], district)) } else { none }
  Batch { students, size: bytes.size, blank_lines, problem }
}

inline fn after_line_break(bytes: [u8]) -> [u8]? {
  if bytes.first() == '\n' { bytes[1..] } else { bytes.strip_prefix("\r\n") }
}

// Reads the ",SCHOOL," that `bytes` starts with. Returns that much of it, and the school's
// calendar.
fn find_school(bytes: [u8], district: District) -> ([u8], Mask)? {
  rest = try bytes.strip_prefix(",")
  size = names.size_at_start(rest)
  if rest.get(size) != ',' { return none }
  (bytes[..size + 2], try district.calendars.get(try rest[..size].utf8()))
}

// Says what's wrong with the line that `bytes` starts with.
fn problem_in(bytes: [u8], district: District) -> Problem {
  (whole_line, some(_)) = bytes.cut('\n') else return :cut_short
  unmarked = whole_line.strip_prefix(byte_order_mark) else whole_line
  line = unmarked.strip_suffix("\r") else unmarked
  (name, some(rest)) = line.cut(',') else return :missing_field
  (school, some(codes)) = rest.cut(',') else return :missing_field
  if names.parse(name) is none { return :bad_name }
  school_name = school.utf8() else return :unknown_school
  calendar = district.calendars.get(school_name) else return :unknown_school
  if codes.size > district.year.session_count() { return :too_many_codes }

  var marks = Marks {}
  known = district.codes.classify(codes, calendar, edit marks)
  if known == codes.size { panic("a line that's right was refused") }
  :unknown_code(year.session_names(district.year.first_day)[known])
}

type Gathered { roll: Roll, file_size: Size, bytes_read: Size = 0, line_count: Int = 0 }

fn Gathered.add(edit self, batch: Batch) {
  @bytes_read += batch.size
  bytes_per_student = @bytes_read / max(@roll.count + batch.students.count(), 1)
  @roll.add(batch.students, likely_total: @file_size / max(bytes_per_student, 1)) catch repeated {
    fail Invalid {
      line: @line_count + batch.line_of(repeated.position),
      problem: :repeated_student,
    }
  }

  @line_count += batch.students.count() + batch.blank_lines.size
  if batch.problem is some(problem) { fail Invalid { line: @line_count + 1, problem } }
}
