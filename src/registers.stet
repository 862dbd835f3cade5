// Reads the register file, which has a line of STUDENT,SCHOOL,CODES for each student. Batches of
// lines are worked on by all cores as they arrive, and their codes aren't kept.
import io
import ./batches
import ./district { District }
import ./marks { Marks }
import ./mask { Calendar, Mask }
import ./names
import ./roll { Roll }
import ./summaries { Summaries, students_at_once }
import ./year

pub type Problem =
  | no_students
  | cut_short(is_blank: Bool)
  | missing_field
  | bad_name
  | unknown_school
  | too_many_codes
  | unknown_code(session_name: Text)
  | repeated_student

// `line` is none if the problem is with the file as a whole.
pub data Invalid { line: Int?, problem: Problem }

pub Invalid is Shown {
  fn text(self) -> Text {
    message = match @problem {
      :no_students => "there are no students in the file"
      :cut_short(_) => "the line has no line break, so the file may have been cut short"
      :missing_field => "expected STUDENT,SCHOOL,CODES"
      :bad_name => "a student's name {names.rule}"
      :unknown_school => "the school isn't in the district file"
      :too_many_codes => "there are more codes than the year has sessions"
      :unknown_code(session_name) => "the code for {session_name} isn't in the district file"
      :repeated_student => "the student already has a line"
    }

    if @line is some(line) { "line {line}: {message}" } else { message }
  }
}

// Returns the students in the file's order, each with what `summarize` makes of their marks, unless
// they're another school's. Fails for the first line that's wrong, whichever school it's for, or if
// there's nobody, as when an export has failed.
pub inline fn scan(
  take file: io.File,
  district: District,
  summarize: concurrent fn([Marks], edit Summaries),
  keeps_index: Bool = false,
  sizes: batches.Sizes = batches.Sizes {},
) -> Roll {
  seed = Random.bytes(8).load_le64(0)
  var all = batches.fold(
    file,
    sizes,
    Lines {},
    batch => read_batch(batch, district, seed, summarize),
    (edit so_far, take lines) => {
      so_far.append(lines)
      if so_far.problem is not none { fail replace(edit so_far, Lines {}) }
    },
  ) catch Lines(until_problem) {
    until_problem
  }

  students = Roll.new(take all.students, seed, keeps_index) catch repeated {
    fail Invalid {
      line: line_number(all.blanks, repeated.students_before),
      problem: :repeated_student,
    }
  }

  if all.count == 0 and all.problem is none | some(:cut_short(true)) {
    fail Invalid { line: none, problem: :no_students }
  }

  if all.problem is some(problem) {
    fail Invalid { line: line_number(all.blanks, all.count), problem }
  }

  students
}

// Some of the file's lines, which end at the first that's wrong. Repeated names aren't known yet.
type Lines {
  students: List<roll.Part> = [],
  count: Size = 0,
  blanks: List<Blanks> = [],
  problem: Problem? = none,
}

// Blank lines in a row.
type Blanks { students_before: Size, count: Size }

fn Lines.append(edit self, take later: Lines) {
  for run in later.blanks {
    @blanks.push(Blanks { ..run, students_before: @count + run.students_before })
  }

  @students.append(take later.students)
  @count += later.count
  @problem = later.problem
}

fn line_number(blanks: [Blanks], students_before: Size) -> Int {
  students_before
    + blanks.sum(run => if run.students_before <= students_before { run.count } else { 0 })
    + 1
}

// Any line may have one, since the file may be several schools' exports joined.
const byte_order_mark = "\u{feff}"

fn read_batch(
  batch: batches.Batch,
  district: District,
  seed: u64,
  summarize: fn([Marks], edit Summaries),
) -> Lines {
  var reader = Reader { school_field: "" }, writer = roll.Writer.new(seed)
  var marks = List.filled(students_at_once, Marks.new()), summaries = Summaries.new()
  var problem: Problem? = none
  chosen_field = district.chosen_school.map(school => ",{school},")
  batch.for_each_run(bytes => if problem is none {
    reader.start = 0
    loop {
      count = reader.read(bytes, district, writer.count(), edit marks)
      summarize(marks[..count], edit summaries)
      if chosen_field is some(field) {
        add_one_school(bytes, reader.names[..count], summaries, field, edit writer)
      } else {
        add_students(bytes, reader.names[..count], summaries, edit writer)
      }

      if count < students_at_once { break }
    }

    if reader.start < bytes.size { problem = problem_in(bytes[reader.start..], district) }
  })

  count = writer.count()
  Lines { students: writer.finish(), count, blanks: take reader.blanks, problem }
}

type Span { start: Size = 0, size: Size = 0 }

simd fn add_students(bytes: [u8], spans: [Span], summaries: Summaries, edit students: roll.Writer) {
  summaries.for_each(spans.size, (student, size, summary) => {
    span = spans[student]
    students.add(bytes[span.start..span.start + span.size], size, summary)
  })
}

// A student is another school's unless their name is followed by that ",SCHOOL,". This is apart
// from `add_students` so that a run for the whole district has no test to make for each student.
simd fn add_one_school(
  bytes: [u8],
  spans: [Span],
  summaries: Summaries,
  school_field: Str,
  edit students: roll.Writer,
) {
  summaries.for_each(spans.size, (student, size, summary) => {
    Span { start, size: name_size } = spans[student]
    name = bytes[start..start + name_size]
    if bytes[start + name_size..].starts_with(school_field) {
      students.add(name, size, summary)
    } else {
      students.add_from_other_school(name)
    }
  })
}

// A line is usually laid out like the one before, so the reader remembers that and tries it first.
type Reader {
  start: Size = 0,  // where the next line begins
  blanks: List<Blanks> = [],
  names: [Span; students_at_once] = [Span {}; students_at_once],  // those that were last read
  name_size: Size = 0,
  school_field: Text,  // with the commas on either side
  calendar: Calendar = Mask {},
  rest_size: Size = 0,  // what's between that and the LF
}

// Reads the next `students_at_once` students. Returns how many there were, which is fewer at the
// end or at a line that's wrong.
simd fn Reader.read(
  edit self,
  bytes: [u8],
  district: District,
  students_before: Size,
  edit marks: [Marks],
) -> Size {
  session_count = district.year.session_count()
  table = district.codes
  var count: Size = 0, start = @start
  while count < students_at_once and start < bytes.size {
    if not names.has_size(bytes[start..], @name_size) {
      unmarked = without_mark(bytes[start..])
      if (unmarked.strip_prefix("\n") else unmarked.strip_prefix("\r\n")) is some(after) {
        @add_blank(students_before + count)
        start = bytes.size - after.size
        @start = start
        continue
      }

      @name_size = names.size_at_start(unmarked)
      if @name_size == 0 { break }
      start = bytes.size - unmarked.size
    }

    after_name = bytes[start + @name_size..]
    if @school_field.is_empty() or not after_name.starts_with(@school_field) {
      if not @find_school(after_name, district) { break }
    }

    rest = after_name[@school_field.size..]
    if rest.get(@rest_size) != '\n' { @rest_size = rest.find('\n') else break }
    codes = rest[..@rest_size].strip_suffix("\r") else rest[..@rest_size]
    if codes.size > session_count or not table.classify(codes, @calendar, edit marks[count]) {
      // If the guess took in the next line too, this one is tried again.
      @rest_size = rest[..@rest_size].find('\n') else break
      continue
    }

    @names[count] = Span { start, size: @name_size }
    count += 1
    start = bytes.size - rest.size + @rest_size + 1
    @start = start
  }

  count
}

fn Reader.add_blank(edit self, students_before: Size) {
  if edit @blanks.last() is some(run) and run.students_before == students_before {
    run.count += 1
  } else {
    @blanks.push(Blanks { students_before, count: 1 })
  }
}

fn without_mark(line: [u8]) -> [u8] { line.strip_prefix(byte_order_mark) else line }

// Reads the ",SCHOOL," that `bytes` starts with. Returns false if there's no such school.
fn Reader.find_school(edit self, bytes: [u8], district: District) -> Bool {
  rest = bytes.strip_prefix(",") else return false
  size = names.size_at_start(rest)
  if rest.get(size) != ',' { return false }
  field = bytes[..size + 2].utf8() else panic("a name is ASCII")
  @calendar = district.calendars.get(field[1..size + 1]) else return false
  @school_field.clear()
  @school_field.add(field)
  true
}

// Says what's wrong with the line that `bytes` starts with.
fn problem_in(bytes: [u8], district: District) -> Problem {
  (whole_line, after) = bytes.cut('\n')
  unmarked = without_mark(whole_line)
  line = unmarked.strip_suffix("\r") else unmarked
  if after is none { return :cut_short(line.is_empty()) }
  (name, some(rest)) = line.cut(',') else return :missing_field
  (school, some(codes)) = rest.cut(',') else return :missing_field
  if names.parse(name) is none { return :bad_name }
  school_name = school.utf8() else return :unknown_school
  if not district.calendars.has(school_name) { return :unknown_school }
  if codes.size > district.year.session_count() { return :too_many_codes }
  session = codes.find_where(code => not district.codes.has(code)) else panic("the line is right")
  :unknown_code(year.session_names(district.year.first_day)[session])
}
