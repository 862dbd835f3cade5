import system { FakeDisk }

with Fs, Disk, FileInfo, FileControl = FakeDisk.new()

const two_days = """
  year 2024-09-02 2024-09-03
  present /
  unexplained N
  threshold call 4 unexplained
  school oak
  """

// Returns each student's absences. The batches hold one line, a few lines or the whole file.
fn absences(text: Str, district_text: Str = two_days) -> Text {
  Fs.files["registers"] = copy text.bytes
  students = scan(
    io.open("registers"),
    district.parse(district_text),
    marks.put_totals,
    sizes: batches.Sizes { batch: each(1, 24, 4096), run: each(12, 4096) },
  )

  var found = List<Text>()
  for part in 0..students.part_count() {
    students.for_each_in_part(part, (_, record) => {
      summary = record.summary else panic("no school was chosen")
      found.push("{record.name.utf8_lossy()}={marks.Totals.read(summary).unexplained}")
    })
  }

  found.join(" ")
}

test "students keep the file's order" {
  expect absences("c,oak,NN\na,oak,\nb,oak,N/ N\nd,oak,/N\n") == "c=2 a=0 b=2 d=1"
}

test "a file with nobody in it is refused, but one whose first line is wrong says so" {
  expect absences(each("", "\u{feff}", "\u{feff}\r\n\n".repeat(9))) fails Invalid {
    line: none,
    problem: :no_students,
  }

  expect absences("\na,elm,N\n") fails Invalid { line: 2, problem: :unknown_school }
}

test "blank lines, CR LF and byte-order marks are passed over" {
  expect absences("\u{feff}a,oak,NNNN\r\n\r\n\n\u{feff}b,oak,N\r\n") == "a=4 b=1"
}

test "the first wrong line is reported, whichever batch it's in" {
  (line, problem) = each(
    ("d,oak", Problem.missing_field),
    ("=d,oak,N", :bad_name),
    (",oak,N", :bad_name),
    ("d e,oak,N", :bad_name),
    ("\u{feff}\u{feff}d,oak,N", :bad_name),
    ("\r\r", :missing_field),
    ("d,elm,N", :unknown_school),
    ("d,oakley,N", :unknown_school),
    ("d,,N", :unknown_school),
    ("d,oak,N\rN", :unknown_code("2024-09-02 pm")),
    ("d,oak," + "N".repeat(800), Problem.too_many_codes),
    ("d,oak,NNNNN", :too_many_codes),
    ("d,oak,NNé", :unknown_code("2024-09-03 am")),
    ("a,oak,N", :repeated_student),
  )

  expect absences("a,oak,N\nb,oak,N\n\nc,oak,N\n{line}\nalso wrong\n") fails Invalid {
    line: 5,
    problem,
  }
}

test "a file that stops in the middle of a line is refused" {
  expect absences("a,oak,NNNN\nb,oak,NN") fails Invalid { line: 2, problem: :cut_short(false) }
  expect absences("a,oak,NN") fails Invalid { line: 1, problem: :cut_short(false) }
  expect absences("a,oak,NN\n\u{feff}") fails Invalid { line: 2, problem: :cut_short(true) }
}

test "a short line isn't joined to the next, though they end where the one before would" {
  district_text = two_days.replace("2024-09-03", "2024-09-30")
  expect absences("a,oak,NNNNNNNNN\nb,oak,N\nc,oak,N\n", district_text) == "a=9 b=1 c=1"
}

test "lines are read in runs, with blank lines counted among them" {
  lines = List.filled_by(2 * students_at_once, n => "s{n},oak,N\n\n").join("")
  expect absences(lines).words().count() == 2 * students_at_once
  expect absences(lines + "s0,oak,\n") fails Invalid {
    line: 4 * students_at_once + 1,
    problem: :repeated_student,
  }
}

test "the first unknown code is the one reported" {
  whole_year = two_days.replace("2024-09-03", "2025-09-07")
  expect absences("a,oak," + "/".repeat(700) + "??\n", whole_year) fails Invalid {
    line: 1,
    problem: :unknown_code("2025-08-18 am"),
  }
}
