// What `totals` and `find` make of their inputs, and the inputs that are refused.
import file_details
import io
import random
import server/scenarios { read_file_bytes, run_command, write_file }
import ../main {
  corrected_registers, failed, history, list_cases, list_due, printed, record, rows,
  sample_district, saved_file, update, with_sample, with_three_schools,
}

test "totals follow each school's calendar" with scenarios {
  with_sample(() => {
    expect run_command("totals district registers --as-of 2024-09-20") == printed("""
      student,possible,present,excused,unexplained,unrecorded
      ada,26,22,0,4,0
      ben,28,23,0,5,0
      cleo,26,12,0,12,2
      dev,28,21,0,1,6
      eli,28,21,2,5,0
      """)
  })
}

test "spells are listed with their dates and the thresholds that they meet" with scenarios {
  with_sample(() => {
    expect run_command("find district registers") == printed("""
      student,first,last,excused,unexplained,unrecorded,returned,thresholds
      ada,2024-09-06 am,2024-09-11 pm,0,4,0,2024-09-12 am,call
      cleo,2024-09-12 am,2024-09-20 pm,0,12,2,,call welfare
      eli,2024-09-14 am,2024-09-17 pm,0,5,0,2024-09-18 am,call
      """)
    expect rows("find district registers --as-of 2024-09-10").is_empty()
  })
}

test "absences that were entered in advance don't count yet" with scenarios {
  with_sample(() => {
    write_file(
      "district",
      "year 2027-02-28 2027-03-05\nexcused I\nthreshold call 5 absent\nschool oak",
    )
    write_file("registers", "ada,oak,IIIIIIII\n")
    expect rows("totals district registers") == ["ada,4,0,4,0,0"]
    expect run_command("totals district registers --as-of 2027-03-02")
      == failed(1, "--as-of 2027-03-02 is in the future")
  })
}

test "a file that's wrong or missing is named, and nothing is printed" with scenarios {
  with_sample(() => {
    write_file("typo", "ada,oakfield,//\nben,oakfield,//?\n")
    expect run_command("totals district typo")
      == failed(1, "typo: line 2: the code for 2024-09-03 am isn't in the district file")
    expect run_command("totals registers district")
      == failed(1, "registers: line 1: the file has to start with: year FIRST-DAY LAST-DAY")
    expect run_command(each("totals district gone", "totals gone registers"))
      == failed(2, "gone: no such file or folder")
  })
}

test "a district file that isn't UTF-8 is refused" with scenarios {
  with_sample(() => {
    in_utf16 = concat([[0xff, 0xfe], sample_district.bytes.flat_map(byte => [byte, 0])])
    write_file("district", each(concat(["# St Mary", [0x92], "s\n", sample_district]), in_utf16))
    expect run_command(each(update, "find district registers", "totals district registers"))
      == failed(1, "district: it isn't UTF-8 text")
  })
}

test "a district file gives exit code 2 only if it can't be read, whatever is in it" (
  bytes: List<u8>,
) with scenarios {
  with_sample(() => {
    write_file("district", concat([bytes, "\nnonsense\n"]))
    outcome = run_command("totals district registers")
    expect outcome.exit_code == 1 and outcome.stdout == ""
    expect outcome.stderr.starts_with("spells: district: ")

    scenarios.main_host().run_function(() => file_details.chmod("district", 0))
    expect run_command("totals district registers").exit_code == 2
  })
}

test "an update that's refused leaves the casebook alone" with scenarios {
  with_sample(() => {
    expect rows(update).size == 3
    saved = read_file_bytes("book/cases") else panic("the update saved nothing")
    expect run_command("{update} --as-of 2024-09-05")
      == failed(1, "book: the casebook already runs to 2027-03-01, and can't go back")

    write_file("next", "year 2025-09-01 2026-07-17\nthreshold call 4 absent")
    expect run_command("update next registers --casebook book")
      == failed(1, "book: the casebook is for the year that began on 2024-09-02")

    write_file("registers", corrected_registers + "fay\n")
    expect run_command(update) == failed(1, "registers: line 6: expected STUDENT,SCHOOL,CODES")
    expect read_file_bytes("book/cases") == saved

    write_file("book/cases", saved[..each(0, saved.size / 2, saved.size - 1)])
    expect run_command(update) == failed(1, "book: the casebook is damaged")
  })
}

test "an empty register file is refused, and doesn't move the casebook's date on" with scenarios {
  with_sample(() => {
    expect rows("{update} --as-of 2024-09-12").size == 1
    write_file("empty", "")
    expect run_command("update district empty --casebook book --as-of 2024-09-20")
      == failed(1, "empty: there are no students in the file")
    expect rows("{update} --as-of 2024-09-13").size == 1
  })
}

test "whatever blank lines they have, registers are accepted just if they have a student" (
  seed: u64,
) with scenarios {
  with_sample(() => {
    expect rows("{update} --as-of 2024-09-13").size == 2
    saved = (saved_file("cases"), saved_file("patches"))
    var rng = random.new(seed)
    blanks = List
      .filled_by(rng.below(4), _ => {
        ["", "\u{feff}"][rng.below(2)] + ["\n", "\r\n"][rng.below(2)]
      })
      .join("")

    for ending in ["", "\u{feff}", "\r"] {
      write_file("registers", blanks + ending)
      for command in [update, "find district registers", "totals district registers"] {
        expect run_command(command) == failed(1, "registers: there are no students in the file")
      }
    }

    expect (saved_file("cases"), saved_file("patches")) == saved
    write_file("registers", "{blanks}ada,oakfield,\n{blanks}")
    expect rows("totals district registers --as-of 2024-09-03") == ["ada,4,0,0,0,4"]
    expect rows("find district registers").is_empty()
    expect run_command(update).exit_code == 0
  })
}

test "an option that's given twice is refused by name, and nothing is printed or saved"
    with scenarios {
  with_three_schools(() => {
    for (command, option) in [
      ("find district registers --school oak --school elm", "--school"),
      ("totals district registers --school oak --school=oak", "--school"),
      ("update --school oak district registers --casebook book --school elm", "--school"),
      ("{update} --as-of 2024-09-05 --as-of 2024-09-06", "--as-of"),
      ("{update} --casebook book", "--casebook"),
      ("{list_cases} --casebook other", "--casebook"),
      ("{record} --casebook other", "--casebook"),
      ("{list_due} --casebook other", "--casebook"),
      ("{history} --student ada --student ben", "--student"),
    ] {
      outcome = run_command(command)
      expect outcome.exit_code == 2 and outcome.stdout == ""
      expect outcome.stderr.contains("{option} was given twice")
    }

    expect not scenarios.main_host().run_function(() => io.exists("book"))
  })
}
