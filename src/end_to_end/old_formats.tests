// Casebooks that earlier releases saved.
import io
import server/scenarios { read_file_bytes, remove_file, run_command, write_file }
import ../formats { Format }
import ../main {
  cleo_rung, due_for_ada, expect_unpaired, failed, history, list_cases, many_absent_again, night,
  night_for_ada, record, record_lines, rows, sample_registers, saved_file, update,
  with_patched_book, with_sample, write_calls,
}

// This is what the first release saved after README.md's two updates.
pub const first_format_book: [u8] = embed "../../sample/first-format.casebook"

// The second format differs only in how its files start.
pub fn in_second_format(file: [u8]) -> List<u8> { concat(["spells 2", file[8..]]) }

// This is what the third release saved after the nights of `main.twice_merged`. It merged case 1
// into 2, which shrank to the dates of case 1 and was then merged into 3.
const third_format_cases: [u8] = embed "../../sample/third-format-cases.casebook"
const third_format_patches: [u8] = embed "../../sample/third-format-patches.casebook"

// This is what the fourth release saved after these nights, of which the last is `fourth_night`:
//   Ada   NNNN/NNNN/NNNN  NNNNNNNNN/NNNN  NNNNNNNNNNNNNN
//   Ben   NNNN/NNNN/NNNN  NNNNNNNNNNNNNN  NNNNNNNNN/NNNN
//   Cleo  NNNN/NNNN/NNNN  NNNNNNNNN/NNNN  NNNN//////NNNN  NNNNNNNNNNNNNN
//   Dev   NNNN/NNNN       NNNNNNNNN       NNNNNNNNN--NN
//   Eli   NNNNNNNN        --IIIIIIIIII
const fourth_format_cases: [u8] = embed "../../sample/fourth-format-cases.casebook"
const fourth_format_patches: [u8] = embed "../../sample/fourth-format-patches.casebook"
const fourth_night = "NNNNNNNNNNNNNN NNNNNNNNN/NNNN NNNNNNNNNNNNNN NNNNNNNNN--NN --IIIIIIIIII"

// In the third and fourth formats, it's the casebook above. The others have the sample's cases.
pub fn write_book(format: Format) {
  match format {
    :first => write_file("book/cases", first_format_book)
    :second => {
      expect rows(update).size == 3
      write_file("book/cases", in_second_format(saved_file("cases")))
      remove_file("book/patches")
    }
    :third => {
      write_file("book/cases", third_format_cases)
      write_file("book/patches", third_format_patches)
    }
    :fourth => {
      write_file("book/cases", fourth_format_cases)
      write_file("book/patches", fourth_format_patches)
    }
    :fifth => expect rows(update).size == 3
  }
}

test "each of those casebooks is in the format that was asked for" with scenarios {
  with_sample(() => {
    format = each(Format.all)
    write_book(format)
    expect scenarios.main_host().run_function(() => formats.of_file(io.open("book/cases")))
      == format
  })
}

test "a casebook in the first format is listed, and carried on" with scenarios {
  with_sample(() => {
    write_book(:first)
    standing: List<Text> = [
      "2,cleo,2024-09-12 am,2024-09-20 pm,0,12,2,,call welfare",
      "3,eli,2024-09-14 am,2024-09-17 pm,0,5,0,2024-09-18 am,call",
    ]

    expect rows(list_cases) == standing

    // Cleo is missing from the file, so hers keeps the thresholds that were saved by name.
    write_file("registers", sample_registers.replace("cleo", "fay"))
    expect run_command(update).stdout.lines()[1..] == [
      "reopened,1,ada,2024-09-06 am,2024-09-11 pm,0,4,0,2024-09-12 am,call",
      "new,4,fay,2024-09-12 am,2024-09-20 pm,0,12,2,,call welfare",
    ]

    expect rows(list_cases)[1..3] == standing
    write_file("book/cases", first_format_book[..first_format_book.size - 1])
    expect run_command(list_cases) == failed(1, "book: the casebook is damaged")
  })
}

test "a casebook in the second format is carried on, and then needs both files" with scenarios {
  with_patched_book(() => {
    standing = rows(list_cases)
    for name in ["cases", "patches"] {
      write_file("book/{name}", in_second_format(saved_file(name)))
    }

    expect rows(list_cases) == standing
    expect rows(update).is_empty() and rows(list_cases) == standing
    remove_file("book/patches")
    expect_unpaired()
  })
}

test "in the second format, patches may be missing or for other pages" with scenarios {
  with_patched_book(() => {
    write_file("stale", in_second_format(saved_file("patches")))
    write_file("registers", many_absent_again + sample_registers)
    expect rows(update).size == 40
    write_file("book/cases", in_second_format(saved_file("cases")))
    remove_file("book/patches")
    expect rows(list_cases).size == 83

    write_file("book/patches", read_file_bytes("stale") else panic("it was just written"))
    expect rows(list_cases).size == 83
    scenarios.check_all_or_nothing(update, reads: [list_cases])
    remove_file("book/cases")
    expect_unpaired()
  })
}

test "in the third format, the cases that don't stand all ended at the same time" with scenarios {
  with_sample(() => {
    write_book(:third)
    expect rows(list_cases).size == 17
    expect night_for_ada("NNNN//////NNNN")
      == ["reopened,1,ada,2024-09-02 am,2024-09-03 pm,0,4,0,2024-09-04 am,call"]
    expect rows(list_cases).size == 18 and saved_file("cases") == third_format_cases
    expect night_for_ada("NNNNNNNNNNNNNN").size == 2
    expect rows(list_cases).size == 17
  })
}

test "a case that an earlier release merged counts as withdrawn" with scenarios {
  with_sample(() => {
    write_book(:third)
    record_lines("2024-09-10,ada,2,call,done,")
    expect due_for_ada() == ["3: call welfare,0,"]
  })
}

test "in the fourth format, a case's past begins with its saved row" with scenarios {
  with_sample(() => {
    write_book(:fourth)
    expect night(12, fourth_night).is_empty()
    expect night(12, fourth_night.replace("--IIIIIIIIII", "------IIII")).size == 1
    record_lines("2024-09-03,eli,12,welfare,done,")
    write_calls("2024-09-03,eli,12,call,done,")
    expect run_command(record) == failed(1, "calls: line 2: the case has never met that threshold")
    write_calls("2024-09-02,eli,12,welfare,done,")
    expect run_command(record)
      == failed(1, "calls: line 2: the date is before the case's first day")
  })
}

test "a join that was saved in the fourth format can be undone" with scenarios {
  with_sample(() => {
    write_book(:fourth)
    if each(true, false) { expect night(12, fourth_night).is_empty() }
    three = "NNNN/NNNN/NNNN"
    expect night(13, "NNNN/NNNNNNNNN {three} NNNN//////NNNN NNNNNNNNN//NNNN --IIIIIIIIII") == [
      "reopened,1,ada,2024-09-02 am,2024-09-03 pm,0,4,0,2024-09-04 am,call",
      "reopened,4,ben,2024-09-02 am,2024-09-03 pm,0,4,0,2024-09-04 am,call",
      "reopened,8,cleo,2024-09-02 am,2024-09-03 pm,0,4,0,2024-09-04 am,call",
      "new,13,dev,2024-09-07 pm,2024-09-09 am,0,4,0,,call",
    ]

    expect night(13, "{three} {three} NNNN//////NNNN NNNN/NNNN//NNNN --IIIIIIIIII") == [
      "reopened,2,ada,2024-09-04 pm,2024-09-06 am,0,4,0,2024-09-06 pm,call",
      "reopened,10,dev,2024-09-02 am,2024-09-03 pm,0,4,0,2024-09-04 am,call",
    ]
  })
}

test "a casebook in any format starts with no entries, and recording changes no case"
    with scenarios {
  with_sample(() => {
    format = each(Format.all)
    write_book(format)
    standing = rows(list_cases)
    expect rows(history).is_empty()

    entry: Text = match format {
      :third | :fourth => "2024-09-12,ada,3,welfare,done,"
      :first | :second | :fifth => cleo_rung
    }

    for _ in 0..2 {
      record_lines(entry)
      expect rows(history) == [entry] and rows(list_cases) == standing
    }
  })
}
