// Runs for one school.
import server/scenarios { CommandResult, run_command, write_file }
import ../main {
  failed, history, list_cases, list_due, printed, record, rows, three_schools, update, with_entries,
  with_three_schools,
}
import ../reports

test "totals and spells can be listed for one school" with scenarios {
  with_three_schools(() => {
    expect run_command("totals district registers --school elm --as-of 2024-09-05") == printed("""
      student,possible,present,excused,unexplained,unrecorded
      ben,6,2,0,4,0
      dev,6,4,0,0,2
      """)
    expect run_command("find district registers --as-of 2024-09-05 --school oak") == printed("""
      student,first,last,excused,unexplained,unrecorded,returned,thresholds
      ada,2024-09-02 am,2024-09-03 pm,0,4,0,2024-09-04 am,call
      """)
  })
}

// Those that take `--school`, each with its header.
const school_commands: List<(Text, Text)> = [
  ("totals district registers", reports.totals_header),
  ("find district registers", reports.spells_header),
  (update, reports.changes_header),
]

test "a school with no students gives the header alone" with scenarios {
  with_three_schools(() => {
    (command, header) = each(school_commands)
    expect run_command("{command} --as-of 2024-09-05 --school ash")
      == CommandResult { stdout: header }
  })
}

test "a school isn't confused with one whose name starts the same, or with a student"
    with scenarios {
  with_three_schools(() => {
    write_file("district", "{three_schools}school oakley\nschool Oak\nschool oa\n")
    write_file("registers", "oak,oakley,\r\n\u{feff}ada,oak,\r\n\nben,Oak,\ncleo,oa,\ndev,oak,\n")
    expect rows("totals district registers --as-of 2024-09-02 --school oak")
      == ["ada,2,0,0,0,2", "dev,2,0,0,0,2"]
  })
}

test "a school has to be named just as it is in the district file" with scenarios {
  with_three_schools(() => {
    for (command, _) in school_commands {
      for name in ["Oak", "oa", "oaks", "oak,elm"] {
        expect run_command("{command} --school {name}")
          == failed(1, "district: there's no school called {name}")
      }
    }

    expect run_command(list_cases) == failed(2, "book: there's no casebook here")
  })
}

test "for one school, the whole register file is still checked" with scenarios {
  with_three_schools(() => {
    (lines, message) = each(
      (
        "ada,oak,NNNN//\nben,elm,NN//N?//\n",
        "line 2: the code for 2024-09-04 pm isn't in the district file",
      ),
      ("ada,oak,NNNN\nben,fir,\n", "line 2: the school isn't in the district file"),
      ("ada,elm,\nada,oak,NNNN\n", "line 2: the student already has a line"),
      ("ada,oak,NNNN\nben,elm,\nben,ash,\n", "line 3: the student already has a line"),
      ("\n", "there are no students in the file"),
    )

    write_file("registers", lines)
    for (command, _) in school_commands {
      expect run_command("{command} --school oak") == failed(1, "registers: {message}")
    }

    expect run_command(list_cases) == failed(2, "book: there's no casebook here")
  })
}

test "the commands that don't read the registers don't take a school" with scenarios {
  with_entries(() => {
    for command in [list_cases, record, history, list_due] {
      outcome = run_command("{command} --school oakfield")
      expect outcome.exit_code == 2 and outcome.stdout == "" and outcome.stderr.contains("--school")
    }
  })
}

const second_night = "ada,oak,NNNN//\nben,elm,II//II//\ncleo,oak,//II--\ndev,elm,//////NNNN\n"

test "an update for one school lists and saves its changes" with scenarios {
  with_three_schools(() => {
    expect rows("{update} --as-of 2024-09-05") == [
      "new,1,ada,2024-09-02 am,2024-09-03 pm,0,4,0,2024-09-04 am,call",
      "new,2,ben,2024-09-02 am,2024-09-04 pm,0,4,0,2024-09-05 am,call",
    ]

    write_file("registers", second_night)
    expect run_command("{update} --as-of 2024-09-06 --school elm") == printed("""
      change,case,student,first,last,excused,unexplained,unrecorded,returned,thresholds
      withdrawn,2,ben,2024-09-02 am,2024-09-04 pm,0,4,0,2024-09-05 am,call
      new,3,dev,2024-09-05 am,2024-09-06 pm,0,4,0,,call
      """)
    expect rows(list_cases) == [
      "1,ada,2024-09-02 am,2024-09-03 pm,0,4,0,2024-09-04 am,call",
      "3,dev,2024-09-05 am,2024-09-06 pm,0,4,0,,call",
    ]
  })
}

test "another school's changes wait for an update that lists them" with scenarios {
  with_three_schools(() => {
    write_file("registers", "ada,oak,NNNN\nben,oak,NNNN\ncleo,oak,NNNN\n")
    expect rows(update).size == 3
    standing = rows(list_cases)

    write_file(
      "registers",
      "ada,oak,////\nben,oak,NNNNNNNNNN\ncleo,oak,NNNN/NNNN\ndev,oak,NNNN\neli,elm,NN//NN\n",
    )
    eli: Text = "4,eli,2024-09-02 am,2024-09-04 pm,0,4,0,,call"
    expect rows("{update} --school elm") == ["new,{eli}"]
    expect rows("{update} --school ash").is_empty()
    expect rows(list_cases) == standing + [eli]

    expect rows(each("{update} --school oak", update)) == [
      "withdrawn,1,ada,2024-09-02 am,2024-09-03 pm,0,4,0,,call",
      "escalated,2,ben,2024-09-02 am,2024-09-06 pm,0,10,0,,call welfare",
      "new,5,cleo,2024-09-04 pm,2024-09-06 am,0,4,0,,call",
      "new,6,dev,2024-09-02 am,2024-09-03 pm,0,4,0,,call",
    ]

    expect rows(update).is_empty()
  })
}

test "a student who has moved is their new school's, and isn't missing" with scenarios {
  with_three_schools(() => {
    expect rows(update).size == 2

    // Elm was shut on one of Ada's two days, and Ben has gone from the file.
    write_file("registers", "ada,elm,NNNN//\n")
    stderr = "spells: ben isn't in the registers, so their cases stay as they were\n"
    expect run_command("{update} --school oak")
      == CommandResult { stdout: reports.changes_header, stderr }
    withdrawn = "withdrawn,1,ada,2024-09-02 am,2024-09-03 pm,0,4,0,2024-09-04 am,call\n"
    expect run_command("{update} --school elm")
      == CommandResult { stdout: reports.changes_header + withdrawn, stderr }
  })
}

test "all schools share the casebook's date, which an unknown one doesn't move on" with scenarios {
  with_three_schools(() => {
    expect rows("{update} --as-of 2024-09-05 --school oak").size == 1
    expect run_command("{update} --school Elm").exit_code == 1
    expect rows("{update} --as-of 2024-09-06 --school ash").is_empty()
    expect run_command("{update} --as-of 2024-09-05 --school elm")
      == failed(1, "book: the casebook already runs to 2024-09-06, and can't go back")
  })
}
