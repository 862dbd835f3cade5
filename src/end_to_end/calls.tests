// Recording calls, and listing them and the cases that are due.
import io
import server/scenarios { CommandResult, remove_file, run_command, write_file }
import ../call_file
import ../main {
  due_for_ada, failed, history, list_due, night, night_for_ada, printed, record, record_lines, rows,
  with_sample, write_calls,
}

// The last line repeats the fifth.
const first_calls = """
  2024-09-04,ada,1,call,done,"Rang home, ""back soon""\"
  2024-09-04,ben,2,call,done,
  2024-09-04,cleo,4,call,done,
  2024-09-04,dev,5,call,done,
  2024-09-06,eli,6,call,tried,no answer
  2024-09-05,eli,6,call,tried,
  2024-09-06,"eli",6,call,tried,"no answer"
  """

const later_calls = """
  2024-09-11,ada,1,welfare,tried,nobody in
  2024-09-03,ada,1,call,tried,
  2024-09-11,dev,5,call,again,
  2024-09-10,eli,6,call,again,wrong number
  2024-09-09,eli,6,call,done,
  """

test "a growing file of calls is recorded each night, as the registers are corrected"
    with scenarios {
  with_sample(() => {
    expect night(10, "NNNN NNNN//NNNN// NNNN----NNNN NNNN// //NNNN") == [
      "new,1,ada,2024-09-02 am,2024-09-03 pm,0,4,0,,call",
      "new,2,ben,2024-09-02 am,2024-09-03 pm,0,4,0,2024-09-04 am,call",
      "new,3,ben,2024-09-05 am,2024-09-06 pm,0,4,0,2024-09-07 am,call",
      "new,4,cleo,2024-09-02 am,2024-09-07 pm,0,8,4,,call",
      "new,5,dev,2024-09-02 am,2024-09-03 pm,0,4,0,2024-09-04 am,call",
      "new,6,eli,2024-09-03 am,2024-09-04 pm,0,4,0,,call",
    ]

    record_lines(first_calls)
    expect run_command(list_due) == printed("""
      case,student,first,last,excused,unexplained,unrecorded,returned,thresholds,due,tries,last_try
      6,eli,2024-09-03 am,2024-09-04 pm,0,4,0,,call,call,2,2024-09-06
      3,ben,2024-09-05 am,2024-09-06 pm,0,4,0,2024-09-07 am,call,call,0,
      """)

    expect night(11, "NNNNNNNNNN// NNNNI-NNNN// IIII////NNNN IIII// //NNNN") == [
      "escalated,1,ada,2024-09-02 am,2024-09-06 pm,0,10,0,2024-09-07 am,call welfare",
      "merged into 3,2,ben,2024-09-02 am,2024-09-03 pm,0,4,0,2024-09-04 am,call",
      "withdrawn,5,dev,2024-09-02 am,2024-09-03 pm,0,4,0,2024-09-04 am,call",
    ]

    write_calls("2024-09-11,ada,1,welfare,done,\n2024-09-11,eli,4,call,done,")
    expect run_command(record) == failed(1, "calls: line 3: the student has no such case")

    saved = call_file.header + first_calls.cut_last('\n').0
    write_file("calls", "\u{feff}{saved}\n\n{later_calls}\n".replace("\n", "\r\n"))
    expect run_command(record) == CommandResult {}
    expect rows(list_due) == [
      "4,cleo,2024-09-06 am,2024-09-07 pm,0,4,0,,call,call,0,",
      "6,eli,2024-09-03 am,2024-09-04 pm,0,4,0,,call,call,2,2024-09-06",
      "1,ada,2024-09-02 am,2024-09-06 pm,0,10,0,2024-09-07 am,call welfare,welfare,1,2024-09-11",
    ]

    expect run_command(history) == printed("{saved}\n{later_calls}")
    expect rows("{history} --student dev")
      == ["2024-09-04,dev,5,call,done,", "2024-09-11,dev,5,call,again,"]
    expect rows("{history} --student de").is_empty()
  })
}

test "a note that a spreadsheet would take for a formula is printed as it was recorded"
    with scenarios {
  with_sample(() => {
    expect night(10, "NNNN").size == 1
    lines = ["=1+1", "+44 20", "-none-", "@home"].map(note => "2024-09-04,ada,1,call,tried,{note}")
    record_lines(lines.join("\n"))
    expect rows(history) == lines
  })
}

test "calls need a casebook, and don't make one" with scenarios {
  with_sample(() => {
    write_calls("")
    command = each(record, history, list_due)
    expect run_command(command) == failed(2, "book: there's no casebook here")
    expect not scenarios.main_host().run_function(() => io.exists("book"))

    write_file("book/other", "")
    expect run_command(command) == failed(2, "book: there's no casebook here")
  })
}

test "a file of calls is refused for its first wrong line, whatever is wrong with it"
    with scenarios {
  with_sample(() => {
    expect night(10, "NNNN").size == 1
    write_calls("2027-03-01,ada,1,call,done,\n\n2027-03-02,ada,1,call,done,\nnonsense")
    expect run_command(record) == failed(1, "calls: line 4: the date is in the future")
    write_calls(
      "2027-03-01,ada,1,call,done,\n2027-03-01,ada,,call,done,\n2027-03-02,ada,1,call,done,"
    )
    expect run_command(record) == failed(1, "calls: line 3: expected a case's number")
    remove_file("calls")
    expect run_command(record) == failed(2, "calls: no such file or folder")

    record_lines("")
    expect rows(history).is_empty()
  })
}

test "the latest entry decides, by date and then by the order recorded" with scenarios {
  with_sample(() => {
    _ = night_for_ada("NNNN")
    record_lines("2024-09-05,ada,1,call,again,\n2024-09-05,ada,1,call,done,")
    record_lines("2024-09-04,ada,1,call,again,\n2024-09-06,ada,1,call,tried,")
    expect due_for_ada().is_empty()
    record_lines("2024-09-05,ada,1,call,again,once more\n2024-09-05,ada,1,call,done,")
    expect due_for_ada() == ["1: call,1,2024-09-06"]
  })
}

test "entries stay with their case's number, and count unless its spell begins on a later day"
    with scenarios {
  with_sample(() => {
    _ = night_for_ada("NNNNNNNNNN")
    record_lines("2024-09-02,ada,1,call,done,\n2024-09-10,ada,1,welfare,done,")
    for codes in ["NNNN", "////", "-NNNNNNNNNN"] {
      _ = night_for_ada(codes)
      expect due_for_ada().is_empty()
    }

    _ = night_for_ada("--NNNNNNNNNN")
    expect due_for_ada() == ["1: call,0,"]
    _ = night_for_ada("NNNN/NNNNNNNNNN")
    expect due_for_ada() == ["18: call welfare,0,"]
  })
}

test "a call can be recorded after a correction has taken its threshold or its day from the case"
    with scenarios {
  with_sample(() => {
    expect night(10, "NNNNNNNN NNNN----NNNN").size == 2
    expect night(11, "IIIIIIIIII IIII////NNNN").size == 1
    record_lines("2024-09-06,ada,1,call,done,has flu\n2024-09-04,ben,2,call,done,")

    // Ben's call came before the absence that his case has now.
    expect rows(list_due) == [
      "1,ada,2024-09-02 am,2024-09-06 pm,10,0,0,,welfare,welfare,0,",
      "2,ben,2024-09-06 am,2024-09-07 pm,0,4,0,,call,call,0,",
    ]

    write_calls(each("2024-09-01,ben,2,call,done,", "2024-09-06,ben,2,welfare,done,"))
    expect run_command(record).exit_code == 1
  })
}
