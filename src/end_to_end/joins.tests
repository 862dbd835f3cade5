// Corrections that join spells or split them, and what becomes of their cases and calls.
import random
import server/scenarios { CommandResult, run_command, write_file }
import ../main {
  due_for_ada, failed, history, list_cases, list_due, night, night_for_ada, open_every_day, record,
  record_lines, rows, twice_merged, update, warnings, with_sample, write_calls,
}
import ../reports

test "two cases merge when the mark between them is corrected" with scenarios {
  with_sample(() => {
    write_file("registers", "ada,oakfield,NNNN/NNNNN\n")
    expect rows(update).size == 2
    write_file("registers", "ada,oakfield,NNNN-NNNNN\n")
    expect rows(update)
      == ["merged into 2,1,ada,2024-09-02 am,2024-09-03 pm,0,4,0,2024-09-04 am,call"]
  })
}

test "undoing a join reopens the case that it merged, even if all that was on one day"
    with scenarios {
  with_sample(() => {
    for codes in twice_merged.words() { _ = night_for_ada(codes) }
    expect night_for_ada("NNNN//////NNNN")
      == ["reopened,1,ada,2024-09-02 am,2024-09-03 pm,0,4,0,2024-09-04 am,call"]
  })
}

test "entries follow a chain of merges, until their case is reopened" with scenarios {
  with_sample(() => {
    // Case 1 is merged into 2 and loses its dates, and then case 2 is merged into 3.
    for codes in "NNNN/NNNN/NNNN NNNNNNNNN/NNNN ////NNNNNNNNNN".words() { _ = night_for_ada(codes) }
    record_lines("2024-09-10,ada,1,call,done,\n2024-09-10,ada,2,call,tried,")
    expect due_for_ada() == ["3: welfare,0,"]
    _ = night_for_ada("NNNNNNNNN/NNNN")
    expect due_for_ada() == ["3: call,0,"]
    _ = night_for_ada("NNNN/NNNN/NNNN")
    expect due_for_ada() == ["3: call,0,", "2: call,1,2024-09-10"]
  })
}

test "a split spell's case stays with its earliest part, and the later ones are new"
    with scenarios {
  with_sample(() => {
    expect night(10, "NNNN NNNNNNNNNNNNNNNN NNNN//NNNN NNNNNNNN ----NNNN") == [
      "new,1,ada,2024-09-02 am,2024-09-03 pm,0,4,0,,call",
      "new,2,ben,2024-09-02 am,2024-09-09 pm,0,16,0,,call welfare",
      "new,3,cleo,2024-09-02 am,2024-09-03 pm,0,4,0,2024-09-04 am,call",
      "new,4,cleo,2024-09-05 am,2024-09-06 pm,0,4,0,,call",
      "new,5,dev,2024-09-02 am,2024-09-05 pm,0,8,0,,call",
      "new,6,eli,2024-09-04 am,2024-09-05 pm,0,4,0,,call",
    ]

    expect night(11, "NNNN--NN NNNNNNNNNNNNNNNN NNNNNNNNNN NNNNNNNN ----NNNN") == [
      "escalated,4,cleo,2024-09-02 am,2024-09-06 pm,0,10,0,,call welfare",
      "merged into 4,3,cleo,2024-09-02 am,2024-09-03 pm,0,4,0,2024-09-04 am,call",
    ]

    // Cleo's join is undone. Dev's first part meets no threshold, and Eli's has none of the dates.
    expect night(12, "NNNN//NNNN NNNN//NNNN//NNNN NNNN//NNNN NN//NNNN NNNN-/NNNN") == [
      "new,7,ada,2024-09-05 am,2024-09-06 pm,0,4,0,,call",
      "new,8,ben,2024-09-05 am,2024-09-06 pm,0,4,0,2024-09-07 am,call",
      "new,9,ben,2024-09-08 am,2024-09-09 pm,0,4,0,,call",
      "reopened,3,cleo,2024-09-02 am,2024-09-03 pm,0,4,0,2024-09-04 am,call",
      "new,10,eli,2024-09-02 am,2024-09-03 pm,0,4,0,2024-09-04 pm,call",
    ]

    expect rows(list_cases) == [
      "1,ada,2024-09-02 am,2024-09-03 pm,0,4,0,2024-09-04 am,call",
      "7,ada,2024-09-05 am,2024-09-06 pm,0,4,0,,call",
      "2,ben,2024-09-02 am,2024-09-03 pm,0,4,0,2024-09-04 am,call",
      "8,ben,2024-09-05 am,2024-09-06 pm,0,4,0,2024-09-07 am,call",
      "9,ben,2024-09-08 am,2024-09-09 pm,0,4,0,,call",
      "3,cleo,2024-09-02 am,2024-09-03 pm,0,4,0,2024-09-04 am,call",
      "4,cleo,2024-09-05 am,2024-09-06 pm,0,4,0,,call",
      "5,dev,2024-09-04 am,2024-09-05 pm,0,4,0,,call",
      "6,eli,2024-09-05 am,2024-09-06 pm,0,4,0,,call",
      "10,eli,2024-09-02 am,2024-09-03 pm,0,4,0,2024-09-04 pm,call",
    ]

    expect night(13, "NNNN//NNNNNNNNNN NNNN//NNNN//NNNN NNNN//NNNN NN//NNNN NNNN-/NNNN")
      == ["escalated,7,ada,2024-09-05 am,2024-09-09 pm,0,10,0,,call welfare"]
  })
}

const with_one_threshold = open_every_day.replace("threshold welfare 10 absent\n", "")

test "a split may reopen a withdrawn case, and a joined case is still joined once it's withdrawn"
    with scenarios {
  with_sample(() => {
    expect night(10, "NNNN/NNNN NNNN/NNNN/ NNNN", with_one_threshold) == [
      "new,1,ada,2024-09-02 am,2024-09-03 pm,0,4,0,2024-09-04 am,call",
      "new,2,ada,2024-09-04 pm,2024-09-06 am,0,4,0,,call",
      "new,3,ben,2024-09-02 am,2024-09-03 pm,0,4,0,2024-09-04 am,call",
      "new,4,ben,2024-09-04 pm,2024-09-06 am,0,4,0,2024-09-06 pm,call",
      "new,5,cleo,2024-09-02 am,2024-09-03 pm,0,4,0,,call",
    ]

    expect night(11, "IIII/NNNN NNNNNNNNN/ NNNN", with_one_threshold) == [
      "withdrawn,1,ada,2024-09-02 am,2024-09-03 pm,0,4,0,2024-09-04 am,call",
      "merged into 4,3,ben,2024-09-02 am,2024-09-03 pm,0,4,0,2024-09-04 am,call",
    ]

    record_lines("""
      2024-09-11,ben,04,call,done,=spoke to father
      2024-09-06,ada,2,call,done,
      2024-09-03,ben,3,call,tried,
      """)

    write_file("registers", "ada,oak,IIIIINNNN--NN\nben,oak,//////////\n")
    withdrawn = "withdrawn,4,ben,2024-09-02 am,2024-09-06 am,0,9,0,2024-09-06 pm,call\n"
    expect run_command("{update} --as-of 2024-09-12")
      == CommandResult { stdout: reports.changes_header + withdrawn, stderr: warnings(["cleo"]) }

    expect night(13, "IIIIINNNN//NNNN NNNNNNNNN/ NNNN", with_one_threshold) == [
      "reopened,1,ada,2024-09-02 am,2024-09-06 am,5,4,0,2024-09-06 pm,call",
      "reopened,4,ben,2024-09-02 am,2024-09-06 am,0,9,0,2024-09-06 pm,call",
    ]

    // Ada's running absence keeps case 2, but it began after her call. Ben's call counts again.
    expect rows(list_due) == [
      "2,ada,2024-09-07 pm,2024-09-09 am,0,4,0,,call,call,0,",
      "5,cleo,2024-09-02 am,2024-09-03 pm,0,4,0,,call,call,0,",
      "1,ada,2024-09-02 am,2024-09-06 am,5,4,0,2024-09-06 pm,call,call,0,",
    ]

    expect rows("{history} --student ben")
      == ["2024-09-11,ben,4,call,done,=spoke to father", "2024-09-03,ben,3,call,tried,"]
  })
}

const with_illness = open_every_day.replace("welfare 10 absent", "illness 10 excused")

test "as spells are joined, split and explained, each keeps its own case and calls" with scenarios {
  with_sample(() => {
    three = "NNNN/NNNN/NNNN/"
    first = "NNNN/NNNN {three} {three} NNNN/NNNN/ NNNNNNNN NNNN----NNNN {three}"
    expect night(10, first, with_illness).size == 15

    second = """
      NNNNNNNNN--NN NNNNNNNNN/NNNN/ NNNNNNNNN/NNNN/ NNNNNNNNN/ IIIIIIIIII IIII////NNNN
      NNNNNNNNNNNNNN/
      """
    expect night(11, second, with_illness) == [
      "merged into 2,1,ada,2024-09-02 am,2024-09-03 pm,0,4,0,2024-09-04 am,call",
      "merged into 4,3,ben,2024-09-02 am,2024-09-03 pm,0,4,0,2024-09-04 am,call",
      "merged into 7,6,cleo,2024-09-02 am,2024-09-03 pm,0,4,0,2024-09-04 am,call",
      "merged into 10,9,dev,2024-09-02 am,2024-09-03 pm,0,4,0,2024-09-04 am,call",
      "escalated,11,eli,2024-09-02 am,2024-09-06 pm,10,0,0,,illness",
      "merged into 15,13,gus,2024-09-02 am,2024-09-03 pm,0,4,0,2024-09-04 am,call",
      "merged into 15,14,gus,2024-09-04 pm,2024-09-06 am,0,4,0,2024-09-06 pm,call",
    ]

    record_lines("""
      2024-09-09,ada,2,call,done,
      2024-09-09,ben,4,call,done,
      2024-09-09,cleo,7,call,done,
      2024-09-09,dev,10,call,done,
      2024-09-06,eli,11,call,done,has flu
      2024-09-04,fay,12,call,done,
      2024-09-09,gus,13,call,done,
      """)

    others = "IIIIIIIIII IIII////NNNN NNNNNNNNN/NNNN/"
    third = "NNNNNNNNN//NNNN NNNN/NNNNNNNNN/ NNNNNNNNNNNNNN/ NNNN/IIII/ {others}"
    expect night(12, third, with_illness) == [
      "new,16,ada,2024-09-07 pm,2024-09-09 am,0,4,0,,call",
      "reopened,3,ben,2024-09-02 am,2024-09-03 pm,0,4,0,2024-09-04 am,call",
      "merged into 5,4,ben,2024-09-02 am,2024-09-06 am,0,9,0,2024-09-06 pm,call",
      "merged into 8,7,cleo,2024-09-02 am,2024-09-06 am,0,9,0,2024-09-06 pm,call",
      "reopened,9,dev,2024-09-02 am,2024-09-03 pm,0,4,0,2024-09-04 am,call",
      "withdrawn,10,dev,2024-09-02 am,2024-09-06 am,0,9,0,2024-09-06 pm,call",
      "reopened,14,gus,2024-09-02 am,2024-09-06 am,0,9,0,2024-09-06 pm,call",
    ]

    fourth = "NNNNNNNNN//NNNN {three} NNNN/NNNNNNNNN/ NNNN/NNNN/ {others}"
    expect night(13, fourth, with_illness) == [
      "reopened,4,ben,2024-09-04 pm,2024-09-06 am,0,4,0,2024-09-06 pm,call",
      "reopened,6,cleo,2024-09-02 am,2024-09-03 pm,0,4,0,2024-09-04 am,call",
      "reopened,10,dev,2024-09-04 pm,2024-09-06 am,0,4,0,2024-09-06 pm,call",
    ]

    expect rows(list_due) == [
      "16,ada,2024-09-07 pm,2024-09-09 am,0,4,0,,call,call,0,",
      "11,eli,2024-09-02 am,2024-09-06 pm,10,0,0,,illness,illness,0,",
      "12,fay,2024-09-06 am,2024-09-07 pm,0,4,0,,call,call,0,",
      "3,ben,2024-09-02 am,2024-09-03 pm,0,4,0,2024-09-04 am,call,call,0,",
      "5,ben,2024-09-07 am,2024-09-08 pm,0,4,0,2024-09-09 am,call,call,0,",
      "6,cleo,2024-09-02 am,2024-09-03 pm,0,4,0,2024-09-04 am,call,call,0,",
      "9,dev,2024-09-02 am,2024-09-03 pm,0,4,0,2024-09-04 am,call,call,0,",
      "15,gus,2024-09-07 am,2024-09-08 pm,0,4,0,2024-09-09 am,call,call,0,",
    ]

    write_calls("""
      2024-09-02,fay,12,call,tried,
      2024-09-05,eli,11,call,tried,
      2024-09-09,ada,2,illness,done,
      """)
    expect run_command(record) == failed(1, "calls: line 4: the case has never met that threshold")
  })
}

// Ada has five spells, and each night any of the gaps between them may be marked absent.
test "however spells are joined and parted, each has its own case, and its call goes with it" (
  seed: u64,
) with scenarios {
  with_sample(() => {
    var rng = random.new(seed)
    spell_codes = List.filled_by(5, _ => "N".repeat(4 + rng.below(3)))
    var gaps = List.filled_by(5, _ => "/".repeat(1 + rng.below(2)))
    called = List.filled_by(5, _ => rng.below(2) == 0)
    for round in 0..8 {
      codes = List.filled_by(5, i => spell_codes[i] + gaps[i]).join("")
      listed = night(30, codes, with_illness)
      expect listed.count(row => row.starts_with("new,")) == if round == 0 { 5 } else { 0 }
      if round == 0 {
        calls = [0, 1, 2, 3, 4].filter(i => called[i]).map(i => "2024-09-30,ada,{i + 1},call,done,")
        record_lines(calls.join("\n"))
      }

      // Spells that are joined have the last one's case, and are due unless one had a call.
      var standing = List<Text>(), waiting = List<Text>(), first = 0, end = 0, has_call = false
      for i in 0..5 {
        end += spell_codes[i].size + gaps[i].size
        has_call = has_call or called[i]
        if i < 4 and not gaps[i].has('/') { continue }
        case = "{i + 1},ada,2024-09-{(2 + first / 2).zero_pad(2)} {["am", "pm"][first % 2]},"
        standing.push(case)
        if not has_call { waiting.push(case) }
        (first, has_call) = (end, false)
      }

      expect rows(list_cases).map(row => copy row[..20]) == standing
      expect rows(list_due).map(row => copy row[..20]) == waiting
      for edit gap in gaps[..4] { gap = ["/", "/", "N", "-"][rng.below(4)].repeat(gap.size) }
    }
  })
}
