// The changes that an update lists, and the cases that it leaves standing.
import server/scenarios { run_command, write_file }
import ../main {
  corrected_registers, failed, list_cases, printed, rows, sample_district, sample_registers, update,
  with_sample,
}

test "a case is listed when it opens, escalates, is withdrawn or reopens" with scenarios {
  with_sample(() => {
    expect run_command("{update} --as-of 2024-09-13") == printed("""
      change,case,student,first,last,excused,unexplained,unrecorded,returned,thresholds
      new,1,ada,2024-09-06 am,2024-09-11 pm,0,4,0,2024-09-12 am,call
      new,2,cleo,2024-09-12 am,2024-09-13 pm,0,4,0,,call
      """)
    expect rows("{update} --as-of 2024-09-16").is_empty()

    write_file("registers", corrected_registers)
    expect rows("{update} --as-of 2024-09-20") == [
      "withdrawn,1,ada,2024-09-06 am,2024-09-11 pm,0,4,0,2024-09-12 am,call",
      "escalated,2,cleo,2024-09-12 am,2024-09-20 pm,0,12,2,,call welfare",
      "new,3,eli,2024-09-14 am,2024-09-17 pm,0,5,0,2024-09-18 am,call",
    ]

    write_file("registers", sample_registers)
    expect rows(update) == ["reopened,1,ada,2024-09-06 am,2024-09-11 pm,0,4,0,2024-09-12 am,call"]
  })
}

test "the standing cases are listed as the last update left them" with scenarios {
  with_sample(() => {
    expect run_command(list_cases) == failed(2, "book: there's no casebook here")
    expect rows("{update} --as-of 2024-09-13").size == 2
    write_file("registers", corrected_registers)
    expect rows("{update} --as-of 2024-09-16").size == 1
    expect run_command(list_cases) == printed("""
      case,student,first,last,excused,unexplained,unrecorded,returned,thresholds
      2,cleo,2024-09-12 am,2024-09-16 pm,0,6,0,,call
      """)
  })
}

test "a case carries on when its first days are cleared or declared closed" with scenarios {
  with_sample(() => {
    write_file("registers", "ada,oakfield,NNNN\n")
    expect rows(update).size == 1
    (closure, codes) = each(("", "----NNNN"), ("closed 2024-09-02..2024-09-03\n", "NNNNNNNN"))
    write_file("district", sample_district.replace("closed sat\n", "closed sat\n{closure}"))
    write_file("registers", "ada,oakfield,{codes}\n")
    expect rows(update).is_empty()
    expect rows(list_cases) == ["1,ada,2024-09-04 am,2024-09-05 pm,0,4,0,,call"]
  })
}

test "a case stays with its own absences, and a later spell is listed as new" with scenarios {
  with_sample(() => {
    write_file("registers", "ada,oakfield,NNNNNN\n")
    expect rows(update) == ["new,1,ada,2024-09-02 am,2024-09-04 pm,0,6,0,,call"]

    // She was in on Wednesday morning after all, and that afternoon's mark is cleared.
    write_file("registers", "ada,oakfield,NNNN/-NNNN\n")
    expect rows(update) == ["new,2,ada,2024-09-05 am,2024-09-06 pm,0,4,0,,call"]
    expect rows(list_cases)[0] == "1,ada,2024-09-02 am,2024-09-03 pm,0,4,0,2024-09-04 am,call"
  })
}

test "a student who is missing from the registers keeps their case" with scenarios {
  with_sample(() => {
    expect rows(update).size == 3
    write_file("fewer", sample_registers.cut('\n').1 else "")
    outcome = run_command("update district fewer --casebook book")
    expect outcome.exit_code == 0 and outcome.stdout.lines().size == 1
    expect outcome.stderr
      == "spells: ada isn't in the registers, so their cases stay as they were\n"
    expect rows(update).is_empty()
  })
}

test "a case from after the end of a shortened year is withdrawn with its dates" with scenarios {
  with_sample(() => {
    write_file("registers", "ada,oakfield,//NNNN\n")
    expect rows(update).size == 1
    write_file("district", "year 2024-09-02 2024-09-02\nthreshold call 4 absent\nschool oakfield")
    write_file("registers", "ada,oakfield,\n")
    expect rows(update) == ["withdrawn,1,ada,2024-09-03 am,2024-09-04 pm,0,4,0,,call"]
  })
}
