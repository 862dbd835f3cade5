// Commands that use one casebook at the same time.
import io
import server/scenarios { write_file }
import ../call_file
import ../main {
  cleo_rung, cleo_tried, corrected_registers, history, list_cases, list_due, many_absent,
  many_absent_again, record, record_lines, rows, sample_district, saved_file, update,
  with_patched_book, with_sample, with_three_schools, write_calls,
}
import ./old_formats { first_format_book, write_book }

test "two commands at once act as if one ran after the other" with scenarios {
  with_sample(() => {
    write_file("corrected", corrected_registers)
    other = each(update, "update district corrected --casebook book", list_cases)
    scenarios.check_concurrent(update, other, reads: [list_cases])
  })
}

test "commands on a patched casebook act as if one ran after the other" with scenarios {
  with_patched_book(() => {
    write_file("corrected", each(many_absent.bytes, many_absent_again.bytes) + corrected_registers)
    scenarios.check_concurrent(
      "update district corrected --casebook book",
      each(update, list_cases),
      reads: [list_cases],
    )
  })
}

test "officers who update at once act as if one came after the other" with scenarios {
  with_three_schools(() => {
    other = each("{update} --school elm", update)
    scenarios.check_concurrent("{update} --school oak", other, reads: [list_cases])
  })
}

test "a recording and any other command act as if one ran after the other" with scenarios {
  with_sample(() => {
    expect rows(update).size == 3
    if each(true, false) { record_lines(cleo_rung) }
    write_calls(cleo_tried)
    write_file("more", "{call_file.header}2024-09-20,ada,1,call,done,\n")
    write_file("registers", corrected_registers)
    other = each(update, "record more --casebook book", list_due, list_cases)
    (first, second) = each((record, other), (other, record))
    scenarios.check_concurrent(first, second, reads: [history, list_cases])
  })
}

test "a listing that an update overtakes doesn't mistake the casebook for half of one"
    with scenarios {
  with_sample(() => {
    if each(true, false) { expect rows("{update} --as-of 2024-09-13").size == 2 }
    scenarios.check_concurrent(list_cases, update, reads: [list_cases])
  })
}

test "a listing doesn't mistake a casebook that's being converted for a damaged one"
    with scenarios {
  with_sample(() => {
    write_book(:first)
    scenarios.check_concurrent(list_cases, update, reads: [list_cases])
  })
}

// Starts a command while the casebook is in use, and returns its rows once it has had its turn.
fn rows_after_waiting(command: Str, meanwhile: fn()) -> List<Text> {
  var lock = some(scenarios.main_host().run_function(() => io.lock("book/")))
  process = scenarios.start_command(command)
  expect process.wait_for_exit(1s) is none
  meanwhile()
  scenarios.main_host().run_function(() => { _ = lock.take() })
  expect process.wait_for_exit(1m) == 0
  process.stdout().lines()[1..].map(line => copy line)
}

test "an update that has waited its turn doesn't undo a correction to the calendar" with scenarios {
  with_sample(() => {
    write_file("registers", "ada,oakfield,NNNN\n")
    expect rows(update).size == 1
    corrected = sample_district.replace("closed sat\n", "closed sat\nclosed 2024-09-02\n")
    expect rows_after_waiting(update, () => write_file("district", corrected))
      == ["withdrawn,1,ada,2024-09-02 am,2024-09-03 pm,0,4,0,,call"]
  })
}

test "an update that has waited past midnight counts the new day" with scenarios {
  with_sample(() => {
    write_file(
      "district",
      "year 2027-03-01 2027-03-05\nexcused I\nthreshold call 4 absent\nschool oak",
    )
    write_file("registers", "ada,oak,IIII\n")
    expect rows(update).is_empty()
    expect rows_after_waiting(update, () => scenarios.move_clock(24h))
      == ["new,1,ada,2027-03-01 am,2027-03-02 pm,4,0,0,,call"]
  })
}

test "a listing that sees the old cases and misses the staged ones waits for the update"
    with scenarios {
  with_sample(() => {
    expect rows(update).size == 3
    (current, standing) = (saved_file("cases"), rows(list_cases))
    write_file("book/cases", first_format_book)
    expect rows_after_waiting(list_cases, () => write_file("book/cases", current)) == standing
  })
}
