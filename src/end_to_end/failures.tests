// Crashes, power cuts, failing disks and reports that can't be printed.
import file_details
import io
import server/scenarios { read_file_bytes, remove_file, run_command, write_file }
import ../main {
  cleo_rung, corrected_registers, history, list_cases, many_absent, many_absent_again, record, rows,
  sample_registers, saved_file, update, with_entries, with_patched_book, with_sample, write_calls,
}
import ../reports
import ./old_formats { write_book }

test "cases that couldn't be listed are still new next time" with scenarios {
  with_sample(() => {
    process = scenarios.start_command(update)
    process.close_output()
    expect process.wait_for_exit(1m) == 3
    expect rows(update).size == 3
  })
}

// Does to the disk what `> report` and printing a row would, since a simulated command's output
// doesn't go there.
fn print_to_a_file(row: Str) {
  scenarios.main_host().run_function(() => {
    io.open_to_write("report").add(row)
    file_details.make_symlink("/here/report", "/dev/stdout")
  })
}

test "a power cut can't lose the report of cases that were saved" with scenarios {
  with_sample(() => {
    print_to_a_file("new,1,ada")
    expect rows(update).size == 3
    scenarios.main_host().edit_disk(disk => disk.restart(each(0..10)))
    expect rows(update).is_empty()
    expect scenarios.read_file("report") == "new,1,ada"
  })
}

test "a report in a file that this user may not open doesn't stop an update" with scenarios {
  with_sample(() => {
    print_to_a_file("new,1,ada")
    scenarios.main_host().run_function(() => file_details.chmod("report", 0))
    expect rows(update).size == 3 and rows(update).is_empty()
  })
}

test "whatever fails, a first update saves a whole casebook or none" with scenarios {
  with_sample(() => scenarios.check_all_or_nothing(update, reads: [list_cases]))
}

test "whatever fails, the casebook is the old one or the new one" with scenarios {
  with_sample(() => {
    expect rows("{update} --as-of 2024-09-13").size == 2
    write_file("registers", corrected_registers)
    scenarios.check_all_or_nothing(update, reads: [list_cases])
  })
}

test "whatever fails, a patched casebook is the old one or the new one" with scenarios {
  with_patched_book(() => {
    write_file("registers", each(many_absent.bytes, many_absent_again.bytes) + corrected_registers)
    scenarios.check_all_or_nothing(update, reads: [list_cases])
  })
}

test "a save that was interrupted with its pages staged is finished by the next" with scenarios {
  with_patched_book(() => {
    old_pages = saved_file("cases")
    write_file("registers", many_absent_again + sample_registers)
    expect rows(update).size == 40
    write_file("book/cases.next", saved_file("cases"))
    write_file("book/cases", old_pages)
    expect rows(list_cases).size == 83

    write_file("registers", each(many_absent.bytes, many_absent_again.bytes) + corrected_registers)
    scenarios.check_all_or_nothing(update, reads: [list_cases])
  })
}

test "whatever fails, a casebook in the first format is converted or left as it was"
    with scenarios {
  with_sample(() => {
    write_book(:first)
    scenarios.check_all_or_nothing(update, reads: [list_cases])
  })
}

fn fail_change(after: Int) {
  scenarios.main_host().edit_disk(disk => { disk.failing_changes = [after] })
}

test "a first update that fails as it finishes saving says to keep the report" with scenarios {
  with_sample(() => {
    start = scenarios.main_host().edit_disk(disk => disk.changes_tried)
    expect rows("update district registers --casebook trial").size == 3
    change_count = scenarios.main_host().edit_disk(disk => disk.changes_tried) - start

    // The last two are the renaming of `cases.next`, and a sync.
    fail_change(after: change_count - each(1, 2))
    outcome = run_command(update)
    expect outcome.exit_code == 3 and outcome.stdout.lines().size == 4
    expect rows(update).is_empty()
    expect outcome.stderr.contains("keep the report")
  })
}

// Runs the update on the same casebook again and again, and fails another of its calls each time.
fn check_advice_on_each_failure() {
  files = ["cases", "patches", "cases.next"].filter_map(
    name => read_file_bytes("book/{name}").map(contents => (name, contents))
  )
  report = run_command(update).stdout
  expect report != reports.changes_header

  var was_saved = Set<Bool>()
  for calls_before in 0..1000 {
    scenarios.main_host().run_function(() => io.remove_tree("book"))
    for (name, contents) in files { write_file("book/{name}", contents) }
    scenarios.main_host().edit_disk(disk => { disk.failing_calls = [calls_before] })
    outcome = run_command(update)
    if scenarios.main_host().edit_disk(disk => disk.failing_calls.pop()) is not none {
      expect was_saved.size == 2
      return
    }

    again = run_command(update)
    expect again.exit_code == 0
    if outcome.exit_code != 0 { was_saved.add(again.stdout != report) }
    if outcome.exit_code == 0 or outcome.stderr.contains("keep the report") {
      expect outcome.exit_code is 0 | 3
      expect outcome.stdout == report and again.stdout == reports.changes_header
    } else {
      expect again.stdout == report
    }
  }

  panic("the update makes too many calls")
}

test "whatever fails, a new or converted casebook's report is kept or listed again, never both"
    with scenarios {
  with_sample(() => {
    if each(true, false) { write_book(:first) }
    check_advice_on_each_failure()
  })
}

test "whatever fails, a later update's report is kept or listed again, never both" with scenarios {
  with_patched_book(() => {
    if each(true, false) {
      write_file("book/cases.next", saved_file("cases"))
      remove_file("book/cases")
    }

    write_file("registers", each(many_absent.bytes, many_absent_again.bytes) + corrected_registers)
    check_advice_on_each_failure()
  })
}

test "whatever fails, a first recording saves all or nothing" with scenarios {
  with_sample(() => {
    write_book(each(:first, :fifth))
    write_calls(cleo_rung)
    scenarios.check_all_or_nothing(record, reads: [history, list_cases])
  })
}

test "whatever fails in a later recording or an update, no entry is lost" with scenarios {
  with_entries(() => {
    // The last recording may have been interrupted with its entries staged.
    if each(true, false) {
      write_file("book/entries.next", saved_file("entries"))
      remove_file("book/entries")
    }

    write_file("registers", corrected_registers)
    scenarios.check_all_or_nothing(each(record, update), reads: [history, list_cases])
  })
}

test "a recording that can't write exits with 3" with scenarios {
  with_entries(() => {
    scenarios.main_host().edit_disk(disk => { disk.free_bytes = 0 })
    expect run_command(record).exit_code == 3
    expect rows(history) == [cleo_rung]
  })
}
