// Who may read a casebook's files after it's saved.
import io
import server/scenarios { remove_file, write_file }
import ../formats { Format }
import ../main {
  cleo_rung, cleo_tried, corrected_registers, many_absent, many_absent_again, mode_of, record_lines,
  rows, saved_file, set_mode, update, with_patched_book, with_sample,
}
import ./old_formats { in_second_format, write_book }

test "a private casebook is still private once it's converted" with scenarios {
  with_sample(() => {
    write_book(:first)
    set_mode("cases", 0o600)
    expect rows(update).size == 1
    expect mode_of("patches") == 0o600
  })
}

test "no kind of save changes who may read a casebook, whatever its format" with scenarios {
  with_patched_book(() => {
    format = each(Format.all)
    has_patches = if format is :second { each(true, false) } else { format is not :first }
    match format {
      :first | :third | :fourth => write_book(format)
      :second => for name in ["cases", "patches"] {
        write_file("book/{name}", in_second_format(saved_file(name)))
      }
      :fifth => {}  // The patched casebook is in this one already.
    }

    mode = each(0o600, 0o664)
    set_mode("cases", mode)
    if has_patches { set_mode("patches", 0o640) } else { remove_file("book/patches") }

    for others in [many_absent.bytes, many_absent.bytes, many_absent_again.bytes] {
      write_file("registers", others + corrected_registers)
      _ = rows(update)
      expect mode_of("cases") == mode
      expect mode_of("patches") == if has_patches { 0o640 } else { mode }
      expect scenarios.main_host().run_function(() => io.list_names("book")).size == 2
    }
  })
}

test "the entries start as private as the cases, and then keep their own permissions"
    with scenarios {
  with_sample(() => {
    write_book(each(:first, :second, :fifth))
    set_mode("cases", 0o640)
    record_lines(cleo_rung)
    expect mode_of("entries") == 0o640

    set_mode("entries", 0o600)
    record_lines(cleo_tried)
    expect mode_of("entries") == 0o600 and mode_of("cases") == 0o640
    expect scenarios.main_host().run_function(() => io.list_names("book")).size == 3
  })
}
