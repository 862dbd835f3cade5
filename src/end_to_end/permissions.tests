// Who may read a casebook's files after it's saved.
import io
import server/scenarios { remove_file, write_file }
import ../main {
  cleo_rung, cleo_tried, corrected_registers, many_absent, many_absent_again, mode_of, record_lines,
  rows, saved_file, set_mode, update, with_patched_book, with_sample,
}
import ./old_formats { first_format_book, in_second_format, prepare_to_record }

test "a private casebook is still private once it's converted" with scenarios {
  with_sample(() => {
    write_file("book/cases", first_format_book)
    set_mode("cases", 0o600)
    expect rows(update).size == 1
    expect mode_of("patches") == 0o600
  })
}

test "no kind of save changes who may read a casebook, whatever its format" with scenarios {
  with_patched_book(() => {
    (format, has_patches) = each((1, false), (2, false), (2, true), (3, true))
    for name in ["cases", "patches"] {
      if format == 2 {
        write_file("book/{name}", in_second_format(saved_file(name)))
      }
    }

    if format == 1 { write_file("book/cases", first_format_book) }
    mode = each(0o600, 0o664)
    set_mode("cases", mode)
    if has_patches { set_mode("patches", 0o640) } else { remove_file("book/patches") }

    for others in [many_absent.bytes, many_absent.bytes, many_absent_again.bytes] {
      write_file("registers", others + corrected_registers)
      _ = rows(update)
      expect mode_of("cases") == mode
      expect mode_of("patches") == if has_patches { 0o640 } else { mode }
      expect scenarios.main_host().run_function(() => io.list_names("book")).size == 2
    }
  })
}

test "the entries start as private as the cases, and then keep their own permissions"
    with scenarios {
  with_sample(() => {
    prepare_to_record(each(1, 2, 4))
    set_mode("cases", 0o640)
    record_lines(cleo_rung)
    expect mode_of("entries") == 0o640

    set_mode("entries", 0o600)
    record_lines(cleo_tried)
    expect mode_of("entries") == 0o600 and mode_of("cases") == 0o640
    expect scenarios.main_host().run_function(() => io.list_names("book")).size == 3
  })
}
