// Casebooks whose files are damaged, missing, from another time or left over from a save.
import random
import server/scenarios { read_file_bytes, remove_file, run_command, write_file }
import ../main {
  cleo_rung, cleo_tried, corrected_registers, expect_unpaired, failed, history, list_cases,
  list_due, many_absent, many_absent_again, mode_of, record, record_lines, rows, sample_registers,
  saved_file, set_mode, update, with_entries, with_patched_book, with_sample,
}
import ./old_formats { first_format_book }

// Cuts a file short, or inverts one of its bytes.
fn spoiled(file: [u8], edit rng: random.Rng) -> List<u8> {
  var bytes = copy file
  at = rng.below(bytes.size)
  if rng.below(2) == 0 { bytes.truncate(at) } else { bytes[at] ^= 0xff }
  bytes
}

test "a casebook with any byte changed is refused, and nothing is printed" with scenarios {
  with_sample(() => {
    expect rows(update).size == 3
    saved = read_file_bytes("book/cases") else panic("the update saved nothing")
    for at in 0..saved.size by 5 {
      var damaged = copy saved
      damaged[at] ^= 1
      write_file("book/cases", damaged)
      for command in [list_cases, update] {
        expect run_command(command) == failed(1, "book: the casebook is damaged")
      }
    }
  })
}

test "patches are refused if they're damaged" with scenarios {
  with_patched_book(() => {
    patches = saved_file("patches")
    write_file("book/patches", patches[..each(0, patches.size - 1)])
    expect run_command(list_cases) == failed(1, "book: the casebook is damaged")
  })
}

test "half a casebook is refused, until the other half is back" with scenarios {
  with_patched_book(() => {
    write_file("registers", each(many_absent.bytes, many_absent_again.bytes) + corrected_registers)
    expect not rows(update).is_empty()
    (standing, lost) = (rows(list_cases), each("cases", "patches"))
    contents = saved_file(lost)
    remove_file("book/{lost}")
    expect_unpaired()
    expect read_file_bytes("book/{lost}") is none

    write_file("book/{lost}", contents)
    expect rows(update).is_empty() and rows(list_cases) == standing
  })
}

test "half a casebook is refused after its very first update" with scenarios {
  with_sample(() => {
    expect rows(update).size == 3
    remove_file(each("book/cases", "book/patches"))
    expect_unpaired()
  })
}

test "a file from before the pages were last saved is refused" with scenarios {
  with_patched_book(() => {
    restored = each("cases", "patches")
    contents = saved_file(restored)
    write_file("registers", many_absent_again + sample_registers)
    expect rows(update).size == 40 and rows(list_cases).size == 83
    write_file("book/{restored}", contents)
    expect_unpaired()
  })
}

test "a leftover that was cut short doesn't lock anyone out of a good casebook" with scenarios {
  with_sample(() => {
    expect rows(update).size == 3
    standing = rows(list_cases)
    write_file(
      "book/cases.next",
      each(copy saved_file("cases")[..40], copy "spells 3 and then it was cut short".bytes),
    )
    expect rows(list_cases) == standing
    expect rows(update).is_empty() and rows(list_cases) == standing
  })
}

test "a sound casebook works as usual, whatever is left in cases.next" (seed: u64) with scenarios {
  with_patched_book(() => {
    var rng = random.new(seed)
    standing = rows(list_cases)
    set_mode("cases", 0o600)
    source = [saved_file("cases"), saved_file("patches"), copy first_format_book][rng.below(3)]
    write_file(
      "book/cases.next",
      if rng.below(4) == 0 { source } else { spoiled(source, edit rng) },
    )
    expect rows(list_cases) == standing

    // The first of these saves patches, and the second saves the pages.
    expect rows(update).is_empty() and rows(list_cases) == standing
    write_file("registers", many_absent_again + sample_registers)
    expect rows(update).size == 40 and rows(list_cases).size == 83
    expect mode_of("cases") == 0o600
  })
}

test "if cases won't do, the casebook opens just when cases.next is sound" (seed: u64)
    with scenarios {
  with_sample(() => {
    var rng = random.new(seed)
    expect rows("{update} --as-of 2024-09-13").size == 2
    older = saved_file("cases")
    expect rows(update).size == 2
    (current, standing) = (saved_file("cases"), rows(list_cases))
    write_file(
      "book/cases",
      [older, spoiled(current, edit rng), copy first_format_book][rng.below(3)],
    )
    if rng.below(4) == 0 { remove_file("book/cases") }

    write_file("book/cases.next", spoiled(current, edit rng))
    for command in [list_cases, update] {
      outcome = run_command(command)
      expect outcome.exit_code == 1 and outcome.stdout == ""
      expect outcome.stderr.starts_with("spells: book: the casebook is damaged")
    }

    write_file("book/cases.next", current)
    expect rows(list_cases) == standing
    expect rows(update).is_empty() and rows(list_cases) == standing
  })
}

fn expect_entries_unpaired() {
  advice = "it needs the `entries` and `patches` that were saved together"
  for command in [update, record, list_cases, history, list_due] {
    expect run_command(command) == failed(1, "book: the casebook is damaged: {advice}")
  }
}

test "lost entries are refused, until they're back" with scenarios {
  with_entries(() => {
    write_file("registers", each(sample_registers.bytes, corrected_registers.bytes))
    _ = rows(update)
    contents = saved_file("entries")
    remove_file("book/entries")
    expect_entries_unpaired()

    write_file("book/entries", contents)
    expect rows(history) == [cleo_rung]
  })
}

test "entries that have lost their cases don't start a new casebook" with scenarios {
  with_entries(() => {
    for name in ["cases", "patches"] { remove_file("book/{name}") }
    expect_entries_unpaired()
  })
}

test "a file from before the last recording is refused" with scenarios {
  with_sample(() => {
    expect rows(update).size == 3
    (restored, had_entries) = each(("patches", false), ("patches", true), ("entries", true))
    if had_entries { record_lines(cleo_rung) }
    contents = saved_file(restored)
    record_lines(cleo_tried)
    write_file("book/{restored}", contents)
    expect_entries_unpaired()
  })
}

test "damaged entries are refused, unless a sound copy is staged or in place" (seed: u64)
    with scenarios {
  with_entries(() => {
    var rng = random.new(seed)
    sound = saved_file("entries")
    for name in ["entries", "entries.next"] {
      write_file("book/{name}", spoiled(sound, edit rng))
      for command in [record, history, "{history} --student ada", list_due] {
        expect run_command(command) == failed(1, "book: the casebook is damaged")
      }
    }

    write_file(["book/entries", "book/entries.next"][rng.below(2)], sound)
    record_lines(cleo_tried)
    expect rows(history) == [cleo_rung, cleo_tried]
  })
}
