import file_details
import system { FakeDisk }

with Fs, Disk, FileInfo, FileControl = FakeDisk.new()

fn expect_whole_lines(text: [u8], sizes: Sizes) {
  Fs.files["file"] = copy text
  found = fold(
    io.open("file"),
    sizes,
    List<List<u8>>(),
    batch => {
      var runs = List<List<u8>>()
      batch.for_each_run(run => runs.push(copy run))
      runs
    },
    (edit so_far, take runs) => so_far.append(runs),
  )

  expect found.flatten() == text
  expect found[..max(found.size - 1, 0)].all(batch => batch.ends_with("\n"))
}

test "the batches are the file's lines, each once" (breaks: List<Bool>, size: u8, run: u8) {
  expect_whole_lines(breaks.map(is_break => if is_break { '\n' } else { 'x' }), Sizes {
    batch: 1 + size % 16,
    run: 1 + run % 8,
  })
}

test "a line can be far longer than a batch" {
  long = "x".repeat(5 * usual_overhang)
  expect_whole_lines(each("{long}\na\n{long}\n", "a\n{long}"), Sizes {
    batch: each(100, 3000),
    run: 50,
  })
}

test "a file that changes while it's read is refused" {
  Fs.files["file"] = copy "a\nb\nc\n".bytes
  new_size = each(2, 6, 8)

  // The fake disk's clock stands still, so a write only shows in the time of an older file.
  long_ago = system.FileTime { seconds: 0, subsecond_nanos: 0 }
  file_details.set_times("file", long_ago, long_ago)
  writer = io.open_to_write("file")
  expect fold(
    io.open("file"),
    Sizes { batch: each(2, 6, 100), run: each(2, 5, 6, 100) },
    0,
    _ => 0,
    (edit _, take _) => {
      if new_size == 6 { writer.write_at(0, "z") } else { writer.resize(new_size) }
    },
  ) fails io.Error { reason: :changed, .. }
}

test "a small file that's rewritten while it's read isn't taken half old and half new" {
  Fs.files["file"] = copy "old\n".repeat(5000).bytes
  writer = io.open_to_write("file")
  expect fold(
    io.open("file"),
    Sizes { batch: 100 },
    0,
    _ => 0,
    (edit _, take _) => { writer.write_at(0, "new\n".repeat(5001)) },
  ) fails io.Error { reason: :changed, .. }
}
