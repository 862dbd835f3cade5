import system { FakeDisk }

with Fs, Disk, FileInfo, FileControl = FakeDisk.new()

fn expect_whole_lines(text: [u8], batch_bytes: Size) {
  Fs.files["file"] = copy text
  found = fold(
    io.open("file"),
    batch_bytes,
    List<List<u8>>(),
    batch => copy batch,
    (edit so_far, take batch) => if not batch.is_empty() { so_far.push(batch) },
  )

  expect found.flatten() == text
  expect found[..max(found.size - 1, 0)].all(batch => batch.ends_with("\n"))
}

test "the batches are the file's lines, each once" (breaks: List<Bool>, size: u8) {
  expect_whole_lines(breaks.map(is_break => if is_break { '\n' } else { 'x' }), 1 + size % 16)
}

test "a line can be far longer than a batch" {
  long = "x".repeat(5 * usual_overhang)
  expect_whole_lines(each("{long}\na\n{long}\n", "a\n{long}"), each(100, 3000))
}
