// Hands a file to all cores, in batches of whole lines.
import cores
import io
import streams
import system

// Passes what `work` makes of each batch to `add`, in the file's order. Only the last batch can end
// without a line break.
pub inline fn fold<S: Owned, R: Copy + Owned, E: Copy>(
  take file: io.File,
  batch_bytes: Size,
  take initial: S,
  work: concurrent fn([u8]) -> R,
  add: concurrent fn(edit S, take R) fails E | io.Error,
) -> S {
  require batch_bytes > 0

  size = size_if_regular(file) else 0
  if size <= batch_bytes {
    lines = streams.LineReader.new_batching(system.no_limit, batch_bytes)
    stream = Stream { reader: file.into_reader(), lines }
    return cores.fold_stream(stream, Stream.next, :in_order, initial, batch => work(batch), add).0
  }

  // Copying from the file is most of the work, so each core does that for itself.
  starts = List.filled_by(size.ceil_div(batch_bytes), index => index * batch_bytes)
  result = cores.fold(starts, :in_order, initial, start => {
    batch = read_lines(file, size, start, min(start + batch_bytes, size))
    work(batch.bytes[batch.start..])
  }, add)

  if file.size() != size { fail file.error(:changed) }
  result
}

// Returns none for a pipe or the like, which can only be read in order.
pub fn size_if_regular(file: io.File) -> Size? {
  stat = file.stat()
  if stat.kind is :file { stat.size } else { none }
}

type Stream { reader: io.Reader, lines: streams.LineReader }

fn Stream.next(edit self) -> List<u8>? {
  has_more = @lines.next(() => @reader.next()) catch streams.LineTooLong(_) {
    panic("lines have no limit")
  }

  if has_more { @lines.take_line_with_ending() } else { none }
}

type Lines { bytes: List<u8>, start: Size }

// How far to read past a batch's end at first, in the hope of finishing its last line.
const usual_overhang = 1024

// Reads the lines that begin in `start..end` of a file that has `size` bytes.
fn read_lines(file: io.File, size: Size, start: Size, end: Size) -> Lines {
  from = max(start - 1, 0)
  var bytes = read_range(file, from, min(end + usual_overhang, size))
  var searched = end - from - 1
  first = if start == 0 { 0 } else { bytes[..searched].find_or_end('\n') + 1 }
  if first > searched { return Lines { bytes: [], start: 0 } }

  loop {
    if bytes[searched..].find('\n') is some(offset) {
      bytes.truncate(searched + offset + 1)
      break
    }

    searched = bytes.size
    if from + searched == size { break }
    bytes.append(read_range(file, from + searched, min(from + 2 * searched, size)))
  }

  Lines { bytes, start: first }
}

fn read_range(file: io.File, start: Size, end: Size) -> List<u8> {
  file.read_exact(start, end - start) else fail file.error(:changed)
}
