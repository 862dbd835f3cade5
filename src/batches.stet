// Hands a file to all cores, in batches of whole lines.
import cores
import io
import streams
import system
import ./parts

// `batch` is the least that a batch should have. One of a plain file is read a `run` at a time,
// into a buffer that stays in the core's cache.
pub data Sizes { batch: Size where it > 0 = 1 << 20, run: Size where it > 0 = 1 << 18 }

// Passes what `work` makes of each batch to `add`, in the file's order.
pub inline fn fold<S: Owned, R: Copy + Owned, E: Copy>(
  take file: io.File,
  sizes: Sizes,
  take initial: S,
  work: concurrent fn(Batch) -> R fails io.Error,
  add: concurrent fn(edit S, take R) fails E | io.Error,
) -> S {
  before = file.stat()
  (is_plain, size) = (before.kind is :file, before.size)

  // A pipe can only be read in order, and a file that seems small may not know its size.
  result = if not is_plain or size <= sizes.run {
    lines = streams.LineReader.new_batching(system.no_limit, sizes.batch)
    stream = Stream { reader: file.reader(), lines }
    cores.fold_stream(
      stream,
      Stream.next,
      :in_order,
      initial,
      bytes => work(:in_memory(bytes)),
      add,
    ).0
  } else {
    // Copying from the file is much of the work, so each core does that for itself.
    bounds = batch_bounds(size, sizes.batch, cores.count())
    parts.fold(bounds.size - 1, initial, part => {
      limit = bounds[part + 1]
      start = line_start(file, bounds[part], limit)
      end = if start < limit { line_start(file, limit, size) } else { start }
      work(:in_file(file, start, end, sizes.run))
    }, add)
  }

  after = file.stat()
  if is_plain and (after.size != size or after.modified != before.modified) {
    fail file.error(:changed)
  }

  result
}

// Each batch has its own buffers, so the first are large. They shrink so that the cores finish
// together.
fn batch_bounds(file_size: Size, least: Size, core_count: Size) -> List<Size> {
  require least > 0, core_count > 0

  var bounds: List<Size> = [0], at: Size = 0
  while at < file_size {
    at = min(at + max((file_size - at) / (3 * core_count), least), file_size)
    bounds.push(at)
  }

  bounds
}

pub type Batch = in_memory([u8]) | in_file(read io.File, start: Size, end: Size, run_size: Size)

// Visits the batch in runs of whole lines. Only the file's last line can lack its line break.
pub inline fn Batch.for_each_run(self, visit: fn([u8])) {
  match self {
    :in_memory(bytes) => visit(bytes)
    :in_file(file, start, end, run_size) => {
      var buffer = List.filled(min(run_size, end - start), u8(0)), at = start
      while at < end {
        size = min(buffer.size, end - at)
        if file.read_at(at, edit buffer[..size]) < size { fail file.error(:changed) }
        whole = if at + size == end { size } else { (buffer.find_last('\n') else -1) + 1 }
        if whole > 0 { visit(buffer[..whole]) } else { buffer.grow_by(size, 0) }
        at += whole
      }
    }
  }
}

// How much to read at first, in the hope of finding the end of a line.
const usual_overhang = 1024

// Returns where the first line in `from..limit` begins, or `limit` if none does.
fn line_start(file: io.File, from: Size, limit: Size) -> Size {
  if from == 0 { return 0 }
  var at = from - 1
  while at < limit {
    size = min(usual_overhang + at - (from - 1), limit - at)
    bytes = file.read_exact(at, size) else fail file.error(:changed)
    if bytes.find('\n') is some(offset) { return at + offset + 1 }
    at += size
  }

  limit
}

type Stream { reader: io.Reader, lines: streams.LineReader }

fn Stream.next(edit self) -> List<u8>? {
  has_more = @lines.next(() => @reader.next()) catch streams.LineTooLong(_) {
    panic("lines have no limit")
  }

  if has_more { @lines.take_line_with_ending() } else { none }
}
