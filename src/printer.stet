// Prints a report that's written in parts.
import io
import ./buffer { Buffer }
import ./parts

// A file takes whole blocks, at multiples of their size, more quickly than other writes.
const block_size = 1 << 15

// Some cores write the next parts while one prints.
pub inline fn print<E: Copy>(
  header: Str,
  count: Size,
  write: concurrent fn(Size) -> Buffer fails E | Unprinted,
) {
  rest = parts.fold(
    count,
    copy header.bytes,
    part => write(part),
    (edit held, take part) => { print_blocks(edit held, part.written()) },
  )

  print_now(rest)
}

// `held` is the start of a block. Afterwards, it's whatever is left over.
fn print_blocks(edit held: List<u8>, bytes: [u8]) {
  var rest = bytes
  if not held.is_empty() {
    missing = block_size - held.size
    held.extend(rest.first_items(missing))
    if held.size < block_size { return }
    print_now(held)
    held.clear()
    rest = rest[missing..]
  }

  whole = rest.size - rest.size % block_size
  if whole > 0 { print_now(rest[..whole]) }
  held.extend(rest[whole..])
}

pub data Unprinted { reason: io.Error }

fn print_now(bytes: [u8]) {
  io.write_stdout(bytes) catch reason { fail Unprinted { reason } }
}

// Leads to whatever standard output is.
pub fn destination() -> Path { "/dev/stdout" }

// Makes what was printed outlast a power cut, if it went to a file. One that this user may not
// open, as under sudo, is left to whoever opened it.
pub fn sync() {
  {
    if io.stat(destination())?.kind == :file { io.sync(destination()) }
  } catch error {
    if error.reason is not :denied { fail Unprinted { reason: error } }
  }
}
