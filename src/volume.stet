// A file of pages, which stay on disk until a core needs one. It has its format's magic, the pages,
// the contents with their checksum, and the size of those.
import bytes { Bytes }
import crc
import file_changes
import io
import ./buffer { Buffer }
import ./cover { Cover }
import ./formats { Format }
import ./pages { Damaged }
import ./parts

pub data Contents { edition: List<u8>, cover: Cover, pages: List<Extent> }

Contents is Bytes { is_saved = true }

// Where a page is in the file.
pub data Extent { start: Size, size: Size, checksum: u32 }

pub type Volume { file: io.File, pub readonly contents: Contents, pub readonly format: Format }

pub fn Volume.new(take file: io.File) -> Volume {
  format = formats.of_file(file)
  if format is :first { fail Damaged {} }
  end = file.size() - 8
  trailer = file.read_exact(end, 8) else fail Damaged {}
  size = Size.of(trailer.load_le64(0)) else fail Damaged {}
  if not (4 <= size <= end - format.magic.size) { fail Damaged {} }

  sealed = file.read_exact(end - size, size) else fail Damaged {}
  encoded = sealed[..size - 4]
  if sealed.load_le32(encoded.size) != crc.crc32c(0, encoded) { fail Damaged {} }
  contents = bytes.try_decode<Contents>(encoded) else fail Damaged {}
  if contents.pages.any(page => page.start + page.size > end) { fail Damaged {} }
  Volume { file, contents, format }
}

// A page after the last is empty.
pub fn Volume.read_page(self, page: Size) -> List<u8> {
  extent = @contents.pages.get(page) else return []
  stored = @file.read_exact(extent.start, extent.size) else fail Damaged {}
  if crc.crc32c(0, stored) != extent.checksum { fail Damaged {} }
  stored
}

// How to make pages from some parts. Each of the first `page_starts` parts begins a page, even if
// it's empty. Any other is added to the last page, unless that has `page_size` bytes already.
pub data Layout { part_count: Size, page_starts: Size, page_size: Size }

// Saves the students that `write` gives for each part. The file is replaced whole, or not at all.
pub inline fn save(
  path: Path,
  edition: List<u8>,
  cover: Cover,
  layout: Layout,
  write: concurrent fn(Size) -> Buffer fails io.Error | Damaged,
) {
  file_changes.save_by_writer(path, (edit out) => {
    out.add(formats.latest.magic)
    var binder = parts.fold(
      layout.part_count,
      Binder { out: out.take(), layout },
      part => write(part),
      (edit so_far, take students) => so_far.add(students.written()),
    )

    out = binder.out.take()
    var sealed = bytes.encode(Contents { edition, cover, pages: binder.extents })
    sealed.put_le32(crc.crc32c(0, sealed))
    out.add(sealed)
    out.add(u64(sealed.size).le_bytes())
  })
}

type Binder { out: file_changes.Writer, layout: Layout, extents: List<Extent> = [] }

fn Binder.add(edit self, students: [u8]) {
  is_full = (@extents.last()?.size else @layout.page_size) >= @layout.page_size
  if @extents.size < @layout.page_starts or (is_full and not students.is_empty()) {
    @extents.push(Extent { start: @out.position(), size: 0, checksum: 0 })
  }

  edit extent = @extents.last() else return
  extent.size += students.size
  extent.checksum = crc.crc32c(extent.checksum, students)
  @out.add(students)
}
