// The whole district's cases for one year, which are saved from each run to the next. They're in
// pages, which stay on disk until a core needs one. Students are in the order of their first case.
//
// The file `cases` has `magic`, the pages, the contents with their checksum, and the size of those.
// It's rewritten only now and then. In between, the file `patches` has all that has changed since.
// A save replaces just one of the two, so it's all or nothing.
import bytes { Bytes }
import crc
import file_changes
import io
import ./buffer { Buffer }
import ./cover { Cover }
import ./first_format
import ./pages { Damaged }
import ./parts

// A casebook in the first format starts with a byte that isn't ASCII.
const magic = "spells 2"

// Students are added to a page until it has this many bytes.
pub const usual_page_size = 1 << 15

// `edition` is random, and tells each file of pages from any other.
data Contents { edition: List<u8>, cover: Cover, pages: List<Extent> }

Contents is Bytes { is_saved = true }

// These count only if they're for the edition that's in the folder. Older ones are left to be
// replaced, since removing them would be a second change.
data Patches { edition: List<u8>, cover: Cover, patches: List<List<u8>> }

Patches is Bytes { is_saved = true }

// Where a page is in the file.
data Extent { start: Size, size: Size, checksum: u32 }

pub type Casebook {
  pub cover: Cover,
  file: io.File?,
  edition: List<u8>,
  extents: List<Extent>,
  patches: List<List<u8>>,  // one for each page, and the last pages may be nothing else
}

pub fn Casebook.new(take cover: Cover, take patches: List<List<u8>> = []) -> Casebook {
  Casebook { cover, file: none, edition: [], extents: [], patches }
}

// Returns none if nothing has been saved in the folder.
pub fn open(folder: Path) -> Casebook? {
  // If an update comes between these two reads, newer pages include the patches and all before
  // them. In the other order, older pages would lose theirs.
  sealed = read_if_there("{folder}/patches")
  file = io.open("{folder}/cases") catch io.Error { reason: :missing, .. } { return none }
  if file.read_exact(0, magic.size) != copy magic.bytes {
    (cover, patches) = first_format.read(file.read_all(), usual_page_size)
    return Casebook.new(cover, patches)
  }

  Contents { edition, cover, pages: extents } = read_contents(file)
  var book = Casebook {
    cover,
    file,
    edition,
    patches: List.filled(extents.size, List<u8>()),
    extents,
  }

  if sealed is some(saved) {
    latest = bytes.try_decode<Patches>(unseal(saved)) else fail Damaged {}
    if latest.edition == book.edition {
      if latest.patches.size < book.extents.size { fail Damaged {} }
      (book.cover, book.patches) = (take latest.cover, take latest.patches)
    }
  }

  book
}

fn read_if_there(path: Path) -> List<u8>? {
  some(io.read(path)) catch io.Error { reason: :missing, .. } { none }
}

fn read_contents(file: io.File) -> Contents {
  end = file.size() - 8
  trailer = file.read_exact(end, 8) else fail Damaged {}
  size = Size.of(trailer.load_le64(0)) else fail Damaged {}
  if size > end - magic.size { fail Damaged {} }
  sealed = file.read_exact(end - size, size) else fail Damaged {}
  contents = bytes.try_decode<Contents>(unseal(sealed)) else fail Damaged {}
  if contents.pages.any(page => page.start + page.size > end) { fail Damaged {} }
  contents
}

// Adds a checksum.
fn seal(take data: List<u8>) -> List<u8> {
  data.put_le32(crc.crc32c(0, data))
  data
}

fn unseal(sealed: [u8]) -> [u8] {
  data = sealed[..max(sealed.size - 4, 0)]
  if sealed.le32(data.size) != crc.crc32c(0, data) { fail Damaged {} }
  data
}

pub fn Casebook.page_count(self) -> Size { @patches.size }

pub fn Casebook.patch(self, page: Size) -> [u8] { @patches[page] }

pub fn Casebook.stored_page(self, page: Size) -> List<u8> {
  extent = @extents.get(page) else return []
  some(file) = @file else panic("extents come from a file")
  stored = file.read_exact(extent.start, extent.size) else fail Damaged {}
  if crc.crc32c(0, stored) != extent.checksum { fail Damaged {} }
  stored
}

// Fails if any page is damaged.
pub fn Casebook.check(self) {
  _ = parts.fold(@page_count(), 0, page => @stored_page(page).size, (edit _, take _) => {})
}

// Says whether patches of this size are worth saving in place of the whole casebook. Each update
// saves them all again, so they're kept to a quarter of the size of the pages.
pub fn Casebook.has_room_for(self, patch_bytes: Size) -> Bool {
  @file is not none and 4 * patch_bytes <= @extents.sum(extent => extent.size)
}

// Saves the casebook as its stored pages with other patches.
pub fn Casebook.save_patches(self, folder: Path, take cover: Cover, take patches: List<List<u8>>) {
  require @file is not none

  // If the run that saved the pages was killed, they might not yet outlast a power cut.
  io.sync(folder)
  io.save("{folder}/patches", seal(bytes.encode(Patches { edition: @edition, cover, patches })))
}

// Saves a whole casebook, whose students `write` gives in `count` parts.
pub inline fn save_whole(
  folder: Path,
  cover: Cover,
  count: Size,
  write: concurrent fn(Size) -> Buffer fails io.Error | Damaged,
  page_size: Size = usual_page_size,
) {
  file_changes.save_by_writer("{folder}/cases", (edit out) => {
    out.add(magic)
    var binder = parts.fold(
      count,
      Binder { out: out.take(), page_size },
      part => write(part),
      (edit so_far, take students) => so_far.add(students.written()),
    )

    out = binder.out.take()
    sealed =
      seal(bytes.encode(Contents { edition: Random.bytes(16), cover, pages: binder.extents }))
    out.add(sealed)
    out.add(u64(sealed.size).le_bytes())
  })
}

// Writes runs of students, and joins those that are short into pages.
type Binder { out: file_changes.Writer, page_size: Size, extents: List<Extent> = [] }

fn Binder.add(edit self, students: [u8]) {
  if students.is_empty() { return }
  if (@extents.last()?.size else @page_size) >= @page_size {
    @extents.push(Extent { start: @out.position(), size: 0, checksum: 0 })
  }

  edit extent = @extents[@extents.size - 1]
  extent.size += students.size
  extent.checksum = crc.crc32c(extent.checksum, students)
  @out.add(students)
}
