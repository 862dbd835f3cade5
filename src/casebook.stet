// The whole district's cases for one year, which are saved from each run to the next. Students are
// in the order of their first case.
//
// The file `cases` has the pages, and is rewritten only now and then. The file `patches` has all
// that has changed since, and is there even if that's nothing. Each `cases` gets a random edition,
// which its `patches` has too, so neither is believed without the other.
//
// A save takes effect when it replaces `patches`, so it's all or nothing. New pages are *staged* in
// `cases.next` before that, and renamed afterwards.
import io
import ./buffer { Buffer }
import ./cover { Cover }
import ./first_format
import ./pages { Damaged, Page }
import ./parts
import ./volume { Layout, Volume }

// Students are added to a page until it has this many bytes.
pub const usual_page_size = 1 << 15

// `is_staged` says that the last save was interrupted, and left its pages in `cases.next`.
pub type Casebook { pub cover: Cover, pages: Pages, is_staged: Bool = false }

type Pages = unsaved(List<List<u8>>) | saved(stored: Volume, patches: Volume?)

pub fn Casebook.new(take cover: Cover) -> Casebook { Casebook { cover, pages: :unsaved([]) } }

fn Casebook.of(take stored: Volume, take patches: Volume?, is_staged: Bool = false) -> Casebook {
  cover = copy (patches?.contents.cover else stored.contents.cover)
  Casebook { cover, pages: :saved(stored, patches), is_staged }
}

// One of the casebook's files is missing, or is from another time or another casebook.
pub data Unpaired {}

// Returns none if nothing has been saved in the folder. It may wrongly fail with Unpaired or
// Damaged if an update saves meanwhile.
pub fn open(folder: Path) -> Casebook? {
  patch_file = open_if_there("{folder}/patches") else return open_older(folder, none)
  patches = Volume.new(patch_file)
  if not patches.is_paired { return open_older(folder, patches) }

  // `cases.next` may be any leftover, so it's only read if `cases` won't do.
  stored = open_stored(folder, patches) catch e {
    if take open_if_there("{folder}/cases.next") is some(file) and volume.is_one(file) {
      staged = Volume.new(file)
      if are_same_edition(staged, patches) { return Casebook.of(staged, patches, is_staged: true) }
    }

    fail e
  }

  Casebook.of(stored, patches)
}

fn open_stored(folder: Path, patches: Volume) -> Volume {
  stored = Volume.new(open_if_there("{folder}/cases") else fail Unpaired {})
  if not are_same_edition(stored, patches) { fail Unpaired {} }

  // A damaged page is otherwise only found when it's needed, too late to turn to a sound copy.
  if io.exists("{folder}/cases.next") {
    for page in 0..stored.contents.pages.size { _ = stored.read_page(page) }
  }

  stored
}

// Earlier releases saved `cases` alone, and left any patches for other pages beside it.
fn open_older(folder: Path, take patches: Volume?) -> Casebook? {
  file = open_if_there("{folder}/cases") else {
    if patches is not none { fail Unpaired {} }
    return none
  }

  if not volume.is_one(file) {
    (cover, converted) = first_format.read(file.read_all(), usual_page_size)
    return Casebook { cover, pages: :unsaved(converted) }
  }

  stored = Volume.new(file)
  if stored.is_paired { fail Unpaired {} }
  is_patched = patches is some(found) and are_same_edition(stored, found)
  Casebook.of(stored, if is_patched { patches } else { none })
}

fn are_same_edition(a: Volume, b: Volume) -> Bool { a.contents.edition == b.contents.edition }

fn open_if_there(path: Path) -> io.File? {
  some(io.open(path)) catch io.Error { reason: :missing, .. } { none }
}

pub fn Casebook.page_count(self) -> Size {
  match @pages {
    :unsaved(all) => all.size
    :saved(stored, patches) => max(stored.contents.pages.size, patches?.contents.pages.size else 0)
  }
}

fn Casebook.stored_page(self, page: Size) -> List<u8> {
  match @pages {
    :unsaved(all) => all[page]
    :saved(stored, _) => stored.read_page(page)
  }
}

pub fn Casebook.read_page(self, page: Size) -> Page {
  patch: List<u8> = if @pages is :saved(_, some(patches)) { patches.read_page(page) } else { [] }
  Page { stored: @stored_page(page), patch }
}

// Fails if any page is damaged.
pub fn Casebook.check(self) {
  _ = parts.fold(@page_count(), 0, page => @read_page(page).stored.size, (edit _, take _) => {})
}

// `write` gives a new patch for each page, and then the students to be added, in `part_count` parts
// in all. They come to about `likely_size` bytes.
pub inline fn Casebook.save(
  self,
  folder: Path,
  cover: Cover,
  part_count: Size,
  likely_size: Size,
  write: concurrent fn(Size) -> Buffer fails Damaged,
  page_size: Size = usual_page_size,
) {
  // If the last run was killed, what it saved might not yet outlast a power cut.
  io.sync(folder)
  if @is_staged { unstage(folder) }

  // Each update saves the patches again, so they're kept to a quarter of the size of the pages.
  if @pages is :saved(stored, _)
      and stored.is_paired
      and 4 * likely_size <= stored.contents.pages.sum(page => page.size) {
    layout = Layout { part_count, page_starts: @page_count(), page_size }
    volume.save("{folder}/patches", stored.contents.edition, cover, layout, part => write(part))
  } else {
    staged: Path = "{folder}/cases.next"
    start_staging(folder, staged)

    edition = Random.bytes(16)
    volume.save(staged, edition, cover, Layout { part_count, page_starts: 0, page_size }, part => {
      students = write(part)
      if part >= @page_count() { return students }
      Page { stored: @stored_page(part), patch: copy students.written() }.merged()
    })

    save_no_patches(folder, edition, cover)
    unstage(folder)
  }
}

// Makes an empty file with the permissions that `cases` has. Saving it keeps them.
fn start_staging(folder: Path, staged: Path) {
  io.remove(staged, durable: false)
  io.stage("{folder}/cases", [], at: staged, durable: false)
}

// A casebook's first `patches` is staged too, so that it's as private as `cases` from the start.
fn save_no_patches(folder: Path, edition: List<u8>, cover: Cover) {
  is_first = not io.exists("{folder}/patches")
  path: Path = if is_first { "{folder}/patches.next" } else { "{folder}/patches" }
  if is_first { start_staging(folder, path) }
  no_pages = Layout { part_count: 0, page_starts: 0, page_size: usual_page_size }
  volume.save(path, edition, cover, no_pages, _ => Buffer.new())
  if is_first { io.rename(path, "{folder}/patches") }
}

fn unstage(folder: Path) { io.rename("{folder}/cases.next", "{folder}/cases") }
