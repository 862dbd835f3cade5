// The whole district's cases for one year, which are saved from each run to the next. Students are
// in the order of their first case.
//
// The file `cases` has the pages, and is rewritten only now and then. In between, the file
// `patches` has all that has changed since. A save replaces just one of the two, so it's all or
// nothing.
//
// Each `cases` gets a random edition, and patches count only if theirs is the same. Older ones are
// left to be replaced, since removing them would be a second change.
import io
import ./buffer { Buffer }
import ./cover { Cover }
import ./first_format
import ./pages { Damaged, Page }
import ./parts
import ./volume { Layout, Volume }

// Students are added to a page until it has this many bytes.
pub const usual_page_size = 1 << 15

pub type Casebook { pub cover: Cover, pages: Pages }

type Pages = unsaved(List<List<u8>>) | saved(stored: Volume, patches: Volume?)

pub fn Casebook.new(take cover: Cover) -> Casebook { Casebook { cover, pages: :unsaved([]) } }

// Returns none if nothing has been saved in the folder.
pub fn open(folder: Path) -> Casebook? {
  // If an update comes between these two, newer pages include the patches. In the other order,
  // older pages could lose theirs.
  patch_file = open_if_there("{folder}/patches")
  file = try open_if_there("{folder}/cases")
  if not volume.is_one(file) {
    (cover, converted) = first_format.read(file.read_all(), usual_page_size)
    return Casebook { cover, pages: :unsaved(converted) }
  }

  stored = Volume.new(file)
  if take patch_file is some(found) {
    patches = Volume.new(found)
    if patches.contents.edition == stored.contents.edition {
      cover = copy patches.contents.cover
      return Casebook { cover, pages: :saved(stored, patches) }
    }
  }

  cover = copy stored.contents.cover
  Casebook { cover, pages: :saved(stored, none) }
}

fn open_if_there(path: Path) -> io.File? {
  some(io.open(path)) catch io.Error { reason: :missing, .. } { none }
}

pub fn Casebook.page_count(self) -> Size {
  match @pages {
    :unsaved(all) => all.size
    :saved(stored, patches) => max(stored.contents.pages.size, patches?.contents.pages.size else 0)
  }
}

fn Casebook.stored_page(self, page: Size) -> List<u8> {
  match @pages {
    :unsaved(all) => all[page]
    :saved(stored, _) => stored.read_page(page)
  }
}

pub fn Casebook.read_page(self, page: Size) -> Page {
  patch: List<u8> = if @pages is :saved(_, some(patches)) { patches.read_page(page) } else { [] }
  Page { stored: @stored_page(page), patch }
}

// Fails if any page is damaged.
pub fn Casebook.check(self) {
  _ = parts.fold(@page_count(), 0, page => @read_page(page).stored.size, (edit _, take _) => {})
}

// `write` gives a new patch for each page, and then the students to be added, in `part_count` parts
// in all. They come to about `likely_size` bytes.
pub inline fn Casebook.save(
  self,
  folder: Path,
  cover: Cover,
  part_count: Size,
  likely_size: Size,
  write: concurrent fn(Size) -> Buffer fails Damaged,
  page_size: Size = usual_page_size,
) {
  // Each update saves the patches again, so they're kept to a quarter of the size of the pages.
  if @pages is :saved(stored, _)
      and 4 * likely_size <= stored.contents.pages.sum(page => page.size) {
    // If the run that saved the pages was killed, they might not yet outlast a power cut.
    io.sync(folder)
    layout = Layout { part_count, page_starts: @page_count(), page_size }
    volume.save("{folder}/patches", stored.contents.edition, cover, layout, part => write(part))
  } else {
    layout = Layout { part_count, page_starts: 0, page_size }
    volume.save("{folder}/cases", Random.bytes(16), cover, layout, part => {
      students = write(part)
      if part >= @page_count() { return students }
      Page { stored: @stored_page(part), patch: copy students.written() }.merged()
    })
  }
}
