// The whole district's cases for one year, which are saved from each run to the next. Students are
// in the order of their first case.
//
// The file `cases` has the pages, and is rewritten only now and then. The file `patches` has all
// that has changed since, and is there even if that's nothing. Each `cases` gets a random edition,
// which its `patches` has too, so neither is believed without the other.
//
// A save takes effect when it replaces `patches`, so it's all or nothing. New pages are *staged* in
// `cases.next` before that, and renamed afterwards.
//
// The file `entries` has the calls, once there are any. It's saved whole each time, and staged in
// the same way. Its edition is in the cover, so an update passes that on and leaves the file alone.
import bytes { Bytes }
import io
import ./buffer { Buffer }
import ./cover { Cover }
import ./entries { CasesByStudent, Entry }
import ./first_format
import ./formats
import ./pages { Damaged, Page }
import ./parts
import ./volume { Layout, Volume }

// Students are added to a page until it has this many bytes.
pub const usual_page_size = 1 << 15

// A file that's only believed if it has the edition that `patches` gives for it.
pub table Partner | advice: Str {
  cases           | "it needs both `cases` and `patches`, from the same update"
  entries         | "it needs the `entries` and `patches` that were saved together"
}

fn Partner.path(self, folder: Path) -> Path { "{folder}/{@name}" }
fn Partner.staged_path(self, folder: Path) -> Path { "{folder}/{@name}.next" }

// `staged` has the files that an interrupted save didn't get to rename.
pub type Casebook {
  pub cover: Cover,
  pages: Pages,
  entries: Volume? = none,
  staged: List<Partner> = [],
}

type Pages = unsaved(List<List<u8>>) | saved(stored: Volume, patches: Volume?)

pub fn Casebook.new(take cover: Cover) -> Casebook { Casebook { cover, pages: :unsaved([]) } }

fn Casebook.of(
  take stored: Volume,
  take patches: Volume?,
  take staged: List<Partner> = [],
) -> Casebook {
  cover = copy (patches?.contents.cover else stored.contents.cover)
  Casebook { cover, pages: :saved(stored, patches), staged }
}

// One of the casebook's files is missing, or is from another time or another casebook.
pub data Unpaired { partner: Partner = :cases }

// Returns none if nothing has been saved in the folder. It may wrongly fail with Unpaired or
// Damaged if another run saves meanwhile.
pub fn open(folder: Path) -> Casebook? {
  var found = open_cases(folder)
  if edit found is some(book) and book.cover.entries_edition is some(edition) {
    book.entries = open_partner(folder, :entries, edition, edit book.staged)
  } else if io.exists(Partner.entries.path(folder)) {
    fail Unpaired { partner: :entries }
  }

  found
}

fn open_cases(folder: Path) -> Casebook? {
  patch_file = open_if_there("{folder}/patches") else return open_from_cases(folder, none)
  patches = Volume.new(patch_file)
  if not patches.format.needs_patches { return open_from_cases(folder, patches) }

  var staged = List<Partner>()
  stored = open_partner(folder, :cases, patches.contents.edition, edit staged)
  Casebook.of(stored, patches, staged)
}

// A staged file may be any leftover, so it's only read if the one in place won't do.
fn open_partner(
  folder: Path,
  partner: Partner,
  edition: [u8],
  edit staged: List<Partner>,
) -> Volume {
  open_in_place(folder, partner, edition) catch e {
    if take open_if_there(partner.staged_path(folder)) is some(file)
        and formats.of_file(file) is not :first {
      found = Volume.new(file)
      if found.contents.edition == edition {
        staged.push(partner)
        return found
      }
    }

    fail e
  }
}

fn open_in_place(folder: Path, partner: Partner, edition: [u8]) -> Volume {
  stored = Volume.new(open_if_there(partner.path(folder)) else fail Unpaired { partner })
  if stored.contents.edition != edition { fail Unpaired { partner } }

  // A damaged page is otherwise only found when it's needed, too late to turn to a sound copy.
  if io.exists(partner.staged_path(folder)) {
    for page in 0..stored.contents.pages.size { _ = stored.read_page(page) }
  }

  stored
}

// With no `patches` that can say which `cases` is current, that has to be in a format that doesn't
// need them. Any that are for other pages are then ignored.
fn open_from_cases(folder: Path, take patches: Volume?) -> Casebook? {
  file = open_if_there("{folder}/cases") else {
    if patches is not none { fail Unpaired {} }
    return none
  }

  if formats.of_file(file) is :first {
    (cover, converted) = first_format.read(file.read_all(), usual_page_size)
    return Casebook { cover, pages: :unsaved(converted) }
  }

  stored = Volume.new(file)
  if stored.format.needs_patches { fail Unpaired {} }
  is_patched = patches is some(found) and found.contents.edition == stored.contents.edition
  Casebook.of(stored, if is_patched { patches } else { none })
}

fn open_if_there(path: Path) -> io.File? {
  some(io.open(path)) catch io.Error { reason: :missing, .. } { none }
}

pub fn Casebook.page_count(self) -> Size {
  match @pages {
    :unsaved(all) => all.size
    :saved(stored, patches) => max(stored.contents.pages.size, patches?.contents.pages.size else 0)
  }
}

fn Casebook.stored_page(self, page: Size) -> List<u8> {
  match @pages {
    :unsaved(all) => all[page]
    :saved(stored, _) => stored.read_page(page)
  }
}

pub fn Casebook.read_page(self, page: Size) -> Page {
  patch: List<u8> = if @pages is :saved(_, some(patches)) { patches.read_page(page) } else { [] }
  Page { stored: @stored_page(page), patch }
}

// Fails if any page is damaged.
pub fn Casebook.check(self) {
  _ = parts.fold(@page_count(), 0, page => @read_page(page).stored.size, (edit _, take _) => {})
}

pub fn Casebook.cases_by_student(self) -> CasesByStudent {
  var known: CasesByStudent = Map()
  for page in 0..@page_count() {
    @read_page(page).for_each_student((student, _) => {
      known[student.name.utf8_lossy()] = student.case_list(@cover)
    })
  }

  known
}

data EntryPage { entries: List<Entry> }

EntryPage is Bytes { is_saved = true }

const entries_per_page = 1024

// Returns every entry, in the order recorded.
pub fn Casebook.read_entries(self) -> List<Entry> {
  file = @entries else return []
  parts.fold(
    file.contents.pages.size,
    List<Entry>(),
    page => bytes.try_decode<EntryPage>(file.read_page(page)) else fail Damaged {},
    (edit all, take page) => all.append(take page.entries),
  )
}

// If the last run was killed, what it saved might not yet be in place, or outlast a power cut.
pub fn Casebook.finish_last_save(self, folder: Path) {
  io.sync(folder)
  for partner in @staged { unstage(folder, partner) }
}

// Says whether a save has taken effect since this was opened, or if that can't be ruled out. A save
// that fails may have, since there's more to do after it has replaced `patches`.
pub fn Casebook.may_be_replaced(self, folder: Path) -> Bool {
  now = open_cases(folder) catch _ { return true }
  now?.patch_contents() != @patch_contents()
}

fn Casebook.patch_contents(self) -> volume.Contents? {
  if @pages is :saved(_, some(patches)) { patches.contents } else { none }
}

// `write` gives a new patch for each page, and then the students to be added, in `part_count` parts
// in all. They come to about `likely_size` bytes.
pub inline fn Casebook.save(
  self,
  folder: Path,
  cover: Cover,
  part_count: Size,
  likely_size: Size,
  write: concurrent fn(Size) -> Buffer fails io.Error | Damaged,
  page_size: Size = usual_page_size,
) {
  @finish_last_save(folder)

  // Each update saves the patches again, so they're kept to a quarter of the size of the pages.
  if @pages is :saved(stored, _)
      and stored.format.needs_patches
      and 4 * likely_size <= stored.contents.pages.sum(page => page.size) {
    layout = Layout { part_count, page_starts: @page_count(), page_size }
    volume.save("{folder}/patches", stored.contents.edition, cover, layout, part => write(part))
  } else {
    staged = Partner.cases.staged_path(folder)
    start_staging(folder, staged, like: :cases)

    edition = Random.bytes(16)
    volume.save(staged, edition, cover, Layout { part_count, page_starts: 0, page_size }, part => {
      students = write(part)
      if part >= @page_count() { return students }
      Page { stored: @stored_page(part), patch: copy students.written() }.merged()
    })

    save_no_patches(folder, edition, cover)
    unstage(folder, :cases)
  }
}

// Replaces the entries, and saves the cases just as they are.
pub fn Casebook.save_entries(edit self, folder: Path, all: [Entry]) {
  @finish_last_save(folder)
  @staged.clear()

  staged = Partner.entries.staged_path(folder)
  start_staging(folder, staged, like: if @entries is none { :cases } else { :entries })
  edition = Random.bytes(16)
  @cover.entries_edition = edition
  count = all.size.ceil_div(entries_per_page)
  layout = Layout { part_count: count, page_starts: count, page_size: usual_page_size }
  volume.save(staged, edition, @cover, layout, page => {
    on_page = copy all[page * entries_per_page..].first_items(entries_per_page)
    Buffer.of(bytes.encode(EntryPage { entries: on_page }))
  })

  // The patches don't grow, so their size is no reason to save the pages again.
  @save(folder, @cover, @page_count(), likely_size: 0, page => Buffer.of(@read_page(page).patch))
  unstage(folder, :entries)
}

// Makes an empty file with the permissions that another has. Saving it keeps them.
fn start_staging(folder: Path, staged: Path, like: Partner) {
  io.remove(staged, durable: false)
  io.stage(like.path(folder), [], at: staged, durable: false)
}

// A casebook's first `patches` is staged too, so that it's as private as `cases` from the start.
fn save_no_patches(folder: Path, edition: List<u8>, cover: Cover) {
  is_first = not io.exists("{folder}/patches")
  path: Path = if is_first { "{folder}/patches.next" } else { "{folder}/patches" }
  if is_first { start_staging(folder, path, like: :cases) }
  no_pages = Layout { part_count: 0, page_starts: 0, page_size: usual_page_size }
  volume.save(path, edition, cover, no_pages, _ => Buffer.new())
  if is_first { io.rename(path, "{folder}/patches") }
}

fn unstage(folder: Path, partner: Partner) {
  io.rename(partner.staged_path(folder), partner.path(folder))
}
