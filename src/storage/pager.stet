// A file of pages, which are read as they're needed and changed all together or not at all.
//
// Changes stay in memory until `commit` saves them in the journal, and `settle` then writes them in
// place. If a journal was left behind, ownership.stet judges whether it's this file's. Its pages
// then become the next run's first changes, so a run that only reads never has to write.
import io
import ./journal { Journal }
import ./ownership { Origin, stamp_at }
import ./pages { Damaged, Page, page_size }

const default_cache_size = 65_536  // in pages, so 256 MiB

pub type Pager {
  folder: io.Folder,  // Not its path, which may lead to another store by the time of a commit.
  lock: io.Lock,
  file: io.File,
  pub readonly page_count: Size,
  pub readonly is_file_new: Bool = false,
  pub readonly origin: Origin,  // as it was when the store was opened
  pending: Journal,
  cache: Map<Size, Page> = Map(),  // unchanged pages
  cache_size: Size,
}

// Runs that only read may share the store. Any other waits to have it alone.
pub type Access = reading | writing

// The folder has no store, and something else in it has the journal's name.
pub data InTheWay {}

pub fn Pager.open(path: Path, access: Access, cache_size: Size = default_cache_size) -> Pager {
  folder = match access {
    :reading => io.Folder.open_to_read(path)
    :writing => io.Folder.open_to_edit(path)
  }

  lock = folder.lock(shared: access is :reading)
  Pager.load(folder, lock, cache_size)
}

// Like `open`, but first makes the folder and an empty page file if they're missing.
pub fn Pager.create(path: Path) -> Pager {
  folder = io.Folder.open_or_create(path)
  lock = folder.lock()
  is_file_new = not folder.exists("pages")
  if is_file_new and journal.is_name_taken(folder) { fail InTheWay {} }

  _ = folder.open_to_write("pages")
  Pager { ..Pager.load(folder, lock, default_cache_size), is_file_new }
}

fn Pager.load(take folder: io.Folder, take lock: io.Lock, cache_size: Size) -> Pager {
  file = folder.open("pages")
  pending = ownership.journal_for(folder, file)
  origin = ownership.check_on_opening(file, pending)
  if pending.settled_count > file.size() / page_size {
    fail Damaged { what: "the page file is cut short" }
  }

  Pager { folder, lock, file, page_count: pending.page_count(), origin, pending, cache_size }
}

// Returns what `decode` makes of the page.
pub fn Pager.read<T: Owned, E>(edit self, number: Size, decode: fn([u8]) -> T fails E) -> T {
  if @pending.changed.position(number) is some(at) { return decode(@pending.changed.value_at(at)) }
  if @cache.position(number) is some(at) { return decode(@cache.value_at(at)) }

  if @cache.size >= @cache_size { @cache.clear() }
  @cache[number] = read_from(@file, number)
  decode(@cache[number])
}

pub fn Pager.write(edit self, number: Size, at: Size, bytes: [u8]) {
  require at + bytes.size <= pages.content_size

  if not @pending.changed.has(number) {
    @pending.changed[number] = @cache.swap_remove(number) else read_from(@file, number)
  }

  @pending.changed[number][at..at + bytes.size].copy_from(bytes)
}

// Adds a page of zeros, and returns its number.
pub fn Pager.add(edit self) -> Size {
  number = @page_count
  @pending.changed[number] = pages.blank()
  @page_count += 1
  number
}

// Once this returns, the changes survive a power cut.
pub fn Pager.commit(edit self) {
  claim if succeeds and not (old @pending.changed.is_empty()) {
    io.Folder.save_with(durable: true) returned _
  }

  // Nothing is written in place until the journal is safely on the disk.
  claim before Pager.settle(_) { io.Folder.save_with(durable: true) returned _ }
  claim never uses files except [files.read, Journal.save, Pager.settle]

  if @pending.changed.is_empty() { return }
  if ownership.add_stamp(edit @pending) is some(stamp) { @write(0, stamp_at, stamp.le_bytes()) }
  @pending.save(@folder)
  @settle() catch e {
    Log.line("heights: the change is saved, but is still in the journal: {e}")
  }
}

fn Pager.settle(edit self) {
  claim before io.Folder.remove(_, _, _) { io.File.sync returned _ }
  claim before io.File.write_at(_, _, _) { io.File.sync never called }

  file = @folder.open_to_write("pages", create: false)
  ownership.check_before_writing(file, @pending, @origin)

  // If an earlier sync failed, the blocks that it added may never be saved unless they're cut off.
  settled_size = @pending.settled_count * page_size
  if file.size() > settled_size { file.resize(settled_size) }

  for number in @pending.changed.keys().sorted() {
    file.write_at(number * page_size, @pending.changed[number])
  }

  file.sync()
  @pending = ownership.empty_journal(file)

  // If a power cut brings the journal back, it only repeats what the page file says.
  @folder.remove(journal.file_name, durable: false)
}

fn read_from(file: io.File, number: Size) -> Page {
  at = number.checked_mul(page_size) else fail Damaged { what: "page {number} is missing" }
  page = file.read_exact(at, page_size) else fail Damaged { what: "page {number} is missing" }
  if pages.sealed_number(page) != number {
    fail Damaged { what: "page {number} fails its checksum" }
  }

  page
}
