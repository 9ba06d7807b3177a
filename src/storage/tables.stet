// Numbered records of a fixed size, in tables that share one page file.
//
// Each table has a top page. That's its only page of records, or else a directory of page numbers,
// with as many levels below it as it needs.
//
// Page 0 holds, in this order:
// - the title
// - how many pages the file has
// - each table's extent, which is how many records it has and which page is its top
// - the store's tolerance
// - zeros, and then the stamp, which the pager writes (ownership.stet)
import io
import ./ownership { Origin }
import ./pager { Access, Pager }
import ./pages { Damaged, content_size, load_size, store_size }

pub table Table | record_size: Size {
  markers       | 41
  readings      | 41
  name_index    | 56
  name_text     | 16
}

const title = "heights pages 1"

// A store gets this title with its first tolerance other than 0. An earlier build, which would take
// a miss for a contradiction, then refuses it.
const tolerant_title = "heights pages 2"

const page_count_at = 16
const extents_at = 24
const extent_size = 16

// Existing stores have their tolerance right after this many extents, so it can't move. Another
// table's extent would have to go after it.
const extent_slots = 4
const tolerance_at = extents_at + extent_slots * extent_size
claim Table.all.size <= extent_slots

const directory_size = content_size / 8

// How many millimeters a reading may be out.
pub type Tolerance = Int where it >= 0, "must be 0 or more"

data Extent { count: Size = 0, top: Size = 0 }

pub type Tables { pager: Pager, extents: List<Extent> }

pub type OpenError = no_store | already_exists

pub fn create(folder: Path) {
  var tables = Tables { pager: Pager.create(folder), extents: Table.all.map(_ => Extent {}) }
  if tables.pager.page_count > 0 {
    // A store that's all in its journal only lacked a page file, and has now been given one.
    if tables.pager.is_file_new { return }
    fail OpenError.already_exists
  }

  header = tables.pager.add()
  tables.pager.write(header, 0, title)
  tables.write_number(header, page_count_at, 1)
  tables.commit()
}

pub fn Tables.open(folder: Path, access: Access) -> Tables {
  var file = Pager.open(folder, access) catch io.Error { reason: :missing, .. } {
    fail OpenError.no_store
  }

  page_count = file.page_count
  if page_count == 0 { fail OpenError.no_store }
  extents = file.read(0, header => read_header(header, page_count))
  Tables { pager: file, extents }
}

fn read_header(header: [u8], page_count: Size) -> List<Extent> {
  if not header.starts_with(title) and not header.starts_with(tolerant_title) {
    fail Damaged { what: "the pages are in an unknown format" }
  }

  if load_size(header, page_count_at) != page_count {
    fail Damaged { what: "the page file has the wrong size" }
  }

  Table.all.map(table => Extent {
    count: load_size(header, table.extent_at()),
    top: load_size(header, table.extent_at() + 8),
  })
}

pub fn Tables.origin(self) -> Origin { @pager.origin }

pub fn Tables.commit(edit self) {
  claim if succeeds { Pager.commit returned _ }

  @pager.commit()
}

// Earlier builds left zeros in its place.
pub fn Tables.tolerance(edit self) -> Tolerance {
  stored = @pager.read(0, header => header.load_le64(tolerance_at))
  Tolerance.of(stored) else fail Damaged { what: "the tolerance is out of range" }
}

pub fn Tables.set_tolerance(edit self, tolerance: Tolerance) {
  if tolerance > 0 { @pager.write(0, 0, tolerant_title) }
  @pager.write(0, tolerance_at, u64(tolerance).le_bytes())
}

pub fn Tables.count(self, table: Table) -> Size { @extents[Int(table)].count }

// Returns what `decode` makes of the record.
pub fn Tables.read<T: Owned, E>(
  edit self,
  table: Table,
  index: Size,
  decode: fn([u8]) -> T fails E,
) -> T {
  (number, at) = @locate(table, index)
  @pager.read(number, page => decode(page[at..at + table.record_size]))
}

pub fn Tables.write(edit self, table: Table, index: Size, record: [u8]) {
  require record.size <= table.record_size

  (number, at) = @locate(table, index)
  @pager.write(number, at, record)
}

// Returns the new record's index.
pub fn Tables.append(edit self, table: Table, record: [u8]) -> Size {
  index = @count(table)
  if index % table.per_page() == 0 { @grow(table, index / table.per_page()) }

  @extents[Int(table)].count = index + 1
  @write_number(0, table.extent_at(), index + 1)
  @write(table, index, record)
  index
}

// A table grows into zeros, so anything past its last record is from a change that page 0 has lost.
pub fn Tables.audit_ends(edit self) {
  for table in Table.all {
    if @count(table) == 0 { continue }

    (number, at) = @locate(table, @count(table) - 1)
    end = at + table.record_size
    if @pager.read(number, page => page[end..content_size].any(byte => byte != 0)) {
      fail Damaged { what: "{table.name} has more records than page 0 counts" }
    }
  }
}

fn Table.per_page(self) -> Size { content_size / @record_size }
fn Table.extent_at(self) -> Size { extents_at + Int(self) * extent_size }

// Returns how many pages of records fit under the top of a table that has this many.
fn capacity(page_count: Size) -> Int {
  var span = 1
  while span < page_count { span *= directory_size }
  span
}

// Returns a record's page, and its position there.
fn Tables.locate(edit self, table: Table, index: Size) -> (Size, Size) {
  extent = @extents[Int(table)]
  if index >= extent.count {
    fail Damaged { what: "record {index} of {table.name} is missing" }
  }

  per_page = table.per_page()
  var number = extent.top, span = capacity(extent.count.ceil_div(per_page))
  while span > 1 {
    span /= directory_size
    number = @read_number(number, entry_at(index / per_page, span))
  }

  (number, index % per_page * table.record_size)
}

// Returns where a directory lists a table's nth page of records, if each entry covers `span` of
// them.
fn entry_at(nth: Size, span: Int) -> Size { nth / span % directory_size * 8 }

// Adds a page of records to a table that has `used` of them, and any directories that lead to it.
fn Tables.grow(edit self, table: Table, used: Size) {
  var number = @extents[Int(table)].top
  if used == 0 or used == capacity(used) {
    top = @add_page()
    if used > 0 { @write_number(top, 0, number) }
    @extents[Int(table)].top = top
    @write_number(0, table.extent_at() + 8, top)
    number = top
  }

  var span = capacity(used + 1)
  while span > 1 {
    span /= directory_size
    if used % span == 0 {
      below = @add_page()
      @write_number(number, entry_at(used, span), below)
    }

    number = @read_number(number, entry_at(used, span))
  }
}

fn Tables.add_page(edit self) -> Size {
  number = @pager.add()
  @write_number(0, page_count_at, number + 1)
  number
}

fn Tables.read_number(edit self, page: Size, at: Size) -> Size {
  @pager.read(page, bytes => load_size(bytes, at))
}

fn Tables.write_number(edit self, page: Size, at: Size, number: Size) {
  @pager.write(page, at, u64(number).le_bytes())
}
