// The markers' names, and an index from a name to its marker.
//
// The index is a hash trie. Entry n belongs to marker n, and a search starts at entry 0 and takes
// the branch that the next two bits of the name's hash choose. It's never rebalanced, so a new name
// changes only one older entry.
import unicode
import xxh
import ./differences { MarkerId }
import ./storage/pages { Damaged, load_size }
import ./storage/tables { Table, Tables }

pub type Name = Text where is_name(it), "must be one word, with no control characters"

fn is_name(text: Str) -> Bool {
  for char in text.chars {
    if char.is_space() or char.is_unsafe_to_print() { return false }
  }

  not text.is_empty()
}

// Returns a character that would make the name differ from one that looks the same. Joiners and
// variation selectors are allowed after a character beyond ASCII, where they can change its shape.
pub fn invisible_char(name: Name) -> Char? {
  if name.is_ascii() { return none }

  var can_be_shaped = false
  for char in name.chars {
    is_invisible = unicode.is_default_ignorable(char)
    is_shaper = char is '\u{200c}' | '\u{200d}' or unicode.category(char) is :nonspacing_mark
    if is_invisible and not (is_shaper and can_be_shaped) { return char }
    can_be_shaped = char.utf8_size() > 1
  }

  none
}

// The name fills the records of name_text from `text_at` on. A branch of 0 leads nowhere.
data Entry { hash: u64, text_at: Size, text_size: Size, branches: [Size; 4] = [0; 4] }

type Search = found(MarkerId) | vacant(index: Size, branch: Size) | empty_index

// Returns the spelling that a name's marker is kept under, or would be if it were added. A new
// marker is kept in the composed form, but an earlier build kept each spelling as it was typed.
pub fn kept_spelling(edit tables: Tables, typed: Name) -> Name {
  if typed.is_ascii() { return typed }

  composed = unicode.nfc(typed)
  if typed != composed and has(edit tables, typed) { return typed }

  // The composed marker wins if there are both. Few stores have the other, so look for that first.
  decomposed = unicode.nfd(typed)
  is_decomposed =
    decomposed != composed and has(edit tables, decomposed) and not has(edit tables, composed)
  Name.of(if is_decomposed { decomposed } else { composed })
    else panic("a name's normal forms are names too")
}

fn has(edit tables: Tables, name: Str) -> Bool { find(edit tables, name) is not none }

// The index only knows exact spellings.
pub fn find(edit tables: Tables, name: Str) -> MarkerId? {
  if search(edit tables, name) is :found(marker) { marker } else { none }
}

// A new name gets the next unused id.
pub fn find_or_add(edit tables: Tables, name: Name) -> MarkerId {
  match search(edit tables, name) {
    :found(marker) => return marker
    :empty_index => {}
    :vacant(index, branch) => {
      var entry = read_entry(edit tables, index)
      entry.branches[branch] = tables.count(:name_index)
      tables.write(:name_index, index, entry.encode())
    }
  }

  text_at = tables.count(:name_text)
  for piece in name.bytes.chunks(Table.name_text.record_size) {
    _ = tables.append(:name_text, piece)
  }

  entry = Entry { hash: xxh.xxh64(name), text_at, text_size: name.size }
  MarkerId(tables.append(:name_index, entry.encode()))
}

pub fn name_of(edit tables: Tables, marker: MarkerId) -> Name {
  entry = read_entry(edit tables, marker.value)
  text = read_text(edit tables, entry).into_text() else fail Damaged { what: "a name isn't UTF-8" }
  Name.of(text) else fail Damaged { what: "a name isn't one word" }
}

// A search for a new name may take a branch that no marker's name does, so each has to lead on.
pub fn audit_index(edit tables: Tables, marker_count: Size) {
  if tables.count(:name_index) != marker_count {
    fail Damaged { what: "the index of names has the wrong size" }
  }

  for index in 0..marker_count {
    for next in read_entry(edit tables, index).branches {
      if next != 0 and not (index < next < marker_count) {
        fail Damaged { what: "the index of names has a stray branch" }
      }
    }
  }
}

fn search(edit tables: Tables, name: Str) -> Search {
  if tables.count(:name_index) == 0 { return :empty_index }

  hash = xxh.xxh64(name)
  var index: Size = 0, bits = hash
  loop {
    entry = read_entry(edit tables, index)
    if entry.hash == hash and read_text(edit tables, entry) == name.bytes {
      return :found(MarkerId(index))
    }

    bits = bits.rotate_left(2)
    branch = Int(bits & 3)
    next = entry.branches[branch]
    if next == 0 { return :vacant(index, branch) }
    if next <= index { fail Damaged { what: "the index of names has a loop" } }
    index = next
  }
}

fn read_text(edit tables: Tables, entry: Entry) -> List<u8> {
  var text = List<u8>()
  for piece in 0..entry.text_size.ceil_div(Table.name_text.record_size) {
    tables.read(:name_text, entry.text_at + piece, record => text.extend(record))
  }

  text.truncate(entry.text_size)
  text
}

fn read_entry(edit tables: Tables, index: Size) -> Entry {
  tables.read(:name_index, index, record => {
    var entry = Entry {
      hash: record.load_le64(0),
      text_at: load_size(record, 8),
      text_size: load_size(record, 16),
    }

    for branch in 0..4 { entry.branches[branch] = load_size(record, 24 + 8 * branch) }
    entry
  })
}

fn Entry.encode(self) -> List<u8> {
  var record = List<u8>()
  record.put_le64(@hash)
  record.put_le64(u64(@text_at))
  record.put_le64(u64(@text_size))
  for branch in @branches { record.put_le64(u64(branch)) }
  record
}
