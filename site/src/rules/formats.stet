// The formats of a save, and of the code that a link has for its herd. Each has a checksum, to show
// up damage that would otherwise read as another design.
import crc
import json { Json }

const opening = `{"checksum":"`
const checksum_size = 8

fn checksum(text: Str) -> Text { crc.crc32(0, text).hex(checksum_size) }

proof fn checksum_shows_change(text: Str, changed: Str, at: Int) {
  require changed.size == text.size
  require every i in 0..text.size { i == at or changed[i] == text[i] }
  claim if checksum(changed) == checksum(text) { changed == text }

  if 0 <= at < text.size {
    prove changed.bytes == text.bytes.with_item_at(at, changed[at])

    // Unlike a hash, a CRC is sure to show one changed byte.
    crc.crc32_shows_change(0, text, at, changed[at])
  }
}

// A record as it's saved. That's its JSON, with a checksum of the other fields in front of them.
pub fn to_save<T: Json>(record: T) -> Text {
  // The opening brace is cut off so that the checksum is one more field of the same object. A page
  // from before there were checksums skips that field, and so can still read the save.
  fields = json.encode(record)[1..]
  "{opening}{checksum(fields)}\",{fields}"
}

// Saves from before there were checksums are read too, but not if a name in them is damaged.
pub fn from_save<T: Json + Owned>(save: Str) -> T? {
  var text: Text = save
  if save.strip_prefix(opening) is some(rest) {
    (given, some(fields)) = rest.cut_text(`",`) else return none
    if given != checksum(fields) { return none }
    text = "\{{fields}"
  }

  json.decode_strict<T>(text) catch _ { return none }
}

// A herd's code, with its checksum. Earlier codes have no dots, and this has two, so that one wrong
// character can't make it pass for one of those.
pub fn to_code(herd: Str) -> Text { "2.{checksum(herd)}.{herd}" }

pub fn from_code(code: Str) -> Str? {
  (_, some(herd)) = code.cut_last('.') else return code
  if code == to_code(herd) { herd } else { none }
}

pub proof fn code_shows_change(herd: Str, mistyped: Str, at: Int) {
  require 0 <= at < to_code(herd).size, mistyped.size == to_code(herd).size
  require every i in 0..mistyped.size { i == at or mistyped[i] == to_code(herd)[i] }
  claim from_code(mistyped) is none or from_code(mistyped) == herd

  // The herd comes after the 2, the checksum and both dots.
  if from_code(mistyped) is some(found) { checksum_shows_change(herd, found, at - 11) }
}
