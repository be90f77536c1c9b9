// What the names on a card mean to the player and to the program. In
// `002-005__Rascas/004__oro.mp3`, 004 is the recording's place, 002-005 is the folder's range of
// places, and Rascas is its title.
import system

const audio_extensions: List<Text> = [
  "3gp", "aac", "aif", "aiff", "amr", "flac", "m4a", "m4b", "mp2", "mp3", "oga", "ogg", "opus",
  "spx", "wav", "wma",
]

// Operating systems leave these at the top of a card.
const system_folders: List<Text> = [
  "$recycle.bin",
  "lost+found",
  "lost.dir",
  "system volume information",
]

const digits = ascii_set("0123456789")

// Separates a place from a recording's name, or a range from a folder's title.
const place_mark = "__"
const least_digits = 3

// A longer number is the owner's, such as a date, so no recording can be given a longer place.
const most_digits = 5
pub const max_recordings = 99_999

const max_name_bytes = 255

pub fn is_audio(name: Str) -> Bool {
  (_, some(extension)) = name.cut_last('.') else return false
  audio_extensions.has(extension.lower_ascii())
}

// The player shows no entry with such a name, whatever it holds.
pub fn is_skipped(name: Str) -> Bool {
  name.starts_with(".") or system_folders.has(name.lower_ascii())
}

// A recording is known by this name wherever it's moved to.
pub fn without_place(name: Str) -> Str {
  claim result == name or is_place_before(name, result)

  place_end = name.skip(0, digits)
  if not (1 <= place_end <= most_digits) { return name }
  name[place_end..].strip_prefix(place_mark) else name
}

// `name` is a number of up to five digits, then the mark, and then `rest`.
spec fn is_place_before(name: [u8], rest: [u8]) -> Bool {
  size = name.size - rest.size - 2
  1 <= size <= 5
    and name[size..] == "__" + rest
    and every byte in name[..size] { '0' <= byte <= '9' }
}

// Names the recording at `index` among `count`. Places count along the whole card, and a folder's
// name is the range that it holds, so any nesting sorts in the recordings' order.
pub fn for_recording(name: Str, index: Size, count: Size) -> Text {
  "{place_of(index, count)}{place_mark}{name}"
}

// However often a recording is moved, it's known by the same name, and so keeps its row and its
// pin.
pub proof fn name_survives_a_move(name: Str, index: Size, count: Size) {
  require index < count <= max_recordings
  claim without_place(for_recording(name, index, count)) == name
}

pub fn for_folder(title: Str, first: Size, last: Size, count: Size) -> Text {
  range = "{place_of(first, count)}-{place_of(last, count)}"
  if title.is_empty() { range } else { "{range}{place_mark}{title}" }
}

// Counts the bytes that the disk gets, which are fewer than the text's if the name isn't UTF-8.
pub fn fits(name: Str) -> Bool { system.raw_name_bytes(name).size <= max_name_bytes }

// The part of a folder's name that the owner chose, which may be empty. An owner's name can look
// like a range too, as 2026-2027 does. So ours has to be the range that the folder holds now, or
// one that covers the place of a file in it.
pub fn folder_title(name: Str, range_now: Str, files: [Text]) -> Str {
  (range, title) = name.cut_text(place_mark)
  if range != range_now and not files.any(file => covers(range, file)) { return name }
  title else ""
}

fn covers(range: Str, file: Str) -> Bool {
  (first, some(last)) = range.cut('-') else return false
  (place, some(_)) = file.cut_text(place_mark) else return false
  least_digits <= place.size <= most_digits
    and [first, place, last].all(part => part.size == place.size and part.to_u64() is not none)
    and first <= place <= last
}

pub fn last_in(path: Str) -> Str { path.cut_last('/').1 else path }

pub fn folder_of(path: Str) -> Str {
  (folder, some(_)) = path.cut_last('/') else return ""
  folder
}

fn place_of(index: Size, count: Size) -> Text {
  (index + 1).zero_pad(max("{count}".size, least_digits))
}

// The player shows a folder's entries in the order of this key.
pub fn sort_key(name: Str) -> Text { name.lower_ascii() }

// Whether players agree that `first` comes before `second`. Some compare numbers digit by digit and
// others by value, so they don't agree about "10.mp3" and "2.mp3". Some go by the alphabet, so they
// don't agree about "zona.mp3" and "último.mp3".
pub fn is_plainly_before(first: Str, second: Str) -> Bool {
  (first_key, second_key) = (sort_key(first), sort_key(second))
  first_key < second_key
    and is_never_after(first_key, second_key)
    and is_never_after(without_accents(first_key), without_accents(second_key))
}

// That is, whichever way numbers are compared.
fn is_never_after(first: Str, second: Str) -> Bool {
  width = max(first.size, second.size)
  first <= second and with_padded_numbers(first, width) <= with_padded_numbers(second, width)
}

fn without_accents(key: Str) -> Text {
  var plain = ""
  for letter in key.chars { plain.push_char(without_accent(letter)) }
  plain
}

table without_accent(letter: Char) -> Char {
  'á' or 'Á'               => 'a'
  'é' or 'É'               => 'e'
  'í' or 'Í'               => 'i'
  'ó' or 'Ó'               => 'o'
  'ú' or 'Ú' or 'ü' or 'Ü' => 'u'
  'ñ' or 'Ñ'               => 'n'
  else                     => letter
}

fn with_padded_numbers(name: Str, width: Size) -> List<u8> {
  var padded = List<u8>()
  for run in name.bytes.chunks_by(byte => byte.is_digit()) {
    if run[0].is_digit() { padded.grow_by(width - run.size, '0') }
    padded.extend(run)
  }

  padded
}

expect is_audio("Cupón.MP3") and not is_audio("mp3") and not is_audio("cupón.mp3.txt")

test "only a short number with the mark is dropped from a name" {
  expect without_place("012__sorteo.mp3") == "sorteo.mp3"
  expect without_place("012__2027__sorteo.mp3") == "2027__sorteo.mp3"
  expect without_place("99999__sorteo.mp3") == "sorteo.mp3"
  expect without_place("000001__sorteo.mp3") == "000001__sorteo.mp3"
  expect without_place("2027 sorteo.mp3") == "2027 sorteo.mp3"
  expect without_place("__sorteo.mp3") == "__sorteo.mp3"
}

test "an order is plain unless it depends on case or on how numbers are compared" {
  expect is_plainly_before("aviso.mp3", "Bote.mp3")
  expect is_plainly_before("aviso 02.mp3", "aviso 10.mp3")
  expect not is_plainly_before("aviso 10.mp3", "aviso 2.mp3")
  expect not is_plainly_before("aviso 2.mp3", "aviso 10.mp3")
  expect not is_plainly_before("Aviso.mp3", "aviso.mp3")
}

test "each of Spanish's accented letters may be read as its plain one" {
  at = each(0..14)
  (accented, plain) = ("áéíóúüñÁÉÍÓÚÜÑ".char_list()[at], "aeiouunaeiouun".char_list()[at])
  expect is_plainly_before("{plain}b.mp3", "{accented}b.mp3")
  expect not is_plainly_before("{plain}c.mp3", "{accented}b.mp3")
  expect not is_plainly_before("{plain} 10.mp3", "{accented} 2.mp3")
}

test "places are all as wide as the largest" {
  expect for_recording("a.mp3", 0, 999) == "001__a.mp3"
  expect for_recording("a.mp3", 0, 1000) == "0001__a.mp3"
  expect for_folder("", 8, 999, 1000) == "0009-1000"
}

test "a name's size is counted in the disk's bytes" {
  expect fits("ó".repeat(127)) and not fits("ó".repeat(128))
  expect fits(system.decode_file_name([0xf3; 255]))
  expect not fits(system.decode_file_name([0xf3; 256]))
}

test "only a range of ours is dropped from a folder's name" {
  (range_now, file) = each(("001-004", "a.mp3"), ("002-005", "004__a.mp3"))
  expect folder_title("001-004", range_now, [file]) == ""
  expect folder_title("001-004__Cupones", range_now, [file]) == "Cupones"
  owners = each("1-Cupones", "a__b", "01-06", "005-009", "0001-0009")
  expect folder_title(owners, range_now, [file, "02__b.mp3"]) == owners
}
