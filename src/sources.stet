// Reads the files that the owner's changes name. They may be anywhere, so no other module turns a
// table's text into a path.
import error
import io
import system

// Passes on the file's bytes, a piece at a time. It fails if there are none, since the source may
// have been emptied since it was checked.
pub fn read_with<E>(source: Str, use: fn([u8]) fails E | io.Error) {
  path = system.any_path(source)
  if io.stat(path) is some(stat) and stat.kind is not :file {
    fail error.other("{source} isn't a recording")
  }

  file = io.open(path)
  var is_empty = true
  file.fail_if_changed(() => file.read_with(bytes => {
    use(bytes)
    if not bytes.is_empty() { is_empty = false }
  }))

  if is_empty { fail error.other("{source} is empty") }
}

// It reads to the end, so that plan refuses what apply couldn't copy.
pub fn check(source: Str) {
  read_with(source, _ => {})
}
