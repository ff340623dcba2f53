// Chooses among the weights files in the watched folder.
import file_details
import grants
import io
import system
import tasks
import ./model
import ./ridge { Weights }

pub fn is_weights_file(name: Str) -> Bool {
  name.starts_with("weights") and name.ends_with(".json")
}

pub data Choice { name: Text, weights: Weights }

// Returns none if it's gone, or isn't a file. A link that loops or leaves the folder goes by its
// own time, so that it's tried and refused like any damaged file.
fn modified(path: Path) -> system.FileTime? {
  stat = io.stat(path) catch _ { return file_details.metadata(path, follow: false)?.modified }
  if stat is some(found) and found.kind is :file { found.modified } else { none }
}

// The name only settles a tie.
fn newest_first(folder: Path) -> List<Text> {
  var files = List<(system.FileTime, Text)>()
  for name in io.list_names(folder) {
    if not is_weights_file(name) { continue }
    if modified("{folder}/{name}") is some(time) { files.push((time, name)) }
  }

  files.sorted().reversed().map(((_, name)) => name)
}

// Returns the newest weights that can be read. If the file that's `in_use` has been damaged, this
// returns none, since what was loaded from it is better than anything older.
pub fn choose(folder: Path, readable: grants.Readable, in_use: Str? = none) -> Choice? {
  for name in newest_first(folder) {
    weights = model.read_weights(readable, name) catch problem {
      if tasks.is_canceled() { return none }
      Log.line("{name}: not using these weights: {problem}")
      if name == in_use { return none }
      continue
    }

    return Choice { name, weights }
  }

  none
}
