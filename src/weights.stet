// Chooses among the weights files in the watched folder.
import grants
import io
import system
import tasks
import ./model
import ./ridge { Weights }

pub fn is_weights_file(name: Str) -> Bool {
  name.starts_with("weights") and name.ends_with(".json")
}

pub data Choice { name: Text, weights: Weights }

// The name only settles a tie.
fn newest_first(folder: Path) -> List<Text> {
  var files = List<(system.FileTime, Text)>()
  for name in io.list_names(folder) {
    if not is_weights_file(name) { continue }
    if io.stat("{folder}/{name}") is some(stat) and stat.kind is :file {
      files.push((stat.modified, name))
    }
  }

  files.sorted().reversed().map(((_, name)) => name)
}

// Returns the newest weights that can be read. `readable` is the model's access to `folder`.
pub fn choose(folder: Path, readable: grants.Readable) -> Choice? {
  for name in newest_first(folder) {
    weights = model.read_weights(readable, name) catch problem {
      if tasks.is_canceled() { return none }
      Log.line("{name}: not using these weights: {problem}")
      continue
    }

    return Choice { name, weights }
  }

  none
}
