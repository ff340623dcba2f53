// Chooses among the weights files in the watched folder.
import file_details
import grants
import io
import system
import tasks
import ./model { Model }
import ./ridge { Weights }

pub fn is_weights_file(name: Str) -> Bool {
  name.starts_with("weights") and name.ends_with(".json")
}

pub data Choice { name: Text, weights: Weights }

// A weights file as it was when it was listed.
pub data Candidate { name: Text, modified: system.FileTime, size: Int }

// Returns none if it's gone, or isn't a file. A link that loops or leaves the folder goes by its
// own time, so that it's tried and refused like any damaged file.
fn candidate(folder: Path, name: Str) -> Candidate? {
  path: Path = "{folder}/{name}"
  stat = io.stat(path) catch _ {
    link = try file_details.metadata(path, follow: false)
    return Candidate { name, modified: link.modified, size: link.size }
  }

  found = try stat
  if found.kind is not :file { return none }
  Candidate { name, modified: found.modified, size: found.size }
}

// The name only settles a tie.
pub fn newest_first(folder: Path) -> List<Candidate> {
  var files = List<Candidate>()
  for name in io.list_names(folder) {
    if is_weights_file(name) and candidate(folder, name) is some(file) { files.push(file) }
  }

  files.sorted_by(file => (file.modified, file.name[..])).reversed()
}

// Returns the first weights that can be read. If the file that's `in_use` has been damaged, this
// returns none, since what was loaded from it is better than anything older.
pub fn choose(files: [Candidate], readable: grants.Readable, in_use: Str? = none) -> Choice? {
  for file in files {
    name = file.name
    weights = model.read_weights(readable, name) catch problem {
      if tasks.is_canceled() { return none }
      log_refusal(name, problem)
      if name == in_use { return none }
      continue
    }

    return Choice { name, weights }
  }

  none
}

// Hands the weights to Python. If that fails, this says why and returns none.
pub fn Choice.try_load(self) -> Model? {
  Model.load(@weights) catch problem {
    log_refusal(@name, problem)
    none
  }
}

fn log_refusal(name: Str, problem: model.Problem) {
  Log.line("{name}: not using these weights: {problem}")
}
