// Keeps the files that she saved herself, under the names that a title could show them by.
import ./paths

// `owner` is the client whose work she saved it from, for a caller that needs to know.
pub data SavedFile { path: Text, app: Text, owner: Text? = none }

pub type SavedFiles { by_name: Map<Text, Set<SavedFile>> }

pub fn SavedFiles.new() -> SavedFiles { SavedFiles { by_name: Map() } }

// Grows whenever a file is kept under a name that it wasn't before.
pub fn SavedFiles.entry_count(self) -> Int {
  var count = 0
  for _, namesakes in @by_name { count += namesakes.size }
  count
}

// Some apps hide a file's extension, so this keeps it under its name both with and without that.
pub fn SavedFiles.add(edit self, file: SavedFile) {
  name = paths.file_key(file.path)
  @add_as(name, file)
  @add_as(paths.stem(name), file)
}

pub fn SavedFiles.add_by_full_name(edit self, file: SavedFile) {
  @add_as(paths.file_key(file.path), file)
}

fn SavedFiles.add_as(edit self, name: Str, file: SavedFile) {
  _ = @by_name.get_or_insert(name, Set()).add(file)
}

// Returns the files that a document in this app may be, going by its name alone. A name without its
// extension could be any word, so it counts only in the app that saved the file.
pub fn SavedFiles.named_like(self, document: Str, app: Str) -> List<read SavedFile> {
  name = paths.file_key(document)
  namesakes = @by_name.get(name) else return []
  var found = List<read SavedFile>()
  for file in namesakes {
    if file.app == app or paths.file_key(file.path) == name { found.push(file) }
  }

  found
}
