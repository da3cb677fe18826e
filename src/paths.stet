// Takes apart the paths in a log. They may come from any system, and are never opened.
import unicode

pub const separators = ascii_set("/\\")

// Returns the name of the file or folder that a path ends with.
pub fn last_name(path: Str) -> Text {
  var last: Str = ""
  for part in path.split_in(separators) {
    if not part.is_empty() { last = part }
  }

  last
}

pub fn folders(path: Str) -> List<Str> {
  var found = path.split_in(separators).filter(part => not part.is_empty())
  _ = found.pop()
  found
}

// Returns a file's name in a form that ignores case.
pub fn file_key(path: Str) -> Text { unicode.name_key(last_name(path)) }

pub fn stem(file_name: Str) -> Str { file_name.cut_last('.').0 }

pub fn extension(file_name: Str) -> Text { file_name.cut_last('.').1?.lower_ascii() else "" }

// A whole path starts with a slash, with ~/ or with a drive.
pub fn is_whole_path(text: Str) -> Bool {
  root = text[..text.find_in(separators) else return false]
  root is "" | "~" or (root.size == 2 and root[0].is_letter() and root[1] == ':')
}

// Says whether two paths may lead to the same folder. Either may leave out the outer folders, or
// have ~ for a home folder.
pub fn folders_agree(first: Str, second: Str) -> Bool {
  var left = folder_keys(first), right = folder_keys(second)
  while not left.is_empty() and left.last() == right.last() {
    _ = left.pop()
    _ = right.pop()
  }

  match (left, right) {
    ([], _) | (_, []) => true
    (["~"], [.., "users" | "home", _]) | ([.., "users" | "home", _], ["~"]) => true
    else => false
  }
}

// The root counts as a folder, so that nothing can come before it.
pub fn folder_keys(path: Str) -> List<Text> {
  var keys = folders(path).map(unicode.name_key)
  if path.starts_with("/") { keys.insert(0, "/") }
  keys
}

expect stem("logo.v2.ai") == "logo.v2" and stem("logo") == "logo"
expect last_name("~/Clients/Acme/") == "Acme"
expect folders(`C:\Clients\Acme/logo.ai`) == ["C:", "Clients", "Acme"]
