// Leaves her home folder out of paths and titles, since her account may have a client's name.
import unicode
import ./paths { separators }
import ./titles

// Besides a blank, these may come just before a path in a title.
const openers = "([<\"'“‘«*•–—|=,;:"

// No account has one of these in its name.
const account_ends = ascii_set("/\\[]<>\"*?|=,;:")

// Returns what follows /Users/NAME, /home/NAME or a drive's \Users\NAME, or else the whole path.
pub fn rest_of_path(path: Str) -> Str {
  account = from_account(path) else return path
  account[(account.find_in(separators) else account.size)..]
}

// Returns the pieces of a title that lie around any home folders. Only a path's start can be one.
pub fn rest_of_title(title: Str) -> List<Str> {
  var pieces = List<Str>(), piece_start = 0, word_start = 0
  for (at, c) in unicode.char_indices(title) {
    if at < piece_start { continue }
    if at == word_start and from_account(title[at..]) is some(account) {
      pieces.push(title[piece_start..at])
      account_start = title.size - account.size
      piece_start =
        account_start + account_size(account, is_windows: title[account_start - 1] == '\\')
    } else if c.is_space() or openers.chars.has(c) {
      is_drive = c == ':' and at == word_start + 1
      if not is_drive { word_start = at + c.utf8_size() }
    }
  }

  pieces.push(title[piece_start..])
  pieces
}

// If the text starts with a home folder, returns it from the account's name on.
fn from_account(text: Str) -> Str? {
  path = text.trim_prefix("file://").trim_prefix(`\\?\`)
  is_on_drive = path.get(1) == ':' and path[0].is_letter()
  rooted = if is_on_drive { path[2..] } else { path }

  // With no drive, two slashes start a server's name.
  slashes = rooted.bytes.skip(0, separators)
  if slashes == 0 or (slashes > 1 and not is_on_drive) { return none }

  inside = rooted[slashes..]
  end = try inside.find_in(separators)
  folder = inside[..end].lower_ascii()
  if folder != "users" and (folder != "home" or is_on_drive) { return none }
  inside[inside.bytes.skip(end, separators)..]
}

// In a title, the path may stop at the account's name. Only Windows allows blanks and marks in one,
// though elsewhere a slash after a blank shows that the path goes on.
fn account_size(account: Str, is_windows: Bool) -> Int {
  end = account.find_in(account_ends) else account.size
  if account.get(end) == '\\' { return end }
  name = titles.first_part(account[..end])
  if is_windows or account.get(name.size) == '/' { name.size } else { name.find_or_end(' ') }
}
