// Answers "does this end like a file?". A title doesn't say which of its dots start an ending, and
// a wrong yes costs each caller something different, so there are four answers:
//
//                            .ai   .kra   .3dm   .com   .c    v2.1
//   a known format           yes   no     no     no     no    no
//   a likely ending          yes   yes    yes    no     no    no
//   a possible ending        yes   yes    yes    yes    yes   no
//   an ending of letters     yes   yes    no     yes    yes   no
import ./paths

pub const export_formats: [Str] = [
  "png", "jpg", "jpeg", "gif", "webp", "avif", "tif", "tiff", "ico", "svg", "eps", "pdf",
]

const document_formats: [Str] = [
  "ai", "psd", "psb", "indd", "xd", "sketch", "fig", "afdesign", "afphoto", "afpub", "cdr", "xcf",
  "doc", "docx", "pages", "rtf", "txt", "ppt", "pptx", "key", "xls", "xlsx", "numbers", "csv",
]

const site_endings: [Str] = [
  "com", "org", "net", "edu", "gov", "info", "io", "co", "app", "dev", "me", "tv", "design",
  "studio", "eu", "uk", "us", "ca", "au", "nz", "ie", "de", "fr", "es", "it", "nl", "ch",
]

const letters_and_digits = ascii_set_where(c => c is 'a'..='z' | 'A'..='Z' | '0'..='9')

// Use this where a yes rules out another reading of the title, so that it has to be sure. Not every
// ending is a format, as in "logo - Paint.NET".
pub fn stops_with_known_format(name: Str) -> Bool {
  format = paths.extension(name)
  export_formats.has(format) or document_formats.has(format)
}

// Use this to tell a file from ordinary words, anywhere in a title. No list has every format, so an
// unknown ending counts too, but not a site's, an address's or an initial.
pub fn has_likely_ending(title: Str) -> Bool {
  any at in 1..title.size {
    title[at] == '.' and is_likely_ending(title[..at], title[at + 1..])
  }
}

// Returns what comes before a likely ending, if the name stops with one.
pub fn before_likely_ending(name: Str) -> Str? {
  (before, some(after)) = name.cut_last('.') else return none
  is_one_word = after.bytes.all(byte => letters_and_digits.has(byte))
  if is_one_word and is_likely_ending(before, after) { before } else { none }
}

// Takes the text on each side of a dot.
fn is_likely_ending(before: Str, after: Str) -> Bool {
  end = after.bytes.skip(0, letters_and_digits)
  ending = after[..end].lower_ascii()
  if stops_with_known_format(".{ending}") { return true }
  if before.ends_with(".") or site_endings.has(ending) { return false }

  // An address or a path goes on, as in www.acme.com, jo.park@acme.com and /Users/jo.park/Acme.
  goes_on = after.get(end) is some('@' | '/' | '\\')
    or (after.get(end) == '.' and after.get(end + 1) is some(next) and next.is_letter())
  ending.size > 1 and ending.bytes.any(byte => byte.is_letter()) and not goes_on
}

// Returns the position after each possible ending. Use this to list names that will be compared
// with a file that she saved: a wrong one matches nothing, but a missing one loses her save. So
// anything with a letter will do, unless a blank comes first, as in "the .ai format".
pub fn after_possible_endings(text: Str) -> List<Int> {
  var found = List<Int>()
  for at in 0..text.size {
    if text[at] != '.' or text.get(at - 1) == ' ' { continue }
    end = text.bytes.skip(at + 1, letters_and_digits)
    if text.bytes[at..end].any(byte => byte.is_letter()) { found.push(end) }
  }

  found
}

// Use this only to prefer a longer name to a title's first part. A digit there may be a version's
// or a time's, as in "heron - 10.30am", so it says no even to .3dm. A bare dot is enough.
pub fn stops_with_ending_of_letters(name: Str) -> Bool {
  name.cut_last('.').1 is some(ending) and ending.bytes.all(byte => byte.is_letter())
}
