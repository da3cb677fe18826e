// Takes apart the titles and paths in a log. They may come from any system, and are never opened.
import unicode

pub const separators = ascii_set("/\\")

// Returns the runs of letters and digits, in lower case, so "Acme_Co" and "acme co" are the same.
pub fn words(text: Str) -> List<Text> {
  key = unicode.name_key(text)
  var found = List<Text>()
  for word in unicode.split_where(key, c => not is_in_word(c)) {
    if not word.is_empty() { found.push(word) }
  }

  found
}

fn is_in_word(c: Char) -> Bool {
  unicode.is_letter(c)
    or unicode.is_digit(c)
    or unicode.category(c) is :nonspacing_mark | :spacing_mark
}

pub fn begins_with(text: [Text], phrase: [Text]) -> Bool {
  not phrase.is_empty() and text.first_items(phrase.size) == phrase
}

pub fn has_phrase(text: [Text], phrase: [Text]) -> Bool {
  any at in 0..text.size { begins_with(text[at..], phrase) }
}

fn parts(path: Str) -> List<Str> {
  path.split_in(separators).filter(part => not part.is_empty())
}

// Returns the name of the file or folder that a path ends with.
pub fn last_name(path: Str) -> Text { parts(path).last() else "" }

pub fn folders(path: Str) -> List<Str> {
  var found = parts(path)
  _ = found.pop()
  found
}

expect words("Re: ACME_Cafe\u{301} logo@2x") == ["re", "acme", "café", "logo", "2x"]
expect last_name("~/Clients/Acme/") == "Acme"
expect folders(`C:\Clients\Acme/logo.ai`) == ["C:", "Clients", "Acme"]
expect not has_phrase(words("anything"), words("?"))
