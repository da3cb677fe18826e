// Takes apart the titles and paths in a log. They may come from any system, and are never opened.
import unicode

const separators = ascii_set("/\\")

// What apps put between the parts of a title, as in "logo.ai* @ 200% (RGB) - Illustrator".
const title_marks: [Str] = [" - ", " – ", " — ", " | ", " @ ", " (", "[", "]", "*"]

// Returns the runs of letters and digits, in lower case, so "Acme_Co" and "acme co" are the same.
pub fn words(text: Str) -> List<Text> {
  key = unicode.name_key(text)
  var found = List<Text>()
  for word in unicode.split_where(key, c => not is_in_word(c)) {
    if not word.is_empty() { found.push(word) }
  }

  found
}

fn is_in_word(c: Char) -> Bool {
  unicode.is_letter(c)
    or unicode.is_digit(c)
    or unicode.category(c) is :nonspacing_mark | :spacing_mark
}

pub fn begins_with(text: [Text], phrase: [Text]) -> Bool {
  not phrase.is_empty() and text.first_items(phrase.size) == phrase
}

pub fn has_phrase(text: [Text], phrase: [Text]) -> Bool {
  any at in 0..text.size { begins_with(text[at..], phrase) }
}

fn parts(path: Str) -> List<Str> {
  path.split_in(separators).filter(part => not part.is_empty())
}

// Returns the name of the file or folder that a path ends with.
pub fn last_name(path: Str) -> Text { parts(path).last() else "" }

pub fn folders(path: Str) -> List<Str> {
  var found = parts(path)
  _ = found.pop()
  found
}

// Returns a file's name in a form that ignores case.
pub fn file_key(path: Str) -> Text { unicode.name_key(last_name(path)) }

pub fn stem(file_name: Str) -> Str { file_name.cut_last('.').0 }

// Says whether two paths may lead to the same folder, if either leaves out the outer folders.
pub fn folders_agree(first: Str, second: Str) -> Bool {
  (left, right) = (folders(first).reversed(), folders(second).reversed())
  every at in 0..min(left.size, right.size) {
    left[at] == "~" or right[at] == "~" or unicode.name_key(left[at]) == unicode.name_key(right[at])
  }
}

// Drops what an editor adds to a document's name as she works, as in "logo.ai* @ 200% (RGB)".
pub fn without_zoom(title: Str) -> Str {
  (document, some(rest)) = title.cut_text(" @ ") else return title
  (zoom, some(_)) = rest.cut('%') else return title
  if unicode.trim(zoom).replace(",", ".").to_float() is none {
    title
  } else {
    document.trim_suffix("*")
  }
}

// Returns each piece of a title that may be a document's name or path. Those are the parts between
// its marks, and all that comes before each mark, since a name may have marks of its own.
pub fn documents(title: Str) -> List<Str> {
  var found = List<Str>(), start = 0
  for (at, _) in unicode.char_indices(title) {
    if at < start { continue }
    mark = title_marks.first_where(each => title[at..].starts_with(each)) else continue
    found.extend([title[..at], title[start..at]])
    start = at + mark.size
  }

  found.extend([title, title[start..]])
  found.dedup()
  found.filter(document => not document.is_blank())
}

expect documents("a - b.ai* @ 50%")
  == ["a", "a - b.ai", "b.ai", "a - b.ai*", "a - b.ai* @ 50%", "50%"]

expect without_zoom("logo.ai* @ 66,67 % (RGB/Preview)") == "logo.ai"
expect without_zoom("Jo @ Acme: 50% deposit") == "Jo @ Acme: 50% deposit"
expect stem("logo.v2.ai") == "logo.v2" and stem("logo") == "logo"
expect words("Re: ACME_Cafe\u{301} logo@2x") == ["re", "acme", "café", "logo", "2x"]
expect last_name("~/Clients/Acme/") == "Acme"
expect folders(`C:\Clients\Acme/logo.ai`) == ["C:", "Clients", "Acme"]
expect not has_phrase(words("anything"), words("?"))
