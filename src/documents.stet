// Finds the names that a window's own document may have, from its title.
//
// A file's name can have the same marks that apps put around it, so a title doesn't say where the
// name starts or ends. This lists each place where it may start and each where it may end, and
// pairs them up. The file that she saves then shows which name was right.
import ./endings
import ./paths
import ./phrases
import ./titles { Part }

// An app may put this many marks of its own before a name, as in "[*heron.ai]".
const most_added_marks = 2

// After an ending, these carry a name or a path on, as in "logo.ai-old" and "logo.ai.pdf".
const name_joiners = ascii_set(".-_~/\\")

// `runs_on` means that no mark follows the name, so it may only be the start of a longer one, or of
// a sentence such as "logo.ai won't open".
pub data Document { name: Str, runs_on: Bool }

// The document's name or path follows the app's name, or starts the title. Both are possible in
// "Sketch 2 - heron", and the first kind is listed first.
pub fn shown_in(title: Str, app: Str) -> List<Document> {
  parts = titles.parts_of(title)
  first = parts.find_where(part => not part.text.is_blank()) else return []
  ends = possible_ends(title, parts)
  at_start = names_opening_with(title, parts[..first], parts[first], ends)

  after_app = parts.find_where(part => {
    not part.text.is_blank() and not is_app_name(title[..part.end()], app)
  }) else return at_start

  last_of_app = parts[..after_app].find_last_where(part => not phrases.words(part.text).is_empty())
    else return at_start

  names_opening_with(title, parts[last_of_app + 1..after_app], parts[after_app], ends) + at_start
}

expect shown_in("*a - b.ai - Paint.NET", "Paint").map(document => document.name)
  == ["a - b.ai", "a - b.ai - Paint.NET", "*a - b.ai", "*a - b.ai - Paint.NET"]

expect shown_in("Sketch - a - b", "Sketch").map(document => document.name)
  == ["a", "a - b", "Sketch", "Sketch - a", "Sketch - a - b"]

// A title may give the app's name in full, as in "Adobe Illustrator CC 2019 (64-bit)".
fn is_app_name(text: Str, app: Str) -> Bool {
  (shown, own) = (phrases.words(text), phrases.words(app))
  shown.any(word => own.has(word))
    and shown.all(word => own.has(word) or word is "adobe" | "cc" | "bit" or word[0].is_digit())
}

// Returns each name whose text opens with the part `first`. `leading` has the wordless parts just
// before it, one for each mark that may be the name's own.
fn names_opening_with(title: Str, leading: [Part], first: Part, ends: [Int]) -> List<Document> {
  own_ends = from_last_known_format(title, ends.filter(end => end > first.start))
  possible_starts(leading, first).flat_map(start => own_ends.map(end => {
    Document { name: title[start..end].trim(), runs_on: not is_boundary(title[end..]) }
  }))
}

// A name has none of the marks before its text, or has all but those that the app added. So in
// "[*[WIP] heron.ai]" it may start at "WIP", "[WIP", "*[WIP" or "[*[WIP".
fn possible_starts(leading: [Part], first: Part) -> List<Int> {
  [first.start] + leading.first_items(most_added_marks + 1).map(part => part.start).reversed()
}

// No name ends before a known format, so "logo (1).pdf" isn't called "logo".
fn from_last_known_format(title: Str, take ends: List<Int>) -> List<Int> {
  last = ends.find_last_where(end => endings.stops_with_known_format(title[..end].trim()))
  ends.remove_range(0, last else 0)
  ends
}

// Returns each place where a name may end, in order. That's after an ending inside a part, at the
// end of a part, or after a mark that a name can end with, as "heron [v2]" does.
fn possible_ends(title: Str, parts: [Part]) -> List<Int> {
  var found = List<Int>(), is_after_file = false
  for at, part in parts {
    is_after_file = is_after_file or (at > 0 and endings.has_likely_ending(parts[at - 1].text))
    for size in endings.after_possible_endings(part.text) {
      if may_end_after_ending(part.text[size..], is_after_file) { found.push(part.start + size) }
    }

    if not part.text.is_blank() { found.push(part.end()) }
    if title.get(part.end()) is some(']' | '*') { found.push(part.end() + 1) }
  }

  found.dedup()
  found
}

// `rest` is what follows the ending in its part. Once an earlier part has named a file, a later one
// may be a layer, as in "heron.kra (photo.png, RGB)", so only GIMP's numbers can end a name there.
fn may_end_after_ending(rest: Str, is_after_file: Bool) -> Bool {
  is_joined = rest.get(0) is some(next) and name_joiners.has(next)
  starts_with_view_number(rest) or not (is_after_file or is_joined)
}

test may_end_after_ending {
  ", page 2", false => true   // heron.ai, page 2
  "-old", false     => false  // heron.ai-old
  ", RGB)", true    => false  // heron.kra (photo.png, RGB)
  "-1.0", true      => true   // St.Lucia - map.xcf-1.0
}

fn is_boundary(rest: Str) -> Bool {
  rest.is_empty() or titles.starts_with_mark(rest) or starts_with_view_number(rest)
}

// GIMP numbers each image and each view of it, as in "heron.xcf-1.0".
fn starts_with_view_number(rest: Str) -> Bool {
  numbers = rest.strip_prefix("-") else return false
  (image, some(view)) = numbers.cut(' ').0.cut('.') else return false
  image.to_u64() is not none and view.to_u64() is not none
}

// Returns what the document's exports are named after. Of the names that it may have, that's the
// first with an ending, or else the first. Only a known format shows that a name stops in the
// middle of a part, unlike "St.Lucia holidays".
pub fn export_stem(shown: [Document]) -> Text {
  whole = shown.filter(each => not each.runs_on or endings.stops_with_known_format(each.name))
  with_ending = whole.first_where(each => endings.stops_with_ending_of_letters(each.name))
  document = with_ending else whole.first() else return ""
  bare_name(document.name)
}

expect export_stem(shown_in("heron - v2.kra", "Krita")) == "heron - v2"
expect export_stem(shown_in("heron - 10.30am", "Krita")) == "heron"

// Returns a document's name without its folders and its ending. A dot or a slash among ordinary
// words is part of the name, as in "St. Lucia" and "r/design".
fn bare_name(document: Str) -> Text {
  name = paths.last_name(document)
  if endings.before_likely_ending(name) is some(stem) { return stem }
  if paths.is_whole_path(document) { name } else { document }
}
