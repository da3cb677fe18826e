// Finds the names that a window's own document may have, from its title.
import ./endings
import ./paths
import ./phrases
import ./titles

// Returns a document's name without its folders and its ending. A dot or a slash among ordinary
// words is part of the name, as in "St. Lucia" and "r/design".
pub fn bare_name(document: Str) -> Text {
  name = paths.last_name(document)
  if endings.before_likely_ending(name) is some(stem) { return stem }
  if paths.is_whole_path(document) { name } else { document }
}

// `runs_on` means that no mark follows the name, so it may only be the start of a longer one, or of
// a sentence such as "logo.ai won't open".
pub data Document { name: Str, runs_on: Bool }

// Returns what the window's own document may be called. Its name or path follows the app's name, or
// starts the title. Both are possible in "Sketch 2 - heron".
pub fn shown_in(title: Str, app: Str) -> List<Document> {
  bounds = titles.part_bounds(title)
  first = bounds.find_where(((start, end)) => not title[start..end].is_blank()) else return []
  ends = name_ends(title, bounds)
  found = names_from(title, bounds[..first + 1], ends)

  after_app = bounds.find_where(((start, end)) => {
    not title[start..end].is_blank() and not is_app_name(title[..end], app)
  }) else return found

  in_app = bounds[..after_app].find_last_where(((start, end)) => {
    not phrases.words(title[start..end]).is_empty()
  }) else return found

  names_from(title, bounds[in_app + 1..after_app + 1], ends) + found
}

// Returns the names that start with the last of these parts, or with the marks before it. Those may
// be the name's own, but for the one or two that an app adds, as in "[*[WIP] heron.ai]".
fn names_from(title: Str, opening: [(Int, Int)], ends: [Int]) -> List<Document> {
  (marks, first) = (opening[..opening.size - 1], opening[opening.size - 1].0)
  starts = [first] + marks.first_items(3).map(part => part.0).reversed()

  // No name ends before a known format, so "logo (1).pdf" isn't called "logo".
  later = ends.filter(end => end > first)
  shortest =
    later.find_last_where(end => endings.stops_with_known_format(title[..end].trim())) else 0
  starts.flat_map(start => later[shortest..].map(end => {
    Document { name: title[start..end].trim(), runs_on: not is_boundary(title[end..]) }
  }))
}

fn is_boundary(rest: Str) -> Bool {
  rest.is_empty() or titles.title_marks.any(mark => rest.starts_with(mark)) or has_view_number(rest)
}

// Returns each place where a document's name may end, in order. That's at a mark, or after an
// ending.
fn name_ends(title: Str, bounds: [(Int, Int)]) -> List<Int> {
  var found = List<Int>(), has_file = false
  for (start, end) in bounds {
    part = title[start..end]
    for size in endings.after_possible_endings(part) {
      // A later file may be a layer, as in "heron.kra (photo.png, RGB)".
      is_first = not has_file and part.get(size) is not some('.' | '-' | '_' | '~' | '/' | '\\')
      if is_first or has_view_number(part[size..]) { found.push(start + size) }
    }

    if endings.has_likely_ending(part) { has_file = true }
    if not part.is_blank() { found.push(end) }
    if title.get(end) is some(']' | '*') { found.push(end + 1) }  // A name may end with these.
  }

  found.dedup()
  found
}

// GIMP numbers each image and each view of it, as in "heron.xcf-1.0".
fn has_view_number(rest: Str) -> Bool {
  numbers = rest.strip_prefix("-") else return false
  (image, some(view)) = numbers.cut(' ').0.cut('.') else return false
  image.to_u64() is not none and view.to_u64() is not none
}

// A title may give the app's name in full, as in "Adobe Illustrator CC 2019 (64-bit)".
fn is_app_name(text: Str, app: Str) -> Bool {
  (shown, own) = (phrases.words(text), phrases.words(app))
  shown.any(word => own.has(word))
    and shown.all(word => own.has(word) or word is "adobe" | "cc" | "bit" or word[0].is_digit())
}

expect shown_in("*a - b.ai - Paint.NET", "Paint").map(document => document.name)
  == ["a - b.ai", "a - b.ai - Paint.NET", "*a - b.ai", "*a - b.ai - Paint.NET"]

expect shown_in("Sketch - a - b", "Sketch").map(document => document.name)
  == ["a", "a - b", "Sketch", "Sketch - a", "Sketch - a - b"]

// Of the names that a document may have, takes the first with an extension, or else the first.
// Only a known format shows that a name stops in the middle of a part, unlike "St.Lucia holidays".
pub fn document_stem(shown: [Document]) -> Text {
  whole = shown.filter(each => not each.runs_on or endings.stops_with_known_format(each.name))
  with_ending = whole.first_where(each => endings.stops_with_ending_of_letters(each.name))
  document = with_ending else whole.first() else return ""
  bare_name(document.name)
}
