// Takes apart the titles in a log.
import unicode
import ./endings
import ./paths
import ./phrases

// What apps put between the parts of a title, as in "logo.ai* @ 200% (RGB) - Illustrator".
const title_marks: [Str] = [" - ", " – ", " — ", " | ", " @ ", " (", "[", "]", "*"]

// A browser ends its titles with these, whatever the log calls it.
const browser_names: [Str] = ["google chrome", "microsoft edge", "mozilla firefox"]

// Returns a document's name without its folders and its ending. A dot or a slash among ordinary
// words is part of the name, as in "St. Lucia" and "r/design".
pub fn bare_name(document: Str) -> Text {
  name = paths.last_name(document)
  if endings.before_likely_ending(name) is some(stem) { return stem }
  if paths.is_whole_path(document) { name } else { document }
}

// Drops what an editor adds to a document's name as she works, as in "logo.ai* @ 200% (RGB)".
pub fn without_zoom(title: Str) -> Text {
  var rest = title
  while rest.cut_text(" @ ").1 is some(next) {
    rest = next
    (zoom, some(ending)) = rest.cut('%') else break
    if unicode.trim(zoom).replace(",", ".").to_float() is none { continue }
    document = title[..title.size - rest.size].trim_suffix(" @ ")
    after = without_view(ending)

    // A file's name may have a percentage of its own, as in "Sale @ 50% off.ai".
    if endings.has_likely_ending(document) or not endings.has_likely_ending("{zoom}%{after}") {
      return document.trim_suffix("*") + after.trim_suffix(" *")
    }
  }

  title
}

// Drops a color mode and view from the start, such as " (RGB/Outline)" or " (Layer 1, CMYK/8)".
fn without_view(text: Str) -> Str {
  (before, some(after)) = text.cut('/') else return text
  (_, some(rest)) = after.cut(')') else return text
  if before.starts_with(" (") and before.count("(") > before.count(")") { rest } else { text }
}

// Drops a title's last part if it's the app's name, which says nothing about whose work it is.
pub fn without_app_name(title: Str, app: Str) -> Text {
  whole = " {title}"  // An untitled page leaves the dash first.
  for at in reverse 0..whole.size {
    if whole[at] != ' ' { continue }
    rest = [" - ", " – ", " — "].filter_map(dash => whole[at..].strip_prefix(dash))
    last = app_key(rest.first() else continue)
    if last == app_key(app) or browser_names.has(last) { return whole[..at].trim() }
  }

  title
}

// Microsoft Edge writes its name with an invisible space.
fn app_key(name: Str) -> Text { unicode.name_key(name.replace("\u{200b}", "")) }

// Returns where each part of a title starts and ends. The parts are what lies between its marks.
fn part_bounds(title: Str) -> List<(Int, Int)> {
  var found = List<(Int, Int)>(), start = 0
  for (at, _) in unicode.char_indices(title) {
    if at < start { continue }
    mark = title_marks.first_where(each => title[at..].starts_with(each)) else continue
    found.push((start, at))
    start = at + mark.size
  }

  found.push((start, title.size))
  found
}

pub fn first_part(title: Str) -> Str { title[..part_bounds(title)[0].1] }

// Returns each piece of a title that may mention a file or a site. Those are its parts, and all
// that comes before each mark, since a name may have marks of its own.
pub fn mentions(title: Str) -> List<Str> {
  var found = List<Str>()
  for (start, end) in part_bounds(title) { found.extend([title[..end], title[start..end]]) }
  found.dedup()
  found.filter(mention => not mention.is_blank())
}

// `runs_on` means that no mark follows the name, so it may only be the start of a longer one, or of
// a sentence such as "logo.ai won't open".
pub data Document { name: Str, runs_on: Bool }

// Returns what the window's own document may be called. Its name or path follows the app's name, or
// starts the title. Both are possible in "Sketch 2 - heron".
pub fn documents(title: Str, app: Str) -> List<Document> {
  bounds = part_bounds(title)
  first = bounds.find_where(((start, end)) => not title[start..end].is_blank()) else return []
  ends = name_ends(title, bounds)
  found = names_from(title, bounds[..first + 1], ends)

  after_app = bounds.find_where(((start, end)) => {
    not title[start..end].is_blank() and not is_app_name(title[..end], app)
  }) else return found

  in_app = bounds[..after_app].find_last_where(((start, end)) => {
    not phrases.words(title[start..end]).is_empty()
  }) else return found

  names_from(title, bounds[in_app + 1..after_app + 1], ends) + found
}

// Returns the names that start with the last of these parts, or with the marks before it. Those may
// be the name's own, but for the one or two that an app adds, as in "[*[WIP] heron.ai]".
fn names_from(title: Str, opening: [(Int, Int)], ends: [Int]) -> List<Document> {
  (marks, first) = (opening[..opening.size - 1], opening[opening.size - 1].0)
  starts = [first] + marks.first_items(3).map(part => part.0).reversed()

  // No name ends before a known format, so "logo (1).pdf" isn't called "logo".
  later = ends.filter(end => end > first)
  shortest =
    later.find_last_where(end => endings.stops_with_known_format(title[..end].trim())) else 0
  starts.flat_map(start => later[shortest..].map(end => {
    Document { name: title[start..end].trim(), runs_on: not is_boundary(title[end..]) }
  }))
}

fn is_boundary(rest: Str) -> Bool {
  rest.is_empty() or title_marks.any(mark => rest.starts_with(mark)) or has_view_number(rest)
}

// Returns each place where a document's name may end, in order. That's at a mark, or after an
// ending.
fn name_ends(title: Str, bounds: [(Int, Int)]) -> List<Int> {
  var found = List<Int>(), has_file = false
  for (start, end) in bounds {
    part = title[start..end]
    for size in endings.after_possible_endings(part) {
      // A later file may be a layer, as in "heron.kra (photo.png, RGB)".
      is_first = not has_file and part.get(size) is not some('.' | '-' | '_' | '~' | '/' | '\\')
      if is_first or has_view_number(part[size..]) { found.push(start + size) }
    }

    if endings.has_likely_ending(part) { has_file = true }
    if not part.is_blank() { found.push(end) }
    if title.get(end) is some(']' | '*') { found.push(end + 1) }  // A name may end with these.
  }

  found.dedup()
  found
}

// GIMP numbers each image and each view of it, as in "heron.xcf-1.0".
fn has_view_number(rest: Str) -> Bool {
  numbers = rest.strip_prefix("-") else return false
  (image, some(view)) = numbers.cut(' ').0.cut('.') else return false
  image.to_u64() is not none and view.to_u64() is not none
}

// A title may give the app's name in full, as in "Adobe Illustrator CC 2019 (64-bit)".
fn is_app_name(text: Str, app: Str) -> Bool {
  (shown, own) = (phrases.words(text), phrases.words(app))
  shown.any(word => own.has(word))
    and shown.all(word => own.has(word) or word is "adobe" | "cc" | "bit" or word[0].is_digit())
}

expect documents("*a - b.ai - Paint.NET", "Paint").map(document => document.name)
  == ["a - b.ai", "a - b.ai - Paint.NET", "*a - b.ai", "*a - b.ai - Paint.NET"]

expect documents("Sketch - a - b", "Sketch").map(document => document.name)
  == ["a", "a - b", "Sketch", "Sketch - a", "Sketch - a - b"]

expect mentions("a - b.ai* @ 50%")
  == ["a", "a - b.ai", "b.ai", "a - b.ai*", "a - b.ai* @ 50%", "50%"]

expect without_zoom("logo.ai* @ 66,67 % (RGB/Preview)") == "logo.ai"
expect without_zoom("logo.psd @ 50% (Layer (2), RGB/8#) *") == "logo.psd"
expect without_zoom("Illustrator - [logo.ai @ 50% (RVB/Aperçu)]") == "Illustrator - [logo.ai]"
expect without_zoom("Jo @ Acme: 50% deposit") == "Jo @ Acme: 50% deposit"
expect without_app_name("Flats - - Edge", "Edge") == "Flats -"
