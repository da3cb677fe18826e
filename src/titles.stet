// Trims what apps add to a title, and splits it into parts.
import unicode
import ./endings

// What apps put between the parts of a title, as in "logo.ai* @ 200% (RGB) - Illustrator".
const title_marks: [Str] = [" - ", " – ", " — ", " | ", " @ ", " (", "[", "]", "*"]

// A browser ends its titles with these, whatever the log calls it.
const browser_names: [Str] = ["google chrome", "microsoft edge", "mozilla firefox"]

// Drops what an editor adds to a document's name as she works, as in "logo.ai* @ 200% (RGB)".
pub fn without_zoom(title: Str) -> Text {
  var rest = title
  while rest.cut_text(" @ ").1 is some(next) {
    rest = next
    (zoom, some(ending)) = rest.cut('%') else break
    if unicode.trim(zoom).replace(",", ".").to_float() is none { continue }
    document = title[..title.size - rest.size].trim_suffix(" @ ")
    after = without_view(ending)

    // A file's name may have a percentage of its own, as in "Sale @ 50% off.ai".
    if endings.has_likely_ending(document) or not endings.has_likely_ending("{zoom}%{after}") {
      return document.trim_suffix("*") + after.trim_suffix(" *")
    }
  }

  title
}

// Drops a color mode and view from the start, such as " (RGB/Outline)" or " (Layer 1, CMYK/8)".
fn without_view(text: Str) -> Str {
  (before, some(after)) = text.cut('/') else return text
  (_, some(rest)) = after.cut(')') else return text
  if before.starts_with(" (") and before.count("(") > before.count(")") { rest } else { text }
}

// Drops a title's last part if it's the app's name, which says nothing about whose work it is.
pub fn without_app_name(title: Str, app: Str) -> Text {
  whole = " {title}"  // An untitled page leaves the dash first.
  for at in reverse 0..whole.size {
    if whole[at] != ' ' { continue }
    rest = [" - ", " – ", " — "].filter_map(dash => whole[at..].strip_prefix(dash))
    last = app_key(rest.first() else continue)
    if last == app_key(app) or browser_names.has(last) { return whole[..at].trim() }
  }

  title
}

// Microsoft Edge writes its name with an invisible space.
fn app_key(name: Str) -> Text { unicode.name_key(name.replace("\u{200b}", "")) }

// What lies between two of a title's marks, or between one and the title's edge. It may be empty.
pub data Part { start: Size, text: Str }

pub fn Part.end(self) -> Int { @start + @text.size }

pub fn parts_of(title: Str) -> List<Part> {
  var found = List<Part>(), start = 0
  for (at, _) in unicode.char_indices(title) {
    if at < start { continue }
    mark = title_marks.first_where(each => title[at..].starts_with(each)) else continue
    found.push(Part { start, text: title[start..at] })
    start = at + mark.size
  }

  found.push(Part { start, text: title[start..] })
  found
}

pub fn first_part(title: Str) -> Str { parts_of(title)[0].text }

pub fn starts_with_mark(text: Str) -> Bool { title_marks.any(mark => text.starts_with(mark)) }

// Returns each piece of a title that may mention a file or a site. Those are its parts, and all
// that comes before each mark, since a name may have marks of its own.
pub fn mentions(title: Str) -> List<Str> {
  var found = List<Str>()
  for part in parts_of(title) { found.extend([title[..part.end()], part.text]) }
  found.dedup()
  found.filter(mention => not mention.is_blank())
}

expect mentions("a - b.ai* @ 50%")
  == ["a", "a - b.ai", "b.ai", "a - b.ai*", "a - b.ai* @ 50%", "50%"]

expect without_zoom("logo.ai* @ 66,67 % (RGB/Preview)") == "logo.ai"
expect without_zoom("logo.psd @ 50% (Layer (2), RGB/8#) *") == "logo.psd"
expect without_zoom("Illustrator - [logo.ai @ 50% (RVB/Aperçu)]") == "Illustrator - [logo.ai]"
expect without_zoom("Jo @ Acme: 50% deposit") == "Jo @ Acme: 50% deposit"
expect without_app_name("Flats - - Edge", "Edge") == "Flats -"
