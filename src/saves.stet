// Tells the files that the designer saved herself from those that were saved in the background.
import unicode
import ./activity { Save, saves_in_order }
import ./attention { Visit }
import ./names
import ./spans { Span }

const export_formats: [Str] = [
  "png", "jpg", "jpeg", "gif", "webp", "avif", "tif", "tiff", "ico", "svg", "eps", "pdf",
]

const design_formats: [Str] = [
  "ai", "psd", "psb", "indd", "xd", "sketch", "fig", "afdesign", "afphoto", "afpub", "cdr", "xcf",
]

const export_dialogs: [Str] = [
  "export",
  "export as",
  "export for screens",
  "save for web",
  "save for web legacy",
]

pub fn during(all: [Save], span: Span) -> [Save] {
  proved require saves_in_order(all)
  claim result == all.filter(save => span.start <= save.at < span.end)

  rest = all[all.partition_point(save => save.at < span.start)..]
  rest[..rest.partition_point(save => save.at < span.end)]
}

// Returns the saves that say something about a visit. All others are background saves.
pub fn in_front(visit: Visit, all: [Save]) -> List<Save> {
  proved require saves_in_order(all)

  // Nothing counts that was saved by another app, or while she was away or in another window.
  claim every save in result {
    visit.span.start <= save.at < visit.span.end
      and not visit.is_silent
      and save.app == visit.window.app
  }

  // Nor does the same app's save of a document that the title doesn't show.
  claim every save in result { not is_behind(visit.window.title, save.path) }

  // A save counts exactly if the window could have made it, whatever else was saved.
  claim every save in result { all.has(save) and fits(visit.window.title, save.path) }
  claim every save in all {
    if visit.span.start <= save.at < visit.span.end
        and not visit.is_silent
        and save.app == visit.window.app {
      result.has(save) == fits(visit.window.title, save.path)
    }
  }

  if visit.is_silent { return [] }
  during(all, visit.span).filter(save => {
    save.app == visit.window.app and fits(visit.window.title, save.path)
  })
}

// Says that no part of the title leads to this file, and that it can't be an export either: it's
// neither a picture nor a PDF, or it has the very name of the document in front.
spec fn is_behind(title: Str, path: Str) -> Bool {
  name = names.file_key(path)
  documents = names.documents(title)
  is_picture = name.cut_last('.').1 is some(extension) and export_formats.has(extension)
  is_namesake = any document in documents { names.file_key(document) == name }
  is_shown = any document in documents {
    (names.file_key(document) == name or names.file_key(document) == names.stem(name))
      and names.folders_agree(document, path)
  }

  not is_shown and (is_namesake or not is_picture)
}

// Says whether the window with this title could have been the one that saved a file.
pub fn fits(title: Str, path: Str) -> Bool { shows(title, path) or is_export(title, path) }

pub fn shows(title: Str, path: Str) -> Bool {
  name = names.file_key(path)
  stem = names.stem(name)

  // Some apps leave the extension out, but "logo - old.ai" and "logo (1).pdf" don't show logo.ai.
  hides_extension = not unicode.name_key(title).contains(name[stem.size..])
  documents = names.documents(title)
  documents.any(document => {
    shown = names.file_key(document)
    (shown == name or (hides_extension and shown == stem and not documents.any(is_artwork)))
      and names.folders_agree(document, path)
  })
}

// Not every ending is a format, as in "logo - Paint.NET".
fn is_artwork(document: Str) -> Bool {
  names.file_key(document).cut_last('.').1 is some(extension)
    and (export_formats.has(extension) or design_formats.has(extension))
}

// An export is a picture that's named after the document in front, or comes from an export dialog.
fn is_export(title: Str, path: Str) -> Bool {
  name = names.file_key(path)
  (stem, some(extension)) = name.cut_last('.') else return false
  if not export_formats.has(extension) { return false }

  // A file with the very name of the document is that document, or another that's open behind it.
  shown = names.documents(title).map(names.file_key)
  if shown.has(name) { return false }

  export_dialogs.has(names.words(title).join(" "))
    or names.begins_with(names.words(stem), names.words(document_stem(shown)))
}

// A title's document is its first part that has an extension, or else its first part.
fn document_stem(shown: [Text]) -> Text {
  names.stem(shown.first_where(has_extension) else shown.first() else "")
}

fn has_extension(name: Str) -> Bool {
  name.cut_last('.').1 is some(extension) and extension.bytes.all(byte => byte.is_letter())
}
