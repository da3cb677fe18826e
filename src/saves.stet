// Tells the files that the designer saved herself from those that were saved in the background.
import unicode
import ./activity { Save, Window, saves_in_order }
import ./attention { Visit }
import ./documents
import ./endings
import ./paths
import ./phrases
import ./spans { Span }

const export_dialogs: [Str] = [
  "export",
  "export as",
  "export for screens",
  "save for web",
  "save for web legacy",
]

// Includes the saves at the very end, since she may have made them just before she left.
pub fn during(all: [Save], span: Span) -> [Save] {
  proved require saves_in_order(all)
  claim result == all.filter(save => span.start <= save.at <= span.end)

  rest = all[all.partition_point(save => save.at < span.start)..]
  rest[..rest.partition_point(save => save.at <= span.end)]
}

// Returns the saves that say something about a visit. All others are background saves.
pub fn in_front(visit: Visit, all: [Save]) -> List<Save> {
  proved require saves_in_order(all)

  // Nothing counts that was saved by another app, or while she was away or in another app.
  claim every save in result {
    visit.span.start <= save.at <= visit.span.end
      and save.app == visit.window.app
      and save.front?.app == save.app
  }

  // Nor does a save that was logged after she had left the window.
  claim every save in result { save.at < visit.span.end or save.front == visit.window }

  // Nor does the same app's save of a document that the title doesn't show.
  claim every save in result { not is_behind(visit.window, save.path) }

  // A save from this window counts exactly if the window could have made it, whatever else was
  // saved.
  claim every save in result { all.has(save) and fits(visit.window, save.path) }
  claim every save in all {
    if visit.span.start <= save.at <= visit.span.end
        and save.app == visit.window.app
        and save.front == visit.window {
      result.has(save) == fits(visit.window, save.path)
    }
  }

  during(all, visit.span).filter(save => {
    save.app == visit.window.app
      and (save.front == visit.window or is_from_dialog(visit, save))
      and fits(visit.window, save.path)
  })
}

// "Save As" and "Export" write their file just before the document comes forward again.
fn is_from_dialog(visit: Visit, save: Save) -> Bool {
  front = save.front else return false
  save.at < visit.span.end
    and front.app == save.app
    and (is_export_dialog(front) or not fits(front, save.path))
}

// Says that this file isn't the window's document, and can't be its export either: it's neither a
// picture nor a PDF, or it has the document's own format.
spec fn is_behind(window: Window, path: Str) -> Bool {
  name = paths.file_key(path)
  shown = documents.shown_in(window.title, window.app)
  is_picture = endings.export_formats.has(paths.extension(name))
  is_same_format = any document in shown {
    paths.extension(paths.file_key(document.name)) == paths.extension(name)
  }

  is_shown = any document in shown {
    (paths.file_key(document.name) == name or paths.file_key(document.name) == paths.stem(name))
      and paths.folders_agree(document.name, path)
  }

  not is_shown and (is_same_format or not is_picture)
}

// Says whether this window could have been the one that saved a file.
pub fn fits(window: Window, path: Str) -> Bool { shows(window, path) or is_export(window, path) }

pub fn shows(window: Window, path: Str) -> Bool {
  name = paths.file_key(path)
  stem = paths.stem(name)

  // Some apps leave the extension out, but "logo - old.kra" doesn't show logo.kra.
  hides_extension = not unicode.name_key(window.title).contains(name[stem.size..])
  documents.shown_in(window.title, window.app).any(document => {
    shown = paths.file_key(document.name)
    may_be_stem =
      hides_extension and not document.runs_on and not endings.stops_with_known_format(shown)
    (shown == name or (may_be_stem and shown == stem)) and paths.folders_agree(document.name, path)
  })
}

// An export is a picture that's named after the document in front, or comes from an export dialog.
fn is_export(window: Window, path: Str) -> Bool {
  name = paths.file_key(path)
  format = paths.extension(name)
  if not endings.export_formats.has(format) { return false }

  // A file in the document's own format is that document, or another that's open behind it.
  shown = documents.shown_in(window.title, window.app)
  if shown.any(document => paths.extension(paths.file_key(document.name)) == format) {
    return false
  }

  is_export_dialog(window)
    or phrases.begins_with(
      phrases.words(paths.stem(name)),
      phrases.words(documents.export_stem(shown)),
    )
}

fn is_export_dialog(window: Window) -> Bool {
  export_dialogs.has(phrases.words(window.title).join(" "))
}
