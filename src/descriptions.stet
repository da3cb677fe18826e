// Chooses the window that tells a client what a day's work was.
import unicode
import ./activity { Window }
import ./days { Day }
import ./deliverables
import ./documents
import ./endings
import ./paths
import ./printable
import ./saved_files { SavedFile, SavedFiles }
import ./settings { Settings }
import ./sheet { Sheet }

// Returns all the files that she saved herself, for a client or not. This takes the whole draft, so
// that a day is described alike in any period.
pub fn own_saves(draft: Sheet) -> SavedFiles {
  var found = Set<SavedFile>()
  for day in draft.days {
    for stretch in day.stretches {
      for path in stretch.saved { _ = found.add(SavedFile { path, app: stretch.window.app }) }
    }
  }

  var files = SavedFiles()
  for file in found {
    // An export is only named after the document in front, which may be no file at all. So a title
    // with the export's stem doesn't name it.
    is_export = endings.export_formats.has(paths.extension(paths.file_key(file.path)))
    if is_export { files.add_by_full_name(file) } else { files.add(file) }
  }

  files
}

// Returns the window that she spent longest in under a client's entries of one day, of those that
// the client may see. In a tie, it's the first.
pub fn work_for(client: Text, day: Day, saved: SavedFiles, settings: Settings) -> Text? {
  claim if result is some(work) { may_be_told(work, client, day, settings) }

  windows = day.stretches_for(client).group_by(stretch => as_written(stretch.window)).entry_list()
  allowed = windows.filter(alike => {
    // A client's name could run from the app into the title.
    settings.clients.named_in(alike.key).all(named => named == client)
      and Set.of(alike.value.map(stretch => stretch.window))
        .all(window => may_see(client, window, saved, settings))
  })

  allowed.max_by(alike => alike.value.sum(stretch => stretch.span.seconds()))?.key
}

// The text is that of a window under the client's time that day, and names no other client.
pub spec fn may_be_told(work: Text, client: Text, day: Day, settings: Settings) -> Bool {
  (every named in settings.clients.named_in(work) { named == client })
    and any stretch in day.stretches {
      stretch.verdict is :assigned(owner, _)
        and owner == client
        and work == as_written(stretch.window)
    }
}

fn as_written(window: Window) -> Text { printable.as_shown(window.label()) }

// Dropping an invisible mark can join two words, so each part is checked as it's shown too.
fn may_see(client: Text, window: Window, saved: SavedFiles, settings: Settings) -> Bool {
  (app, title) = (printable.as_shown(window.app), printable.as_shown(window.title))
  not unicode.trim(title).is_empty()
    and [window.app, window.title, app, title].all(
      part => deliverables.is_discreet(part, client, settings)
    )
    and names_only_files_of(client, window, saved, settings)
}

// The only file that a title may name is the window's own document, if she saved it for the client.
fn names_only_files_of(
  client: Text,
  window: Window,
  saved: SavedFiles,
  settings: Settings,
) -> Bool {
  var rest = copy window.title
  for document in reverse documents.shown_in(window.title, window.app) {
    found = saved.named_like(document.name, window.app)
      .filter(file => paths.folders_agree(document.name, file.path))
    if found.is_empty() { continue }
    if not found.any(file => deliverables.may_see(client, file.path, settings)) { return false }

    (before, after) = window.title.cut_text(paths.last_name(document.name))
    rest = "{before} {after else panic("a document is a piece of its title")}"
    break
  }

  not endings.has_likely_ending(printable.as_shown(rest))
}
