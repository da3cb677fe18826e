// Chooses the window that tells a client what a day's work was.
import unicode
import ./activity { Window }
import ./deliverables
import ./documents
import ./endings
import ./paths
import ./report
import ./sheet { Day, Settings, Sheet }

data OwnSave { app: Text, path: Text }

// The files that she saved herself, under each name that a title could show them by.
pub type OwnSaves { by_name: Map<Text, Set<OwnSave>> }

// This takes the whole draft, so that a day is described alike in any period.
pub fn OwnSaves.new(draft: Sheet) -> OwnSaves {
  var found = Set<OwnSave>()
  for day in draft.days {
    for stretch in day.stretches {
      for path in stretch.saved { _ = found.add(OwnSave { app: stretch.window.app, path }) }
    }
  }

  var by_name = Map<Text, Set<OwnSave>>()
  for save in found {
    name = paths.file_key(save.path)
    _ = by_name.get_or_insert(name, Set()).add(save)

    // An export is only named after the document in front, which may be no file at all.
    if not endings.export_formats.has(paths.extension(name)) {
      _ = by_name.get_or_insert(paths.stem(name), Set()).add(save)
    }
  }

  OwnSaves { by_name }
}

// A name without its extension could be any word, so it counts only in the app that saved the file.
fn OwnSaves.paths_shown_as(self, document: Str, app: Str) -> List<Text> {
  name = paths.file_key(document)
  namesakes = @by_name.get(name) else return []
  namesakes
    .filter(save => save.app == app or paths.file_key(save.path) == name)
    .map(save => save.path)
    .filter(path => paths.folders_agree(document, path))
}

// Returns the window that she spent longest in under a client's entries of one day, of those that
// the client may see. In a tie, it's the first.
pub fn work_for(client: Text, day: Day, saved: OwnSaves, settings: Settings) -> Text? {
  claim if result is some(work) { may_be_told(work, client, day, settings) }

  windows = day.stretches_for(client).group_by(stretch => as_written(stretch.window)).entry_list()
  allowed = windows.filter(alike => {
    // A client's name could run from the app into the title.
    settings.clients.named_in(alike.key).all(named => named == client)
      and Set.of(alike.value.map(stretch => stretch.window))
        .all(window => may_see(client, window, saved, settings))
  })

  allowed.max_by(alike => alike.value.sum(stretch => stretch.span.seconds()))?.key
}

// The text is that of a window under the client's time that day, and names no other client.
pub spec fn may_be_told(work: Text, client: Text, day: Day, settings: Settings) -> Bool {
  (every named in settings.clients.named_in(work) { named == client })
    and any stretch in day.stretches {
      stretch.verdict is :assigned(owner, _)
        and owner == client
        and work == as_written(stretch.window)
    }
}

fn as_written(window: Window) -> Text { report.as_shown(report.window_text(window)) }

// Dropping an invisible mark can join two words, so each part is checked as it's shown too.
fn may_see(client: Text, window: Window, saved: OwnSaves, settings: Settings) -> Bool {
  (app, title) = (report.as_shown(window.app), report.as_shown(window.title))
  not unicode.trim(title).is_empty()
    and [window.app, window.title, app, title].all(
      part => deliverables.is_discreet(part, client, settings)
    )
    and names_only_files_of(client, window, saved, settings)
}

// The only file that a title may name is the window's own document, if she saved it for the client.
fn names_only_files_of(client: Text, window: Window, saved: OwnSaves, settings: Settings) -> Bool {
  var rest = copy window.title
  for document in reverse documents.shown_in(window.title, window.app) {
    found = saved.paths_shown_as(document.name, window.app)
    if found.is_empty() { continue }
    if not found.any(path => deliverables.may_see(client, path, settings)) { return false }

    (before, after) = window.title.cut_text(paths.last_name(document.name))
    rest = "{before} {after else panic("a document is a piece of its title")}"
    break
  }

  not endings.has_likely_ending(report.as_shown(rest))
}
