// Finds the stretches that have a clear owner.
import ./activity { Save, Window, saves_in_order }
import ./attention { Visit }
import ./clients { Clients }
import ./documents
import ./interruptions { Kind }
import ./keywords
import ./paths
import ./saved_files { SavedFile, SavedFiles }
import ./saves
import ./spans { Span }
import ./stretches { Evidence, Stretch, Verdict }

// The paths that were saved in one sitting, by app and file name.
type Namesakes = Map<(Text, Text), Set<Text>>

// Returns a stretch for each visit. One that shows no owner is left as `:doubtful(:no_clue)`.
pub fn judge(
  sitting: [Visit],
  all_saves: [Save],
  known: Clients,
  personal: [Text],
) -> List<Stretch> {
  require not sitting.is_empty()
  proved require saves_in_order(all_saves)

  // No save adds time, or gives a silence an owner.
  claim are_judgments_of(sitting, result)

  whole = Span { start: sitting[0].span.start, end: sitting[sitting.size - 1].span.end }
  var namesakes: Namesakes = Map()
  for save in saves.during(all_saves, whole) {
    _ = namesakes.get_or_insert((save.app, paths.file_key(save.path)), Set()).add(save.path)
  }

  var found = List<Stretch>()
  for visit in sitting {
    saved = Set.of(saves.in_front(visit, all_saves).map(save => save.path)).keys()
    verdict = verdict_on(visit, saved, namesakes, known, personal)
    found.push(Stretch { span: visit.span, window: visit.window, verdict, saved })
  }

  follow_files(found, personal)
}

pub spec fn are_judgments_of(sitting: [Visit], found: [Stretch]) -> Bool {
  found.size == sitting.size and every at, stretch in found {
    stretch.span == sitting[at].span
      and (stretch.verdict is :doubtful(:silent)) == sitting[at].is_silent
      and not stretch.is_decided()
  }
}

fn verdict_on(
  visit: Visit,
  saved: [Text],
  namesakes: Namesakes,
  known: Clients,
  personal: [Text],
) -> Verdict {
  claim (result is :doubtful(:silent)) == visit.is_silent
  claim result is not (:assigned(_, :decided) | :apart(:decided))

  if visit.is_silent { return :doubtful(:silent) }

  named = known.named_in(visit.window.subject())
  files = possible_files(visit.window, saved, namesakes, known)
  holders = files.flat_map(path => known.holding(path))
  var verdict = verdict_for(named + holders, if holders.is_empty() { :named } else { :saved })
  if verdict is :assigned(client, _)
      and named.is_empty()
      and files.any(path => may_be_her_own(visit.window, path, known)) {
    verdict = :doubtful(:maybe_her_own(client))
  }

  kind = interruptions.kind_of(visit.window, personal) else return verdict
  unless_interruption(kind, verdict)
}

// Takes the verdict that a window would have if it didn't look like an interruption.
fn unless_interruption(kind: Kind, verdict: Verdict) -> Verdict {
  match (kind, verdict) {
    (:leisure, _) | (_, :doubtful(:no_clue)) => :apart(:interruption)
    (:personal, :assigned(client, _)) => :doubtful(:maybe_personal(client))
    else => verdict
  }
}

fn verdict_for(candidates: [Text], evidence: Evidence) -> Verdict {
  // A window that points to two clients goes to neither.
  claim if result is :assigned(owner, _) {
    not candidates.is_empty() and every candidate in candidates { candidate == owner }
  }

  owners = Set.of(candidates).keys()
  match owners {
    [] => :doubtful(:no_clue)
    [owner] => :assigned(owner, evidence)
    else => :doubtful(:contested(owners))
  }
}

// If two files called logo.ai are open and the title shows no folder, her save of one looks just
// like an autosave of the other. So this returns the clients' files that the window seemed to save,
// along with each namesake that it could have saved instead.
fn possible_files(
  window: Window,
  saved: [Text],
  namesakes: Namesakes,
  known: Clients,
) -> List<Text> {
  for_clients = saved.filter(path => not known.holding(path).is_empty())
  Set.of(for_clients.map(path => paths.file_key(path))).keys().flat_map(name => {
    alike = namesakes.get((window.app, name)) else panic("a visit's saves are among its sitting's")
    alike.keys().filter(path => saves.fits(window, path))
  })
}

// A heron.ai on her desktop is a copy of the client's, but a logo.ai there could be anything.
fn may_be_her_own(window: Window, path: Str, known: Clients) -> Bool {
  known.holding(path).is_empty() and not is_distinctive(path) and saves.shows(window, path)
}

fn is_distinctive(path: Str) -> Bool { not keywords.of_file(path).is_empty() }

// She doesn't save each time that she looks at a file, and she checks her exports in other apps.
fn follow_files(sitting: [Stretch], personal: [Text]) -> List<Stretch> {
  claim result.size == sitting.size
  claim every at, before in sitting {
    result[at].span == before.span
      and if before.is_unclear() {
        result[at].verdict is :assigned(_, :same_file) | :doubtful(:contested(_) | :no_clue)
      } else if before.is_interruption() {
        result[at].verdict is :assigned(_, :same_file)
          | :doubtful(:contested(_) | :maybe_personal(_))
          | :apart(:interruption)
      } else {
        result[at].verdict == before.verdict
      }
  }

  // Each round follows what she exported from the windows that the last round found.
  var followed: List<Stretch> = copy sitting, files = SavedFiles()
  loop {
    known = files.entry_count()
    for file in saved_for_clients(followed) {
      // The next client's file may be called logo.ai too.
      if is_distinctive(file.path) { files.add(file) }
    }

    if files.entry_count() == known { return followed }
    for at, stretch in sitting {
      if stretch.is_unclear() {
        owners = files_shown_in(stretch.window, files).filter_map(file => copy file.owner)
        followed[at].verdict = verdict_for(owners, :same_file)
      } else if stretch.is_interruption() {
        owners = owners_at_work_in(stretch.window, files)
        followed[at].verdict = verdict_on_interruption(stretch.window, owners, personal)
      }
    }
  }
}

// A file from another sitting, or with a name like logo.ai, gives a window no owner. But it does
// show that the window may be work, so it isn't set apart unasked. `files` is for the whole log.
pub fn reopen(take sitting: List<Stretch>, files: SavedFiles, personal: [Text]) -> List<Stretch> {
  claim result.size == (old sitting).size
  claim every at, before in old sitting {
    result[at].span == before.span
      and (result[at].verdict == before.verdict
        or (before.is_interruption()
          and result[at].verdict is :doubtful(:no_clue | :contested(_) | :maybe_personal(_))))
  }

  // A long log has many files of one name, so each window is looked up only once.
  var by_window = Map<Window, List<Text>>()
  for edit stretch in sitting {
    if not stretch.is_interruption() { continue }
    window = stretch.window
    owners = by_window.get_or_insert_by(window, () => owners_at_work_in(window, files))
    if owners.is_empty() { continue }
    stretch.verdict = if interruptions.kind_of(window, personal) == :personal {
      verdict_on_interruption(window, owners, personal)
    } else {
      :doubtful(:no_clue)
    }
  }

  sitting
}

// Returns each file that she saved from these stretches, once for each client that it may be for.
pub fn saved_for_clients(sitting: [Stretch]) -> List<SavedFile> {
  var found = List<SavedFile>()
  for stretch in sitting {
    for path in stretch.saved {
      for owner in stretch.possible_owners() {
        found.push(SavedFile { path, app: stretch.window.app, owner })
      }
    }
  }

  found
}

fn files_shown_in(window: Window, files: SavedFiles) -> List<read SavedFile> {
  documents.shown_in(window.title, window.app)
    .flat_map(document => files.named_like(document.name, window.app))
    .filter(file => saves.shows(window, file.path))
}

// Returns the clients whose files she may be working on, in a window that looks like an
// interruption.
fn owners_at_work_in(window: Window, files: SavedFiles) -> List<Text> {
  shown = files_shown_in(window, files)
  at_work = shown.filter(file => interruptions.may_be_work_on_file(window, file.app))
  Set.of(at_work.filter_map(file => copy file.owner)).keys()
}

fn verdict_on_interruption(window: Window, owners: [Text], personal: [Text]) -> Verdict {
  if owners.is_empty() { return :apart(:interruption) }
  kind = interruptions.kind_of(window, personal) else panic("the window is an interruption")
  unless_interruption(kind, verdict_for(owners, :same_file))
}
