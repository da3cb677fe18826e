// Finds the stretches that have a clear owner.
import ./activity { Save, Window, saves_in_order }
import ./attention { Visit }
import ./clients { Clients }
import ./documents
import ./interruptions { Kind }
import ./keywords
import ./paths
import ./saved_files { SavedFile, SavedFiles }
import ./saves
import ./spans { Span }
import ./stretches { Evidence, Stretch, Verdict }

// The paths that were saved in one sitting, by app and file name.
type Namesakes = Map<(Text, Text), Set<Text>>

// Returns a stretch for each visit. One that shows no owner is left as `:doubtful(:no_clue)`, even
// if it looks like an interruption, until `set_interruptions_apart` has seen the whole log's files.
pub fn judge(
  sitting: [Visit],
  all_saves: [Save],
  known: Clients,
  personal: [Text],
) -> List<Stretch> {
  require not sitting.is_empty()
  proved require saves_in_order(all_saves)

  // No save adds time, or gives a silence an owner.
  claim are_judgments_of(sitting, result)

  whole = Span { start: sitting[0].span.start, end: sitting[sitting.size - 1].span.end }
  var namesakes: Namesakes = Map()
  for save in saves.during(all_saves, whole) {
    _ = namesakes.get_or_insert((save.app, paths.file_key(save.path)), Set()).add(save.path)
  }

  var found = List<Stretch>()
  for visit in sitting {
    saved = Set.of(saves.in_front(visit, all_saves).map(save => save.path)).keys()
    looks_like = interruptions.kind_of(visit.window, personal)
    verdict = in_light_of(looks_like, verdict_on(visit, saved, namesakes, known))
    found.push(Stretch { span: visit.span, window: visit.window, verdict, saved, looks_like })
  }

  follow_files(found)
}

pub spec fn are_judgments_of(sitting: [Visit], found: [Stretch]) -> Bool {
  found.size == sitting.size and every at, stretch in found {
    stretch.span == sitting[at].span
      and (stretch.verdict is :doubtful(:silent)) == sitting[at].is_silent
      and not stretch.is_decided()
  }
}

fn verdict_on(visit: Visit, saved: [Text], namesakes: Namesakes, known: Clients) -> Verdict {
  claim (result is :doubtful(:silent)) == visit.is_silent
  claim result is not (:assigned(_, :decided) | :apart(:decided))

  if visit.is_silent { return :doubtful(:silent) }

  named = known.named_in(visit.window.subject())
  files = possible_files(visit.window, saved, namesakes, known)
  holders = files.flat_map(path => known.holding(path))
  verdict = verdict_for(named + holders, if holders.is_empty() { :named } else { :saved })
  if verdict is :assigned(client, _)
      and named.is_empty()
      and files.any(path => may_be_her_own(visit.window, path, known)) {
    return :doubtful(:maybe_her_own(client))
  }

  verdict
}

// What ties a window to a client, with the verdict that this would give any other window.
type Tie =
  | clear(Verdict)  // Its title, her saves from it, or a file that's followed through the sitting.
  | loose(Verdict)  // It shows a client's file from another sitting, or with a name like logo.ai.
  | untied

// This alone says what becomes of a window that looks like an interruption. The ties are looked for
// in order, and the first that's found is the one that counts.
fn verdict_on_lookalike(kind: Kind, tie: Tie) -> Verdict {
  match (kind, tie) {
    (:leisure, _) | (_, :untied) => :apart(:interruption)

    // She has said that it isn't work, so she's asked.
    (:personal, :clear(verdict) | :loose(verdict)) => {
      if verdict is :assigned(client, _) { :doubtful(:maybe_personal(client)) } else { verdict }
    }

    // It's work, as an email from a client is.
    (:distraction, :clear(verdict)) => verdict

    // It may be work, so it's placed like any window with no clear owner.
    (:distraction, :loose(_)) => :doubtful(:no_clue)
  }
}

// Takes the verdict from a search for a clear tie. One that found none is left for the next search,
// and a silence is doubtful whatever its window.
fn in_light_of(looks_like: Kind?, take verdict: Verdict) -> Verdict {
  kind = looks_like else return verdict
  if verdict is :doubtful(:no_clue | :silent) { return verdict }
  verdict_on_lookalike(kind, :clear(verdict))
}

fn verdict_for(candidates: [Text], evidence: Evidence) -> Verdict {
  // A window that points to two clients goes to neither.
  claim if result is :assigned(owner, _) {
    not candidates.is_empty() and every candidate in candidates { candidate == owner }
  }

  owners = Set.of(candidates).keys()
  match owners {
    [] => :doubtful(:no_clue)
    [owner] => :assigned(owner, evidence)
    else => :doubtful(:contested(owners))
  }
}

// If two files called logo.ai are open and the title shows no folder, her save of one looks just
// like an autosave of the other. So this returns the clients' files that the window seemed to save,
// along with each namesake that it could have saved instead.
fn possible_files(
  window: Window,
  saved: [Text],
  namesakes: Namesakes,
  known: Clients,
) -> List<Text> {
  for_clients = saved.filter(path => not known.holding(path).is_empty())
  Set.of(for_clients.map(path => paths.file_key(path))).keys().flat_map(name => {
    alike = namesakes.get((window.app, name)) else panic("a visit's saves are among its sitting's")
    alike.keys().filter(path => saves.fits(window, path))
  })
}

// A heron.ai on her desktop is a copy of the client's, but a logo.ai there could be anything.
fn may_be_her_own(window: Window, path: Str, known: Clients) -> Bool {
  known.holding(path).is_empty() and not is_distinctive(path) and saves.shows(window, path)
}

fn is_distinctive(path: Str) -> Bool { not keywords.of_file(path).is_empty() }

// She doesn't save each time that she looks at a file, and she checks her exports in other apps.
fn follow_files(sitting: [Stretch]) -> List<Stretch> {
  claim result.size == sitting.size
  claim every at, before in sitting {
    result[at].span == before.span
      and if not before.is_unclear() {
        result[at].verdict == before.verdict
      } else if before.looks_like is none {
        result[at].verdict is :assigned(_, :same_file) | :doubtful(:contested(_) | :no_clue)
      } else {
        result[at].verdict is :assigned(_, :same_file)
          | :doubtful(:contested(_) | :maybe_personal(_) | :no_clue)
          | :apart(:interruption)
      }
  }

  // Each round follows what she exported from the windows that the last round found.
  var followed: List<Stretch> = copy sitting, files = SavedFiles()
  loop {
    known = files.entry_count()
    for file in saved_for_clients(followed) {
      // The next client's file may be called logo.ai too.
      if is_distinctive(file.path) { files.add(file) }
    }

    if files.entry_count() == known { return followed }
    for at, stretch in sitting {
      if not stretch.is_unclear() { continue }
      verdict = verdict_for(owners_shown_in(stretch, files), :same_file)
      followed[at].verdict = in_light_of(stretch.looks_like, verdict)
    }
  }
}

// Settles each window that looks like an interruption and has no clear tie to a client. `files` is
// for the whole log.
pub fn set_interruptions_apart(take sitting: List<Stretch>, files: SavedFiles) -> List<Stretch> {
  claim result.size == (old sitting).size
  claim every at, before in old sitting {
    result[at].span == before.span
      and (result[at].verdict == before.verdict
        or (before.is_unclear()
          and before.looks_like is not none
          and result[at].verdict is :apart(:interruption)
            | :doubtful(:contested(_) | :maybe_personal(_))))
  }

  // A long log has many files of one name, so each window is looked up only once.
  var by_window = Map<Window, List<Text>>()
  for edit stretch in sitting {
    if not stretch.is_unclear() { continue }
    kind = stretch.looks_like else continue
    owners = by_window.get_or_insert_by(stretch.window, () => owners_shown_in(stretch, files))
    tie: Tie = if owners.is_empty() { :untied } else { :loose(verdict_for(owners, :same_file)) }
    stretch.verdict = verdict_on_lookalike(kind, tie)
  }

  sitting
}

// Returns each file that she saved from these stretches, once for each client that it may be for.
pub fn saved_for_clients(sitting: [Stretch]) -> Set<SavedFile> {
  var found = Set<SavedFile>()
  for stretch in sitting {
    for path in stretch.saved {
      for owner in stretch.possible_owners() {
        _ = found.add(SavedFile { path, app: stretch.window.app, owner })
      }
    }
  }

  found
}

// Returns the clients whose files she may be working on in a stretch's window.
fn owners_shown_in(stretch: Stretch, files: SavedFiles) -> List<Text> {
  window = stretch.window
  shown = documents.shown_in(window.title, window.app)
    .flat_map(document => files.named_like(document.name, window.app))
    .filter(file => {
      saves.shows(window, file.path)
        and (stretch.looks_like is none or interruptions.may_be_work_on_file(window, file.app))
    })

  Set.of(shown.filter_map(file => copy file.owner)).keys()
}
