// Finds the stretches that have a clear owner.
import ./activity { Save, saves_in_order }
import ./attention { Visit }
import ./clients { Clients }
import ./interruptions
import ./keywords
import ./names
import ./saves
import ./spans { Span }
import ./stretches { Evidence, Stretch, Verdict }

// The paths that were saved in one sitting, by app and file name.
type Namesakes = Map<(Text, Text), Set<Text>>

// Returns a stretch for each visit. One that shows no owner is left as `:doubtful(:no_clue)`.
pub fn judge(
  sitting: [Visit],
  all_saves: [Save],
  known: Clients,
  personal: [Text],
) -> List<Stretch> {
  require not sitting.is_empty()
  proved require saves_in_order(all_saves)

  // No save adds time, or gives a silence an owner.
  claim are_judgments_of(sitting, result)

  whole = Span { start: sitting[0].span.start, end: sitting[sitting.size - 1].span.end }
  var namesakes: Namesakes = Map()
  for save in saves.during(all_saves, whole) {
    _ = namesakes.get_or_insert((save.app, names.file_key(save.path)), Set()).add(save.path)
  }

  var found = List<Stretch>()
  for visit in sitting {
    saved = Set.of(saves.in_front(visit, all_saves).map(save => save.path)).keys()
    verdict = verdict_on(visit, saved, namesakes, known, personal)
    found.push(Stretch { span: visit.span, window: visit.window, verdict, saved })
  }

  // The second round follows what she exported from the windows that the first round found.
  for _ in 0..2 { follow_files(edit found) }
  found
}

pub spec fn are_judgments_of(sitting: [Visit], found: [Stretch]) -> Bool {
  found.size == sitting.size and every at, stretch in found {
    stretch.span == sitting[at].span
      and (stretch.verdict is :doubtful(:silent)) == sitting[at].is_silent
      and not stretch.is_decided()
  }
}

fn verdict_on(
  visit: Visit,
  saved: [Text],
  namesakes: Namesakes,
  known: Clients,
  personal: [Text],
) -> Verdict {
  claim (result is :doubtful(:silent)) == visit.is_silent
  claim result is not (:assigned(_, :decided) | :apart(:decided))

  if visit.is_silent { return :doubtful(:silent) }

  holders = saved.flat_map(path => possible_holders(visit, path, namesakes, known))
  evidence: Evidence = if holders.is_empty() { :named } else { :saved }
  verdict = verdict_for(known.named_in(visit.window.title) + holders, evidence)
  kind = interruptions.kind_of(visit.window, personal) else return verdict
  match (kind, verdict) {
    (:leisure, _) | (_, :doubtful(:no_clue)) => :apart(:interruption)
    (:personal, :assigned(client, _)) => :doubtful(:maybe_personal(client))
    else => verdict
  }
}

fn verdict_for(candidates: [Text], evidence: Evidence) -> Verdict {
  // A window that points to two clients goes to neither.
  claim if result is :assigned(owner, _) {
    not candidates.is_empty() and every candidate in candidates { candidate == owner }
  }

  owners = Set.of(candidates).keys()
  match owners {
    [] => :doubtful(:no_clue)
    [owner] => :assigned(owner, evidence)
    else => :doubtful(:contested(owners))
  }
}

// If two clients each have a logo.ai open and the title shows no folder, her save of one looks just
// like an autosave of the other. Then the window may belong to either.
fn possible_holders(visit: Visit, path: Str, namesakes: Namesakes, known: Clients) -> List<Text> {
  if known.holding(path).is_empty() { return [] }
  paths = namesakes.get((visit.window.app, names.file_key(path)))
    else panic("a visit's saves are among its sitting's")
  fitting = paths.keys().filter(each => saves.fits(visit.window, each))
  fitting.flat_map(each => known.holding(each))
}

// How a title may show a file. A stem could be any word, so it counts only in the app that saved.
type FileMention = name(Text) | stem(Text, app: Text)

// She doesn't save each time that she looks at a file, and she checks her exports in other apps.
// Names like logo.ai aren't followed, since the next client's may be called that too.
fn follow_files(edit sitting: List<Stretch>) {
  claim sitting.size == (old sitting).size
  claim every at, before in old sitting {
    sitting[at].span == before.span
      and if before.is_unclear() {
        sitting[at].verdict is :assigned(_, :same_file) | :doubtful(:contested(_) | :no_clue)
      } else {
        sitting[at].verdict == before.verdict
      }
  }

  var files = Map<FileMention, List<Text>>()
  for stretch in sitting {
    for path in stretch.saved {
      if keywords.of_file(path).is_empty() { continue }
      name = names.file_key(path)
      for owner in stretch.possible_owners() {
        files.get_or_insert(:name(name), []).push_unique(owner)
        files.get_or_insert(:stem(names.stem(name), stretch.window.app), []).push_unique(owner)
      }
    }
  }

  for edit stretch in sitting {
    if not stretch.is_unclear() { continue }
    var owners = List<Text>()
    for name in names.mentions(stretch.window.title).map(names.file_key) {
      owners.extend(files.get(:name(name)) else files.get(:stem(name, stretch.window.app)) else [])
    }

    stretch.verdict = verdict_for(owners, :same_file)
  }
}
