// Finds the stretches that have a clear owner.
import ./activity { Save }
import ./attention { Visit }
import ./clients { Clients }
import ./names
import ./saves
import ./spans { Span }
import ./stretches { Stretch, Verdict }

// The paths that were saved in one sitting, by app and file name.
type Namesakes = Map<(Text, Text), Set<Text>>

// Returns a stretch for each visit. One that shows no owner is left as `:doubtful(:no_clue)`.
pub fn judge(sitting: [Visit], all_saves: [Save], known: Clients) -> List<Stretch> {
  require not sitting.is_empty()

  whole = Span { start: sitting[0].span.start, end: sitting[sitting.size - 1].span.end }
  var namesakes: Namesakes = Map()
  for save in saves.during(all_saves, whole) {
    _ = namesakes.get_or_insert((save.app, names.file_key(save.path)), Set()).add(save.path)
  }

  sitting.map(visit => {
    saved = Set.of(saves.in_front(visit, all_saves).map(save => save.path)).keys()
    verdict = verdict_on(visit, saved, namesakes, known)
    Stretch { span: visit.span, window: visit.window, verdict, saved }
  })
}

fn verdict_on(visit: Visit, saved: [Text], namesakes: Namesakes, known: Clients) -> Verdict {
  if visit.is_silent { return :doubtful(:silent) }

  holders = saved.flat_map(path => possible_holders(visit, path, namesakes, known))
  owners = Set.of(known.named_in(visit.window.title) + holders).keys()
  match owners {
    [] => :doubtful(:no_clue)
    [owner] => :assigned(owner, if holders.is_empty() { :named } else { :saved })
    else => :doubtful(:contested(owners))
  }
}

// If two clients each have a logo.ai open and the title shows no folder, her save of one looks just
// like an autosave of the other. Then the window may belong to either.
fn possible_holders(visit: Visit, path: Str, namesakes: Namesakes, known: Clients) -> List<Text> {
  if known.holding(path).is_empty() { return [] }
  paths = namesakes.get((visit.window.app, names.file_key(path)))
    else panic("a visit's saves are among its sitting's")
  fitting = paths.keys().filter(each => saves.fits(visit.window.title, each))
  fitting.flat_map(each => known.holding(each))
}
