// Finds the stretches that have a clear owner.
import ./attention { Visit }
import ./clients { Clients }
import ./stretches { Stretch, Verdict }

// Returns a stretch for each visit. One that shows no owner is left as `:doubtful(:no_clue)`.
pub fn judge(sitting: [Visit], known: Clients) -> List<Stretch> {
  sitting.map(visit => {
    Stretch { span: visit.span, window: visit.window, verdict: verdict_on(visit, known) }
  })
}

fn verdict_on(visit: Visit, known: Clients) -> Verdict {
  if visit.is_silent { return :doubtful(:silent) }

  owners = known.named_in(visit.window.title)
  match owners {
    [] => :doubtful(:no_clue)
    [owner] => :assigned(owner, :named)
    else => :doubtful(:contested(owners))
  }
}
