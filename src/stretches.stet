// A stretch is some time in one window, with a verdict on whose time it is and why.
import ./activity { Window }
import ./interruptions { Kind }
import ./spans { Second, Span }

pub data Stretch {
  span: Span,
  window: Window,
  verdict: Verdict,
  saved: List<Text> = [],    // The paths that she saved or exported from this window.
  looks_like: Kind? = none,  // The kind of interruption that its window may be.
  hints: List<Hint> = [],
}

// A word or a file name in an unclear window's title, and the clients whose work has it too.
// `possible` has those for whom it's in doubtful work.
pub data Hint { term: Text, clients: List<Text>, possible: List<Text> = [] }

pub type Verdict = assigned(client: Text, Evidence) | doubtful(Doubt) | apart(Aside)

pub type Evidence =
  | named                // The window's title names the client.
  | saved                // She saved or exported from the window into the client's folder.
  | same_file            // It shows a file that she saved for the client in the same sitting.
  | related(term: Text)  // It's next to the client's work, and shares a term with only theirs.
  | surrounded           // It fills a short gap in the client's work.
  | decided

pub type Doubt =
  | silent                          // She may have been away.
  | contested(clients: List<Text>)  // It points to several clients.
  | maybe_personal(client: Text)    // It points to a client, and has one of her personal words.
  | maybe_her_own(client: Text)     // It may show the client's file, or her own of the same name.
  | near(clients: List<Text>)       // Their work is next to it, which isn't enough to place it.
  | no_clue

// Why time is billed to nobody.
pub type Aside = interruption | glance | decided | shared_minute

pub fn Stretch.piece(self, start: Second, end: Second) -> Stretch {
  Stretch { ..self, span: Span { ..@span, start, end } }
}

pub fn Stretch.is_unclear(self) -> Bool { @verdict is :doubtful(:no_clue) }

pub fn Stretch.possible_owners(self) -> List<Text> {
  match @verdict {
    :assigned(client, _) | :doubtful(:maybe_personal(client) | :maybe_her_own(client)) => [client]
    :doubtful(:contested(clients)) => clients
    :doubtful(_) | :apart(_) => []
  }
}

pub spec fn Stretch.is_decided(self) -> Bool {
  @verdict is :assigned(_, :decided) | :apart(:decided)
}

pub spec fn times_listed(all: [Stretch], second: Int) -> Int {
  all.sum(stretch => Int(stretch.span.has(second)))
}

pub spec fn in_order(all: [Stretch]) -> Bool {
  every later in 0..all.size {
    every earlier in 0..later { all[earlier].span.end <= all[later].span.start }
  }
}
