// Places the unclear stretches of one sitting by the clear work around them.
import ./decisions { Decisions }
import ./stretches { Evidence, Hint, Stretch, Verdict, in_order, times_listed }

// A longer gap in one client's work is room enough for something else.
const longest_bridge = 20 * 60

// A shorter look at one client's window, amid another's work, is an interruption.
const shortest_look = 30

// The clients that a silence points to, if the sitting starts or ends at one.
pub data Edges { before: List<Text>, after: List<Text> }

// Returns the sitting as it goes into the ledger: placed, cut at her decisions, and reconsidered.
pub fn settle(sitting: [Stretch], decided: Decisions, edges: Edges) -> List<Stretch> {
  // It has the same time as before, and follows her decisions.
  claim every second: Int {
    times_listed(result, second) == times_listed(sitting, second)
  }

  claim if in_order(sitting) { in_order(result) }
  claim if every stretch in sitting { not stretch.is_decided() } {
    every piece in result { decided.agree_with(piece) }
  }

  // Unless she decides otherwise, work between two clients stays unassigned. That holds whether the
  // log or one of her decisions put it between them.
  claim every piece in result {
    any at in 0..sitting.size { may_become(sitting, at, piece) }
  }

  claim guesses_are_safe(result) and guesses_respect(edges, result)
  claim guesses_avoid_disputes(result)

  placed = place(sitting)
  var pieces = List<Stretch>()
  for done, stretch in placed {
    invariant every second: Int {
      times_listed(pieces, second) == times_listed(sitting[..done], second)
    }

    invariant every piece in pieces {
      any at in 0..done { may_become(sitting, at, piece) }
    }

    invariant if in_order(sitting) { in_order(pieces) }
    invariant if every each in sitting { not each.is_decided() } {
      every piece in pieces { decided.agree_with(piece) }
    }

    pieces += decided.apply(stretch)
  }

  withdraw_at(edges, reconsider(pieces))
}

// Without a decision, a client gets only their own clear work, and guesses at unclear work. They
// keep all of their clear work that's longer than a glance.
spec fn may_become(sitting: [Stretch], at: Int, piece: Stretch) -> Bool {
  whole = sitting.get(at) else return false
  if not piece.span.is_part_of(whole.span) { return false }
  if piece.is_decided() { return true }
  if piece.verdict is not :assigned(_, _) {
    return firm_owner(whole) is none or whole.span.seconds() < 30
  }

  not is_between_clients(sitting, at)
    and if whole.is_unclear() or is_guess(whole) {
      is_guess(piece)
    } else {
      piece.verdict == whole.verdict
    }
}

fn place(sitting: [Stretch]) -> List<Stretch> {
  claim result.size == sitting.size
  claim every at in 0..sitting.size { result[at].span == sitting[at].span }

  // Clear work is never moved to another client, and is only set apart if it's brief.
  claim every at in 0..sitting.size {
    sitting[at].is_unclear()
      or (result[at].verdict is :apart(:glance) and sitting[at].span.seconds() < 30)
      or result[at].verdict == sitting[at].verdict
  }

  // Unclear work between two different clients stays unassigned.
  claim every at in 0..sitting.size {
    if is_between_clients(sitting, at) { result[at].verdict is not :assigned(_, _) }
  }

  // Unclear work stays in doubt, or is a guess for the one client whose work is next to it.
  claim every at in 0..sitting.size {
    if sitting[at].is_unclear() {
      result[at].verdict is :doubtful(:near(_) | :no_clue) or is_guess(result[at])
    }
  }

  claim sitting.any(is_guess) or every at in 0..sitting.size {
    if sitting[at].is_unclear() and result[at].verdict is :assigned(client, _) {
      is_only_neighbor(sitting, at, client)
    }
  }

  claim sitting.any(is_guess) or every at in 0..sitting.size {
    if sitting[at].is_unclear() and is_guess(result[at]) { not is_beside_dispute(sitting, at) }
  }

  // `before` and `after` are the nearest landmarks, or are outside the sitting if there's none.
  var placed = List<Stretch>(), before = -1, after = 0
  for at, stretch in sitting {
    invariant -1 <= before < at <= after <= sitting.size and placed.size == at
    invariant every between in before + 1..after { not is_landmark(sitting[between]) }

    if after == at { after = next_landmark(sitting, at + 1) }
    verdict = verdict_amid(stretch, sitting.get(before), sitting.get(after))
    placed.push(Stretch { ..stretch, verdict })
    if is_landmark(stretch) { before = at }
  }

  placed
}

// A decision can take away what a guess rested on, or put another client next to it. So this makes
// each guess again, now counting her decisions as clear work. It never settles a doubt.
fn reconsider(sitting: [Stretch]) -> List<Stretch> {
  claim result.size == sitting.size
  claim every at in 0..sitting.size { result[at].span == sitting[at].span }
  claim every at in 0..sitting.size {
    is_guess(sitting[at]) or result[at].verdict == sitting[at].verdict
  }

  // A guess stays a guess or becomes a doubt, and none is left between two clients.
  claim every at in 0..sitting.size {
    if is_guess(sitting[at]) { is_guess(result[at]) or result[at].verdict is :doubtful(_) }
  }

  claim guesses_are_safe(result) and guesses_avoid_disputes(result)

  cleared = sitting.map(stretch => {
    if is_guess(stretch) { Stretch { ..stretch, verdict: :doubtful(:no_clue) } } else { stretch }
  })

  again = place(cleared)
  List.filled_by(sitting.size, at => if is_guess(sitting[at]) { again[at] } else { sitting[at] })
}

// A silence never supports a guess, since she may have been away. But she may also have been
// working for another client, and then the guess is between the two.
fn withdraw_at(edges: Edges, sitting: [Stretch]) -> List<Stretch> {
  claim result.size == sitting.size
  claim every at in 0..sitting.size {
    result[at].span == sitting[at].span
      and (result[at].verdict == sitting[at].verdict
        or (is_guess(sitting[at]) and result[at].verdict is :doubtful(_)))
  }

  claim if guesses_are_safe(sitting) { guesses_are_safe(result) }
  claim if guesses_avoid_disputes(sitting) { guesses_avoid_disputes(result) }
  claim guesses_respect(edges, result)

  // Only guesses are assigned before the first of these, or after the last.
  first = sitting.find_where(is_firm) else sitting.size
  last = sitting.find_last_where(is_firm) else -1
  List.filled_by(sitting.size, at => {
    amid(
      if at < first { edges.before } else { [] },
      sitting[at],
      if at > last { edges.after } else { [] },
    )
  })
}

// Puts a stretch in doubt if a client on either side isn't its own.
fn amid(before: [Text], stretch: Stretch, after: [Text]) -> Stretch {
  :assigned(client, _) = stretch.verdict else return stretch
  if before.all(each => each == client) and after.all(each => each == client) { return stretch }
  Stretch { ..stretch, verdict: :doubtful(:near(Set.of(before + [client] + after).keys())) }
}

fn is_firm(stretch: Stretch) -> Bool {
  stretch.verdict is :assigned(_, _) and not is_guess(stretch)
}

// On a side with no clear or decided work, a guess has no silence that points to another client.
spec fn guesses_respect(edges: Edges, sitting: [Stretch]) -> Bool {
  every at, stretch in sitting {
    if is_guess(stretch) and stretch.verdict is :assigned(client, _) {
      (edges.before.all(each => each == client)
          or any other in 0..at { firm_owner(sitting[other]) is not none })
        and (edges.after.all(each => each == client)
          or any other in at + 1..sitting.size { firm_owner(sitting[other]) is not none })
    }
  }
}

// Each guess is for the client whose clear or decided work is nearest, on each side that has any.
spec fn guesses_are_safe(sitting: [Stretch]) -> Bool {
  every at, stretch in sitting {
    if is_guess(stretch) and stretch.verdict is :assigned(client, _) {
      is_only_neighbor(sitting, at, client)
    }
  }
}

// No guess reaches past a window that points to a client but is in doubt.
spec fn guesses_avoid_disputes(sitting: [Stretch]) -> Bool {
  every at, stretch in sitting {
    if is_guess(stretch) { not is_beside_dispute(sitting, at) }
  }
}

spec fn is_beside_dispute(sitting: [Stretch], at: Int) -> Bool {
  any other, stretch in sitting { is_disputed(stretch) and are_neighbors(sitting, at, other) }
}

// The doubts are written out here, so that a slip in `is_landmark` is caught.
spec fn is_disputed(stretch: Stretch) -> Bool {
  stretch.verdict is :doubtful(:contested(_) | :maybe_personal(_) | :maybe_her_own(_))
}

spec fn is_only_neighbor(sitting: [Stretch], at: Int, client: Text) -> Bool {
  (any stretch in sitting { firm_owner(stretch) == client }) and every other in 0..sitting.size {
    if firm_owner(sitting[other]) is some(owner) and are_neighbors(sitting, at, other) {
      owner == client
    }
  }
}

// Says that no clear or decided work lies between two stretches.
spec fn are_neighbors(sitting: [Stretch], one: Int, other: Int) -> Bool {
  every at, stretch in sitting {
    if one < at < other or other < at < one { firm_owner(stretch) is none }
  }
}

spec fn firm_owner(stretch: Stretch) -> Text? {
  if stretch.verdict is :assigned(client, :named | :saved | :same_file | :decided) {
    client
  } else {
    none
  }
}

fn is_guess(stretch: Stretch) -> Bool { stretch.verdict is :assigned(_, :related(_) | :surrounded) }

spec fn is_between_clients(sitting: [Stretch], at: Int) -> Bool {
  any first in 0..at {
    any last in at + 1..sitting.size { is_change_of_client(sitting, first, last) }
  }
}

// Says that one client's clear work ends at `first`, and the next, at `last`, is another's.
spec fn is_change_of_client(sitting: [Stretch], first: Int, last: Int) -> Bool {
  0 <= first < last < sitting.size
    and sitting[first].verdict is :assigned(one, _)
    and sitting[last].verdict is :assigned(other, _)
    and one != other
    and every at in first + 1..last { sitting[at].verdict is not :assigned(_, _) }
}

// A landmark points to a client by itself. Even a doubtful one ends the work that came before it.
fn is_landmark(stretch: Stretch) -> Bool {
  stretch.verdict is :assigned(_, _)
    | :doubtful(:contested(_) | :maybe_personal(_) | :maybe_her_own(_))
}

fn next_landmark(sitting: [Stretch], from: Size) -> Size {
  if sitting[from..].find_where(is_landmark) is some(at) { from + at } else { sitting.size }
}

fn verdict_amid(stretch: Stretch, before: read Stretch?, after: read Stretch?) -> Verdict {
  bridged = bridging_client(before, after)
  if stretch.verdict is :assigned(client, _) and bridged is some(other) and client != other {
    if stretch.span.seconds() < shortest_look { return :apart(:glance) }
  }

  if not stretch.is_unclear() { return stretch.verdict }
  if only_neighbor(before, after) is some(client) {
    if tie_to(client, stretch.hints, is_bridged: bridged is not none) is some(evidence) {
      return :assigned(client, evidence)
    }
  }

  around = (before?.possible_owners() else []) + (after?.possible_owners() else [])
  :doubtful(if around.is_empty() { :no_clue } else { :near(Set.of(around).keys()) })
}

// Returns the one client that unclear work between these landmarks may go to.
fn only_neighbor(before: read Stretch?, after: read Stretch?) -> Text? {
  match (before?.verdict, after?.verdict) {
    (some(:assigned(client, _)), some(:assigned(next, _))) if client == next => client
    (some(:assigned(client, _)), none) | (none, some(:assigned(client, _))) => client
    else => none
  }
}

// A hint that points only to other clients outweighs everything else.
fn tie_to(client: Str, hints: [Hint], is_bridged: Bool) -> Evidence? {
  if hints.any(hint => not hint.clients.has(client)) { return none }
  own = hints.first_where(hint => (hint.clients + hint.possible).all(each => each == client))
  if own is some(hint) { return :related(hint.term) }
  if is_bridged { :surrounded } else { none }
}

// Returns the client whose work stops and soon starts again.
fn bridging_client(before: read Stretch?, after: read Stretch?) -> Text? {
  gap = (try after).span.start - (try before).span.end
  if gap <= longest_bridge { only_neighbor(before, after) } else { none }
}
