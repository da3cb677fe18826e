// Works out whom the silences beside a sitting point to. A silence is never billed unasked, but she
// may have spent it working for another client, which puts a guess next to it in doubt.
import ./activity { Save, saves_in_order }
import ./attention { Visit }
import ./owners
import ./placement { Edges }
import ./settings { Settings }
import ./spans { Second, Span }

pub fn edges_of(sittings: [[Visit]], at: Int, all_saves: [Save], settings: Settings) -> Edges {
  proved require saves_in_order(all_saves)

  // A silence has no guess to withdraw, and a long run of them would be searched once for each.
  if sittings[at][0].is_silent { return Edges { before: [], after: [] } }

  Edges {
    before: clients_beside(sittings, at, at - 1, all_saves, settings),
    after: clients_beside(sittings, at, at + 1, all_saves, settings),
  }
}

// If the sitting `beside` is a silence, and no break parts it from the one `at`, returns the
// clients that it points to.
fn clients_beside(
  sittings: [[Visit]],
  at: Int,
  beside: Int,
  all_saves: [Save],
  settings: Settings,
) -> List<Text> {
  proved require saves_in_order(all_saves)

  some([silence]) = sittings.get(beside) else return []
  (earlier, later) = (sittings[min(at, beside)], sittings[max(at, beside)])
  has_break = attention.is_break_between(earlier[earlier.size - 1].span, later[0].span)
  if has_break or not silence.is_silent { return [] }

  nearest = if beside < at { silence.span.end - 1 } else { silence.span.start }
  clients_in(
    Visit { ..silence, span: whole_silence(sittings, beside) },
    nearest,
    all_saves,
    settings,
  )
}

// Returns the clients that a silence points to, by its title, her saves, or her decision for one
// second of it. The first two count even if she overrules them, so that a decision settles no doubt
// outside its own times.
fn clients_in(silence: Visit, second: Second, all_saves: [Save], settings: Settings) -> List<Text> {
  proved require saves_in_order(all_saves)

  // `judge` gives a silence no owner, so it's asked whose the time would be if she had been there.
  // Only the clients are kept, so none of this can reach a bill.
  if_there = Visit { ..silence, is_silent: false }
  judged = owners.judge([if_there], all_saves, settings.clients, settings.personal)
  decided = settings.decisions.apply(judged[0].piece(second, second + 1))
  (judged + decided).flat_map(stretch => stretch.possible_owners())
}

// A silence is cut at midnight and at a change of the clocks. Given the sitting that's one piece of
// it, this returns all of it, on that piece's clock.
fn whole_silence(sittings: [[Visit]], at: Int) -> Span {
  var first = at, last = at
  while first > 0 and are_one_silence(sittings[first - 1], sittings[first]) { first -= 1 }
  while last + 1 < sittings.size and are_one_silence(sittings[last], sittings[last + 1]) {
    last += 1
  }

  Span {
    ..sittings[at][0].span,
    start: sittings[first][0].span.start,
    end: sittings[last][0].span.end,
  }
}

fn are_one_silence(sitting: [Visit], next: [Visit]) -> Bool {
  ([one], [other]) = (sitting, next) else return false
  one.is_silent
    and other.is_silent
    and one.span.end == other.span.start
    and one.window == other.window
}
