import ./activity { Window }
import ./spans { Span }

// Bills each client for its number of seconds in turn, and returns who ends up with what.
fn entered(turns: [(Str, Int)]) -> List<Text> {
  var ledger = Ledger(), start = 0
  for (client, seconds) in turns {
    ledger.add(Stretch {
      span: Span { start, end: start + seconds },
      window: Window { app: "Figma", title: client },
      verdict: :assigned(client, :named),
    })

    start += seconds
  }

  ledger.stretches.map(stretch => {
    owner = if stretch.verdict is :assigned(client, _) { client } else { "-" }
    "{owner} {stretch.span.start}..{stretch.span.end}"
  })
}

test "the second client starts at the next full minute" {
  expect entered([("A", 70), ("B", 110)]) == ["A 0..70", "- 70..120", "B 120..180"]
}

test "nothing is set apart on the minute, or within one client's work" {
  expect entered([("A", 10), ("A", 50), ("B", 5)]) == ["A 0..10", "A 10..60", "B 60..65"]
}

test "a minute stays with the client that had it first" {
  expect entered([("A", 10), ("B", 10), ("A", 10)]) == ["A 0..10", "- 10..20", "A 20..30"]
}
