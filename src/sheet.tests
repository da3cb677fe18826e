// Checks the rules in NOTES.md on generated days, from the log's text to the finished sheet. The
// model goes second by second, and calls none of the program's code.
import ./days { Day }
import ./samples { tuesday }
import ./stretches { Verdict }

table Front | cells: Str        | owner: Str {
  acme      | "Figma,acme.fig"  | "Acme"
  birch     | "Figma,birch.fig" | "Birch"
  page      | "Safari,Heron"    | ""
  music     | "Spotify,Acme"    | ""
}

type Act = open(Front) | leave | come_back | save_heron
type Wait = Int where 0 <= it <= 90

// A day this short has no break in it.
type Moves = List<(Wait, Act)> where it.size <= 10

fn clock(second: Int) -> Text { "09:{(second / 60).zero_pad(2)}:{(second % 60).zero_pad(2)}" }

// Every day starts with one second of work for Acme. `noise` is a line to add after every move.
fn drafted(moves: Moves, noise: Str = "", decided: Str = "") -> Day {
  var lines: List<Text> = ["09:00,window,{Front.acme.cells}"], now = 1
  for (wait, act) in moves {
    now += wait
    lines.push(
      clock(now) + match act {
        :open(front) => ",window,{front.cells}"
        :leave => ",idle,,"
        :come_back => ",active,,"
        :save_heron => ",save,Figma,Acme/acme-heron.png"
      }
    )

    if noise != "" { lines.push("{clock(now)},{noise}") }
  }

  lines.push("{clock(now)},idle,,")
  tuesday(lines.map(line => line[..]), decided)
}

// Returns what was in front of her in each second, or none while she was away.
fn seen(moves: Moves) -> List<Front?> {
  var seconds: List<Front?> = [:acme], front = Front.acme, is_away = false
  for (wait, act) in moves {
    seconds.grow_by(wait, if is_away { none } else { some(front) })
    match act {
      :open(next) => front = next
      :leave => is_away = true
      :come_back => is_away = false
      :save_heron => {}
    }
  }

  seconds
}

// Returns the sheet's verdict on each second, and checks that no second has two.
fn by_second(day: Day, size: Size) -> List<Verdict?> {
  var verdicts: List<Verdict?> = List.filled(size, none)
  for stretch in day.stretches {
    for second in stretch.span.start..stretch.span.end {
      expect verdicts[second % 3600] is none
      verdicts[second % 3600] = stretch.verdict
    }
  }

  verdicts
}

fn client_of(verdict: Verdict?) -> Text? {
  if verdict is some(:assigned(client, _)) { client } else { none }
}

test "whatever she decides, the sheet has exactly her time, and one client in a minute" (
  moves: Moves,
  from: u8,
  length: u8,
) {
  fronts = seen(moves)
  decision = "2027-01-05 {clock(from)}-{clock(Int(from) + length + 1)} {each("Birch", "-", "?")}"
  day = drafted(moves, decided: decision)
  verdicts = by_second(day, fronts.size)

  expect verdicts.map(verdict => verdict is none) == fronts.map(front => front is none)
  for minute in verdicts.chunks(60) { expect Set.of(minute.filter_map(client_of)).size <= 1 }
  for share in day.shares {
    expect share.worked == verdicts.count(verdict => client_of(verdict) == share.client)
  }
}

test "a second goes only to the client in front, or to the one on both sides" (moves: Moves) {
  fronts = seen(moves)
  in_front = fronts.map(front => front?.owner else "")
  for second, verdict in by_second(drafted(moves), fronts.size) {
    if in_front[second] != "" {
      expect verdict is some(:assigned(_, _) | :apart(:glance | :shared_minute))
    }

    client = client_of(verdict) else continue
    expect fronts[second] != :music
    expect (in_front[..second + 1].last_where(owner => owner != "") else "") == client
    if in_front[second..].first_where(owner => owner != "") is some(next) { expect next == client }
  }
}

test "background saves change nothing" (moves: Moves) {
  noise = each("save,Dropbox,Birch/acme.fig", "save,Figma,Birch/heron.fig")
  expect drafted(moves, noise) == drafted(moves)
}
