// The designer's own decisions, which overrule the draft for exactly the time that they name.
import time
import ./activity { BadLine }
import ./clients { Clients }
import ./spans { Second, Span }
import ./stretches { Stretch, Verdict }

pub const undecided = "?"
pub const nobody = "-"

// `start` and `end` are by her own clock. With no client, the time isn't to be billed.
data Decision { start: Second, end: Second, client: Text?, line: Int } where start < end

// `all` says the same as `written`, in order of time and with no overlaps.
pub type Decisions { written: List<Decision>, all: List<Decision> }

pub fn Decisions.new() -> Decisions { Decisions { written: [], all: [] } }

// Reads lines such as "2027-01-05 14:00-14:12,14:14-14:30 Acme".
pub fn parse(text: Str, known: Clients) -> Decisions {
  var written = List<Decision>()
  for at, whole in text.trim_prefix("\u{feff}").lines() {
    line = whole.trim()
    if not line.is_empty() and not line.starts_with("#") {
      written += parse_line(line, at + 1, known)
    }
  }

  written.sort_by(decision => decision.start)
  Decisions { all: without_overlaps(written), written }
}

fn parse_line(text: Str, line: Int, known: Clients) -> List<Decision> {
  malformed = BadLine { line, message: "expected a line such as 2027-01-05 14:00-14:30 Acme" }
  (day, rest) = cut_word(text)
  (ranges, name) = cut_word(rest)
  if name.is_empty() { fail malformed }
  if name == undecided { return [] }

  midnight = spans.midnight_of(time.Date.parse(day) else fail malformed)
  var times = List<(Int, Int)>()
  for range in ranges.split(',') { times.push(parse_range(range) else fail malformed) }
  if times.any(((start, end)) => start >= end) {
    fail BadLine { line, message: "a stretch has to end after it starts, and by 24:00" }
  }

  client = known.find(name)
  if client is none and name != nobody {
    fail BadLine { line, message: "\"{name}\" isn't one of the clients" }
  }

  times.map(((start, end)) => Decision {
    start: midnight + start,
    end: midnight + end,
    client,
    line,
  })
}

const blanks = ascii_set(" \t")

fn cut_word(text: Str) -> (Str, Str) {
  end = text.find_in(blanks) else text.size
  (text[..end], text[end..].trim_start())
}

// Returns seconds since midnight.
fn parse_range(text: Str) -> (Int, Int)? {
  (from, some(to)) = text.cut('-') else return none
  end = if to == "24:00" { spans.seconds_per_day } else { try spans.parse_time_of_day(to) }
  (try spans.parse_time_of_day(from), end)
}

// She may say the same thing twice, but not two things about the same time.
fn without_overlaps(written: [Decision]) -> List<Decision> {
  var kept = List<Decision>()
  for decision in written {
    var start = decision.start
    if kept.last() is some(last) and start < last.end {
      if decision.client != last.client {
        fail BadLine {
          line: decision.line,
          message: "line {last.line} decides this time differently",
        }
      }

      start = last.end
    }

    if start < decision.end { kept.push(Decision { ..decision, start }) }
  }

  kept
}

// Cuts a stretch wherever a decision starts or ends, and gives each decided piece her verdict.
pub fn Decisions.apply(self, stretch: Stretch) -> List<Stretch> {
  // A decision neither adds time nor loses any.
  claim result.sum(piece => piece.span.seconds()) == stretch.span.seconds()
  claim every piece in result {
    stretch.span.start <= piece.span.start and piece.span.end <= stretch.span.end
  }

  span = stretch.span
  var pieces = List<Stretch>(), done = span.start
  for decision in @touching(span) {
    start = max(decision.start - span.offset * 60, done)
    end = min(decision.end - span.offset * 60, span.end)
    if done < start { pieces.push(stretch.piece(done, start)) }
    pieces.push(Stretch { ..stretch.piece(start, end), verdict: decision.verdict() })
    done = end
  }

  if done < span.end { pieces.push(stretch.piece(done, span.end)) }
  pieces
}

// Returns the lines that decide nothing, because she wasn't at the computer at any of their times.
pub fn Decisions.unused_lines(self, present: [Span]) -> List<Int> {
  times = clock_times(present)
  used = @written.filter(decision => {
    next = times.get(times.partition_point(((_, end)) => end <= decision.start))
    next is some((start, _)) and start < decision.end
  })

  lines_of(@written).difference(lines_of(used)).keys().sorted()
}

fn lines_of(decisions: [Decision]) -> Set<Int> { Set.of(decisions.map(decision => decision.line)) }

// Returns when the spans start and end by her clock, in order. Those that touch are joined, as are
// those that overlap because the clocks went back.
fn clock_times(present: [Span]) -> List<(Int, Int)> {
  var times = List<(Int, Int)>()
  shifted = present.map(span => (span.start + span.offset * 60, span.end + span.offset * 60))
  for (start, end) in shifted.sorted() {
    if edit times.last() is some(last) and start <= last.1 {
      last.1 = max(last.1, end)
    } else {
      times.push((start, end))
    }
  }

  times
}

fn Decisions.touching(self, span: Span) -> [Decision] {
  shift = span.offset * 60
  rest = @all[@all.partition_point(decision => decision.end <= span.start + shift)..]
  rest[..rest.partition_point(decision => decision.start < span.end + shift)]
}

fn Decision.verdict(self) -> Verdict {
  if @client is some(client) { :assigned(client, :decided) } else { :apart(:decided) }
}
