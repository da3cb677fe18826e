// The designer's own decisions, which overrule the draft for exactly the time that they name.
import time
import ./activity { BadLine }
import ./clients { Clients }
import ./spans { Second, Span }
import ./stretches { Stretch, Verdict }

pub const undecided = "?"
pub const nobody = "-"

// `start` and `end` are by her own clock. With no client, the time isn't to be billed.
data Decision { start: Second, end: Second, client: Text?, line: Int } where start < end

// They're in order of time, and don't overlap.
pub type Decisions { all: List<Decision> }

pub fn Decisions.new() -> Decisions { Decisions { all: [] } }

// Reads lines such as "2027-01-05 14:00-14:12,14:14-14:30 Acme".
pub fn parse(text: Str, known: Clients) -> Decisions {
  var written = List<Decision>()
  for at, whole in text.trim_prefix("\u{feff}").lines() {
    line = whole.trim()
    if not line.is_empty() and not line.starts_with("#") {
      written += parse_line(line, at + 1, known)
    }
  }

  var decisions = Decisions()
  for decision in written.sorted_by(each => each.start) { decisions.add(decision) }
  decisions
}

fn parse_line(text: Str, line: Int, known: Clients) -> List<Decision> {
  malformed = BadLine { line, message: "expected a line such as 2027-01-05 14:00-14:30 Acme" }
  (day, rest) = cut_word(text)
  (ranges, name) = cut_word(rest)
  if name.is_empty() { fail malformed }
  if name == undecided { return [] }

  midnight = spans.midnight_of(time.Date.parse(day) else fail malformed)
  var times = List<(Int, Int)>()
  for range in ranges.split(',') { times.push(parse_range(range) else fail malformed) }
  if times.any(((start, end)) => start >= end) {
    fail BadLine { line, message: "a stretch has to end after it starts, and by 24:00" }
  }

  client = known.find(name)
  if client is none and name != nobody {
    fail BadLine { line, message: "\"{name}\" isn't one of the clients" }
  }

  times.map(((start, end)) => Decision {
    start: midnight + start,
    end: midnight + end,
    client,
    line,
  })
}

const blanks = ascii_set(" \t")

fn cut_word(text: Str) -> (Str, Str) {
  end = text.find_in(blanks) else text.size
  (text[..end], text[end..].trim_start())
}

// Returns seconds since midnight.
fn parse_range(text: Str) -> (Int, Int)? {
  (from, some(to)) = text.cut('-') else return none
  end = if to == "24:00" { spans.seconds_per_day } else { try spans.parse_time_of_day(to) }
  (try spans.parse_time_of_day(from), end)
}

// She may say the same thing twice, but not two things about the same time.
fn Decisions.add(edit self, take decision: Decision) {
  if @all.last() is some(last) and decision.start < last.end {
    if decision.client != last.client {
      fail BadLine {
        line: decision.line,
        message: "line {last.line} decides this time differently",
      }
    }

    if decision.end <= last.end { return }
    decision.start = last.end
  }

  @all.push(decision)
}

// Cuts a stretch wherever a decision starts or ends, and gives each decided piece her verdict.
pub fn Decisions.apply(self, stretch: Stretch) -> List<Stretch> {
  // A decision neither adds time nor loses any.
  claim result.sum(piece => piece.span.seconds()) == stretch.span.seconds()
  claim every piece in result {
    stretch.span.start <= piece.span.start and piece.span.end <= stretch.span.end
  }

  span = stretch.span
  var pieces = List<Stretch>(), done = span.start
  for decision in @touching(span) {
    start = max(decision.start - span.offset * 60, done)
    end = min(decision.end - span.offset * 60, span.end)
    if done < start { pieces.push(stretch.piece(done, start)) }
    pieces.push(Stretch { ..stretch.piece(start, end), verdict: decision.verdict() })
    done = end
  }

  if done < span.end { pieces.push(stretch.piece(done, span.end)) }
  pieces
}

// Returns the lines that decide nothing, because she wasn't at the computer at any of their times.
pub fn Decisions.unused_lines(self, present: [Span]) -> List<Int> {
  used = Set.of(present.flat_map(span => @touching(span).map(decision => decision.line)))
  Set.of(@all.map(decision => decision.line)).difference(used).keys().sorted()
}

fn Decisions.touching(self, span: Span) -> [Decision] {
  shift = span.offset * 60
  rest = @all[@all.partition_point(decision => decision.end <= span.start + shift)..]
  rest[..rest.partition_point(decision => decision.start < span.end + shift)]
}

fn Decision.verdict(self) -> Verdict {
  if @client is some(client) { :assigned(client, :decided) } else { :apart(:decided) }
}
