// The designer's own decisions, which overrule the draft for exactly the time that they name.
import time
import ./activity { BadLine }
import ./clients { Clients }
import ./spans { Second, Span }
import ./stretches { Stretch, Verdict, in_order, times_listed }

pub const undecided = "?"
pub const nobody = "-"

// `start` and `end` are by her own clock. With an `offset`, they apply only while her clock has it.
// With no client, the time isn't to be billed.
data Decision { start: Second, end: Second, offset: time.Offset?, client: Text?, line: Int }
  where start < end

// Each offset that she names has a timeline of its own, and any other has the `usual` one.
pub type Decisions {
  written: List<Decision>,
  usual: Timeline,
  by_offset: Map<time.Offset, Timeline>,
}
  claim @usual.written == @written.filter(each => each.offset is none)
  claim every offset: time.Offset {
    if @by_offset.get(offset) is some(timeline) {
      timeline.written == @written.filter(each => each.offset is none or each.offset == offset)
    } else {
      every each in @written { each.offset != offset }
    }
  }

// The decisions that apply on one clock. `all` says the same as `written`, in order of time and
// with no overlaps.
type Timeline { written: List<Decision>, all: List<Decision> }
  claim are_separate(@all) and is_said_by(@all, @written) and is_said_by(@written, @all)

spec fn are_separate(all: [Decision]) -> Bool {
  every later in 0..all.size {
    every earlier in 0..later { all[earlier].end <= all[later].start }
  }
}

// Says that `others` give each second of these decisions the same answer.
spec fn is_said_by(these: [Decision], others: [Decision]) -> Bool {
  every decision in these {
    every second in decision.start..decision.end { gives(others, second, decision.client) }
  }
}

spec fn gives(all: [Decision], second: Int, client: Text?) -> Bool {
  any decision in all {
    decision.start <= second < decision.end and decision.client == client
  }
}

// Says that none of her lines names any of this time.
spec fn Timeline.leave_open(self, span: Span) -> Bool {
  every decision in @written { not decision.overlaps(span) }
}

// Says that her lines name all of this time, and that each gives it to `client`, or to nobody.
spec fn Timeline.give(self, span: Span, client: Text?) -> Bool {
  shift = span.offset * 60
  (every second in span.start + shift..span.end + shift { gives(@written, second, client) })
    and every decision in @written { not decision.overlaps(span) or decision.client == client }
}

spec fn Decision.overlaps(self, span: Span) -> Bool {
  @start < span.end + span.offset * 60 and span.start + span.offset * 60 < @end
}

// A stretch is marked as decided exactly if she decided it, and then it has her answer.
spec fn Timeline.agrees_with(self, stretch: Stretch) -> Bool {
  match stretch.verdict {
    :assigned(client, :decided) => @give(stretch.span, client)
    :apart(:decided) => @give(stretch.span, none)
    else => @leave_open(stretch.span)
  }
}

pub spec fn Decisions.give(self, span: Span, client: Text?) -> Bool {
  @on_clock(span.offset).give(span, client)
}

pub spec fn Decisions.agree_with(self, stretch: Stretch) -> Bool {
  @on_clock(stretch.span.offset).agrees_with(stretch)
}

fn Decisions.on_clock(self, offset: time.Offset) -> read Timeline {
  @by_offset.get(offset) else @usual
}

pub fn Decisions.new() -> Decisions {
  Decisions { written: [], usual: Timeline { written: [], all: [] }, by_offset: Map() }
}

// Reads lines such as "2027-01-05 14:00-14:12,14:14-14:30 Acme". An offset such as UTC+01:00 may
// follow the date.
pub fn parse(text: Str, known: Clients) -> Decisions {
  var written = List<Decision>()
  for at, whole in text.trim_prefix("\u{feff}").lines() {
    line = whole.trim()
    if not line.is_empty() and not line.starts_with("#") {
      written += parse_line(line, at + 1, known)
    }
  }

  written.sort_by(decision => decision.start)
  usual = Timeline(written.filter(each => each.offset is none))
  var by_offset = Map<time.Offset, Timeline>()
  for decision in written {
    if decision.offset is some(offset) and not by_offset.has(offset) {
      by_offset[offset] =
        Timeline(written.filter(each => each.offset is none or each.offset == offset))
    }
  }

  Decisions { written, usual, by_offset }
}

fn Timeline.new(written: [Decision]) -> Timeline {
  proved require starts_in_order(written)
  claim if succeeds { result.written == written }

  Timeline { written, all: without_overlaps(written) }
}

spec fn starts_in_order(all: [Decision]) -> Bool {
  every later in 0..all.size {
    every earlier in 0..later { all[earlier].start <= all[later].start }
  }
}

fn parse_line(text: Str, line: Int, known: Clients) -> List<Decision> {
  malformed = BadLine { line, message: "expected a line such as 2027-01-05 14:00-14:30 Acme" }
  (day, rest) = cut_word(text)
  (offset, answer) = cut_offset(rest)
  (ranges, name) = cut_word(answer)
  if name.is_empty() { fail malformed }
  if name == undecided { return [] }

  midnight = spans.midnight_of(time.Date.parse(day) else fail malformed)
  var times = List<(Int, Int)>()
  for range in ranges.split(',') { times.push(parse_range(range) else fail malformed) }
  if times.any(((start, end)) => start >= end) {
    fail BadLine { line, message: "a stretch has to end after it starts, and by 24:00" }
  }

  client = known.find(name)
  if client is none and name != nobody {
    fail BadLine { line, message: "\"{name}\" isn't one of the clients" }
  }

  times.map(((start, end)) => Decision {
    start: midnight + start,
    end: midnight + end,
    offset,
    client,
    line,
  })
}

const blanks = ascii_set(" \t")

fn cut_word(text: Str) -> (Str, Str) {
  end = text.find_in(blanks) else text.size
  (text[..end], text[end..].trim_start())
}

fn cut_offset(text: Str) -> (time.Offset?, Str) {
  (word, rest) = cut_word(text)
  if word.strip_prefix("UTC") is some(zone) and spans.parse_offset(zone) is some(offset) {
    (offset, rest)
  } else {
    (none, text)
  }
}

// Returns seconds since midnight.
fn parse_range(text: Str) -> (Int, Int)? {
  (from, some(to)) = text.cut('-') else return none
  end = if to == "24:00" { spans.seconds_per_day } else { try spans.parse_time_of_day(to) }
  (try spans.parse_time_of_day(from), end)
}

// She may say the same thing twice, but not two things about the same time.
fn without_overlaps(written: [Decision]) -> List<Decision> {
  proved require starts_in_order(written)
  claim if succeeds {
    are_separate(result) and is_said_by(result, written) and is_said_by(written, result)
  }

  claim if fails {
    any first in written {
      any second in written {
        first.start <= second.start < first.end and first.client != second.client
      }
    }
  }

  var kept = List<Decision>()
  for at, decision in written {
    // What's kept says just what she wrote in the lines so far.
    invariant are_separate(kept) and is_said_by(kept, written) and is_said_by(written[..at], kept)
    invariant if kept.last() is some(last) {
      any whole in written[..at] { whole.end == last.end and whole.client == last.client }
    }

    var start = decision.start
    if kept.last() is some(last) and start < last.end {
      if decision.client != last.client {
        fail BadLine {
          line: decision.line,
          message: "line {last.line} decides this time differently",
        }
      }

      start = last.end
    }

    if start < decision.end { kept.push(Decision { ..decision, start }) }
  }

  kept
}

// Cuts a stretch wherever a decision starts or ends, and gives each decided piece her verdict.
pub fn Decisions.apply(self, stretch: Stretch) -> List<Stretch> {
  @on_clock(stretch.span.offset).apply(stretch)
}

fn Timeline.apply(self, stretch: Stretch) -> List<Stretch> {
  // A decision neither adds time nor loses any.
  claim every second: Int {
    times_listed(result, second) == Int(stretch.span.has(second))
  }

  claim in_order(result) and every piece in result { piece.span.is_part_of(stretch.span) }

  // Each piece has her answer for its time, or else the verdict that it had.
  claim every piece in result { stretch.is_decided() or @agrees_with(piece) }
  claim every piece in result { piece.is_decided() or piece.verdict == stretch.verdict }

  span = stretch.span
  var pieces = List<Stretch>(), done = span.start
  found = @touching(span)
  for at, decision in found {
    invariant done
      == if at == 0 { span.start } else { min(found[at - 1].end - span.offset * 60, span.end) }
    invariant every second: Int {
      times_listed(pieces, second) == Int(span.start <= second < done)
    }

    start = max(decision.start - span.offset * 60, done)
    end = min(decision.end - span.offset * 60, span.end)
    if done < start {
      proof @gap_is_open(Span { ..span, start: done, end: start })
      pieces.push(stretch.piece(done, start))
    }

    proof @part_is_given(decision, Span { ..span, start, end })
    pieces.push(Stretch { ..stretch.piece(start, end), verdict: decision.verdict() })
    done = end
  }

  if done < span.end { pieces.push(stretch.piece(done, span.end)) }

  pieces
}

proof fn Timeline.gap_is_open(self, span: Span) {
  require every decision in @all { not decision.overlaps(span) }
  claim @leave_open(span)

  prove every decision in @written { not decision.overlaps(span) } by {
    shared = max(decision.start, span.start + span.offset * 60)
    prove if decision.overlaps(span) { gives(@all, shared, decision.client) }
  }
}

proof fn Timeline.part_is_given(self, kept: Decision, span: Span) {
  require @all.has(kept)
  require kept.start <= span.start + span.offset * 60, span.end + span.offset * 60 <= kept.end
  claim @give(span, kept.client)
}

// Returns the lines that decide nothing, because she wasn't at the computer at any of their times.
pub fn Decisions.unused_lines(self, present: [Span]) -> List<Int> {
  var used = Set<Int>()
  for offset, own in present.group_by(span => span.offset) {
    used.add_all(@on_clock(offset).used_lines(own))
  }

  lines_of(@written).difference(used).keys().sorted()
}

fn Timeline.used_lines(self, present: [Span]) -> Set<Int> {
  times = present.map(span => (span.start + span.offset * 60, span.end + span.offset * 60)).sorted()
  lines_of(@written.filter(decision => {
    next = times.get(times.partition_point(((_, end)) => end <= decision.start))
    next is some((start, _)) and start < decision.end
  }))
}

fn lines_of(decisions: [Decision]) -> Set<Int> { Set.of(decisions.map(decision => decision.line)) }

fn Timeline.touching(self, span: Span) -> [Decision] {
  claim are_separate(result)
  claim every decision in result { decision.overlaps(span) and @all.has(decision) }
  claim every decision in @all { not decision.overlaps(span) or result.has(decision) }

  shift = span.offset * 60
  rest = @all[@all.partition_point(decision => decision.end <= span.start + shift)..]
  rest[..rest.partition_point(decision => decision.start < span.end + shift)]
}

fn Decision.verdict(self) -> Verdict {
  if @client is some(client) { :assigned(client, :decided) } else { :apart(:decided) }
}
