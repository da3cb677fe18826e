// Gathers a day's many stretches into the few entries and questions that the designer reads.
import ./attention
import ./spans { Span }
import ./stretches { Stretch }

// Stretches of one day, in order of time. If the clocks changed that day, a time may come twice.
pub data Block { stretches: List<Stretch>, clocks_changed: Bool = false }
  where not stretches.is_empty()

// Each block is either one client's work or one doubt. It carries on over pauses and over short
// stretches that are set apart, which it doesn't include.
pub fn gather(day: [Stretch]) -> List<Block> {
  clocks_changed = day.any(stretch => stretch.span.offset != day[0].span.offset)
  var found = List<Block>()
  for stretch in day {
    if stretch.verdict is :apart(_) { continue }
    if edit found.last() is some(block) and block.is_continued_by(stretch) {
      block.stretches.push(stretch)
    } else {
      found.push(Block { stretches: [stretch], clocks_changed })
    }
  }

  found
}

fn Block.is_continued_by(self, next: Stretch) -> Bool {
  last = @stretches[@stretches.size - 1]
  if last.span.offset != next.span.offset { return false }
  if attention.is_break_between(last.span, next.span) { return false }
  if last.verdict is :assigned(client, _) and next.verdict is :assigned(other, _) {
    return client == other
  }

  last.verdict == next.verdict
}

pub fn Block.seconds(self) -> Int { @stretches.sum(stretch => stretch.span.seconds()) }

// Writes when the block starts and ends, including any gaps.
pub fn Block.extent_text(self) -> Text {
  "{@stretches[0].span.start_text()}-{@stretches[@stretches.size - 1].span.end_text()}"
}

// Writes exactly the time that the block covers, as in "2027-01-05 14:00-14:12,14:14-14:30".
pub fn Block.times_text(self) -> Text {
  var unbroken = List<Span>()
  for stretch in @stretches {
    if edit unbroken.last() is some(last) and last.runs_into(stretch.span) {
      last.end = stretch.span.end
    } else {
      unbroken.push(stretch.span)
    }
  }

  first = @stretches[0].span
  clock = if @clocks_changed { " UTC{spans.offset_text(first.offset)}" } else { "" }
  "{first.date()}{clock} {unbroken.map(span => span.clock_text()).join(",")}"
}
