// Works out when the designer was at the computer, and which window was in front. This module is
// never given a save, so no save can add to that time.
import ./activity { Signal, Window }
import ./names
import ./spans { Span, seconds_per_day }

// If the log says nothing for longer than this, the logger may have stopped or the laptop slept.
const longest_silence = 2 * 3600

// After a longer break, what she did before says nothing about what she does next.
const longest_pause = 15 * 60

// Unbroken time in one window, within one day. `is_silent` means that she may not have been there.
pub data Visit { span: Span, window: Window, is_silent: Bool = false }

pub data Attention {
  visits: List<Visit> = [],
  windows_while_idle: Size = 0,
  ends_while_active: Bool = false,
}

pub fn follow(signals: [Signal]) -> Attention {
  var attention = Attention {}, window = Window { app: "No window", title: "" }, is_idle = false
  for at, signal in signals {
    match signal.change {
      :idle => is_idle = true
      :active => is_idle = false
      :window(front) => {
        // A window can come forward by itself, so this doesn't end an idle period.
        window = Window { ..front, title: names.without_zoom(front.title) }
        if is_idle { attention.windows_while_idle += 1 }
      }
    }

    if not is_idle and signals.get(at + 1) is some(next) and signal.at < next.at {
      span = Span { start: signal.at, end: next.at, offset: signal.offset }
      add_by_days(edit attention.visits, span, window)
    }
  }

  attention.ends_while_active = not signals.is_empty() and not is_idle
  attention
}

fn add_by_days(edit visits: List<Visit>, span: Span, window: Window) {
  is_silent = span.seconds() > longest_silence
  midnight = span.day_end()
  add(edit visits, Visit { span: Span { ..span, end: min(span.end, midnight) }, window, is_silent })

  // A silence of days, such as a holiday, would otherwise be a question for each of them.
  if midnight < span.end and span.seconds() <= seconds_per_day {
    add(edit visits, Visit { span: Span { ..span, start: midnight }, window, is_silent })
  }
}

// Some loggers repeat the same window every few seconds, which is still one visit.
fn add(edit visits: List<Visit>, take visit: Visit) {
  if edit visits.last() is some(last) and last.is_continued_by(visit) {
    last.span.end = visit.span.end
  } else {
    visits.push(visit)
  }
}

fn Visit.is_continued_by(self, next: Visit) -> Bool {
  @span.runs_into(next.span) and @window == next.window and @is_silent == next.is_silent
}

pub fn is_break_between(first: Span, second: Span) -> Bool {
  second.start - first.end > longest_pause
}

// Splits the visits at each break. A silent visit may be a break, so it's a sitting by itself.
pub fn sittings(visits: [Visit]) -> List<[Visit]> {
  var found = List<[Visit]>(), first = 0
  for at, visit in visits {
    if visits.get(at + 1) is some(next)
        and not (visit.is_silent or next.is_silent or is_break_between(visit.span, next.span)) {
      continue
    }

    found.push(visits[first..at + 1])
    first = at + 1
  }

  found
}
