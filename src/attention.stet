// Works out when the designer was at the computer, and which window was in front. This module is
// never given a save, so no save can add to that time.
import ./activity { Signal, Window, signals_in_order }
import ./spans { Span, seconds_per_day }

// If the log says nothing for longer than this, the logger may have stopped or the laptop slept.
const longest_silence = 2 * 3600

// A logger may repeat `active`. After a longer gap, it means that she left without an `idle`.
const longest_repeat = 15 * 60

// After a longer break, what she did before says nothing about what she does next.
const longest_pause = 15 * 60

// Unbroken time in one window, within one day. `is_silent` means that she may not have been there.
pub data Visit { span: Span, window: Window, is_silent: Bool = false }

// The lines on each side of a silence that's only listed until its first midnight.
pub data LongSilence { from: Signal, to: Signal }

pub data Attention {
  visits: List<Visit> = [],
  long_silences: List<LongSilence> = [],
  windows_while_idle: Size = 0,
  ends_while_active: Bool = false,
}

// What the log says about one second. In a silence, she may or may not have been there.
pub type Presence = there | silence | away

// A silence of over a day counts as time away from its first midnight on. The limits are written
// out here, so that a slip in the code's own is caught.
pub spec fn presence(signals: [Signal], second: Int) -> Presence {
  latest = signals.find_last_where(signal => signal.at <= second) else return :away
  next = signals.get(latest + 1) else return :away
  if ends_idle(signals[..latest + 1]) { return :away }

  Signal { at, offset, .. } = signals[latest]
  if next.at - at <= (if next.change is :active { 15 * 60 } else { 2 * 3600 }) { return :there }
  is_same_day = (second + offset * 60).floor_div(86_400) == (at + offset * 60).floor_div(86_400)
  if next.at - at <= 86_400 or is_same_day { :silence } else { :away }
}

spec fn ends_idle(signals: [Signal]) -> Bool {
  last = signals.last() else return false
  if last.change is :window(_) {
    ends_idle(signals[..signals.size - 1])
  } else {
    last.change is :idle
  }
}

pub spec fn times_visited(visits: [Visit], second: Int) -> Int {
  visits.sum(visit => Int(visit.span.has(second)))
}

pub spec fn visits_in_order(all: [Visit]) -> Bool {
  every later in 0..all.size {
    every earlier in 0..later { all[earlier].span.end <= all[later].span.start }
  }
}

// A visit lies within one day, and is marked as silent exactly if the log is.
pub spec fn Visit.is_true_to(self, signals: [Signal]) -> Bool {
  @span.is_within_day() and every second in @span.start..@span.end {
    presence(signals, second) == if @is_silent { Presence.silence } else { Presence.there }
  }
}

pub fn follow(signals: [Signal]) -> Attention {
  proved require signals_in_order(signals)

  // Each second at the computer is in exactly one visit, and no second away is in any.
  claim every second: Int {
    times_visited(result.visits, second) == Int(presence(signals, second) != :away)
  }

  claim every visit in result.visits { visit.is_true_to(signals) }
  claim visits_in_order(result.visits)

  var attention = Attention {}, window = Window { app: "No window", title: "" }, is_idle = false
  for at, signal in signals {
    invariant is_idle == ends_idle(signals[..at])
    invariant every second: Int {
      times_visited(attention.visits, second) == Int(
        presence(signals, second) != :away and (at == signals.size or second < signals[at].at)
      )
    }

    invariant every visit in attention.visits { visit.is_true_to(signals) }
    invariant at == signals.size
      or every visit in attention.visits { visit.span.end <= signals[at].at }

    match signal.change {
      :idle => is_idle = true
      :active => is_idle = false
      :window(front) => {
        // A window can come forward by itself, so this doesn't end an idle period.
        window = front
        if is_idle { attention.windows_while_idle += 1 }
      }
    }

    if not is_idle and signals.get(at + 1) is some(next) and signal.at < next.at {
      span = Span { start: signal.at, end: next.at, offset: signal.offset }
      is_silent = span.seconds()
        > if next.change is :active { longest_repeat } else { longest_silence }
      add_by_days(edit attention.visits, span, window, is_silent)
      if is_over_a_day(span) {
        attention.long_silences.push(LongSilence { from: signal, to: next })
      }
    }
  }

  attention.ends_while_active = not signals.is_empty() and not is_idle
  attention
}

fn add_by_days(edit visits: List<Visit>, span: Span, window: Window, is_silent: Bool) {
  midnight = span.day_end()
  add(edit visits, Visit { span: Span { ..span, end: min(span.end, midnight) }, window, is_silent })

  // A silence of days, such as a holiday, would otherwise be a question for each of them.
  if midnight < span.end and not is_over_a_day(span) {
    add(edit visits, Visit { span: Span { ..span, start: midnight }, window, is_silent })
  }
}

fn is_over_a_day(span: Span) -> Bool { span.seconds() > seconds_per_day }

// Some loggers repeat the same window every few seconds, which is still one visit.
fn add(edit visits: List<Visit>, take visit: Visit) {
  if edit visits.last() is some(last) and last.is_continued_by(visit) {
    last.span.end = visit.span.end
  } else {
    visits.push(visit)
  }
}

fn Visit.is_continued_by(self, next: Visit) -> Bool {
  @span.runs_into(next.span) and @window == next.window and @is_silent == next.is_silent
}

pub fn is_break_between(first: Span, second: Span) -> Bool {
  second.start - first.end > longest_pause
}

// Splits the visits at each break. A silent visit may be a break, so it's a sitting by itself.
pub fn sittings(visits: [Visit]) -> List<[Visit]> {
  // No visit is lost, repeated or moved.
  claim result.flat_map(sitting => sitting) == visits

  // A sitting has no break in it, and there's one between each sitting and the next.
  claim every sitting in result {
    sitting.size > 0 and every at in 1..sitting.size { not are_apart(sitting[at - 1], sitting[at]) }
  }

  claim every at in 1..result.size {
    result[at - 1].last() is some(last)
      and result[at].first() is some(next)
      and are_apart(last, next)
  }

  var found = List<[Visit]>(), first = 0
  for at, visit in visits {
    invariant first <= at and (at < visits.size or first == at)
    invariant found.flat_map(sitting => sitting) == visits[..first]
    invariant every next in first + 1..min(at + 1, visits.size) {
      not are_apart(visits[next - 1], visits[next])
    }

    invariant if found.last() is some(last) {
      first > 0
        and last.last() == visits[first - 1]
        and (first == visits.size or are_apart(visits[first - 1], visits[first]))
    }

    if visits.get(at + 1) is some(next)
        and not (visit.is_silent or next.is_silent or is_break_between(visit.span, next.span)) {
      continue
    }

    found.push(visits[first..at + 1])
    first = at + 1
  }

  found
}

spec fn are_apart(first: Visit, next: Visit) -> Bool {
  first.is_silent or next.is_silent or next.span.start - first.span.end > 15 * 60
}
