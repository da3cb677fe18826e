// Puts the steps together, from the designer's activity to a draft timesheet.
import time
import ./activity { Activity, Save, saves_in_order }
import ./attention { LongSilence, Visit, presence, times_visited, visits_in_order }
import ./clients { Clients }
import ./decisions { Decisions }
import ./ledger { Ledger, takes_minute }
import ./owners
import ./periods { Period }
import ./placement { Edges }
import ./rounding { Share, Step, is_fair, rounds_up_in_turn, rounds_up_when_it_can }
import ./saved_files { SavedFiles }
import ./saves
import ./spans { Second, Span }
import ./stretches { Stretch, in_order, times_listed }
import ./vocabulary { Vocabulary }

pub data Settings { clients: Clients, personal: List<Text>, decisions: Decisions, step: Step }

pub data Sheet {
  days: List<Day>,
  background_saves: Size,
  windows_while_idle: Size,
  ends_while_active: Bool,
  unused_decisions: List<Int>,
  long_silences: List<LongSilence>,
  period: Period = Period {},
}

pub type Day {
  pub readonly date: time.Date,
  pub readonly stretches: List<Stretch>,
  pub readonly shares: List<Share>,
}
  // Rounding never makes a day longer than the time that was worked for clients.
  claim @shares.sum(share => share.billed) <= @stretches.sum(assigned_seconds)

  // Each client has one share, of exactly the time that's assigned to them.
  claim every share in @shares { share.worked == seconds_for(share.client, @stretches) }
  claim every client: Text {
    @shares.count(share => share.client == client) == Int(seconds_for(client, @stretches) > 0)
  }

// Returns what the draft lists under a client's entries, in order of time.
pub fn Day.stretches_for(self, client: Text) -> List<Stretch> {
  @stretches.filter(stretch => { stretch.verdict is :assigned(owner, _) and owner == client })
}

spec fn seconds_for(client: Text, found: [Stretch]) -> Int {
  found.sum(stretch => {
    if stretch.verdict is :assigned(owner, _) and owner == client {
      assigned_seconds(stretch)
    } else {
      0
    }
  })
}

spec fn assigned_seconds(stretch: Stretch) -> Int {
  if stretch.verdict is :assigned(_, _) { stretch.span.end - stretch.span.start } else { 0 }
}

pub fn draft(log: Activity, settings: Settings) -> Sheet {
  // Each second at the computer is on the sheet once, and no second away is on it.
  claim every second: Int {
    result.days.sum(day => times_listed(day.stretches, second))
      == Int(presence(log.signals, second) != :away)
  }

  // A silence is only billed if she says so.
  claim every day in result.days {
    every stretch in day.stretches {
      if stretch.verdict is :assigned(_, _) and not stretch.is_decided() {
        every second in stretch.span.start..stretch.span.end {
          presence(log.signals, second) == :there
        }
      }
    }
  }

  // Each stretch lies within its own day, which is listed once and rounded to her step.
  claim every day in result.days {
    day.is_rounded_to(settings.step) and every stretch in day.stretches {
      stretch.span.is_within_day() and stretch.span.day_number() == day.date.day_number()
    }
  }

  claim dates_differ(result.days)

  // No minute is billed to two clients.
  claim every one: Stretch {
    every other: Stretch {
      if result.has(one) and result.has(other) { not clash(one, other) }
    }
  }

  // Her decisions hold, except in a minute that another client has.
  claim every day in result.days {
    every stretch in day.stretches {
      settings.decisions.agree_with(stretch) or result.has_rival_for(stretch, settings.decisions)
    }
  }

  followed = attention.follow(log.signals)
  entered = Ledger.of(classify(followed.visits, log.saves, settings))

  own_saves = Set.of(followed.visits.flat_map(visit => saves.in_front(visit, log.saves)))
  Sheet {
    days: days_in(entered, settings.step),
    background_saves: log.saves.count(save => not own_saves.has(save)),
    windows_while_idle: followed.windows_while_idle,
    ends_while_active: followed.ends_while_active,
    unused_decisions: settings.decisions.unused_lines(followed.visits.map(visit => visit.span)),
    long_silences: followed.long_silences,
  }
}

// A period is cut from the finished sheet, so that it can't change how any time is placed or
// billed.
pub fn Sheet.within(take self, period: Period) -> Sheet {
  // It has exactly the period's days, each just as it is in the whole draft.
  claim identical(result.days, (old @days).filter(day => period.includes(day.date)))

  @days.retain(day => period.has(day.date))
  @long_silences.retain(silence => {
    LongSilence { from, to } = silence
    period.overlaps(spans.date_at(from.at, from.offset), spans.date_at(to.at, to.offset))
  })

  @period = period
  self
}

spec fn Sheet.has(self, stretch: Stretch) -> Bool {
  any day in @days { day.stretches.has(stretch) }
}

// Says that she gave a stretch to a client, but that it's set apart since another has its minute.
spec fn Sheet.has_rival_for(self, stretch: Stretch, decided: Decisions) -> Bool {
  stretch.verdict is :apart(:shared_minute) and any client: Text {
    decided.give(stretch.span, client)
      and any rival: Stretch { @has(rival) and takes_minute(rival, stretch, client) }
  }
}

// Says that two stretches are billed to different clients, and touch the same minute.
spec fn clash(one: Stretch, other: Stretch) -> Bool {
  one.verdict is :assigned(client, _)
    and other.verdict is :assigned(rival, _)
    and client != rival
    and one.span.start.floor_div(60) <= (other.span.end - 1).floor_div(60)
    and other.span.start.floor_div(60) <= (one.span.end - 1).floor_div(60)
}

spec fn dates_differ(days: [Day]) -> Bool {
  every later in 0..days.size {
    every earlier in 0..later { days[earlier].date != days[later].date }
  }
}

fn classify(visits: [Visit], all_saves: [Save], settings: Settings) -> List<Stretch> {
  proved require saves_in_order(all_saves), visits_in_order(visits)
  claim in_order(result)
  claim accounts_for(result, visits)
  claim every stretch in result { settings.decisions.agree_with(stretch) }

  sittings = attention.sittings(visits)
  var judged = List<List<Stretch>>(), terms = Vocabulary(settings.clients), files = SavedFiles()
  for at, sitting in sittings {
    invariant judged.size == at
      and every done, found in judged { owners.are_judgments_of(sittings[done], found) }

    found = owners.judge(sitting, all_saves, settings.clients, settings.personal)
    for stretch in found { terms.learn(stretch) }
    for file in owners.saved_for_clients(found) { files.add(file) }
    judged.push(found)
  }

  // `done` counts the visits in the sittings that are settled.
  var settled = List<Stretch>()
  spec var done = 0
  for at, found in take judged {
    invariant 0 <= done <= visits.size
      and sittings[..at].flat_map(sitting => sitting) == visits[..done]
    invariant in_order(settled)
    invariant accounts_for(settled, visits[..done])
    invariant every stretch in settled { settings.decisions.agree_with(stretch) }

    spec sitting = sittings[at]
    proof flat_map_join(sittings[..at + 1], sittings[at + 1..], each => each)
    prove visits[..done] + sitting == visits[..done + sitting.size]
    prove visits_in_order(sitting)
    hinted = with_hints(owners.set_interruptions_apart(found, files), terms)
    prove owners.are_judgments_of(sitting, hinted)
    prove every second: Int {
      times_listed(hinted, second) == times_visited(sitting, second)
    }

    edges = edges_of(sittings, at, all_saves, settings)
    pieces = placement.settle(hinted, settings.decisions, edges)
    prove accounts_for(pieces, sitting)
    proof accounts_join(settled, visits[..done], pieces, sitting)
    settled += pieces
    spec done += sitting.size
  }

  settled
}

fn edges_of(sittings: [[Visit]], at: Int, all_saves: [Save], settings: Settings) -> Edges {
  proved require saves_in_order(all_saves)

  var edges = Edges { before: [], after: [] }

  // A silence has no guess to withdraw, and a long run of them would be searched once for each.
  if sittings[at][0].is_silent { return edges }

  if sittings.get(at - 1)?.last() is some(silence)
      and silence.is_silent
      and sittings[at].first() is some(first)
      and not attention.is_break_between(silence.span, first.span) {
    whole = Visit { ..silence, span: attention.whole_silence(sittings, at - 1) }
    edges.before = clients_in(whole, silence.span.end - 1, all_saves, settings)
  }

  if sittings.get(at + 1)?.first() is some(silence)
      and silence.is_silent
      and sittings[at].last() is some(last)
      and not attention.is_break_between(last.span, silence.span) {
    whole = Visit { ..silence, span: attention.whole_silence(sittings, at + 1) }
    edges.after = clients_in(whole, silence.span.start, all_saves, settings)
  }

  edges
}

// Returns the clients that a silence points to, by its title, her saves, or her decision for one
// second of it. The first two count even if she overrules them, so that a decision settles no doubt
// outside its own times.
fn clients_in(silence: Visit, second: Second, all_saves: [Save], settings: Settings) -> List<Text> {
  proved require saves_in_order(all_saves)

  if_there = Visit { ..silence, is_silent: false }
  judged = owners.judge([if_there], all_saves, settings.clients, settings.personal)
  decided = settings.decisions.apply(judged[0].piece(second, second + 1))
  (judged + decided).flat_map(stretch => stretch.possible_owners())
}

fn with_hints(take sitting: List<Stretch>, terms: Vocabulary) -> List<Stretch> {
  claim result.size == (old sitting).size
  claim every at, before in old sitting {
    result[at].span == before.span and result[at].verdict == before.verdict
  }

  for edit stretch in sitting {
    if stretch.is_unclear() { stretch.hints = terms.hints_in(stretch.window) }
  }

  sitting
}

// The stretches hold exactly the visits' time, and bill a silent visit only where she decided to.
spec fn accounts_for(found: [Stretch], visits: [Visit]) -> Bool {
  (every second: Int { times_listed(found, second) == times_visited(visits, second) })
    and every stretch in found {
      any visit in visits { comes_from(stretch, visit) }
    }
}

spec fn comes_from(stretch: Stretch, visit: Visit) -> Bool {
  stretch.span.is_part_of(visit.span)
    and (not visit.is_silent or stretch.is_decided() or stretch.verdict is not :assigned(_, _))
}

proof fn accounts_join(earlier: [Stretch], visited: [Visit], later: [Stretch], sitting: [Visit]) {
  require accounts_for(earlier, visited), accounts_for(later, sitting)
  require in_order(earlier), in_order(later), visits_in_order(visited + sitting)
  claim accounts_for(earlier + later, visited + sitting)
  claim in_order(earlier + later)
}

fn days_in(entered: Ledger, step: Step) -> List<Day> {
  // The days have the ledger's stretches and no others, each under its own date.
  claim every day in result {
    every stretch in day.stretches {
      entered.stretches.has(stretch) and stretch.span.day_number() == day.date.day_number()
    }
  }

  claim every second: Int {
    result.sum(day => times_listed(day.stretches, second))
      == times_listed(entered.stretches, second)
  }

  claim every stretch in entered.stretches {
    any day in result { day.stretches.has(stretch) }
  }

  claim dates_differ(result)

  claim every day in result { day.is_rounded_to(step) }

  groups = entered.stretches.group_by(stretch => stretch.span.day_number())
  spec entries = groups.entry_list()
  var days = List<Day>()
  for number, found in groups {
    invariant days.size + _rest.size() == entries.size
    invariant every at, day in days {
      day.date.day_number() == entries[at].key and identical(day.stretches, entries[at].value)
    }

    days.push(Day(time.Date.from_day_number(number), found, step))
  }

  prove every second: Int {
    days.sum(day => times_listed(day.stretches, second)) == times_listed(entered.stretches, second)
  } by {
    sum_by_groups(
      entered.stretches,
      stretch => stretch.span.day_number(),
      groups,
      stretch => Int(stretch.span.has(second)),
    )
    prove days.sum(day => times_listed(day.stretches, second))
      == entries.sum(entry => entry.value.sum(stretch => Int(stretch.span.has(second))))
  }

  days
}

fn Day.new(date: time.Date, found: [Stretch], step: Step) -> Day {
  claim result.date == date and identical(result.stretches, found) and result.is_rounded_to(step)

  Day { date, stretches: found, shares: rounding.round_day(time_by_client(found), step) }
}

spec fn Day.is_rounded_to(self, step: Step) -> Bool {
  rounds_up_when_it_can(@shares, step)
    and rounds_up_in_turn(@shares, step)
    and every share in @shares { is_fair(share, step) }
}

// Lists the clients in the order that they first appear.
fn time_by_client(found: [Stretch]) -> List<(Text, Size)> {
  claim result.sum(pair => pair.1) == found.sum(assigned_seconds)
  claim every pair in result { pair.1 == seconds_for(pair.0, found) }
  claim every client: Text {
    result.count(pair => pair.0 == client) == Int(seconds_for(client, found) > 0)
  }

  var totals = List<(Text, Size)>()
  for done, stretch in found {
    invariant every pair in totals { pair.1 == seconds_for(pair.0, found[..done]) }

    invariant every client: Text {
      totals.count(pair => pair.0 == client) == Int(seconds_for(client, found[..done]) > 0)
    }

    :assigned(client, _) = stretch.verdict else continue
    if totals.find_where(pair => pair.0 == client) is some(at) {
      totals[at].1 += stretch.span.seconds()
    } else {
      totals.push((client, stretch.span.seconds()))
    }
  }

  totals
}
