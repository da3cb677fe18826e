// Puts the steps together, from the designer's activity to a draft timesheet.
import ./activity { Activity, Save, saves_in_order }
import ./attention { LongSilence, Visit, presence, times_visited, visits_in_order }
import ./days { Day }
import ./decisions { Decisions }
import ./ledger { Ledger, takes_minute }
import ./owners
import ./periods { Period }
import ./placement
import ./saved_files { SavedFiles }
import ./saves
import ./settings { Settings }
import ./silences
import ./spans
import ./stretches { Stretch, in_order, times_listed }
import ./vocabulary { Vocabulary }

pub data Sheet {
  days: List<Day>,
  background_saves: Size,
  windows_while_idle: Size,
  ends_while_active: Bool,
  unused_decisions: List<Int>,
  long_silences: List<LongSilence>,
  period: Period = Period {},
}

pub fn draft(log: Activity, settings: Settings) -> Sheet {
  // Each second at the computer is on the sheet once, and no second away is on it.
  claim every second: Int {
    result.days.sum(day => times_listed(day.stretches, second))
      == Int(presence(log.signals, second) != :away)
  }

  // A silence is only billed if she says so.
  claim every day in result.days {
    every stretch in day.stretches {
      if stretch.verdict is :assigned(_, _) and not stretch.is_decided() {
        every second in stretch.span.start..stretch.span.end {
          presence(log.signals, second) == :there
        }
      }
    }
  }

  // Each stretch lies within its own day, which is listed once and rounded to her step.
  claim every day in result.days {
    day.is_rounded_to(settings.step) and every stretch in day.stretches {
      stretch.span.is_within_day() and stretch.span.day_number() == day.date.day_number()
    }
  }

  claim days.dates_differ(result.days)

  // No minute is billed to two clients.
  claim every one: Stretch {
    every other: Stretch {
      if result.has(one) and result.has(other) { not clash(one, other) }
    }
  }

  // Her decisions hold, except in a minute that another client has.
  claim every day in result.days {
    every stretch in day.stretches {
      settings.decisions.agree_with(stretch) or result.has_rival_for(stretch, settings.decisions)
    }
  }

  followed = attention.follow(log.signals)
  entered = Ledger.of(classify(followed.visits, log.saves, settings))

  own_saves = Set.of(followed.visits.flat_map(visit => saves.in_front(visit, log.saves)))
  Sheet {
    days: days.from_ledger(entered, settings.step),
    background_saves: log.saves.count(save => not own_saves.has(save)),
    windows_while_idle: followed.windows_while_idle,
    ends_while_active: followed.ends_while_active,
    unused_decisions: settings.decisions.unused_lines(followed.visits.map(visit => visit.span)),
    long_silences: followed.long_silences,
  }
}

// A period is cut from the finished sheet, so that it can't change how any time is placed or
// billed.
pub fn Sheet.within(take self, period: Period) -> Sheet {
  // It has exactly the period's days, each just as it is in the whole draft.
  claim identical(result.days, (old @days).filter(day => period.includes(day.date)))

  @days.retain(day => period.has(day.date))
  @long_silences.retain(silence => {
    LongSilence { from, to } = silence
    period.overlaps(spans.date_at(from.at, from.offset), spans.date_at(to.at, to.offset))
  })

  @period = period
  self
}

spec fn Sheet.has(self, stretch: Stretch) -> Bool {
  any day in @days { day.stretches.has(stretch) }
}

// Says that she gave a stretch to a client, but that it's set apart since another has its minute.
spec fn Sheet.has_rival_for(self, stretch: Stretch, decided: Decisions) -> Bool {
  stretch.verdict is :apart(:shared_minute) and any client: Text {
    decided.give(stretch.span, client)
      and any rival: Stretch { @has(rival) and takes_minute(rival, stretch, client) }
  }
}

// Says that two stretches are billed to different clients, and touch the same minute.
spec fn clash(one: Stretch, other: Stretch) -> Bool {
  one.verdict is :assigned(client, _)
    and other.verdict is :assigned(rival, _)
    and client != rival
    and one.span.start.floor_div(60) <= (other.span.end - 1).floor_div(60)
    and other.span.start.floor_div(60) <= (one.span.end - 1).floor_div(60)
}

fn classify(visits: [Visit], all_saves: [Save], settings: Settings) -> List<Stretch> {
  proved require saves_in_order(all_saves), visits_in_order(visits)
  claim in_order(result)
  claim accounts_for(result, visits)
  claim every stretch in result { settings.decisions.agree_with(stretch) }

  sittings = attention.sittings(visits)
  var judged = List<List<Stretch>>(), terms = Vocabulary(settings.clients), files = SavedFiles()
  for at, sitting in sittings {
    invariant judged.size == at
      and every done, found in judged { owners.are_judgments_of(sittings[done], found) }

    found = owners.judge(sitting, all_saves, settings.clients, settings.personal)
    for stretch in found { terms.learn(stretch) }
    for file in owners.saved_for_clients(found) { files.add(file) }
    judged.push(found)
  }

  // `done` counts the visits in the sittings that are settled.
  var settled = List<Stretch>()
  spec var done = 0
  for at, found in take judged {
    invariant 0 <= done <= visits.size
      and sittings[..at].flat_map(sitting => sitting) == visits[..done]
    invariant in_order(settled)
    invariant accounts_for(settled, visits[..done])
    invariant every stretch in settled { settings.decisions.agree_with(stretch) }

    spec sitting = sittings[at]
    proof flat_map_join(sittings[..at + 1], sittings[at + 1..], each => each)
    prove visits[..done] + sitting == visits[..done + sitting.size]
    prove visits_in_order(sitting)
    hinted = with_hints(owners.set_interruptions_apart(found, files), terms)
    prove owners.are_judgments_of(sitting, hinted)
    prove every second: Int {
      times_listed(hinted, second) == times_visited(sitting, second)
    }

    edges = silences.edges_of(sittings, at, all_saves, settings)
    pieces = placement.settle(hinted, settings.decisions, edges)
    prove accounts_for(pieces, sitting)
    proof accounts_join(settled, visits[..done], pieces, sitting)
    settled += pieces
    spec done += sitting.size
  }

  settled
}

fn with_hints(take sitting: List<Stretch>, terms: Vocabulary) -> List<Stretch> {
  claim result.size == (old sitting).size
  claim every at, before in old sitting {
    result[at].span == before.span and result[at].verdict == before.verdict
  }

  for edit stretch in sitting {
    if stretch.is_unclear() { stretch.hints = terms.hints_in(stretch.window) }
  }

  sitting
}

// The stretches hold exactly the visits' time, and bill a silent visit only where she decided to.
spec fn accounts_for(found: [Stretch], visits: [Visit]) -> Bool {
  (every second: Int { times_listed(found, second) == times_visited(visits, second) })
    and every stretch in found {
      any visit in visits { comes_from(stretch, visit) }
    }
}

spec fn comes_from(stretch: Stretch, visit: Visit) -> Bool {
  stretch.span.is_part_of(visit.span)
    and (not visit.is_silent or stretch.is_decided() or stretch.verdict is not :assigned(_, _))
}

proof fn accounts_join(earlier: [Stretch], visited: [Visit], later: [Stretch], sitting: [Visit]) {
  require accounts_for(earlier, visited), accounts_for(later, sitting)
  require in_order(earlier), in_order(later), visits_in_order(visited + sitting)
  claim accounts_for(earlier + later, visited + sitting)
  claim in_order(earlier + later)
}
