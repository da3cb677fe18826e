// Puts the steps together, from the designer's activity to a draft timesheet.
import time
import ./activity { Activity, Save, saves_in_order }
import ./attention { Visit }
import ./clients { Clients }
import ./decisions { Decisions }
import ./ledger { Ledger }
import ./owners
import ./placement
import ./rounding { Share, Step, is_fair, rounds_up_in_turn, rounds_up_when_it_can }
import ./saves
import ./stretches { Stretch, times_listed }
import ./vocabulary { Vocabulary }

pub data Settings { clients: Clients, personal: List<Text>, decisions: Decisions, step: Step }

pub data Sheet {
  days: List<Day>,
  background_saves: Size,
  windows_while_idle: Size,
  ends_while_active: Bool,
  unused_decisions: List<Int>,
}

pub type Day {
  pub readonly date: time.Date,
  pub readonly stretches: List<Stretch>,
  pub readonly shares: List<Share>,
}
  // Rounding never makes a day longer than the time that was worked for clients.
  claim @shares.sum(share => share.billed) <= @stretches.sum(assigned_seconds)

  // Each client has one share, of exactly the time that's assigned to them.
  claim every share in @shares { share.worked == seconds_for(share.client, @stretches) }
  claim every client: Text {
    @shares.count(share => share.client == client) == Int(seconds_for(client, @stretches) > 0)
  }

spec fn seconds_for(client: Text, found: [Stretch]) -> Int {
  found.sum(stretch => {
    if stretch.verdict is :assigned(owner, _) and owner == client {
      assigned_seconds(stretch)
    } else {
      0
    }
  })
}

spec fn assigned_seconds(stretch: Stretch) -> Int {
  if stretch.verdict is :assigned(_, _) { stretch.span.end - stretch.span.start } else { 0 }
}

pub fn draft(log: Activity, settings: Settings) -> Sheet {
  followed = attention.follow(log.signals)
  entered = Ledger.of(classify(followed.visits, log.saves, settings))

  own_saves = followed.visits.sum(visit => saves.in_front(visit, log.saves).size)
  Sheet {
    days: days_in(entered, settings.step),
    background_saves: log.saves.size - own_saves,
    windows_while_idle: followed.windows_while_idle,
    ends_while_active: followed.ends_while_active,
    unused_decisions: settings.decisions.unused_lines(followed.visits.map(visit => visit.span)),
  }
}

fn classify(visits: [Visit], all_saves: [Save], settings: Settings) -> List<Stretch> {
  proved require saves_in_order(all_saves)

  var sittings = attention.sittings(visits).map(sitting => {
    owners.judge(sitting, all_saves, settings.clients, settings.personal)
  })

  var terms = Vocabulary()
  for sitting in sittings {
    for stretch in sitting { terms.learn(stretch) }
  }

  for edit sitting in sittings {
    for edit stretch in sitting {
      if stretch.is_unclear() { stretch.hints = terms.hints_in(stretch.window.title) }
    }
  }

  sittings.flat_map(sitting => placement.settle(sitting, settings.decisions))
}

fn days_in(entered: Ledger, step: Step) -> List<Day> {
  // The days have the ledger's stretches and no others, each under its own date.
  claim every day in result {
    every stretch in day.stretches {
      entered.stretches.has(stretch) and stretch.span.day_number() == day.date.day_number()
    }
  }

  claim every second: Int {
    result.sum(day => times_listed(day.stretches, second))
      == times_listed(entered.stretches, second)
  }

  claim every later in 0..result.size {
    every earlier in 0..later { result[earlier].date != result[later].date }
  }

  claim every day in result { day.is_rounded_to(step) }

  groups = entered.stretches.group_by(stretch => stretch.span.day_number())
  spec entries = groups.entry_list()
  var days = List<Day>()
  for number, found in groups {
    invariant days.size + _rest.size() == entries.size
    invariant every at, day in days {
      day.date.day_number() == entries[at].key and identical(day.stretches, entries[at].value)
    }

    days.push(Day(time.Date.from_day_number(number), found, step))
  }

  prove every second: Int {
    days.sum(day => times_listed(day.stretches, second)) == times_listed(entered.stretches, second)
  } by {
    sum_by_groups(
      entered.stretches,
      stretch => stretch.span.day_number(),
      groups,
      stretch => Int(stretch.span.has(second)),
    )
    prove days.sum(day => times_listed(day.stretches, second))
      == entries.sum(entry => entry.value.sum(stretch => Int(stretch.span.has(second))))
  }

  days
}

fn Day.new(date: time.Date, found: [Stretch], step: Step) -> Day {
  claim result.date == date and identical(result.stretches, found) and result.is_rounded_to(step)

  Day { date, stretches: found, shares: rounding.round_day(time_by_client(found), step) }
}

spec fn Day.is_rounded_to(self, step: Step) -> Bool {
  rounds_up_when_it_can(@shares, step)
    and rounds_up_in_turn(@shares, step)
    and every share in @shares { is_fair(share, step) }
}

// Lists the clients in the order that they first appear.
fn time_by_client(found: [Stretch]) -> List<(Text, Size)> {
  claim result.sum(pair => pair.1) == found.sum(assigned_seconds)
  claim every pair in result { pair.1 == seconds_for(pair.0, found) }
  claim every client: Text {
    result.count(pair => pair.0 == client) == Int(seconds_for(client, found) > 0)
  }

  var totals = List<(Text, Size)>()
  for done, stretch in found {
    invariant every pair in totals { pair.1 == seconds_for(pair.0, found[..done]) }
    invariant every later in 0..totals.size {
      every earlier in 0..later { totals[earlier].0 != totals[later].0 }
    }

    invariant every client: Text {
      totals.count(pair => pair.0 == client) == Int(seconds_for(client, found[..done]) > 0)
    }

    :assigned(client, _) = stretch.verdict else continue
    if totals.find_where(pair => pair.0 == client) is some(at) {
      totals[at].1 += stretch.span.seconds()
    } else {
      totals.push((client, stretch.span.seconds()))
    }
  }

  totals
}
