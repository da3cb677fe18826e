// A day of the draft, with its stretches and what each client is billed for it.
import time
import ./ledger { Ledger }
import ./rounding { Share, Step, is_fair, rounds_up_in_turn, rounds_up_when_it_can }
import ./stretches { Stretch, times_listed }

pub type Day {
  pub readonly date: time.Date,
  pub readonly stretches: List<Stretch>,
  pub readonly shares: List<Share>,
}
  // Rounding never makes a day longer than the time that was worked for clients.
  claim @shares.sum(share => share.billed) <= @stretches.sum(assigned_seconds)

  // Each client has one share, of exactly the time that's assigned to them.
  claim every share in @shares { share.worked == seconds_for(share.client, @stretches) }
  claim every client: Text {
    @shares.count(share => share.client == client) == Int(seconds_for(client, @stretches) > 0)
  }

// Returns what the draft lists under a client's entries, in order of time.
pub fn Day.stretches_for(self, client: Text) -> List<Stretch> {
  @stretches.filter(stretch => { stretch.verdict is :assigned(owner, _) and owner == client })
}

spec fn seconds_for(client: Text, found: [Stretch]) -> Int {
  found.sum(stretch => {
    if stretch.verdict is :assigned(owner, _) and owner == client {
      assigned_seconds(stretch)
    } else {
      0
    }
  })
}

spec fn assigned_seconds(stretch: Stretch) -> Int {
  if stretch.verdict is :assigned(_, _) { stretch.span.end - stretch.span.start } else { 0 }
}

pub spec fn dates_differ(days: [Day]) -> Bool {
  every later in 0..days.size {
    every earlier in 0..later { days[earlier].date != days[later].date }
  }
}

pub fn from_ledger(entered: Ledger, step: Step) -> List<Day> {
  // The days have the ledger's stretches and no others, each under its own date.
  claim every day in result {
    every stretch in day.stretches {
      entered.stretches.has(stretch) and stretch.span.day_number() == day.date.day_number()
    }
  }

  claim every second: Int {
    result.sum(day => times_listed(day.stretches, second))
      == times_listed(entered.stretches, second)
  }

  claim every stretch in entered.stretches {
    any day in result { day.stretches.has(stretch) }
  }

  claim dates_differ(result)

  claim every day in result { day.is_rounded_to(step) }

  groups = entered.stretches.group_by(stretch => stretch.span.day_number())
  spec entries = groups.entry_list()
  var days = List<Day>()
  for number, found in groups {
    invariant days.size + _rest.size() == entries.size
    invariant every at, day in days {
      day.date.day_number() == entries[at].key and identical(day.stretches, entries[at].value)
    }

    days.push(Day(time.Date.from_day_number(number), found, step))
  }

  prove every second: Int {
    days.sum(day => times_listed(day.stretches, second)) == times_listed(entered.stretches, second)
  } by {
    sum_by_groups(
      entered.stretches,
      stretch => stretch.span.day_number(),
      groups,
      stretch => Int(stretch.span.has(second)),
    )
    prove days.sum(day => times_listed(day.stretches, second))
      == entries.sum(entry => entry.value.sum(stretch => Int(stretch.span.has(second))))
  }

  days
}

fn Day.new(date: time.Date, found: [Stretch], step: Step) -> Day {
  claim result.date == date and identical(result.stretches, found) and result.is_rounded_to(step)

  Day { date, stretches: found, shares: rounding.round_day(time_by_client(found), step) }
}

pub spec fn Day.is_rounded_to(self, step: Step) -> Bool {
  rounds_up_when_it_can(@shares, step)
    and rounds_up_in_turn(@shares, step)
    and every share in @shares { is_fair(share, step) }
}

// Lists the clients in the order that they first appear.
fn time_by_client(found: [Stretch]) -> List<(Text, Size)> {
  claim result.sum(pair => pair.1) == found.sum(assigned_seconds)
  claim every pair in result { pair.1 == seconds_for(pair.0, found) }
  claim every client: Text {
    result.count(pair => pair.0 == client) == Int(seconds_for(client, found) > 0)
  }

  var totals = List<(Text, Size)>()
  for done, stretch in found {
    invariant every pair in totals { pair.1 == seconds_for(pair.0, found[..done]) }

    invariant every client: Text {
      totals.count(pair => pair.0 == client) == Int(seconds_for(client, found[..done]) > 0)
    }

    :assigned(client, _) = stretch.verdict else continue
    if totals.find_where(pair => pair.0 == client) is some(at) {
      totals[at].1 += stretch.span.seconds()
    } else {
      totals.push((client, stretch.span.seconds()))
    }
  }

  totals
}
