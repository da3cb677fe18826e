// Puts the steps together, from the designer's activity to a draft timesheet.
import time
import ./activity { Activity, Save, saves_in_order }
import ./attention { Visit }
import ./clients { Clients }
import ./decisions { Decisions }
import ./ledger { Ledger }
import ./owners
import ./placement
import ./rounding { Share, Step }
import ./saves
import ./stretches { Stretch }
import ./vocabulary { Vocabulary }

pub data Settings { clients: Clients, personal: List<Text>, decisions: Decisions, step: Step }

pub data Sheet {
  days: List<Day>,
  background_saves: Size,
  windows_while_idle: Size,
  ends_while_active: Bool,
  unused_decisions: List<Int>,
}

pub type Day {
  pub readonly date: time.Date,
  pub readonly stretches: List<Stretch>,
  pub readonly shares: List<Share>,
}
  // Rounding never makes a day longer than the time that was worked for clients.
  claim @shares.sum(share => share.billed) <= @stretches.sum(assigned_seconds)

spec fn assigned_seconds(stretch: Stretch) -> Int {
  if stretch.verdict is :assigned(_, _) { stretch.span.end - stretch.span.start } else { 0 }
}

pub fn draft(log: Activity, settings: Settings) -> Sheet {
  followed = attention.follow(log.signals)
  var entered = Ledger()
  for stretch in classify(followed.visits, log.saves, settings) { entered.add(stretch) }

  own_saves = followed.visits.sum(visit => saves.in_front(visit, log.saves).size)
  Sheet {
    days: days_in(entered, settings.step),
    background_saves: log.saves.size - own_saves,
    windows_while_idle: followed.windows_while_idle,
    ends_while_active: followed.ends_while_active,
    unused_decisions: settings.decisions.unused_lines(followed.visits.map(visit => visit.span)),
  }
}

fn classify(visits: [Visit], all_saves: [Save], settings: Settings) -> List<Stretch> {
  proved require saves_in_order(all_saves)

  var sittings = attention.sittings(visits).map(sitting => {
    owners.judge(sitting, all_saves, settings.clients, settings.personal)
  })

  var terms = Vocabulary()
  for sitting in sittings {
    for stretch in sitting { terms.learn(stretch) }
  }

  for edit sitting in sittings {
    for edit stretch in sitting {
      if stretch.is_unclear() { stretch.hints = terms.hints_in(stretch.window.title) }
    }
  }

  sittings.flat_map(sitting => {
    placed = placement.place(sitting)
    placement.reconsider(placed.flat_map(stretch => settings.decisions.apply(stretch)))
  })
}

fn days_in(entered: Ledger, step: Step) -> List<Day> {
  entered.stretches.group_by(stretch => stretch.span.date()).map((date, found) => {
    Day { date, stretches: found, shares: rounding.round_day(time_by_client(found), step) }
  })
}

// Lists the clients in the order that they first appear.
fn time_by_client(found: [Stretch]) -> List<(Text, Size)> {
  claim result.sum(pair => pair.1) == found.sum(assigned_seconds)

  var totals = List<(Text, Size)>()
  for stretch in found {
    :assigned(client, _) = stretch.verdict else continue
    if totals.find_where(pair => pair.0 == client) is some(at) {
      totals[at].1 += stretch.span.seconds()
    } else {
      totals.push((client, stretch.span.seconds()))
    }
  }

  totals
}
