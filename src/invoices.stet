// Makes one client's invoice from the draft, with nothing of her other clients or her own affairs.
import time
import ./days { Day }
import ./deliverables
import ./descriptions
import ./periods { Period }
import ./rates { Money, Rate }
import ./saved_files { SavedFiles }
import ./settings { Settings }
import ./sheet { Sheet }

// One day on an invoice. It has an amount if she gave a rate.
pub data Line {
  date: time.Date,
  seconds: Size,
  amount: Money?,
  files: List<Text>,
  work: Text? = none,
}

// Writes the invoice as CSV. It has the column `work` if it's given her saves to describe days by.
pub fn text(
  draft: Sheet,
  client: Text,
  rate: Rate?,
  settings: Settings,
  describing: SavedFiles? = none,
) -> Text {
  var lines = lines_for(draft, client, rate, settings)
  if describing is some(saved) { lines = with_work(lines, draft, client, saved, settings) }

  var rows: List<List<Text>> = [["date", "time", "amount", "files", "work"]]
  rows += lines.map(line => row("{line.date}", line.seconds, line.amount, line.files, line.work))
  total = rate.map(_ => lines.filter_map(line => line.amount).sum())
  rows.push(row("Total", lines.sum(line => line.seconds), total))

  columns = if describing is none { 4 } else { 5 }
  rows.map(cells => cells[..columns].join(",") + "\n").join("")
}

fn row(
  label: Str,
  seconds: Int,
  amount: Money?,
  files: [Text] = [],
  work: Text? = none,
) -> List<Text> {
  minutes = seconds / 60
  length = "{minutes / 60}:{(minutes % 60).zero_pad(2)}"
  price = amount.map(money => "{money}") else ""
  [label, length, price, cell(files.join("; ")), cell(work else "")]
}

// The apostrophe stops a spreadsheet from running the cell. The library's writers quote more cells
// than she asked for.
fn cell(content: Str) -> Text {
  safe = if content.get(0) is some('=' | '+' | '-' | '@') { "'{content}" } else { copy content }
  if safe.has(',') or safe.has('"') { `"` + safe.replace(`"`, `""`) + `"` } else { safe }
}

fn lines_for(draft: Sheet, client: Text, rate: Rate?, settings: Settings) -> List<Line> {
  // Each line is for a day with time to bill, and each such day has its line, in order of date.
  claim every line in result {
    any day in draft.days { is_line_for(line, day, client, rate, settings) }
  }

  claim every day in draft.days {
    bill_of(client, day) == 0 or any line in result { line.date == day.date }
  }

  claim every at in 1..result.size { result[at - 1].date <= result[at].date }

  // No day is counted twice.
  claim seconds_on(result) == draft.days.sum(day => bill_of(client, day))
  claim cents_on(result) == draft.days.sum(day => price_of(client, day, rate))

  var lines = List<Line>()
  for day in draft.days {
    seconds = billed_to(client, day)
    if seconds == 0 { continue }
    files = deliverables.names_for(client, day, settings)
    lines.push(Line { date: day.date, seconds, amount: rate?.amount_for(seconds), files })
  }

  // The draft's days are in order of time, and a change of the clocks can turn the date back.
  lines.sorted_by(line => line.date)
}

fn with_work(
  take lines: List<Line>,
  draft: Sheet,
  client: Text,
  saved: SavedFiles,
  settings: Settings,
) -> List<Line> {
  // No line is added, lost or moved, and nothing on one changes but its work.
  claim result.size == (old lines).size
  claim every at, before in old lines { result[at] == Line { ..before, work: result[at].work } }

  // Only a line with no files is described, and only by a window of the client's on its own day.
  claim every at, before in old lines {
    result[at].work == before.work or is_described_truly(result[at], draft, client, settings)
  }

  for edit line in lines {
    if not line.files.is_empty() { continue }
    day = draft.days.first_where(each => each.date == line.date) else panic("a line is for a day")
    line.work = descriptions.work_for(client, day, saved, settings)
  }

  lines
}

fn billed_to(client: Text, day: Day) -> Size {
  claim result == bill_of(client, day)

  day.shares.first_where(share => share.client == client)?.billed else 0
}

spec fn is_line_for(line: Line, day: Day, client: Text, rate: Rate?, settings: Settings) -> Bool {
  line.date == day.date
    and line.seconds == bill_of(client, day)
    and line.seconds > 0
    and line.work is none
    and (line.amount is none) == (rate is none)
    and cents_of(line) == price_of(client, day, rate)
    and every name in line.files { deliverables.may_be_named(name, client, day, settings) }
}

spec fn is_described_truly(line: Line, draft: Sheet, client: Text, settings: Settings) -> Bool {
  work = line.work else return true
  line.files.is_empty() and any day in draft.days {
    day.date == line.date and descriptions.may_be_told(work, client, day, settings)
  }
}

spec fn bill_of(client: Text, day: Day) -> Int {
  day.shares.sum(share => if share.client == client { share.billed } else { 0 })
}

spec fn price_of(client: Text, day: Day, rate: Rate?) -> Int {
  if rate is some(hourly) { hourly.cents_for(bill_of(client, day)) } else { 0 }
}

spec fn cents_of(line: Line) -> Int {
  if line.amount is some(money) { money.units } else { 0 }
}

spec fn seconds_on(lines: [Line]) -> Int { lines.sum(line => line.seconds) }

spec fn cents_on(lines: [Line]) -> Int { lines.sum(cents_of) }

// Invoices for back-to-back periods add up, to the second and the cent, to one for them both.
// Nothing calls this. It's a function and not a lemma so that it covers just the invoices that are
// finished.
pub fn back_to_back_invoices_add_up(
  draft: Sheet,
  first: Period,
  second: Period,
  client: Text,
  rate: Rate?,
  settings: Settings,
) -> ProofOnly<Bool> {
  proved require are_back_to_back(first, second)
  claim result

  earlier = lines_for(draft.within(first), client, rate, settings)
  later = lines_for(draft.within(second), client, rate, settings)
  both = lines_for(draft.within(Period { from: first.from, to: second.to }), client, rate, settings)
  proof sums_split(draft.days, first, second, day => bill_of(client, day))
  proof sums_split(draft.days, first, second, day => price_of(client, day, rate))
  proof_only(
    seconds_on(earlier) + seconds_on(later) == seconds_on(both)
      and cents_on(earlier) + cents_on(later) == cents_on(both)
  )
}

spec fn are_back_to_back(first: Period, second: Period) -> Bool {
  first.to is some(end)
    and second.from is some(start)
    and first.includes(end)
    and second.includes(start)
    and end < start
    and every date: time.Date { date <= end or start <= date }
}

proof fn sums_split(days: [Day], first: Period, second: Period, figure: fn(Day) -> Int) {
  require are_back_to_back(first, second)
  claim days.filter(day => first.includes(day.date)).sum(figure)
      + days.filter(day => second.includes(day.date)).sum(figure)
    == days.filter(day => Period { from: first.from, to: second.to }.includes(day.date)).sum(figure)

  if not days.is_empty() { sums_split(days[..days.size - 1], first, second, figure) }
}
