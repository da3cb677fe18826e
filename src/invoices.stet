// Makes one client's invoice from the draft, with nothing of her other clients or her own affairs.
import time
import ./deliverables
import ./rates { Money, Rate }
import ./sheet { Day, Settings, Sheet }

// One day on an invoice. It has an amount if she gave a rate.
pub data Line { date: time.Date, seconds: Size, amount: Money?, files: List<Text> }

// Writes the invoice as CSV.
pub fn text(draft: Sheet, client: Text, rate: Rate?, settings: Settings) -> Text {
  lines = lines_for(draft, client, rate, settings)
  rows = lines.map(line => row("{line.date}", line.seconds, line.amount, line.files))
  total = rate.map(_ => lines.filter_map(line => line.amount).sum())
  "date,time,amount,files\n" + rows.join("") + row("Total", lines.sum(line => line.seconds), total)
}

fn row(label: Str, seconds: Int, amount: Money?, files: [Text] = []) -> Text {
  minutes = seconds / 60
  price = amount.map(money => "{money}") else ""
  "{label},{minutes / 60}:{(minutes % 60).zero_pad(2)},{price},{cell(files.join("; "))}\n"
}

// The apostrophe stops a spreadsheet from running the cell. The library's writers quote more cells
// than she asked for.
fn cell(content: Str) -> Text {
  safe = if content.get(0) is some('=' | '+' | '-' | '@') { "'{content}" } else { copy content }
  if safe.has(',') or safe.has('"') { `"` + safe.replace(`"`, `""`) + `"` } else { safe }
}

fn lines_for(draft: Sheet, client: Text, rate: Rate?, settings: Settings) -> List<Line> {
  var lines = List<Line>()
  for day in draft.days {
    seconds = billed_to(client, day)
    if seconds == 0 { continue }
    files = deliverables.names_for(client, day, settings)
    lines.push(Line { date: day.date, seconds, amount: rate?.amount_for(seconds), files })
  }

  // The draft's days are in order of time, and a change of the clocks can turn the date back.
  lines.sorted_by(line => line.date)
}

fn billed_to(client: Text, day: Day) -> Size {
  day.shares.first_where(share => share.client == client)?.billed else 0
}
