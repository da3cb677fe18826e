import csv
import server/scenarios { CommandResult, run_command, write_file }
import ./long_logs { File, busy_story }
import ./main { doubt_warning, four_days, morning, with_log, with_rows }
import ./periods { Period }
import ./report
import ./samples

fn invoice(draft: Sheet, client: Text) -> Text {
  text(draft, client, Rate.read("85.05"), samples.settings())
}

// Returns each row's label, minutes and cents, as a client would read them.
fn figures(written: Str) -> List<(Text, Int, Int)> {
  written.lines()[1..].map(row => {
    [label, length, amount, ..] = row.split(',').list() else panic("a row has four cells")
    (hours, some(minutes)) = length.cut(':') else panic("a time has a colon")
    (copy label, number(hours) * 60 + number(minutes), number(amount.replace(".", "")))
  })
}

fn number(digits: Str) -> Int { digits.parse_digits(10) else panic("these are digits") }

test "an invoice prints the draft's bills, their amounts and the sums" (seed: u64) {
  story = busy_story(seed)
  draft = samples.draft(story.log_text(), story.decisions_text())
  for client in ["Acme", "Birch", "Cedar"] {
    var expected = List<(Text, Int, Int)>()
    for day in draft.days {
      for share in day.shares {
        if share.client != client or share.billed == 0 { continue }
        expected.push(("{day.date}", share.billed / 60, (share.billed / 60 * 8505 + 30) / 60))
      }
    }

    expected.sort()
    expected.push(("Total", expected.sum(row => row.1), expected.sum(row => row.2)))
    expect figures(invoice(draft, client)) == expected
  }
}

test "invoices for back-to-back periods add up to one for them all" (seed: u64) {
  story = busy_story(seed)
  draft = samples.draft(story.log_text(), story.decisions_text())
  for day in draft.days {
    var whole = figures(invoice(draft, "Acme"))
    var earlier = figures(invoice(draft.within(Period { to: day.date }), "Acme"))
    var later = figures(invoice(draft.within(Period { from: day.date.plus_days(1) }), "Acme"))
    (some(all), some(first), some(second)) =
      (whole.pop(), earlier.pop(), later.pop()) else panic("each has a total")
    expect earlier + later == whole
    expect all == ("Total", first.1 + second.1, first.2 + second.2)
  }
}

test "lines are in order of date, even if the clocks turn the date back" {
  log = """
    time,event,app,detail
    2027-01-06 00:30+13:00,window,Figma,Acme
    2027-01-06 01:30+13:00,idle,,
    2027-01-05 09:00-10:00,active,,
    2027-01-05 09:30-10:00,idle,,
    """
  expect text(samples.draft(log, ""), "Acme", none, samples.settings())
    == "date,time,amount,files\n2027-01-05,0:30,,\n2027-01-06,1:00,,\nTotal,1:30,,\n"
}

// Returns each row that a printed draft has in a client's entries, with its date.
fn rows_under(client: Str, printed: Str) -> List<(Text, Text)> {
  var found = List<(Text, Text)>(), date = "", is_theirs = false
  for row in printed.lines() {
    if row.cut(' ') is (weekday, some(rest)) and weekday.ends_with("day") { date = rest }
    if not row.starts_with("    ") { is_theirs = row.contains("  {client}  ") }
    if is_theirs { found.push((date, row.trim())) }
  }

  found
}

test "an invoice has the client's own files that the full draft prints for them" (seed: u64) {
  story = busy_story(seed)
  draft = samples.draft(story.log_text(), story.decisions_text())
  for file in File.all {
    listed = rows_under(file.owner, report.text(draft, 0))
    for cells in csv.rows(invoice(draft, file.owner), ',')[1..] {
      is_listed = listed.has((cells[0], "saved {file.path}"))
      expect cells[3] == if is_listed { "{file.front.name}.ai" } else { "" }
    }
  }
}

test "a cell can't be run as a formula, and is quoted only for a comma or a quote" {
  mark = each("=", "+", "-", "@")
  expect cell("{mark}a.ai; {mark}b.ai") == "'{mark}a.ai; {mark}b.ai"
  expect cell("{mark}SUM(1,2).ai") == "\"'{mark}SUM(1,2).ai\""
  expect cell(`8" disc.ai`) == `"8"" disc.ai"`
  for plain in ["", "a=b.ai", "'a.ai", " a.ai ", "\u{feff}a.ai"] { expect cell(plain) == plain }
}

fn described(draft: Sheet, client: Text) -> List<List<Text>> {
  csv.rows(
    text(draft, client, Rate.read("85.05"), samples.settings(), descriptions.own_saves(draft)),
    ',',
  )
}

test "describing an invoice only adds a column" (seed: u64) {
  story = busy_story(seed)
  draft = samples.draft(story.log_text(), story.decisions_text())
  for client in ["Acme", "Birch", "Cedar"] {
    rows = described(draft, client)
    expect rows.all(cells => cells.size == 5)
    expect rows.map(cells => cells[..4].join(",") + "\n").join("") == invoice(draft, client)
  }
}

// Returns the seconds that the full draft prints for each window under a client's entries of a day.
fn windows_under(client: Str, wanted: Str, printed: Str) -> Map<Text, Int> {
  var found = Map<Text, Int>()
  for (date, row) in rows_under(client, printed) {
    if date != wanted or not row.ends_with("]") { continue }

    [_, length, window] = row.split_text("  ").filter(part => not part.is_blank())
      else panic("a window's row has three cells")
    found.get_or_insert(window.cut_text(" [").0, 0) += length.words().map(seconds_in).sum()
  }

  found
}

fn seconds_in(length: Str) -> Int {
  unit = if length.ends_with("h") { 3600 } else if length.ends_with("m") { 60 } else { 1 }
  number(length[..length.size - 1]) * unit
}

// Of the windows in a story, says which a client may be told of.
fn may_tell(client: Str, window: Str, printed: Str) -> Bool {
  match window {
    "Figma: Acme mark" | "Spotify: Acme" => client == "Acme"
    "Figma: Birch label" => client == "Birch"
    "Mail: Cedar" => client == "Cedar"
    "Illustrator: heron.ai" => client == "Acme" and printed.contains("saved Acme/heron.ai")
    "Illustrator: wheat.ai" => client == "Birch" and printed.contains("saved Birch/wheat.ai")
    "Safari: Heron - Wikipedia" | "Safari: Serif fonts" => true
    else => false
  }
}

test "a day's work is the longest fit window that the full draft prints for the client" (
  seed: u64,
) {
  story = busy_story(seed)
  draft = samples.draft(story.log_text(), story.decisions_text())
  printed = report.text(draft, 0)
  for client in ["Acme", "Birch", "Cedar"] {
    for cells in described(draft, client)[1..] {
      var expected = "", longest = 0
      for window, seconds in windows_under(client, cells[0], printed) {
        if cells[3].is_empty() and may_tell(client, window, printed) and seconds > longest {
          expected = window
          longest = seconds
        }
      }

      expect cells[4] == expected
    }
  }
}

test "an invoice is for a client by any name, and rounds each day's amount" with scenarios {
  rows = """
    2027-01-04 09:00,window,Figma,Birch packaging
    2027-01-04 09:10,idle,,
    2027-01-05 09:00,active,,
    2027-01-05 09:10,idle,,
    2027-01-06 09:00,active,,
    2027-01-06 09:04,idle,,
    2027-01-07 09:00,active,,
    2027-01-07 09:30,idle,,
    """

  expected = """
    date,time,amount,files
    2027-01-04,0:10,14.18,
    2027-01-05,0:10,14.18,
    2027-01-07,0:30,42.53,
    Total,0:50,70.89,

    """

  with_rows(rows, () => {
    for name in ["'jo park'", "BIRCH"] {
      expect run_command(
        "log Acme Birch --alias 'Jo Park=Birch' --invoice {name} --rate 85.05 --round 10"
      ) == CommandResult { stdout: expected }
    }
  })
}

test "an invoice with no day to bill has its header and its total" with scenarios {
  with_rows(four_days, () => {
    expect run_command("log Acme Birch --to 2027-01-04 --invoice Birch --rate 72.5")
      == CommandResult { stdout: "date,time,amount,files\nTotal,0:00,0.00,\n" }
    expect run_command("log Acme Birch --to 2027-01-04 --invoice Birch")
      == CommandResult { stdout: "date,time,amount,files\nTotal,0:00,,\n" }
  })
}

test "an invoice for a period warns of that period's doubts" with scenarios {
  expected = """
    date,time,amount,files
    2027-01-05,1:15,100.00,heron.ai; heron-dark.png
    2027-01-06,0:30,40.00,
    Total,1:45,140.00,

    """

  with_rows(four_days, () => {
    expect run_command("log Acme Birch --from 2027-01-05 --to 2027-01-06 --invoice Acme --rate 80")
      == CommandResult { stdout: expected, stderr: doubt_warning("20m") }
    expect run_command("log Acme Birch --invoice Acme").stderr == doubt_warning("32m")
  })
}

test "the warning counts a brief doubt only if the questions would ask about it" with scenarios {
  command = "log Acme Birch --alias 'Jo Park=Birch' --invoice Acme --decisions mine"
  with_log(morning, () => {
    write_file("mine", "2027-01-05 10:20-10:29 -\n")
    expect run_command(command).stderr == doubt_warning("1m")
    expect run_command("{command} --full").stderr == doubt_warning("1m 05s")

    write_file("mine", "2027-01-05 10:20-10:30 -\n")
    expect run_command(command).stderr == ""
    expect run_command("{command} --full").stderr == doubt_warning("5s")
  })
}
