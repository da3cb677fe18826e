// The proofs stop at the sheet, so these check what's printed from it.
import server/scenarios { CommandResult, run_command }
import ./long_logs { Story, busy_story }
import ./main { morning, with_log, with_rows }
import ./random_titles { text_of, title_pieces }
import ./samples

fn bill_row(label: Str, shares: [Share]) -> Text {
  var billed = 0, worked = 0
  for share in shares {
    if label == share.client or label == "Total" {
      billed += share.billed
      worked += share.worked
    }
  }

  "{label} {length_text(billed)} to bill {length_text(worked)} worked"
}

fn bill_rows(shares: [Share]) -> List<Text> {
  labels = Set.of(shares.map(share => share.client)).keys() + ["Total"]
  labels.map(label => bill_row(label, shares))
}

test "each day prints its own bills, and all days print their sums" (seed: u64) {
  story = busy_story(seed)
  draft = samples.draft(story.log_text(), story.decisions_text())
  var expected = List<Text>()
  for day in draft.days { expected += ["{day.date}"] + bill_rows(day.shares) }
  if not draft.days.is_empty() {
    expected += bill_rows(draft.days.flat_map(day => day.shares))
  }

  var printed = List<Text>()
  for row in text(draft, 60).lines() {
    if row.contains(" to bill ") { printed.push(row.words().list().join(" ")) }
    if row.cut(' ') is (weekday, some(date)) and weekday.ends_with("day") { printed.push(date) }
  }

  expect printed == expected
}

fn seconds_where(draft: Sheet, is_counted: fn(Stretch) -> Bool) -> Int {
  draft.days.sum(day => day.stretches.filter(is_counted).sum(stretch => stretch.span.seconds()))
}

fn answered(story: Story) -> Sheet {
  asked = questions(samples.draft(story.log_text(), ""), 0)
  samples.draft(story.log_text(), asked.replace(" ?\n", " -\n"))
}

test "the questions cover all of the doubtful time" (seed: u64) {
  story = busy_story(seed)
  waived = answered(story).days
    .flat_map(day => day.stretches)
    .filter(each => each.verdict == :apart(:decided))
  for (_, block) in doubts(samples.draft(story.log_text(), "")) {
    for doubt in block.stretches {
      inside = waived.filter(each => doubt.span.start <= each.span.start < doubt.span.end)
      expect inside.sum(each => each.span.seconds()) == doubt.span.seconds()
    }
  }
}

test "the questions cover exactly the doubtful time, even if the clocks change" (seed: u64) {
  var story = busy_story(seed)
  if each(false, true) {
    for edit row in story.lines { row.shift = 3600 }
  }

  (before, after) = (samples.draft(story.log_text(), ""), answered(story))

  expect seconds_where(after, each => each.verdict == :apart(:decided))
    == seconds_where(before, each => each.verdict is :doubtful(_))
  expect seconds_where(after, each => each.verdict is :doubtful(_)) == 0
}

test "an answer about one pass through a repeated hour leaves the other alone" {
  log = """
    time,event,app,detail
    2027-10-31 02:00+02:00,window,Figma,Acme
    2027-10-31 02:00+01:00,window,Safari,Serif fonts
    2027-10-31 02:30+01:00,window,Figma,Birch
    2027-10-31 03:00+01:00,idle,,
    """
  asked = questions(samples.draft(log, ""), 0)
  day = samples.draft(log, asked.replace(" ?\n", " Birch\n")).days[0]
  expect day.shares == [
    Share { client: "Acme", worked: 3600, billed: 3600 },
    Share { client: "Birch", worked: 3600, billed: 3600 },
  ]
}

test "titles and paths with any marks are drafted, and lose no time" (
  rows: List<(Bool, List<u8>)>,
) {
  var log = "time,event,app,detail\n2027-01-05 09:00,active,,\n2027-01-05 10:00,idle,,\n"
  for at, (is_save, picks) in rows {
    detail = text_of(picks, title_pieces)
    cells = if is_save { "save,Sketch,Birch/{detail}" } else { "window,Sketch,{detail}" }
    log += "2027-01-05 09:{(at / 2 % 60).zero_pad(2)},{cells}\n"
  }

  draft = samples.draft(log, "")
  expect seconds_where(draft, _ => true) == 3600
  expect text(draft, 0).starts_with("Tuesday 2027-01-05")
}

test "the note on a long silence comes last, and can name the first and last dates" {
  log = "time,event,app,detail\n0000-01-01 00:00:01,active,,\n9999-12-31 23:59,active,,\n"
  found = notes(samples.draft(log, "2027-01-05 09:00-10:00 Acme"))
  expect found.size == 3 and found[2].contains("from 0000-01-01 00:00:01 to 9999-12-31 23:59,")
}

test "the full draft says why a glance and a shared minute are set apart" with scenarios {
  rows = """
    2027-01-05 09:00,window,Figma,Acme mark
    2027-01-05 09:10,window,Mail,Birch proofs
    2027-01-05 09:10:20,window,Figma,Acme mark
    2027-01-05 09:30:30,window,Figma,Birch label
    2027-01-05 10:00,idle,,
    """

  expected = """
    Tuesday 2027-01-05
      Acme   30m to bill  30m 10s worked
      Birch  15m to bill      29m worked
      Total  45m to bill  59m 10s worked

      09:00-09:30:30  Acme  30m 10s
        09:00-09:30:30  30m 10s  Figma: Acme mark [the title names the client]

      09:31-10:00  Birch  29m
        09:31-10:00  29m  Figma: Birch label [the title names the client]

      Set apart  50s
        09:10-09:10:20  20s  Mail: Birch proofs [a glance during another client's work]
        09:30:30-09:31  30s  Figma: Birch label [another client has this minute]

    All days
      Acme   30m to bill  30m 10s worked
      Birch  15m to bill      29m worked
      Total  45m to bill  59m 10s worked

    """

  with_rows(rows, () => {
    expect run_command("log Acme Birch --full") == CommandResult { stdout: expected }
  })
}

test "a question says which clock it means on a day when the clocks change" with scenarios {
  rows = """
    2027-10-31 02:00+02:00,window,Figma,Acme mark
    2027-10-31 02:00+01:00,window,Safari,Serif fonts
    2027-10-31 02:30+01:00,window,Figma,Birch label
    2027-10-31 03:00+01:00,idle,,
    """

  expected = """

    # Replace each ? with a client's name, or with - to bill nobody.

    # 30m, amid work for Acme and Birch
    #    02:00-02:30  30m  Safari: Serif fonts
    2027-10-31 UTC+01:00 02:00-02:30 ?

    """

  with_rows(rows, () => {
    expect run_command("log Acme Birch --questions") == CommandResult { stdout: expected }
  })
}

test "the draft has bills, entries with their evidence, and doubts" with scenarios {
  expected = """
    Tuesday 2027-01-05
      Acme   1h 00m to bill     58m 30s worked
      Birch     15m to bill         21m worked
      Total  1h 15m to bill  1h 19m 30s worked

      09:00-09:58:30  Acme  58m 30s
        09:00-09:58:30  58m 10s  Figma: Acme logo [the title names the client]
                            20s  1 brief window [the title names the client]

      09:59-10:20  Birch  21m
        09:59-10:20  21m  Zoom: Jo Park [the title names the client]

      Set apart  30s
        09:58:30-09:59  30s  Zoom: Jo Park [another client has this minute]

    All days
      Acme   1h 00m to bill     58m 30s worked
      Birch     15m to bill         21m worked
      Total  1h 15m to bill  1h 19m 30s worked

    Doubtful, and not billed  10m 05s

      2027-01-05 10:20-10:30  10m  it points to Acme and Birch
        10:20-10:30  10m  Numbers: Acme and Birch

      5s in 1 brief stretch, which --full lists

    """

  with_log(morning, () => {
    expect run_command("log Acme Birch --alias 'Jo Park=Birch'")
      == CommandResult { stdout: expected }
  })
}

test "--full lists everything, and --round sets the step" with scenarios {
  with_log(morning, () => {
    printed = run_command("log Acme Birch --full --round 6").stdout
    expect printed.contains("Finder: Acme") and printed.contains("2027-01-05 12:00-12:00:05")
    expect printed.contains("Acme   54m to bill")
  })
}

test "time that can't be counted is explained" with scenarios {
  with_log(
    ["09:00,idle,,", "09:05,window,Figma,Acme", "09:30,save,Figma,Acme/acme.fig", "10:00,active,,"],
    () => {
      expect run_command("log Acme").stdout.lines().filter(line => line != "") == [
        "The log shows no time at the computer.",
        "Note: 1 background save was ignored.",
        `Note: 1 window came forward while you were idle. Only "active" ends an idle period.`,
        `Note: the log doesn't end with "idle", so the time in its last window isn't counted.`,
      ]
    },
  )
}

test "a title can't control the terminal" with scenarios {
  with_log(["09:00,window,Safari,\"Acme\u{1b}[2J\nTotal\"", "09:10,idle,,"], () => {
    expect run_command("log Acme").stdout.contains("Acme\u{fffd}[2J\u{fffd}Total")
  })
}
