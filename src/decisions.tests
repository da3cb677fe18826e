import server/scenarios { CommandResult, run_command, write_file }
import ./activity { Window }
import ./main { with_log, with_rows }

fn read(text: Str) -> Decisions { parse(text, Clients(["Acme Labs", "Birch"])) }

// The last hour of 1970-01-01, on a clock that's an hour ahead of UTC.
const hour = Span { start: 22 * 3600, end: 23 * 3600, offset: 60 }

fn applied(text: Str) -> List<(Text, Verdict)> {
  window = Window { app: "Safari", title: "" }
  pieces = read(text).apply(Stretch { span: hour, window, verdict: :doubtful(:no_clue) })
  pieces.map(piece => (piece.span.clock_text(), piece.verdict))
}

test "decisions cover exactly their times, by her own clock" {
  text = """
    # These are out of order.
    1970-01-01 23:50:30-24:00 -

    1970-01-01  22:00-23:10,23:20-23:30  acme labs
    1970-01-01 23:00-24:00 ?
    """

  expect applied(text) == [
    ("23:00-23:10", :assigned("Acme Labs", :decided)),
    ("23:10-23:20", :doubtful(:no_clue)),
    ("23:20-23:30", :assigned("Acme Labs", :decided)),
    ("23:30-23:50:30", :doubtful(:no_clue)),
    ("23:50:30-24:00", :apart(:decided)),
  ]
}

test "decisions may overlap only if they agree" {
  expect applied("1970-01-01 23:00-23:40,23:10-23:20,23:30-24:00 Birch") == [
    ("23:00-23:40", :assigned("Birch", :decided)),
    ("23:40-24:00", :assigned("Birch", :decided)),
  ]
  expect read(
    "1970-01-01 23:00-23:40 Birch\n1970-01-01 23:39-24:00 {each("Acme Labs", "-")}"
  ) fails BadLine { line: 2, message: "line 1 decides this time differently" }
}

test "a mistake is refused with its line" {
  mistake = each(
    "1970-01-01 23:00-23:40",
    "1970-01-01 23:00-23:40 Brich",
    "1970-01-01 23:00-01:00 Birch",
    "1970-01-01 23:00-23:00 Birch",
    "1970-01-01 23:00 Birch",
    "1970-01-01 UTC+25:00 23:00-23:40 Birch",
    "1970-01-01 UTC+01:00 Birch",
    "Thursday 23:00-23:40 Birch",
  )

  expect read("\n{mistake}") fails BadLine { line: 2, .. }
}

test "a line is unused if she wasn't there for any of it" {
  text = "1970-01-01 09:00-10:00,23:00-23:01 Birch\n1970-01-01 22:00-23:00 Birch"
  expect read(text).unused_lines([hour]) == [2]
}

test "a line that repeats another is unused only if she wasn't there" {
  text = """
    1970-01-01 22:00-23:30 Birch
    1970-01-01 22:10-22:20 Birch
    1970-01-01 23:20-24:00 Birch
    """

  expect read(text).unused_lines([Span { ..hour, end: hour.start + 1800 }]) == [2]
}

test "a line is used by either pass through an hour that the clocks repeat" {
  again = Span { start: hour.end + 600, end: hour.end + 1200, offset: 0 }
  text = "1970-01-01 23:10-23:20 Birch\n1970-01-01 23:20-23:30 -\n1970-01-01 23:30-23:40 Birch"
  expect read(text).unused_lines([Span { ..hour, start: hour.start + 1800 }, again]) == [2]
  expect read(text).unused_lines([hour, again]).is_empty()
}

test "a line with an offset applies only on that clock" {
  text = """
    1970-01-01 UTC+00:00 23:00-23:30 Acme Labs
    1970-01-01 UTC+01:00 23:00-23:30 Birch
    1970-01-01 23:30-24:00 -
    """

  expect applied(text)
    == [("23:00-23:30", :assigned("Birch", :decided)), ("23:30-24:00", :apart(:decided))]
  expect read(text).unused_lines([hour]) == [1]
  expect read("{text}\n1970-01-01 23:10-23:20 Birch") fails BadLine { line: 4, .. }
}

test "decisions that disagree print no timesheet" with scenarios {
  rows = """
    2027-01-05 09:00,window,Safari,Serif fonts
    2027-01-05 10:00,idle,,
    """

  message = "timesheet: mine, line 2: line 1 decides this time differently\n"
  with_rows(rows, () => {
    write_file("mine", "2027-01-05 09:00-09:30 Acme\n2027-01-05 09:29-10:00 Birch\n")
    expect run_command("log Acme Birch --decisions mine")
      == CommandResult { exit_code: 1, stderr: message }
  })
}

test "she fills in the questions, and the draft follows her answers" with scenarios {
  lines = [
    "09:00,window,Figma,Acme",
    "09:30,window,Safari,Serif fonts",
    "09:40,window,Slack,random",
    "09:45,window,Safari,Serif fonts",
    "09:50,window,Figma,Birch",
    "10:05,idle,,",
  ]

  with_log(lines, () => {
    asked = run_command("log Acme Birch --questions").stdout
    expect asked.ends_with("Safari: Serif fonts\n2027-01-05 09:30-09:40,09:45-09:50 ?\n")

    write_file("mine", asked)
    expect run_command("log Acme Birch --decisions mine") == run_command("log Acme Birch")

    write_file("mine", "2027-01-06 09:00-10:00 Acme" + asked.replace(" ?\n", " Birch\n"))
    printed = run_command("log Acme Birch --decisions mine").stdout
    expect printed.contains("09:30-10:05  Birch  30m") and not printed.contains("Doubtful")
    expect printed.contains("Set apart  5m") and printed.contains("Note: line 1 of your decisions")
    expect run_command("log Acme Birch --decisions mine --questions") == CommandResult {}

    write_file("mine", "2027-01-05 09:30-09:40 Brich")
    message = "timesheet: mine, line 1: \"Brich\" isn't one of the clients\n"
    expect run_command("log Acme Birch --decisions mine")
      == CommandResult { exit_code: 1, stderr: message }
  })
}
