// Writes the draft timesheet for a terminal.
import printf
import unicode
import ./blocks { Block }
import ./days { Day }
import ./decisions
import ./rounding { Share }
import ./sheet { Sheet }
import ./spans { length_text }
import ./stretches { Aside, Doubt, Evidence, Hint, Stretch }

const weekdays = ["Monday", "Tuesday", "Wednesday", "Thursday", "Friday", "Saturday", "Sunday"]

// Windows and doubts of under `shortest` seconds are added up instead of listed.
pub fn text(draft: Sheet, shortest: Int) -> Text {
  var sections = draft.days.flat_map(day => day_sections(day, shortest))
  if draft.days.is_empty() {
    scope = if draft.period.is_chosen() { " in this period" } else { "" }
    sections.push(line("The log shows no time at the computer{scope}."))
  } else {
    sections.push(line("All days") + shares_table(draft.days.flat_map(day => day.shares)))
  }

  sections += doubt_sections(draft, shortest)
  sections += notes(draft).map(note => line("Note: {note}"))
  sections.join("\n")
}

// Writes the doubts as a file of decisions, for her to fill in.
pub fn questions(draft: Sheet, shortest: Int) -> Text {
  var written = ""
  for (doubt, block) in doubts_to_ask(draft, shortest) {
    written += "\n" + line("# {length_text(block.seconds())}, {doubt_text(doubt)}")
    written += indented("#", windows_table(block.stretches, shortest))
    written += line("{block.times_text()} {decisions.undecided}")
  }

  if written.is_empty() { return "" }

  // This starts on a new line, since it may be appended to a file whose last line has no ending.
  "\n# Replace each ? with a client's name, or with - to bill nobody.\n{written}"
}

// Returns the total time that `questions` asks about.
pub fn seconds_in_question(draft: Sheet, shortest: Int) -> Int {
  doubts_to_ask(draft, shortest).sum(((_, block)) => block.seconds())
}

fn doubts_to_ask(draft: Sheet, shortest: Int) -> List<(Doubt, Block)> {
  doubts(draft).filter(((_, block)) => block.seconds() >= shortest)
}

fn day_sections(day: Day, shortest: Int) -> List<Text> {
  heading = line("{weekdays[day.date.weekday() - 1]} {day.date}")
  var sections: List<Text> = [heading + shares_table(day.shares)]
  for entry in blocks.gather(day.stretches) {
    :assigned(client, _) = entry.stretches[0].verdict else continue
    title = line("  {entry.extent_text()}  {client}  {length_text(entry.seconds())}")
    sections.push(title + windows_table(entry.stretches, shortest))
  }

  apart = day.stretches.filter(stretch => stretch.verdict is :apart(_))
  if not apart.is_empty() {
    title = line("  Set apart  {length_text(apart.sum(stretch => stretch.span.seconds()))}")
    sections.push(title + windows_table(apart, shortest))
  }

  sections
}

fn shares_table(shares: [Share]) -> Text {
  var rows = shares.group_by(share => share.client).map((client, own) => shares_row(client, own))
  rows.push(shares_row("Total", shares))
  indented("  ", unicode.format_table(rows, [:left, :right, :right]))
}

fn shares_row(label: Str, shares: [Share]) -> List<Text> {
  (billed, worked) = (shares.sum(share => share.billed), shares.sum(share => share.worked))
  [label, "{length_text(billed)} to bill", "{length_text(worked)} worked"]
}

fn doubt_sections(draft: Sheet, shortest: Int) -> List<Text> {
  found = doubts(draft)
  if found.is_empty() { return [] }

  total = found.sum(((_, block)) => block.seconds())
  var sections: List<Text> = [line("Doubtful, and not billed  {length_text(total)}")]
  var brief = List<Int>()
  for (doubt, block) in found {
    if block.seconds() < shortest {
      brief.push(block.seconds())
    } else {
      title = line("  {block.times_text()}  {length_text(block.seconds())}  {doubt_text(doubt)}")
      sections.push(title + windows_table(block.stretches, shortest))
    }
  }

  if not brief.is_empty() {
    count = brief.size.with_noun("brief stretch", "brief stretches")
    sections.push(line("  {length_text(brief.sum())} in {count}, which --full lists"))
  }

  sections
}

fn doubts(draft: Sheet) -> List<(Doubt, Block)> {
  draft.days.flat_map(day => blocks.gather(day.stretches)).filter_map(block => {
    if block.stretches[0].verdict is :doubtful(doubt) { some((doubt, block)) } else { none }
  })
}

// Gives each window one row for each reason, however often she came back to it. Brief windows are
// added up by their reason, so that she can still see how much of an entry is a guess.
fn windows_table(found: [Stretch], shortest: Int) -> Text {
  var rows = List<List<Text>>(), brief = Map<Text, List<Int>>()
  windows = found.group_by(stretch => (stretch.window.label(), reason_text(stretch)))
  for (window, reason), visits in windows {
    block = Block { stretches: visits }
    if block.seconds() < shortest and windows.size > 1 {
      brief.get_or_insert(reason, []).push(block.seconds())
    } else {
      rows.push([block.extent_text(), length_text(block.seconds()), window + reason])
      for path in Set.of(visits.flat_map(visit => visit.saved)) {
        rows.push(["", "", "  saved {path}"])
      }
    }
  }

  for reason, lengths in brief {
    count = lengths.size.with_noun("brief window", "brief windows")
    rows.push(["", length_text(lengths.sum()), count + reason])
  }

  indented("    ", unicode.format_table(rows, [:left, :right]))
}

fn reason_text(stretch: Stretch) -> Text {
  match stretch.verdict {
    :assigned(_, evidence) => " [{evidence_text(evidence)}]"
    :apart(aside) => " [{aside_text(aside)}]"
    :doubtful(_) => stretch.hints.map(hint => " [{hint_text(hint)}]").join("")
  }
}

fn hint_text(hint: Hint) -> Text {
  var owners = copy hint.clients
  others = hint.possible.filter(client => not hint.clients.has(client))
  if not others.is_empty() { owners.push("maybe {others.join(" or ")}") }
  "shares \"{hint.term}\" with {owners.join(" and ")}"
}

expect hint_text(Hint { term: "heron", clients: ["Acme"], possible: ["Acme", "Birch", "Cedar"] })
  == `shares "heron" with Acme and maybe Birch or Cedar`

fn evidence_text(evidence: Evidence) -> Text {
  match evidence {
    :named => "the title names the client"
    :saved => "saved in the client's folder"
    :same_file => "shows a file that you saved for the client"
    :related(term) => "shares \"{term}\" with the client's work"
    :surrounded => "a short gap in the client's work"
    :decided => "you decided"
  }
}

fn doubt_text(doubt: Doubt) -> Text {
  match doubt {
    :silent => "the log is silent, so you may have been away"
    :contested(clients) => "it points to {clients.join(" and ")}"
    :maybe_personal(client) => "it points to {client}, but looks personal"
    :maybe_her_own(client) => "it may be {client}'s file, or your own of the same name"
    :near([client]) => "next to work for {client}, but not tied to it"
    :near(clients) => "amid work for {clients.join(" and ")}"
    :no_clue => "nothing points to one client"
  }
}

table aside_text(aside: Aside) -> Str {
  :interruption  => "an interruption"
  :glance        => "a glance during another client's work"
  :decided       => "you decided"
  :shared_minute => "another client has this minute"
}

fn notes(draft: Sheet) -> List<Text> {
  var found = List<Text>()
  if draft.background_saves > 0 {
    found.push(
      "{draft.background_saves.with_noun("background save was", "background saves were")} ignored."
    )
  }

  if draft.windows_while_idle > 0 {
    windows = draft.windows_while_idle.with_noun("window", "windows")
    found.push("{windows} came forward while you were idle. Only \"active\" ends an idle period.")
  }

  if draft.ends_while_active {
    found.push("the log doesn't end with \"idle\", so the time in its last window isn't counted.")
  }

  for number in draft.unused_decisions {
    found.push("line {number} of your decisions covers no time at the computer.")
  }

  for silence in draft.long_silences {
    from = spans.date_and_time_text(silence.from.at, silence.from.offset)
    to = spans.date_and_time_text(silence.to.at, silence.to.offset)
    found.push("the log is silent from {from} to {to}, and only the first day of that is listed.")
  }

  found
}

// A web page chooses its own title, so nothing from the log may reach the terminal as a control
// character. `format_table` does the same for its cells.
fn line(content: Str) -> Text { "{printf.replace_control_chars(content)}\n" }

fn indented(margin: Str, rows: Str) -> Text { rows.lines().map(row => "{margin}{row}\n").join("") }
