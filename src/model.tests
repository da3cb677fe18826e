// Checks long logs, from their text to the finished sheet, against a slow model of the rules in
// NOTES.md. The model calls none of the program's code, and has its own copy of each limit.
import ./long_logs {
  Act, Answer, File, Front, Line, Move, Story, Wait, busy_story, clock_text, date_text, story_of,
}
import ./report
import ./samples
import ./sheet { Sheet }
import ./stretches { Verdict }

type Outcome =
  | clear(Text)
  | guessed(Text)
  | decided(Text)
  | unclear
  | disputed
  | silent
  | interruption
  | glance
  | waived
  | shared_minute

// Some time in one window. It's what the program calls a visit, and later a stretch.
data Interval { start: Int, end: Int, shift: Int, front: Front, outcome: Outcome }

fn Interval.date(self) -> Text { date_text(@start + @shift) }

fn Outcome.client(self) -> Text? {
  if self is :clear(client) | :guessed(client) | :decided(client) { client } else { none }
}

fn is_idle_after(lines: [Line]) -> Bool {
  lines.last_where(line => line.act is :leave | :come_back)?.act == :leave
}

// Returns her visits, each of which is either unclear or silent.
fn visits(story: Story) -> List<Interval> {
  lines = story.lines.filter(line => line.act is not :save(_))
  var found = List<Interval>()
  for at in 1..lines.size {
    past = lines[..at].map(line => line.act)
    if is_idle_after(lines[..at]) { continue }
    some(:open(front)) = past.last_where(act => act is :open(_)) else panic("a window comes first")

    (from, until, shift) = (lines[at - 1].at, lines[at].at, lines[at - 1].shift)
    has_slept = lines[at].act == :come_back and until - from > 900
    outcome: Outcome = if has_slept or until - from > 7200 { :silent } else { :unclear }
    midnight = from + 86_400 - (from + shift) % 86_400
    listed_until = if until - from > 86_400 { midnight } else { until }
    for (start, end) in [(from, min(until, midnight)), (midnight, listed_until)] {
      if start >= end { continue }
      visit = Interval { start, end, shift, front, outcome }
      if edit found.last() is some(last)
          and last == Interval { ..visit, start: last.start, end: start }
          and last.date() == visit.date() {
        last.end = end
      } else {
        found.push(visit)
      }
    }
  }

  found
}

fn sittings(all: [Interval]) -> List<List<Interval>> {
  var found = List<List<Interval>>()
  for at, visit in all {
    if at == 0
        or visit.start - all[at - 1].end > 900
        or visit.outcome == :silent
        or all[at - 1].outcome == :silent {
      found.push([])
    }

    found[found.size - 1].push(visit)
  }

  found
}

// Says whether she's in a file's window for a save that's logged at `second`, right after
// `earlier`. One from the app's other window counts if the file's comes forward in that second.
fn is_on(file: File, earlier: [Line], all: [Interval], second: Int) -> Bool {
  past = earlier.map(line => line.act)
  some(:open(front)) = past.last_where(act => act is :open(_)) else panic("a window comes first")
  front is :heron | :wheat and not is_idle_after(earlier) and all.any(visit => {
    visit.front == file.front
      and (visit.start <= second < visit.end or (second == visit.end and front == file.front))
  })
}

// Returns the file of each save that she made herself in one of these visits.
fn saved_in(story: Story, all: [Interval]) -> List<File> {
  var found = List<File>()
  for at, line in story.lines {
    if line.act is :save(file) and is_on(file, story.lines[..at], all, line.at) { found.push(file) }
  }

  found
}

fn by_itself(visit: Interval, saved: [File]) -> Outcome {
  if visit.outcome == :silent { return :silent }
  if saved.first_where(file => file.front == visit.front) is some(file) {
    return :clear(file.owner)
  }

  match visit.front {
    :acme | :birch | :cedar => :clear(visit.front.named)
    :invoices | :bank => :disputed
    :heron | :wheat | :heron_page | :page | :brief => :unclear
    :music => :interruption
  }
}

// Returns the one client whose work is next to an interval, and whether it's a short gap in theirs.
fn neighbor(sitting: [Interval], at: Int) -> (Text, Bool)? {
  before = sitting[..at].filter(points_to_client).last()
  after = sitting[at + 1..].filter(points_to_client).first()
  client = try (before else after)?.outcome.client()
  if after is some(next) and next.outcome.client() != client { return none }
  (client, before is some(first) and after is some(next) and next.start - first.end <= 1200)
}

fn points_to_client(interval: Interval) -> Bool {
  interval.outcome is :clear(_) | :decided(_) | :disputed
}

fn guess(sitting: [Interval], at: Int, known: [File]) -> Outcome {
  (client, is_short_gap) = neighbor(sitting, at) else return :unclear
  subject: Front = if sitting[at].front == :heron_page { :heron } else { sitting[at].front }
  about = known.first_where(file => file.front == subject)
  is_theirs = if about is some(file) { client == file.owner } else { is_short_gap }
  if is_theirs { :guessed(client) } else { :unclear }
}

fn is_glance(sitting: [Interval], at: Int) -> Bool {
  sitting[at].outcome is :clear(own)
    and sitting[at].end - sitting[at].start < 30
    and neighbor(sitting, at) is some((other, true))
    and other != own
}

fn with_outcomes(intervals: [Interval], outcome_at: fn(Int) -> Outcome) -> List<Interval> {
  List.filled_by(intervals.size, at => Interval { ..intervals[at], outcome: outcome_at(at) })
}

fn Interval.cut_at(self, seconds: [Int]) -> List<Interval> {
  inside = Set.of(seconds.filter(second => @start < second < @end)).keys()
  edges = (inside + [@start, @end]).sorted()
  List.filled_by(edges.size - 1, at => Interval { ..self, start: edges[at], end: edges[at + 1] })
}

fn decide(story: Story, visit: Interval) -> List<Interval> {
  edges = story.rulings.flat_map(ruling => [ruling.start - visit.shift, ruling.end - visit.shift])
  pieces = visit.cut_at(edges)
  with_outcomes(pieces, at => {
    local = pieces[at].start + visit.shift
    ruling =
      story.rulings.first_where(each => each.start <= local < each.end) else return visit.outcome
    if ruling.answer == :nobody { :waived } else { :decided(ruling.answer.written) }
  })
}

fn settle(story: Story, sitting: [Interval], known: [File]) -> List<Interval> {
  saved = saved_in(story, sitting)
  judged = with_outcomes(sitting, at => by_itself(sitting[at], saved))
  placed = with_outcomes(judged, at => {
    if judged[at].outcome == :unclear { return guess(judged, at, known) }
    if is_glance(judged, at) { :glance } else { judged[at].outcome }
  })

  pieces = placed.flat_map(visit => decide(story, visit))
  with_outcomes(pieces, at => {
    if pieces[at].outcome is :guessed(_) { guess(pieces, at, known) } else { pieces[at].outcome }
  })
}

// Returns the silent visits that follow on from one in the same window, a `step` at a time.
fn silence_from(all: [Interval], at: Int, step: Int) -> List<Interval> {
  if all.get(at + step) is some(next)
      and next.outcome == :silent
      and next.front == all[at].front
      and (next.start == all[at].end or next.end == all[at].start) {
    return silence_from(all, at + step, step) + [all[at]]
  }

  [all[at]]
}

// Walks away from a guess, a `step` at a time. Says whether it comes to a silence that points to
// another client, before it comes to a break or to any other window that points to one.
fn meets_rival(story: Story, all: [Interval], settled: [Interval], from: Int, step: Int) -> Bool {
  :guessed(client) = settled[from].outcome else return false
  var at = from
  loop {
    next = settled.get(at + step) else return false
    if max(next.start - settled[at].end, settled[at].start - next.end) > 900 { return false }
    visit = all.find_where(each => next.start < each.end) else panic("it's part of a visit")
    if all[visit].outcome == :silent {
      return saved_in(story, silence_from(all, visit, step)).any(file => file.owner != client)
        or next.front == :invoices
        or (next.front == :bank and client != "Cedar")
        or (next.front.named != "" and next.front.named != client)
        or (next.outcome is :decided(other) and other != client)
    }

    if points_to_client(next) { return false }
    at += step
  }
}

fn modeled(story: Story) -> List<Interval> {
  all = visits(story)
  known = saved_in(story, all.filter(visit => visit.outcome != :silent))
  settled = sittings(all).flat_map(sitting => settle(story, sitting, known))
  checked = with_outcomes(settled, at => {
    if [-1, 1].any(step => meets_rival(story, all, settled, at, step)) {
      :unclear
    } else {
      settled[at].outcome
    }
  })

  var found = List<Interval>()
  for interval in checked {
    minute = interval.start / 60 * 60
    is_taken = interval.outcome.client() is some(client) and found.any(earlier => {
      earlier.end > minute and earlier.outcome.client() is some(other) and other != client
    })

    var pieces = interval.cut_at(if is_taken { [minute + 60] } else { [] })
    if is_taken { pieces[0].outcome = :shared_minute }
    found += pieces
  }

  found
}

fn drafted(story: Story, more_rows: Str = "") -> Sheet {
  samples.draft(story.log_text() + more_rows, story.decisions_text())
}

fn outcome_of(verdict: Verdict) -> Outcome {
  match verdict {
    :assigned(client, :named | :saved | :same_file) => :clear(client)
    :assigned(client, :related(_) | :surrounded) => :guessed(client)
    :assigned(client, :decided) => :decided(client)
    :doubtful(:near(_) | :no_clue) => :unclear
    :doubtful(:contested(_) | :maybe_personal(_) | :maybe_her_own(_)) => :disputed
    :doubtful(:silent) => :silent
    :apart(:interruption) => :interruption
    :apart(:glance) => :glance
    :apart(:decided) => :waived
    :apart(:shared_minute) => :shared_minute
  }
}

// Each of her own saves is shown with its visit, and all the others are counted.
fn check_saves(story: Story, draft: Sheet) {
  all = visits(story)
  for stretch in draft.days.flat_map(day => day.stretches) {
    own = saved_in(story, all.filter(visit => visit.start <= stretch.span.start < visit.end))
    expect stretch.saved == Set.of(own.map(file => "{file.path}")).keys()
  }

  expect draft.background_saves
    == story.lines.count(line => line.act is :save(_)) - saved_in(story, all).size
}

fn time_text(line: Line) -> Text {
  local = line.at + line.shift
  "{date_text(local)} {clock_text(local % 86_400).trim_suffix(":00")}"
}

// The draft ends with a note on each silence of over a day, and has no other such note.
fn check_notes(story: Story, draft: Sheet) {
  lines = story.lines.filter(line => line.act is not :save(_))
  var notes = List<Text>()
  for at in 1..lines.size {
    if is_idle_after(lines[..at]) or lines[at].at - lines[at - 1].at <= 86_400 { continue }
    times = "from {time_text(lines[at - 1])} to {time_text(lines[at])}"
    notes.push("\nNote: the log is silent {times}, and only the first day of that is listed.\n")
  }

  printed = report.text(draft, 60)
  expect printed.ends_with(notes.join("")) and printed.count("silent from") == notes.size
}

fn check_against_model(story: Story) {
  expected = modeled(story).group_by(interval => interval.date())
  draft = drafted(story)
  days = draft.days
  expect days.map(day => "{day.date}") == expected.keys()
  for at, intervals in expected.values() {
    listed: List<(Int, Int, Outcome)> = days[at].stretches.map(stretch => {
      (stretch.span.start, stretch.span.end, outcome_of(stretch.verdict))
    })

    expect listed == intervals.map(interval => (interval.start, interval.end, interval.outcome))

    var worked = Map<Text, Int>()
    for interval in intervals {
      client = interval.outcome.client() else continue
      worked.get_or_insert(client, 0) += interval.end - interval.start
    }

    expect days[at].shares.map(share => share.client) == worked.keys()
    expect days[at].shares.map(share => Int(share.worked)) == worked.values()
  }

  check_saves(story, draft)
  check_notes(story, draft)
}

test "any log agrees with the model" (moves: List<Move>) { check_against_model(story_of(moves)) }

test "a busy log agrees with the model" (seed: u64) { check_against_model(busy_story(seed)) }

// She saves Acme's heron.ai, with related browsing and then `beside` on each side of it.
fn browsing_beside(beside: List<Move>) -> Story {
  pause: List<Move> = [
    Move { wait: :no_time, act: :leave },
    Move { wait: each(Wait.no_time, Wait.pause, Wait.short_break), act: :come_back },
  ]
  page: List<Move> = [
    Move { wait: :no_time, act: :open(:heron_page) },
    Move { wait: :spell, act: :come_back },
  ]
  work: List<Move> = [
    Move { wait: :no_time, act: :open(:heron) },
    Move { wait: :spell, act: :save(:heron) },
  ]
  story_of(beside + pause + page + work + page + pause + beside)
}

test "browsing beside any silence agrees with the model, whatever she decides" {
  silence: List<Move> = [
    Move { wait: :no_time, act: :open(each(Front.all)) },
    Move {
      wait: :no_time,
      act: each(
        Act.come_back,
        Act.decide(:acme, :silence),
        Act.decide(:birch, :silence),
        Act.decide(:birch, :minute),
        Act.decide(:nobody, :silence),
      ),
    },
    Move { wait: :silence, act: :come_back },
  ]
  check_against_model(browsing_beside(silence))
}

test "a gap of any length agrees with the model, whichever lines are around it" {
  acts = [Act.open(:birch), Act.leave, Act.come_back, Act.save(:heron)]
  gap = each(Wait.pause, Wait.short_break, Wait.quiet, Wait.silence)
  check_against_model(story_of([
    Move { wait: :minute, act: each(acts) },
    Move { wait: :minute, act: each(acts) },
    Move { wait: gap, act: each(acts) },
    Move { wait: :no_time, act: :come_back },
    Move { wait: :minute, act: :leave },
  ]))
}

test "days of silence agree with the model, even in a row and when the clocks change" {
  check_against_model(story_of([
    Move { wait: each(Wait.no_time, Wait.second), act: each(Act.come_back, Act.leave) },
    Move { wait: :no_time, act: each(Act.change_clocks, Act.save(:heron)) },
    Move { wait: each(Wait.day, Wait.holiday), act: each(Act.come_back, Act.open(:birch)) },
    Move { wait: :holiday, act: each(Act.come_back, Act.leave) },
  ]))
}

test "browsing beside a silence agrees with the model, whichever end of it she decides" {
  check_against_model(browsing_beside([
    Move { wait: :no_time, act: :open(:page) },
    Move { wait: :no_time, act: :decide(each(Answer.all), :second) },
    Move { wait: :second, act: :decide(each(Answer.all), :quiet) },
    Move { wait: :quiet, act: :decide(each(Answer.all), :second) },
    Move { wait: :second, act: :come_back },
  ]))
}

// The silences pass midnight, and the save falls at their start, on either day or at their end.
test "browsing beside any silence agrees with the model, whatever she saves in it and when" {
  waits = [Wait.no_time, Wait.minute, Wait.silence, Wait.day]
  check_against_model(browsing_beside([
    Move { wait: :no_time, act: :open(each(Front.heron, Front.wheat)) },
    Move { wait: each(waits), act: :save(each(File.all)) },
    Move { wait: each(waits), act: :open(:page) },
  ]))
}

test "silences in a row point to a client together, so long as she stays in the window" {
  saving: List<Move> = [
    Move { wait: :no_time, act: :open(:wheat) },
    Move { wait: :minute, act: :save(:wheat) },
    Move { wait: :silence, act: :come_back },
  ]
  other: List<Move> = [
    Move { wait: :no_time, act: each(Act.change_clocks, Act.come_back) },
    Move { wait: :no_time, act: :open(each(Front.wheat, Front.page)) },
    Move { wait: :day, act: :come_back },
  ]
  check_against_model(browsing_beside(other + saving + other))
}

test "busy logs reach every outcome, and work through midnight and a change of the clocks" {
  var outcomes = Set<Outcome>(), clock_changes = Set<Int>(), passes_midnight = false
  for seed in 0..100 {
    story = busy_story(u64(seed))
    check_against_model(story)
    intervals = modeled(story)
    for at, interval in intervals {
      _ = outcomes.add(interval.outcome)
      next = intervals.get(at + 1) else continue
      if interval.outcome.client() is none or interval.end < next.start { continue }
      _ = clock_changes.add(next.shift - interval.shift)
      if next.shift == interval.shift and next.date() != interval.date() { passes_midnight = true }
    }
  }

  // Seven have no client. Three clients can be clear or guessed, and two can be decided.
  expect outcomes.size == 7 + 3 + 3 + 2
  expect clock_changes == Set.of([-3600, 0, 3600]) and passes_midnight
}

// Returns a row for a save at the time of each line, apart from those when she's in heron.ai.
fn behind_other_windows(story: Story, save: Str) -> Text {
  all = visits(story)
  lines = story.lines.filter(line => {
    not is_on(:heron, story.lines.filter(earlier => earlier.at <= line.at), all, line.at)
  })

  lines.map(line => line.with_cells("save,{save}")).join("")
}

// None of the windows could have made these.
const never_hers: [Str] = [
  "Dropbox,Birch/heron.ai",
  "Dropbox,Birch/heron.png",
  "Illustrator,Birch/serif.ai",
  "Illustrator,Birch/serif.png",
  "Illustrator,Birch/old heron.pdf",
  "Preview,~/Clients/Birch/brief.pdf",
  "Figma,Cedar/serif.svg",
]

test "background saves of documents, pictures and PDFs change nothing" (seed: u64) {
  story = busy_story(seed)
  noise = story.lines
      .flat_map(line => never_hers.map(save => line.with_cells("save,{save}")))
      .join("")
    + behind_other_windows(story, "Illustrator,Birch/heron.png")
    + behind_other_windows(story, "Illustrator,Birch/heron-serif.pdf")
  (quiet, noisy) = (drafted(story), drafted(story, noise))

  expect noisy.days == quiet.days
  expect noisy.background_saves == quiet.background_saves + noise.lines().size
}

fn verdict_at(draft: Sheet, second: Int) -> Verdict? {
  for day in draft.days {
    for stretch in day.stretches {
      if stretch.span.start <= second < stretch.span.end { return stretch.verdict }
    }
  }

  none
}

test "an autosave of another client's file of the same name can only raise doubts" (seed: u64) {
  story = busy_story(seed)
  quiet = drafted(story)
  noisy = drafted(story, behind_other_windows(story, "Illustrator,Birch/heron.ai"))
  for stretch in (quiet.days + noisy.days).flat_map(day => day.stretches) {
    for second in [stretch.span.start, stretch.span.end] {
      before = verdict_at(quiet, second).map(outcome_of)
      after = verdict_at(noisy, second).map(outcome_of)

      // What was set apart in favor of the work that's now in doubt may get its time back.
      expect after == before
        or (before, after) is (some(:clear("Acme") | :glance | :shared_minute), some(:disputed))
          | (some(:guessed(_) | :shared_minute), some(:unclear))
          | (some(:glance), some(:clear(_) | :shared_minute))
          | (some(:shared_minute), some(:clear(_) | :guessed(_) | :decided(_)))
          | (some(:clear(_) | :guessed(_) | :decided(_)), some(:shared_minute))
    }
  }
}
