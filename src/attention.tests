import ./activity

fn attention_in(lines: [Str]) -> Attention {
  follow(activity.parse("time,event,app,detail\n{lines.join("\n")}").signals)
}

fn visits_in(lines: [Str]) -> List<Text> {
  attention_in(lines).visits.map(visit => {
    mark = if visit.is_silent { "?" } else { "" }
    "{visit.span.date()} {visit.span.clock_text()} {visit.window.app}{mark}"
  })
}

test "idle time isn't counted, even if a window comes forward" {
  lines = [
    "2027-01-05 09:00,window,Figma,",
    "2027-01-05 09:10,idle,,",
    "2027-01-05 09:20,window,Updater,",
    "2027-01-05 09:30,active,,",
    "2027-01-05 09:31,window,Mail,",
  ]

  expect visits_in(lines) == ["2027-01-05 09:00-09:10 Figma", "2027-01-05 09:30-09:31 Updater"]
  expect attention_in(lines) is Attention { windows_while_idle: 1, ends_while_active: true, .. }
}

test "a repeated window is one visit, until midnight" {
  expect visits_in([
    "2027-01-05 23:00,window,Figma,",
    "2027-01-05 23:30,window,Figma,",
    "2027-01-06 00:15,idle,,",
  ]) == ["2027-01-05 23:00-24:00 Figma", "2027-01-06 00:00-00:15 Figma"]
}

test "a long silence is marked, and one of days ends with its first day" {
  opened = "2027-01-05 17:00,window,Figma,"
  expect visits_in([opened, "2027-01-05 19:00,idle,,"]) == ["2027-01-05 17:00-19:00 Figma"]
  expect visits_in([opened, "2027-01-06 09:00,idle,,"])
    == ["2027-01-05 17:00-24:00 Figma?", "2027-01-06 00:00-09:00 Figma?"]
  expect visits_in([opened, "9999-12-31 23:59,idle,,"]) == ["2027-01-05 17:00-24:00 Figma?"]
}

test "the hour that the clocks skip isn't worked" {
  expect visits_in(["2027-03-28 01:50+01:00,window,Figma,", "2027-03-28 03:00+02:00,idle,,"])
    == ["2027-03-28 01:50-02:00 Figma"]
}

test "a break or a silence ends a sitting, but a pause doesn't" {
  attention = attention_in([
    "2027-01-05 09:00,window,Figma,",
    "2027-01-05 09:10,idle,,",
    "2027-01-05 09:25,active,,",
    "2027-01-05 09:30,idle,,",
    "2027-01-05 09:46,active,,",
    "2027-01-05 10:00,window,Mail,",
    "2027-01-05 13:00,window,Figma,",
    "2027-01-05 13:10,idle,,",
  ])

  expect sittings(attention.visits).map(sitting => sitting.size) == [2, 1, 1, 1]
}

test "zooming and editing don't start a new visit" {
  expect visits_in([
    "2027-01-05 09:00,window,Illustrator,logo.ai @ 100% (RGB/Preview)",
    "2027-01-05 09:10,window,Illustrator,logo.ai* @ 250% (RGB/Outline)",
    "2027-01-05 09:20,idle,,",
  ]) == ["2027-01-05 09:00-09:20 Illustrator"]
}
