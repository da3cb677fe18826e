const header = "time,event,app,detail\n"

test "lines are put in order of time, and saves are kept apart" {
  activity = parse(
    header + """
      1970-01-01 00:02,idle,,
      1970-01-01 00:01,save,Illustrator,Acme/logo.ai
      1970-01-01 00:00, Window ,Mail,"Hello, Mia"
      """
  )

  front = Window { app: "Mail", title: "Hello, Mia" }
  expect activity.saves == [Save { at: 60, app: "Illustrator", path: "Acme/logo.ai", front }]
  expect activity.signals == [
    Signal { at: 0, offset: 0, change: :window(front) },
    Signal { at: 120, offset: 0, change: :idle },
  ]
}

test "columns are found by name" {
  activity = parse("\u{feff}Event,Screen,Detail,App,Time\r\nidle,1,,,2027-01-05 09:00\r\n")
  expect activity.signals.size == 1
}

test "a log needs its header" {
  expect parse(each("", "2027-01-05 09:00,window,Mail,Inbox")) fails BadLine { line: 1, .. }
}

test "a mistake is refused with its line" {
  mistake = each(
    "Tuesday,idle,,",
    "2027-01-05 09:01Z,idle,,",
    "2027-01-05 09:01,lunch,,",
    "2027-01-05 09:01,window,,Inbox",
    "2027-01-05 09:01,save,Illustrator,",
    "2027-01-05 09:01,window,Mail,Hello, Mia",
    "2027-01-05 09:01,window,Mail,\"Hello",
  )

  expect parse("{header}2027-01-05 09:00,active,,\n{mistake}") fails BadLine { line: 3, .. }
}
