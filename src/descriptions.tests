import server/scenarios { CommandResult, run_command, write_file }
import ./main { doubt_warning, two_days, with_log, with_rows }
import ./random_titles { revealing_pieces, text_of }
import ./samples { studio }

// Describes Tuesday for a client. `later` has more rows of the log, with their dates.
fn work_on(lines: [Str], decided: Str, client: Text = "Acme", later: Str = "") -> Text? {
  draft = samples.draft(samples.log_of("{samples.on_tuesday(lines)}\n{later}".trim()), decided)
  work_for(client, draft.days[0], own_saves(draft), studio())
}

// She spends a minute in each of these windows, and decides that all of the time is Acme's.
fn work_after(windows: [Str], later: Str = "") -> Text? {
  var lines = List<Text>()
  for at, window in windows { lines.push("09:{at.zero_pad(2)},window,{window}") }
  lines.push("09:{windows.size.zero_pad(2)},idle,,")
  work_on(lines.map(line => line[..]), "2027-01-05 09:00-10:00 Acme", later: later)
}

test "the longest window is chosen, and in a tie the first" {
  expect work_after(["Zoom,Call", "Figma,Mark", "Mail,Brief", "Figma,Mark"]) == "Figma: Mark"
  expect work_after(["Mail,Brief", "Zoom,Call", "Figma,Mark"]) == "Mail: Brief"
  expect work_after(["Mail,Brief", "Zoom,Call", "Figma,Mark", "Figma,Mark", "Zoom,Call"])
    == "Zoom: Call"
}

test "only a window's time under the client's entries counts" {
  lines = [
    "09:00,window,Zoom,Acme review",
    "09:30,window,Safari,Serif fonts",
    "11:00,window,Figma,Birch label",
    "12:00,idle,,",
  ]
  rest = each("?", "-", "Birch", "Acme")
  decided = "2027-01-05 09:30-09:50 Acme\n2027-01-05 09:50-11:00 {rest}"
  expect work_on(lines, decided)
    == if rest == "Acme" { "Safari: Serif fonts" } else { "Zoom: Acme review" }
  expect work_on(lines, decided, "Cedar") is none
}

test "windows that the draft writes alike are one" {
  (one, other, written) = each(
    ("Figma,Mark @ 50%", "Figma,Mark @ 200%", "Figma: Mark"),
    ("Mail,Re: brief", "Mail: Re,brief", "Mail: Re: brief"),
    ("Figma,a\tb", "Figma,a\u{1b}b", "Figma: a\u{fffd}b"),
    ("Figma,שלום\u{200e}", "Figma,שלום", "Figma: שלום"),
  )
  expect work_after(["Zoom,Call", one, other]) == written
  expect work_after(["Zoom,Call", "Figma,Mark", "Figma,MARK"]) == "Zoom: Call"
}

fn expect_passed_over(window: Str) {
  expect work_after([window, window, "Zoom,Call"]) == "Zoom: Call"
  expect work_after([window]) is none
}

test "a window is passed over if it has no title or is personal" {
  expect_passed_over(
    each(
      "Procreate,",
      "Procreate,\u{200e}\u{a0}",
      "Safari,MY-BANK: payments",
      "My Bank,Statements",
      "Safari,My Ba\u{200e}nk",
      "My Ba\u{200e}nk,Statements",
      "Safari,My\u{200e}Bank",
    )
  )
}

test "a personal phrase has to be whole, and within the app or the title" {
  expect work_after(["Safari,My banknotes?"]) == "Safari: My banknotes?"
  expect work_after(["Find My,Bank Street"]) == "Find My: Bank Street"
}

test "a window is passed over if it names another client" {
  expect_passed_over(
    each(
      "Numbers,Acme and BIRCH",
      "Zoom,Call with jo_park",
      "Figma,Acme Labs mark",
      "Cedar Portal,Uploads",
      "Jo,Park bench",
      "Figma,Bir\u{200e}ch label",
      "Figma,Birch\u{200e}label",
    )
  )
}

test "a window is passed over if it names a file that she never saved" {
  expect_passed_over(
    each(
      "Preview,brief.pdf",
      "Preview,Acme/brief.pdf",
      "Illustrator,rough.AI* @ 50%",
      "Krita,rough.kra (Layer 1)",
      "QuickTime,holiday.mp4",
      "Mail,Acme: see brief.pdf. Thanks",
      "Safari,example.com/files/brief.pdf?page=2",
      "Finder,rough.ai.1",
      "Preview,brief.\u{200e}pdf",
      "Preview,brief .pdf",
      "Preview,and so on...pdf",
      "Autodesk,rough.3DS",
      "Zoom,Call at 10.30am",  // It can't be told from a file such as 10.3dm.
    )
  )
}

test "a site, an address, a number or part of a word names no file or other client" {
  title = each(
    "www.acme.co.uk - Home",
    "Inbox - sam.lee@acme.com",
    "Acme Inc. mark v1.2 at 10.30 am",
    "Made in the U.S.A.",
    "Loading...done",
    "/Users/birch.lee/Acme",
    "BirchLogo",
  )
  expect work_after(["zoom.us,{title}"]) == "zoom.us: {title}"
}

// On Wednesday she saves a file, with this window in front.
fn saving(app: Str, title: Str, path: Str) -> Text {
  """
    2027-01-06 09:00,active,,
    2027-01-06 09:00,window,{app},{title}
    2027-01-06 09:05,save,{app},{path}
    2027-01-06 09:10,idle,,
    """
}

test "a window may show a file that she saved into the client's folder alone, on any day" {
  (app, title, name) = each(
    ("Illustrator", "heron.ai", "heron.ai"),
    ("Illustrator", "Illustrator - [HERON.ai]", "heron.ai"),
    ("Krita", "heron.kra - Krita", "heron.kra"),
    ("Sketch", "heron", "heron.sketch"),
  )
  folder = each("~/Clients/Acme", "~/Desktop", "Birch", "Acme/references/Birch")
  work = work_after(["{app},{title}"], saving(app, title, "{folder}/{name}"))
  expect work == if folder == "~/Clients/Acme" { some("{app}: {title}") } else { none }
}

test "her save of a file allows that file, in any app, and no other" {
  saved = saving("Illustrator", "heron.ai", "~/Clients/Acme/heron.ai")
  expect work_after(["Preview,Acme/heron.ai"], saved) == "Preview: Acme/heron.ai"
  other = each("old heron.ai", "~/Desktop/heron.ai", "heron.ai - rough.kra", "heron - rough.kra")
  expect work_after(["Illustrator,{other}"], saved) is none
}

test "a background save allows no file" {
  saved = saving("Illustrator", "wren.ai", "Acme/heron.ai")
  expect work_after(["Illustrator,heron.ai"], saved) is none
}

test "a title with no ending isn't the name of its export, or of another app's file" {
  (app, format) = each(("Figma", "png"), ("TextEdit", "txt"))
  saved = saving(app, "Acme mark", "~/Desktop/Acme mark.{format}")
  expect work_after(["Figma,Acme mark"], saved) == "Figma: Acme mark"
}

test "a title with any marks gives away no other client, and no file saved elsewhere" (
  picks: List<u8>,
  is_for_client: Bool,
) {
  title = text_of(picks, revealing_pieces)
  folder = if is_for_client { "Acme" } else { "Desktop" }
  work = work_after(["Sketch,{title}"], saving("Sketch", title, "{folder}/{title}")) else return
  expect not work.contains("Birch")
  expect is_for_client or not work.ends_with(".ai")
}

test "any ending with a letter names a file, and a number doesn't" (
  first_is_digit: Bool,
  second_is_digit: Bool,
  more: List<Bool>,
) {
  is_digits = [first_is_digit, second_is_digit] + more
  ending = is_digits.map(is_digit => if is_digit { "3" } else { "z" }).join("")
  title =
    "{each("bottle", "bottle2", "2027")}.{ending}{each("", " - Rhino", " (2 MB)", " is ready")}"
  expect (work_after(["Rhino,{title}"]) is none) == ending.has('z')
}

test "her own document is known without its ending, but her export isn't" with scenarios {
  rows = """
    2027-01-05 09:00,window,Figma,Acme mark
    2027-01-05 09:10,save,Figma,~/Desktop/Acme mark.png
    2027-01-05 09:30,window,Zoom,Acme review
    2027-01-05 09:45,idle,,
    2027-01-06 09:00,active,,
    2027-01-06 09:00,window,Sketch,Acme rough
    2027-01-06 09:10,save,Sketch,~/Desktop/Acme rough.sketch
    2027-01-06 09:30,window,Zoom,Acme review
    2027-01-06 09:45,idle,,
    """

  expected = """
    date,time,amount,files,work
    2027-01-05,0:45,,,Figma: Acme mark
    2027-01-06,0:45,,,Zoom: Acme review
    Total,1:30,,,

    """

  with_rows(rows, () => {
    expect run_command("log Acme Birch --invoice Acme --describe")
      == CommandResult { stdout: expected }
  })
}

test "--describe says what she worked on where a line has no files" with scenarios {
  expected = """
    date,time,amount,files,work
    2027-01-05,1:30,120.00,wheat.ai,
    2027-01-06,1:30,120.00,,Figma: Birch packaging
    Total,3:00,240.00,,

    """

  with_rows(two_days, () => {
    expect run_command("log Acme Birch --invoice Birch --rate 80 --describe")
      == CommandResult { stdout: expected }
  })
}

test "a day is described by the window with the most time in all" with scenarios {
  rows = """
    2027-01-05 09:00,window,Zoom,Acme review
    2027-01-05 09:40,window,Figma,Acme moodboard
    2027-01-05 10:05,window,Figma,Birch packaging
    2027-01-05 11:35,window,Spotify,Foals
    2027-01-05 12:35,idle,,
    2027-01-05 14:00,active,,
    2027-01-05 14:00,window,Figma,Acme moodboard
    2027-01-05 14:25,idle,,
    """

  expected = """
    date,time,amount,files,work
    2027-01-05,1:30,,,Figma: Acme moodboard
    Total,1:30,,,

    """

  with_rows(rows, () => {
    expect run_command("log Acme Birch --invoice acme --describe")
      == CommandResult { stdout: expected }
  })
}

test "a tie goes to the first window, and zoom levels don't split one" with scenarios {
  rows = """
    2027-01-05 09:00,window,Zoom,Acme review
    2027-01-05 09:30,window,Figma,Acme moodboard
    2027-01-05 10:00,idle,,
    2027-01-06 09:00,active,,
    2027-01-06 09:00,window,Zoom,Acme review
    2027-01-06 09:30,window,Figma,Acme moodboard @ 50%
    2027-01-06 09:50,window,Figma,Acme moodboard @ 200%
    2027-01-06 10:05,idle,,
    """

  expected = """
    date,time,amount,files,work
    2027-01-05,1:00,72.50,,Zoom: Acme review
    2027-01-06,1:00,72.50,,Figma: Acme moodboard
    Total,2:00,145.00,,

    """

  with_rows(rows, () => {
    expect run_command("log Acme Birch --invoice Acme --rate 72.50 --describe")
      == CommandResult { stdout: expected }
  })
}

test "a personal or untitled window describes no day" with scenarios {
  rows = """
    2027-01-05 09:00,window,Safari,My Bank - payments
    2027-01-05 10:00,window,Procreate,
    2027-01-05 10:45,window,Zoom,Acme review
    2027-01-05 11:00,idle,,
    2027-01-06 09:00,active,,
    2027-01-06 09:00,window,Procreate,
    2027-01-06 09:30,window,My Bank,Statements
    2027-01-06 10:00,idle,,
    """

  expected = """
    date,time,amount,files,work
    2027-01-05,2:00,,,Zoom: Acme review
    2027-01-06,1:00,,,
    Total,3:00,,,

    """

  with_rows(rows, () => {
    write_file("mine", "2027-01-05 09:00-10:45 Acme\n2027-01-06 09:00-10:00 Acme\n")
    expect run_command(
      "log Acme Birch --personal 'my bank' --decisions mine --invoice Acme --describe"
    ) == CommandResult { stdout: expected }
  })
}

test "a window's time adds up, whatever the reasons that it's the client's" with scenarios {
  rows = """
    2027-01-05 09:00,window,Zoom,Acme review
    2027-01-05 09:25,window,Safari,Slab serifs - MyFonts
    2027-01-05 09:40,window,Mail,Acme: round 2
    2027-01-05 09:45,idle,,
    2027-01-05 14:00,active,,
    2027-01-05 14:00,window,Safari,Slab serifs - MyFonts
    2027-01-05 15:00,idle,,
    2027-01-06 09:00,active,,
    2027-01-06 09:00,window,Zoom,Acme review
    2027-01-06 09:30,idle,,
    2027-01-06 14:00,active,,
    2027-01-06 14:00,window,Safari,Slab serifs - MyFonts
    2027-01-06 15:00,idle,,
    """

  expected = """
    date,time,amount,files,work
    2027-01-05,1:00,,,Safari: Slab serifs - MyFonts
    2027-01-06,0:30,,,Zoom: Acme review
    Total,1:30,,,

    """

  with_rows(rows, () => {
    write_file("mine", "2027-01-05 14:00-14:15 Acme\n")
    expect run_command("log Acme Birch --decisions mine --invoice Acme --describe")
      == CommandResult { stdout: expected, stderr: doubt_warning("1h 45m") }
  })
}

test "a description is quoted, and can't be run as a formula" with scenarios {
  rows = """
    2027-01-05 09:00,window,Mail,"Acme: the ""bold"" route, round 2"
    2027-01-05 09:30,idle,,
    2027-01-06 09:00,active,,
    2027-01-06 09:00,window,+Meet,Acme review
    2027-01-06 09:45,idle,,
    2027-01-07 09:00,active,,
    2027-01-07 09:00,window,@Call,"Acme, again"
    2027-01-07 10:00,idle,,
    """

  expected = """
    date,time,amount,files,work
    2027-01-05,0:30,30.00,,"Mail: Acme: the ""bold"" route, round 2"
    2027-01-06,0:45,45.00,,'+Meet: Acme review
    2027-01-07,1:00,60.00,,"'@Call: Acme, again"
    Total,2:15,135.00,,

    """

  with_rows(rows, () => {
    expect run_command("log Acme Birch --invoice Acme --rate 60 --describe")
      == CommandResult { stdout: expected }
  })
}

test "a described invoice with no day to bill has its header and its total" with scenarios {
  with_rows(two_days, () => {
    expect run_command("log Acme Birch --from 2027-01-07 --invoice Birch --rate 80 --describe")
      == CommandResult { stdout: "date,time,amount,files,work\nTotal,0:00,0.00,,\n" }
  })
}

test "a description names only the client's files and no other client, in any period"
    with scenarios {
  rows = """
    2027-01-05 09:00,window,Illustrator,heron.ai
    2027-01-05 09:10,save,Illustrator,~/Clients/Acme/heron.ai
    2027-01-05 09:30,idle,,
    2027-01-06 09:00,active,,
    2027-01-06 09:00,window,Numbers,Acme and Birch
    2027-01-06 09:25,window,Illustrator,rough.ai
    2027-01-06 09:30,save,Illustrator,~/Desktop/rough.ai
    2027-01-06 09:45,window,Illustrator,heron.ai
    2027-01-06 10:00,idle,,
    """

  with_rows(rows, () => {
    write_file("mine", "2027-01-06 09:00-10:00 Acme\n")
    for period in ["", "--from 2027-01-06"] {
      printed = run_command("log Acme Birch --decisions mine --invoice Acme --describe {period}")
      expect printed.stdout.lines().has("2027-01-06,1:00,,,Illustrator: heron.ai")
    }
  })
}

test "a description names no unsaved file whose ending starts with a digit" with scenarios {
  rows = """
    2027-01-05 09:00,window,Zoom,Acme review
    2027-01-05 09:06,window,Rhino,rival-bottle.3dm
    2027-01-05 09:24,window,Zoom,Acme review
    2027-01-05 09:30,idle,,
    2027-01-06 09:00,active,,
    2027-01-06 09:00,window,Zoom,Acme review
    2027-01-06 09:06,window,7-Zip,payslips2.7z
    2027-01-06 09:24,window,Zoom,Acme review
    2027-01-06 09:30,idle,,
    2027-01-07 09:00,active,,
    2027-01-07 09:00,window,Zoom,Acme review
    2027-01-07 09:06,window,Figma,Acme v2.1 brand
    2027-01-07 09:24,window,Zoom,Acme review
    2027-01-07 09:30,idle,,
    2027-01-08 09:00,active,,
    2027-01-08 09:00,window,Zoom,Acme review
    2027-01-08 09:06,window,Rhino,flask.3dm
    2027-01-08 09:10,save,Rhino,~/Clients/Acme/flask.3dm
    2027-01-08 09:24,window,Zoom,Acme review
    2027-01-08 09:30,idle,,
    """

  expected = """
    date,time,amount,files,work
    2027-01-05,0:30,,,Zoom: Acme review
    2027-01-06,0:30,,,Zoom: Acme review
    2027-01-07,0:30,,,Figma: Acme v2.1 brand
    2027-01-08,0:30,,flask.3dm,
    Total,2:00,,,

    """

  with_rows(rows, () => {
    expect run_command("log Acme Birch --invoice Acme --describe")
      == CommandResult { stdout: expected }
  })
}

test "an invoice passes over a window whose browser has another client's name" with scenarios {
  with_log(["09:00,window,msedge.exe,Birch label - Microsoft Edge", "09:30,idle,,"], () => {
    expect run_command("log Edge Birch --invoice Birch --describe") == CommandResult {
      stdout: "date,time,amount,files,work\n2027-01-05,0:30,,,\nTotal,0:30,,,\n",
    }
  })
}
