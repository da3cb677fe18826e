import server/scenarios { CommandResult, run_command }
import ./main { with_rows }
import ./random_titles { revealing_pieces, text_of }
import ./samples { studio }

// Describes Tuesday for a client. `later` has more rows of the log, with their dates.
fn work_on(lines: [Str], decided: Str, client: Text = "Acme", later: Str = "") -> Text? {
  draft = samples.draft(samples.log_of("{samples.on_tuesday(lines)}\n{later}".trim()), decided)
  work_for(client, draft.days[0], own_saves(draft), studio())
}

// She spends a minute in each of these windows, and decides that all of the time is Acme's.
fn work_after(windows: [Str], later: Str = "") -> Text? {
  var lines = List<Text>()
  for at, window in windows { lines.push("09:{at.zero_pad(2)},window,{window}") }
  lines.push("09:{windows.size.zero_pad(2)},idle,,")
  work_on(lines.map(line => line[..]), "2027-01-05 09:00-10:00 Acme", later: later)
}

test "the longest window is chosen, and in a tie the first" {
  expect work_after(["Zoom,Call", "Figma,Mark", "Mail,Brief", "Figma,Mark"]) == "Figma: Mark"
  expect work_after(["Mail,Brief", "Zoom,Call", "Figma,Mark"]) == "Mail: Brief"
  expect work_after(["Mail,Brief", "Zoom,Call", "Figma,Mark", "Figma,Mark", "Zoom,Call"])
    == "Zoom: Call"
}

test "only a window's time under the client's entries counts" {
  lines = [
    "09:00,window,Zoom,Acme review",
    "09:30,window,Safari,Serif fonts",
    "11:00,window,Figma,Birch label",
    "12:00,idle,,",
  ]
  rest = each("?", "-", "Birch", "Acme")
  decided = "2027-01-05 09:30-09:50 Acme\n2027-01-05 09:50-11:00 {rest}"
  expect work_on(lines, decided)
    == if rest == "Acme" { "Safari: Serif fonts" } else { "Zoom: Acme review" }
  expect work_on(lines, decided, "Cedar") is none
}

test "windows that the draft writes alike are one" {
  (one, other, written) = each(
    ("Figma,Mark @ 50%", "Figma,Mark @ 200%", "Figma: Mark"),
    ("Mail,Re: brief", "Mail: Re,brief", "Mail: Re: brief"),
    ("Figma,a\tb", "Figma,a\u{1b}b", "Figma: a\u{fffd}b"),
    ("Figma,שלום\u{200e}", "Figma,שלום", "Figma: שלום"),
  )
  expect work_after(["Zoom,Call", one, other]) == written
  expect work_after(["Zoom,Call", "Figma,Mark", "Figma,MARK"]) == "Zoom: Call"
}

fn expect_passed_over(window: Str) {
  expect work_after([window, window, "Zoom,Call"]) == "Zoom: Call"
  expect work_after([window]) is none
}

test "a window is passed over if it has no title or is personal" {
  expect_passed_over(
    each(
      "Procreate,",
      "Procreate,\u{200e}\u{a0}",
      "Safari,MY-BANK: payments",
      "My Bank,Statements",
      "Safari,My Ba\u{200e}nk",
      "My Ba\u{200e}nk,Statements",
      "Safari,My\u{200e}Bank",
    )
  )
}

test "a personal phrase has to be whole, and within the app or the title" {
  expect work_after(["Safari,My banknotes?"]) == "Safari: My banknotes?"
  expect work_after(["Find My,Bank Street"]) == "Find My: Bank Street"
}

test "a window is passed over if it names another client" {
  expect_passed_over(
    each(
      "Numbers,Acme and BIRCH",
      "Zoom,Call with jo_park",
      "Figma,Acme Labs mark",
      "Cedar Portal,Uploads",
      "Jo,Park bench",
      "Figma,Bir\u{200e}ch label",
      "Figma,Birch\u{200e}label",
    )
  )
}

test "a window is passed over if it names a file that she never saved" {
  expect_passed_over(
    each(
      "Preview,brief.pdf",
      "Preview,Acme/brief.pdf",
      "Illustrator,rough.AI* @ 50%",
      "Krita,rough.kra (Layer 1)",
      "QuickTime,holiday.mp4",
      "Mail,Acme: see brief.pdf. Thanks",
      "Safari,example.com/files/brief.pdf?page=2",
      "Finder,rough.ai.1",
      "Preview,brief.\u{200e}pdf",
      "Preview,brief .pdf",
      "Preview,and so on...pdf",
      "Autodesk,rough.3DS",
      "Zoom,Call at 10.30am",  // It can't be told from a file such as 10.3dm.
    )
  )
}

test "a site, an address, a number or part of a word names no file or other client" {
  title = each(
    "www.acme.co.uk - Home",
    "Inbox - sam.lee@acme.com",
    "Acme Inc. mark v1.2 at 10.30 am",
    "Made in the U.S.A.",
    "Loading...done",
    "/Users/birch.lee/Acme",
    "BirchLogo",
  )
  expect work_after(["zoom.us,{title}"]) == "zoom.us: {title}"
}

// On Wednesday she saves a file, with this window in front.
fn saving(app: Str, title: Str, path: Str) -> Text {
  """
    2027-01-06 09:00,active,,
    2027-01-06 09:00,window,{app},{title}
    2027-01-06 09:05,save,{app},{path}
    2027-01-06 09:10,idle,,
    """
}

test "a window may show a file that she saved into the client's folder alone, on any day" {
  (app, title, name) = each(
    ("Illustrator", "heron.ai", "heron.ai"),
    ("Illustrator", "Illustrator - [HERON.ai]", "heron.ai"),
    ("Krita", "heron.kra - Krita", "heron.kra"),
    ("Sketch", "heron", "heron.sketch"),
  )
  folder = each("~/Clients/Acme", "~/Desktop", "Birch", "Acme/references/Birch")
  work = work_after(["{app},{title}"], saving(app, title, "{folder}/{name}"))
  expect work == if folder == "~/Clients/Acme" { some("{app}: {title}") } else { none }
}

test "her save of a file allows that file, in any app, and no other" {
  saved = saving("Illustrator", "heron.ai", "~/Clients/Acme/heron.ai")
  expect work_after(["Preview,Acme/heron.ai"], saved) == "Preview: Acme/heron.ai"
  other = each("old heron.ai", "~/Desktop/heron.ai", "heron.ai - rough.kra", "heron - rough.kra")
  expect work_after(["Illustrator,{other}"], saved) is none
}

test "a background save allows no file" {
  saved = saving("Illustrator", "wren.ai", "Acme/heron.ai")
  expect work_after(["Illustrator,heron.ai"], saved) is none
}

test "a title with no ending isn't the name of its export, or of another app's file" {
  (app, format) = each(("Figma", "png"), ("TextEdit", "txt"))
  saved = saving(app, "Acme mark", "~/Desktop/Acme mark.{format}")
  expect work_after(["Figma,Acme mark"], saved) == "Figma: Acme mark"
}

test "a title with any marks gives away no other client, and no file saved elsewhere" (
  picks: List<u8>,
  is_for_client: Bool,
) {
  title = text_of(picks, revealing_pieces)
  folder = if is_for_client { "Acme" } else { "Desktop" }
  work = work_after(["Sketch,{title}"], saving("Sketch", title, "{folder}/{title}")) else return
  expect not work.contains("Birch")
  expect is_for_client or not work.ends_with(".ai")
}

test "any ending with a letter names a file, and a number doesn't" (
  first_is_digit: Bool,
  second_is_digit: Bool,
  more: List<Bool>,
) {
  is_digits = [first_is_digit, second_is_digit] + more
  ending = is_digits.map(is_digit => if is_digit { "3" } else { "z" }).join("")
  title =
    "{each("bottle", "bottle2", "2027")}.{ending}{each("", " - Rhino", " (2 MB)", " is ready")}"
  expect (work_after(["Rhino,{title}"]) is none) == ending.has('z')
}

test "her own document is known without its ending, but her export isn't" with scenarios {
  rows = """
    2027-01-05 09:00,window,Figma,Acme mark
    2027-01-05 09:10,save,Figma,~/Desktop/Acme mark.png
    2027-01-05 09:30,window,Zoom,Acme review
    2027-01-05 09:45,idle,,
    2027-01-06 09:00,active,,
    2027-01-06 09:00,window,Sketch,Acme rough
    2027-01-06 09:10,save,Sketch,~/Desktop/Acme rough.sketch
    2027-01-06 09:30,window,Zoom,Acme review
    2027-01-06 09:45,idle,,
    """

  expected = """
    date,time,amount,files,work
    2027-01-05,0:45,,,Figma: Acme mark
    2027-01-06,0:45,,,Zoom: Acme review
    Total,1:30,,,

    """

  with_rows(rows, () => {
    expect run_command("log Acme Birch --invoice Acme --describe")
      == CommandResult { stdout: expected }
  })
}
