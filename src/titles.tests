// What's left out of a title: a zoom level, and the app's name at its end.
import server/scenarios { CommandResult, run_command }
import ./clients { Clients }
import ./main { doubt_warning, with_log, with_rows }
import ./samples { verdicts }
import ./stretches { Hint, Verdict }

test "a percentage hides nothing that the rest of a title says" {
  start = each("Deposit", "Acme deposit", "Acme quote.pdf")
  rest = each(" - WORD", " for WORD", ": WORD", " (WORD)", " (RGB/8) - WORD (UK)")
    .replace("WORD", each("Birch", "bank", "YouTube"))
  expect verdicts(["09:00,window,Safari,{start} @ 50%{rest}", "09:30,idle,,"])
    == verdicts(["09:00,window,Safari,{start}{rest}", "09:30,idle,,"])
}

test "a layer's name chooses no client, even if the file's name has an @" with scenarios {
  rows = """
    2027-01-05 09:00,window,Photoshop,"Jazz @ Night.psd @ 50% (Birch logo, RGB/8)"
    2027-01-05 09:30,window,Photoshop,"Jazz @ Night.psd @ 50% (Layer 1, RGB/8)"
    2027-01-05 09:40,save,Photoshop,~/Clients/Acme/Jazz @ Night.psd
    2027-01-05 10:00,idle,,
    """

  expected = """
    date,time,amount,files
    2027-01-05,1:00,80.00,Jazz @ Night.psd
    Total,1:00,80.00,

    """

  with_rows(rows, () => {
    expect run_command("log Acme Birch --invoice Acme --rate 80")
      == CommandResult { stdout: expected }
  })
}

// Returns how each window is placed, amid work for Acme, who have a file that's named after `word`.
fn placed(window: Str, until: Str, word: Str, clients: [Text]) -> List<(Verdict, List<Hint>)> {
  rows = """
    2027-01-05 09:00,window,Illustrator,heron {word}.ai
    2027-01-05 09:05,save,Illustrator,Acme/heron {word}.ai
    2027-01-05 09:08,window,Figma,Acme
    2027-01-05 09:10,window,Safari,heron photos
    2027-01-05 09:15,window,{window}
    2027-01-05 {until},window,Figma,Acme
    2027-01-05 13:00,idle,,
    """
  settings = samples.settings_for(Clients(clients), ["bank"])

  samples.first_day(rows, settings).stretches.map(stretch => (stretch.verdict, stretch.hints))
}

// The window lasts for a short gap, a long one or a silence.
test "the app's name at the end of a title changes nothing about whose time it is" {
  (app, shown, word) = each(
    ("chrome.exe", "Google Chrome", "Google"),
    ("msedge.exe", "MICROSOFT EDGE", "Edge"),
    ("msedge.exe", "Microsoft\u{200b} Edge", "Microsoft"),
    ("Navigator", "mozilla firefox", "Firefox"),
    ("Opéra", "OPÉRA", "Opéra"),
    ("Brave - Beta", "Brave - Beta", "Brave"),
  )

  page = each("", "Flats", "Birch label", "heron", "My bank", "Cats - YouTube", "{word} - Flats")
  (dash, until) = (each(" - ", " – ", " — "), each("09:20", "10:30", "12:30"))
  clients: List<Text> = ["Acme", "Birch", each(word, "Cedar")]
  expect placed("{app},{page}{dash}{shown}", until, word, clients)
    == placed("{app},{page}", until, word, clients)
}

test "any other part of a title still counts, and so does a site's name" {
  title = each(
    "Flats - Google Search",
    "Flats | Google Chrome",
    "Google Chrome - Flats",
    "Flats - Google Chrome tips",
    "Flats - Google Chrome - Google Chrome",
  )

  expect placed("Google Chrome,{title}", "10:30", "Google", ["Acme"])[3].0
    == :assigned("Acme", :related("google"))
}

test "a browser's name shares no word with a client's file" with scenarios {
  lines = [
    "09:00,window,Illustrator,google-ads.ai",
    "09:10,save,Illustrator,~/Clients/Acme/google-ads.ai",
    "09:30,window,Google Chrome,Google Ads sizes - Google Chrome",
    "10:00,window,Google Chrome,Flats to rent - Google Chrome",
    "11:30,window,chrome.exe,Football scores - Google Chrome",
    "13:00,idle,,",
  ]

  expected = "date,time,amount,files\n2027-01-05,1:00,80.00,google-ads.ai\nTotal,1:00,80.00,\n"
  with_log(lines, () => {
    expect run_command("log Acme Birch --invoice Acme --rate 80")
      == CommandResult { stdout: expected, stderr: doubt_warning("3h 00m") }
  })
}

test "a browser's name names no client, and is still printed" with scenarios {
  rows = """
    2027-01-05 09:00,window,msedge.exe,Flats to rent - Microsoft Edge
    2027-01-05 10:00,idle,,
    2027-01-06 09:00,active,,
    2027-01-06 09:00,window,msedge.exe,Edge rebrand - Microsoft Edge
    2027-01-06 09:30,idle,,
    2027-01-07 09:00,active,,
    2027-01-07 09:00,window,Edge,Football scores — Edge
    2027-01-07 09:45,idle,,
    """

  expected = """
    date,time,amount,files,work
    2027-01-06,0:30,,,msedge.exe: Edge rebrand - Microsoft Edge
    Total,0:30,,,

    """

  with_rows(rows, () => {
    expect run_command("log Edge Birch --invoice Edge --describe")
      == CommandResult { stdout: expected, stderr: doubt_warning("1h 45m") }
  })
}
