import ./samples
import ./stretches { Verdict }

// Returns the verdict on a window in a short gap in Acme's work. `next_day` is a later title.
fn amid_acme(title: Str, next_day: Str = "Untitled") -> Verdict {
  rows = """
    2027-01-05 09:00,window,Figma,Acme Bakery
    2027-01-05 09:10,window,Figma,{title}
    2027-01-05 09:25,window,Figma,Acme Bakery
    2027-01-05 10:00,idle,,
    2027-01-06 09:00,active,,
    2027-01-06 09:00,window,Figma,{next_day}
    2027-01-06 10:00,idle,,
    """
  known = Clients(["Acme Bakery", "Birch Bakery", "Cedar Books"])
  settings = samples.settings_for(known)
  samples.first_day(rows, settings).stretches[1].verdict
}

test "a word from another client's name stops a guess, though the log has no work of theirs" {
  expect amid_acme("Birch moodboard") == :doubtful(:near(["Acme Bakery"]))
}

test "each word of a name points to the clients who have it, whoever else she works for" {
  next_day = each("Untitled", "Birch Bakery", "Cedar Books", "Birch Bakery and Cedar Books")
  expect amid_acme("Acme", next_day) == :assigned("Acme Bakery", :related("acme"))
  expect amid_acme("Bakery", next_day) == :assigned("Acme Bakery", :surrounded)
  expect amid_acme(each("Birch", "Cedar", "Books"), next_day) == :doubtful(:near(["Acme Bakery"]))
}

// Returns how each window is placed, amid work for Acme, who have a file that's named after `word`.
fn placed(window: Str, until: Str, word: Str, clients: [Text]) -> List<(Verdict, List<Hint>)> {
  rows = """
    2027-01-05 09:00,window,Illustrator,heron {word}.ai
    2027-01-05 09:05,save,Illustrator,Acme/heron {word}.ai
    2027-01-05 09:08,window,Figma,Acme
    2027-01-05 09:10,window,Safari,heron photos
    2027-01-05 09:15,window,{window}
    2027-01-05 {until},window,Figma,Acme
    2027-01-05 13:00,idle,,
    """
  settings = samples.settings_for(Clients(clients), ["bank"])

  samples.first_day(rows, settings).stretches.map(stretch => (stretch.verdict, stretch.hints))
}

// The window lasts for a short gap, a long one or a silence.
test "the app's name at the end of a title changes nothing about whose time it is" {
  (app, shown, word) = each(
    ("chrome.exe", "Google Chrome", "Google"),
    ("msedge.exe", "MICROSOFT EDGE", "Edge"),
    ("msedge.exe", "Microsoft\u{200b} Edge", "Microsoft"),
    ("Navigator", "mozilla firefox", "Firefox"),
    ("Opéra", "OPÉRA", "Opéra"),
    ("Brave - Beta", "Brave - Beta", "Brave"),
  )

  page = each("", "Flats", "Birch label", "heron", "My bank", "Cats - YouTube", "{word} - Flats")
  (dash, until) = (each(" - ", " – ", " — "), each("09:20", "10:30", "12:30"))
  clients: List<Text> = ["Acme", "Birch", each(word, "Cedar")]
  expect placed("{app},{page}{dash}{shown}", until, word, clients)
    == placed("{app},{page}", until, word, clients)
}

test "any other part of a title still counts, and so does a site's name" {
  title = each(
    "Flats - Google Search",
    "Flats | Google Chrome",
    "Google Chrome - Flats",
    "Flats - Google Chrome tips",
    "Flats - Google Chrome - Google Chrome",
  )

  expect placed("Google Chrome,{title}", "10:30", "Google", ["Acme"])[3].0
    == :assigned("Acme", :related("google"))
}
