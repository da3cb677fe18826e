// Her home folder points to no client, whatever her account is called.
import server/scenarios { CommandResult, run_command }
import ./clients { Clients, known_clients }
import ./main { with_log }
import ./samples
import ./stretches { Verdict }

// Her account may have a client's name, an alias, or a word that's in a client's name or files.
const accounts: [Str] = ["acme", "Birch", "Jo Park", "jo.park", "cedar", "heron"]

const home_folders: [Str] = [
  "/Users/NAME",
  "/home/NAME",
  "/USERS/NAME",
  `C:\Users\NAME`,
  "d:/users/NAME",
  `\\?\C:\Users\NAME`,
  "file:///Users/NAME",
]

const title_styles: [Str] = [
  "PATH",
  "*PATH - Illustrator",
  "Illustrator - [PATH]",
  "PATH — Birch",
  "Birch (PATH)",
  "Opening “PATH”",
  "mac:PATH",
]

fn namesakes() -> Clients {
  Clients(["Acme", "Birch", "Cedar Books", "Users", "Home", "C"], [("Jo Park", "Birch")])
}

// Returns the verdicts on a day in which she has a window with this title, and saves this path.
fn verdicts_with(title: Str, path: Str) -> List<Verdict> {
  rows = """
    2027-01-05 09:00,window,Illustrator,heron.ai
    2027-01-05 09:05,save,Illustrator,Acme/heron.ai
    2027-01-05 09:10,window,Illustrator,{title}
    2027-01-05 09:15,save,Illustrator,{path}
    2027-01-05 09:25,window,Figma,Acme
    2027-01-05 09:30,idle,,
    """
  settings = samples.settings_for(namesakes())

  samples.first_day(rows, settings).stretches.map(stretch => stretch.verdict)
}

test "a home folder names no more clients than ~, and her account's name changes no verdict" {
  (home, style) = (each(home_folders), each(title_styles + ["tattoo.ai"]))
  known = namesakes()
  for rest in ["", "/tattoo.ai", "/Birch/tattoo.ai", "/Acme/Users/Birch/tattoo.ai"] {
    plain = home.replace("NAME", "mia") + rest
    expected = verdicts_with(style.replace("PATH", plain), plain)
    for account in accounts {
      path = home.replace("NAME", account) + rest

      // Without a slash after it, only a Windows account's name can have a blank.
      if rest == "" and account.has(' ') and home.contains("/") { continue }
      title = style.replace("PATH", path)
      expect known.holding(path) == known.holding("~{rest}")
      expect known.named_in(title) == known.named_in(style.replace("PATH", "~{rest}"))
      expect verdicts_with(title, path) == expected
    }
  }
}

test "a folder that's only called Users or home is like any other" {
  path = each(
    "Users/Acme",
    "~/home/Acme",
    "./Users/Acme",
    "/Volumes/Work/Users/Acme",
    "Work (old)/home/Acme",
    "/homes/Acme",
    `D:\home\Acme`,
    "D:/home/Acme",
    `\\home\Acme`,
    "https://example.com/users/acme",
    "https://home/acme",
  )

  expect known_clients().holding("{path}/logo.ai") == ["Acme"]
  expect known_clients().named_in("Finder - {path}") == ["Acme"]
}

test "an account's name ends where its path does, and the words around it stay apart" {
  expect known_clients().named_in(each("/Users/birch to Acme", `C:\Users\Jo Park - Acme`))
    == ["Acme"]
  expect known_clients().named_in("/Users/birch - Acme/Birch") == ["Acme", "Birch"]
  expect known_clients().named_in(`C:\Users\Jo (Birch)\logo.ai`).is_empty()
  expect known_clients().named_in("Copy /home/birch/a.ai to /home/birch/Acme") == ["Acme"]
  expect known_clients().named_in("Acme /Users/jo/Labs") == ["Acme"]
}

test "her home folder isn't a client's because an alias has her name" with scenarios {
  lines = [
    "09:00,window,Illustrator,heron.ai",
    "09:30,save,Illustrator,/Users/jo/Clients/Acme/heron.ai",
    "10:00,window,Illustrator,/Users/jo/Desktop/tattoo.ai",
    "10:30,save,Illustrator,/Users/jo/Desktop/tattoo.ai",
    "11:00,window,Zoom,Call with Jo",
    "11:30,idle,,",
  ]

  expected = """
    Tuesday 2027-01-05
      Acme   1h 00m to bill  1h 00m worked
      Birch     30m to bill     30m worked
      Total  1h 30m to bill  1h 30m worked

      09:00-10:00  Acme  1h 00m
        09:00-10:00  1h 00m  Illustrator: heron.ai [saved in the client's folder]
                               saved /Users/jo/Clients/Acme/heron.ai

      11:00-11:30  Birch  30m
        11:00-11:30  30m  Zoom: Call with Jo [the title names the client]

    All days
      Acme   1h 00m to bill  1h 00m worked
      Birch     30m to bill     30m worked
      Total  1h 30m to bill  1h 30m worked

    Doubtful, and not billed  1h 00m

      2027-01-05 10:00-11:00  1h 00m  amid work for Acme and Birch
        10:00-11:00  1h 00m  Illustrator: /Users/jo/Desktop/tattoo.ai
                               saved /Users/jo/Desktop/tattoo.ai

    """

  with_log(lines, () => {
    expect run_command("log Acme Birch --alias Jo=Birch") == CommandResult { stdout: expected }
  })
}
