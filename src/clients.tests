import ./samples
import ./stretches { Verdict }

fn studio() -> Clients {
  Clients(["~/Clients/Acme/", "Acme Labs", "Birch", "BIRCH"], [("Jo Park", "birch")])
}

test "a title names a client in whole words" {
  expect studio().named_in("acme_logo-v2.ai @ 200%") == ["Acme"]
  expect studio().named_in("Call with Jo Park") == ["Birch"]
  expect studio().named_in("Birchwood furniture").is_empty()
}

test "a title can name several clients, but not by part of a longer name" {
  expect studio().named_in("Acme/Birch invoices") == ["Acme", "Birch"]
  expect studio().named_in("acme-labs brief") == ["Acme Labs"]
  expect studio().named_in("Acme Labs and Acme") == ["Acme Labs", "Acme"]
}

test "a path belongs to the folders that it's in" {
  expect studio().holding(`D:\Work\acme\Acme\birch.ai`) == ["Acme"]
  expect studio().holding("Acme/references/Birch/logo.ai") == ["Acme", "Birch"]
  expect studio().holding("Old Acme/Birch").is_empty()
}

test "a name has to mean just one client" {
  expect Clients([each("", "/", "?", "-")]) fails BadName { .. }
  expect Clients(["Acme"], [("Jo", "Birch")]) fails BadName { .. }
  expect Clients(["Acme", "Birch"], [("acme", "Birch")]) fails BadName { .. }
}

// Her account may have a client's name, an alias, or a word that's in a client's name or files.
const accounts: [Str] = ["acme", "Birch", "Jo Park", "jo.park", "cedar", "heron"]

const home_folders: [Str] = [
  "/Users/NAME",
  "/home/NAME",
  "/USERS/NAME",
  `C:\Users\NAME`,
  "d:/users/NAME",
  `\\?\C:\Users\NAME`,
  "file:///Users/NAME",
]

const title_styles: [Str] = [
  "PATH",
  "*PATH - Illustrator",
  "Illustrator - [PATH]",
  "PATH — Birch",
  "Birch (PATH)",
  "Opening “PATH”",
  "mac:PATH",
]

fn namesakes() -> Clients {
  Clients(["Acme", "Birch", "Cedar Books", "Users", "Home", "C"], [("Jo Park", "Birch")])
}

// Returns the verdicts on a day in which she has a window with this title, and saves this path.
fn verdicts_with(title: Str, path: Str) -> List<Verdict> {
  rows = """
    2027-01-05 09:00,window,Illustrator,heron.ai
    2027-01-05 09:05,save,Illustrator,Acme/heron.ai
    2027-01-05 09:10,window,Illustrator,{title}
    2027-01-05 09:15,save,Illustrator,{path}
    2027-01-05 09:25,window,Figma,Acme
    2027-01-05 09:30,idle,,
    """
  settings = samples.settings_for(namesakes())

  samples.first_day(rows, settings).stretches.map(stretch => stretch.verdict)
}

test "a home folder names no more clients than ~, and her account's name changes no verdict" {
  (home, style) = (each(home_folders), each(title_styles + ["tattoo.ai"]))
  known = namesakes()
  for rest in ["", "/tattoo.ai", "/Birch/tattoo.ai", "/Acme/Users/Birch/tattoo.ai"] {
    plain = home.replace("NAME", "mia") + rest
    expected = verdicts_with(style.replace("PATH", plain), plain)
    for account in accounts {
      path = home.replace("NAME", account) + rest

      // Without a slash after it, only a Windows account's name can have a blank.
      if rest == "" and account.has(' ') and home.contains("/") { continue }
      title = style.replace("PATH", path)
      expect known.holding(path) == known.holding("~{rest}")
      expect known.named_in(title) == known.named_in(style.replace("PATH", "~{rest}"))
      expect verdicts_with(title, path) == expected
    }
  }
}

test "a folder that's only called Users or home is like any other" {
  path = each(
    "Users/Acme",
    "~/home/Acme",
    "./Users/Acme",
    "/Volumes/Work/Users/Acme",
    "Work (old)/home/Acme",
    "/homes/Acme",
    `D:\home\Acme`,
    "D:/home/Acme",
    `\\home\Acme`,
    "https://example.com/users/acme",
    "https://home/acme",
  )

  expect studio().holding("{path}/logo.ai") == ["Acme"]
  expect studio().named_in("Finder - {path}") == ["Acme"]
}

test "an account's name ends where its path does, and the words around it stay apart" {
  expect studio().named_in(each("/Users/birch to Acme", `C:\Users\Jo Park - Acme`)) == ["Acme"]
  expect studio().named_in("/Users/birch - Acme/Birch") == ["Acme", "Birch"]
  expect studio().named_in(`C:\Users\Jo (Birch)\logo.ai`).is_empty()
  expect studio().named_in("Copy /home/birch/a.ai to /home/birch/Acme") == ["Acme"]
  expect studio().named_in("Acme /Users/jo/Labs") == ["Acme"]
}

// `place` says which folder it is, and is 0 for a bare name, which could be any of them.
table Argument  | typed: Str               | client: Str | place: Int {
  bare          | "Brand"                  | "Brand"     | 0
  bare_closed   | "brand/"                 | "Brand"     | 0
  acme          | "Clients/Acme/Brand"     | "Brand"     | 1
  acme_closed   | `clients\ACME\brand\`    | "Brand"     | 1
  birch         | "Clients/Birch/Brand"    | "Brand"     | 2
  archived      | "Old/Clients/Acme/Brand" | "Brand"     | 3
  rooted        | "/Clients/Acme/Brand"    | "Brand"     | 4
  rooted_closed | `\Clients\Acme\Brand/`   | "Brand"     | 4
  top           | "/Brand"                 | "Brand"     | 5
  cedar         | "Clients/Cedar"          | "Cedar"     | 6
}

fn are_confused(one: Argument, other: Argument) -> Bool {
  one.client == other.client and one.place != other.place and one.place > 0 and other.place > 0
}

test "folders are refused exactly if two different ones would be one client, in any order" {
  given = [each(Argument.all), each(Argument.all), each(Argument.all)]
  known = Clients(given.map(argument => "{argument.typed}")) catch e {
    named = given.filter(argument => e.message.contains("\"{argument.typed}\""))
    expect named.any(one => named.any(other => are_confused(one, other)))
    return
  }

  expect not given.any(one => given.any(other => are_confused(one, other)))
  expect known.all().size == Set.of(given.map(argument => argument.client)).size
}
