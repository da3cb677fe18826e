import server/scenarios { CommandResult, run_command }
import ./main { with_log }
import ./samples { tuesday, verdicts }

// Returns the verdict on a web page that's open from 09:10 until `end`, between two documents.
fn browsing(first: Str, second: Str, end: Str) -> Verdict {
  verdicts([
    "09:00,window,Figma,{first}",
    "09:10,window,Safari,Serif fonts",
    "{end},window,Figma,{second}",
    "10:30,idle,,",
  ])[1]
}

test "a short gap in one client's work is theirs, and a long one is doubtful" {
  expect browsing("Acme", "Acme", "09:30") == :assigned("Acme", :surrounded)
  expect browsing("Acme", "Acme", "09:30:01") == :doubtful(:near(["Acme"]))
}

test "even a second between two clients stays unassigned" {
  second = each("Birch", "Acme and Birch")
  expect browsing("Acme", second, "09:10:01") == :doubtful(:near(["Acme", "Birch"]))
}

test "work on one side isn't enough" {
  expect browsing("Acme", "Untitled", "09:11") == :doubtful(:near(["Acme"]))
  expect browsing("Untitled", "Acme", "09:11") == :doubtful(:near(["Acme"]))
  expect browsing("Untitled", "Untitled", "09:11") == :doubtful(:no_clue)
}

test "a gap is bridged around an interruption, but not across a break" {
  expect verdicts([
    "09:00,window,Figma,Acme",
    "09:10,window,Slack,random",
    "09:12,window,Safari,Serif fonts",
    "09:15,window,Figma,Acme",
    "09:20,window,Safari,Serif fonts",
    "09:21,idle,,",
    "09:37,active,,",
    "09:37,window,Figma,Acme",
    "09:40,idle,,",
  ]) is [_, :apart(:interruption), :assigned("Acme", :surrounded), _, :doubtful(_), _]
}

test "a glance at another client's window is an interruption, and a longer look is work" {
  expect verdicts([
    "09:00,window,Figma,Acme",
    "09:10,window,Mail,Birch",
    "09:10:29,window,Figma,Acme",
    "09:20,window,Mail,Birch",
    "09:20:30,window,Figma,Acme",
    "09:30,idle,,",
  ]) is [_, :apart(:glance), _, :assigned("Birch", _), :apart(:shared_minute), _]
}

const heron: List<Str> = ["09:00,window,Sketch,heron", "09:05,save,Sketch,Acme/heron.sketch"]

test "a client's work extends through related browsing, before it and after it" {
  expect verdicts(
    heron + [
      "08:30,window,Safari,Heron - Wikipedia",
      "09:10,window,Safari,heron in flight - Pinterest",
      "09:50,window,Safari,logo ideas - Pinterest",
      "10:00,idle,,",
    ]
  )
    == [
      :assigned("Acme", :related("heron")),
      :assigned("Acme", :saved),
      :assigned("Acme", :related("heron")),
      :doubtful(:near(["Acme"])),
    ]
}

test "between two clients, related browsing is only a hint" {
  day = tuesday(heron + ["09:10,window,Safari,Heron", "09:15,window,Figma,Birch", "09:30,idle,,"])
  expect day.stretches[1].verdict == :doubtful(:near(["Acme", "Birch"]))
  expect day.stretches[1].hints == [Hint { term: "heron", clients: ["Acme"] }]
}

test "related browsing is still between two clients if the second's window stays for hours" {
  (title, decided) = each(("Birch", ""), ("Untitled", "2027-01-05 10:00-12:01 Birch"))
  lines = heron + ["09:30,window,Safari,Heron", "10:00,window,Figma,{title}", "12:01,idle,,"]
  expect tuesday(lines, decided).stretches[1].verdict == :doubtful(:near(["Acme", "Birch"]))
}

test "a gap isn't bridged if it looks like another client's work" {
  expect verdicts(
    heron + [
      "09:10,window,Figma,Birch",
      "09:15,window,Safari,Heron",
      "09:16,window,Figma,Birch",
      "09:30,idle,,",
    ]
  )[2] == :doubtful(:near(["Birch"]))
}

test "a background save doesn't make browsing related" {
  expect verdicts([
    "09:00,window,Figma,Acme",
    "09:05,save,Dropbox,Acme/heron.ai",
    "09:10,window,Safari,Heron",
    "09:30,idle,,",
  ])[1] == :doubtful(:near(["Acme"]))
}

test "an autosave that puts a file in doubt doesn't give its browsing to another client" {
  other = each("Birch", "Cedar")
  found = verdicts(
    heron + [
      "09:10,window,Figma,{other}",
      "09:12,save,Sketch,Birch/heron.sketch",
      "09:15,window,Safari,Heron",
      "09:25,window,Figma,{other}",
      "09:30,idle,,",
    ]
  )

  expect found[0] == :doubtful(:contested(["Acme", "Birch"]))
  expect found[2] == :doubtful(:near([other]))
}

fn two_pages_until(last: Str, decided: Str) -> List<Verdict> {
  lines: List<Text> = [
    "09:00,window,Figma,Acme",
    "09:10,window,Safari,Serif fonts",
    "09:15,window,Safari,Script fonts",
    "09:20,window,Figma,{last}",
    "09:30,idle,,",
  ]

  tuesday(lines.map(line => line[..]), "2027-01-05 {decided}").stretches.map(each => each.verdict)
}

test "a guess is withdrawn if a decision leaves it between two clients" {
  decided = each("09:20-09:30 Birch", "09:15-09:20 Birch")
  expect two_pages_until("Acme", decided)[1] == :doubtful(:near(["Acme", "Birch"]))
}

test "deciding part of a doubt doesn't decide the rest" {
  expect two_pages_until("Birch", "09:15-09:20 Acme") is [_, :doubtful(_), :assigned("Acme", _), _]
}

test "a rate in a title doesn't hide that the page is personal" {
  expect verdicts([
    "09:00,window,Figma,Acme",
    "09:10,window,Safari,Savings @ 4.5% - My Bank",
    "09:25,window,Figma,Acme",
    "10:00,idle,,",
  ])[1] == :apart(:interruption)
}

test "her save in a silence neither bills it nor supports a guess" {
  expect verdicts(
    heron + [
      "12:00,window,Safari,Heron",
      "12:10,window,Sketch,heron",
      "12:20,window,Figma,Acme",
      "12:30,idle,,",
    ]
  ) is [:doubtful(:silent), :doubtful(:near(_)), :doubtful(:near(_)), :assigned("Acme", :named)]
}

test "a window that may be a client's file or her own ends the work before it" with scenarios {
  lines = [
    "09:00,window,Figma,Acme",
    "09:30,window,Safari,Slab serifs",
    "09:35,window,Illustrator,logo.ai",
    "09:36,save,Illustrator,~/Clients/Birch/logo.ai",
    "09:37,save,Illustrator,~/Desktop/logo.ai",
    "09:40,window,Figma,Acme",
    "10:10,idle,,",
  ]

  expected = """

    # Replace each ? with a client's name, or with - to bill nobody.

    # 5m, amid work for Acme and Birch
    #    09:30-09:35  5m  Safari: Slab serifs
    2027-01-05 09:30-09:35 ?

    # 5m, it may be Birch's file, or your own of the same name
    #    09:35-09:40  5m  Illustrator: logo.ai
    #                       saved ~/Clients/Birch/logo.ai
    #                       saved ~/Desktop/logo.ai
    2027-01-05 09:35-09:40 ?

    """

  with_log(lines, () => {
    expect run_command("log Acme Birch --questions") == CommandResult { stdout: expected }
  })
}
