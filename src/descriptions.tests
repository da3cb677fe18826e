import ./clients { Clients }
import ./decisions { Decisions }
import ./samples { tuesday }

fn studio() -> Settings {
  Settings {
    clients: Clients(["Acme", "Acme Labs", "Birch", "Cedar"], [("Jo Park", "Birch")]),
    personal: ["my bank", "?"],
    decisions: Decisions(),
    step: 900,
  }
}

fn work_on(day: Day, client: Text = "Acme") -> Text? { work_for(client, day, studio()) }

// She spends a minute in each of these windows, and decides that all of the time is Acme's.
fn work_after(windows: [Str]) -> Text? {
  var lines = List<Text>()
  for at, window in windows { lines.push("09:{at.zero_pad(2)},window,{window}") }
  lines.push("09:{windows.size.zero_pad(2)},idle,,")
  work_on(tuesday(lines.map(line => line[..]), "2027-01-05 09:00-10:00 Acme"))
}

test "the longest window is chosen, and in a tie the first" {
  expect work_after(["Zoom,Call", "Figma,Mark", "Mail,Brief", "Figma,Mark"]) == "Figma: Mark"
  expect work_after(["Mail,Brief", "Zoom,Call", "Figma,Mark"]) == "Mail: Brief"
  expect work_after(["Mail,Brief", "Zoom,Call", "Figma,Mark", "Figma,Mark", "Zoom,Call"])
    == "Zoom: Call"
}

test "only a window's time under the client's entries counts" {
  lines = [
    "09:00,window,Zoom,Acme review",
    "09:30,window,Safari,Serif fonts",
    "11:00,window,Figma,Birch label",
    "12:00,idle,,",
  ]
  rest = each("?", "-", "Birch", "Acme")
  day = tuesday(lines, "2027-01-05 09:30-09:50 Acme\n2027-01-05 09:50-11:00 {rest}")
  expect work_on(day) == if rest == "Acme" { "Safari: Serif fonts" } else { "Zoom: Acme review" }
  expect work_on(day, "Cedar") is none
}

test "windows that the draft writes alike are one" {
  (one, other, written) = each(
    ("Figma,Mark @ 50%", "Figma,Mark @ 200%", "Figma: Mark"),
    ("Mail,Re: brief", "Mail: Re,brief", "Mail: Re: brief"),
    ("Figma,a\tb", "Figma,a\u{1b}b", "Figma: a\u{fffd}b"),
    ("Figma,שלום\u{200e}", "Figma,שלום", "Figma: שלום"),
  )
  expect work_after(["Zoom,Call", one, other]) == written
  expect work_after(["Zoom,Call", "Figma,Mark", "Figma,MARK"]) == "Zoom: Call"
}

fn expect_passed_over(window: Str) {
  expect work_after([window, window, "Zoom,Call"]) == "Zoom: Call"
  expect work_after([window]) is none
}

test "a window is passed over if it has no title or is personal" {
  expect_passed_over(
    each(
      "Procreate,",
      "Procreate,\u{200e}\u{a0}",
      "Safari,MY-BANK: payments",
      "My Bank,Statements",
      "Safari,My Ba\u{200e}nk",
      "My Ba\u{200e}nk,Statements",
      "Safari,My\u{200e}Bank",
    )
  )
}

test "a personal phrase has to be whole, and within the app or the title" {
  expect work_after(["Safari,My banknotes?"]) == "Safari: My banknotes?"
  expect work_after(["Find My,Bank Street"]) == "Find My: Bank Street"
}
