import server/scenarios { CommandResult, run_command, write_file }
import ./main { with_log }
import ./paths
import ./samples { studio, tuesday }

// She opens and saves each of these in turn, and decides that all of the time is Acme's.
fn named_after_saving(saved: [Str]) -> List<Text> {
  var lines = List<Text>()
  for at, path in saved {
    now = "09:{at.zero_pad(2)}"
    lines.push("{now},window,Illustrator,{paths.last_name(path)}")
    lines.push("{now}:30,save,Illustrator,{path}")
  }

  lines.push("10:00,idle,,")
  day = tuesday(lines.map(line => line[..]), "2027-01-05 09:00-10:00 Acme")
  expect day.stretches.sum(stretch => stretch.saved.size) == saved.size
  names_for("Acme", day, studio())
}

test "a file is named only if it's in the client's folder and no other's" {
  expect named_after_saving([
    "~/Desktop/rough.ai",
    "/Users/acme/Desktop/sketch.ai",
    "Birch/wheat.ai",
    "Acme/references/Birch/loaf.ai",
    "Jo Park/Acme/crumb.ai",
    `D:\Work\ACME\Final\heron.ai`,
  ]) == ["heron.ai"]
}

test "a name is left out if it names another client or has a personal phrase" {
  expect named_after_saving([
    "Acme/like-BIRCH.ai",
    "Acme/for jo_park.ai",
    "Acme/Acme Labs.ai",
    "Acme/My-Bank details.ai",
    "Acme/acme birchwood.ai",
    "Acme/my bank/river bank.ai",
  ]) == ["acme birchwood.ai", "river bank.ai"]
}

test "each name comes once, with the spelling and in the order of its first save" {
  expect named_after_saving([
    "Birch/HERON.ai",
    "Acme/Wren.ai",
    "Acme/heron.ai",
    "Acme/Final/WREN.ai",
    "Acme/egret.ai",
    "Acme/Wren.ai",
  ]) == ["Wren.ai", "heron.ai", "egret.ai"]
}

test "an export comes in its turn, though the draft lists it with its window's first visit" {
  day = tuesday([
    "09:00,window,Illustrator,heron.ai",
    "09:05,save,Illustrator,Acme/heron.ai",
    "09:10,window,Illustrator,wren.ai",
    "09:15,save,Illustrator,Acme/wren.ai",
    "09:20,window,Illustrator,heron.ai",
    "09:25,save,Illustrator,Acme/heron.png",
    "09:30,idle,,",
  ])
  expect names_for("Acme", day, studio()) == ["heron.ai", "wren.ai", "heron.png"]
}

test "a save isn't named if it was in the background, or outside the client's entries" {
  lines = [
    "09:00,window,Illustrator,heron.ai",
    "09:05,save,Illustrator,Acme/heron.ai",
    "09:06,save,Illustrator,Acme/egret.ai",
    "09:07,save,Dropbox,Acme/contract.pdf",
    "09:30,window,Illustrator,wren.ai",
    "09:35,save,Illustrator,Acme/wren.ai",
    "13:00,idle,,",
  ]
  answer = each("?", "-", "Birch", "Acme")
  day = tuesday(lines, "2027-01-05 12:00-13:00 {answer}")
  expect names_for("Acme", day, studio()).join(" ")
    == if answer == "Acme" { "heron.ai wren.ai" } else { "heron.ai" }
  expect names_for("Birch", day, studio()).is_empty()
}

test "a name is shown as in the draft, and an invisible mark can't hide a client in it" {
  expect named_after_saving([
    "Acme/a\u{1b}[2J\tb.ai",
    "Acme/שלום\u{200e}.ai",
    "Acme/Bir\u{200e}ch.ai",
    "Acme/Birch\u{200e}logo.ai",
  ]) == ["a\u{fffd}[2J\u{fffd}b.ai", "שלום.ai"]
}

test "an invoice names only the client's own files, each once" with scenarios {
  lines = [
    "09:00,window,Illustrator,+heron.ai",
    "09:05,save,Illustrator,~/Clients/Acme/+heron.ai",
    "09:10,save,Illustrator,~/Clients/Acme/pitch.ai",
    "09:15,save,Illustrator,~/Desktop/heron-rough.png",
    `09:20,save,Illustrator,"~/Clients/Acme/heron, dark.png"`,
    `09:25,save,Illustrator,"~/Clients/Acme/Final/Heron, Dark.png"`,
    "09:28,save,Illustrator,~/Clients/Acme/heron tattoo.png",
    "09:30,window,Illustrator,like-birch.ai",
    "09:40,save,Illustrator,~/Clients/Acme/like-birch.ai",
    "09:45,window,Illustrator,wheat.ai",
    "09:50,save,Illustrator,~/Clients/Birch/wheat.ai",
    "10:00,idle,,",
  ]

  expected = """
    date,time,amount,files
    2027-01-05,1:00,,"'+heron.ai; heron, dark.png"
    Total,1:00,,

    """

  with_log(lines, () => {
    write_file("mine", "2027-01-05 09:30-10:00 Acme\n")
    expect run_command("log Acme Birch --invoice Acme --personal tattoo --decisions mine")
      == CommandResult { stdout: expected }
  })
}
