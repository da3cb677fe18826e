import server/scenarios { CommandResult, run_command }
import ./main { doubt_warning, with_log, with_rows }
import ./samples { verdicts }
import ./stretches { Verdict }

test "a chat with unread messages is still an interruption" {
  expect verdicts([
    "09:00,window,Figma,Acme",
    "09:10,window,Safari,(3) WhatsApp",
    "09:25,window,Figma,Acme",
    "10:00,idle,,",
  ])[1] == :apart(:interruption)
}

test "a cover that she's making for a site isn't a visit to it" {
  expect verdicts([
    "09:00,window,Photoshop,heron - Facebook - cover.psd",
    "09:05,save,Photoshop,Acme/heron - Facebook - cover.psd",
    "09:10,window,Slack,random",
    "09:11,window,Photoshop,heron - Facebook - cover.psd",
    "10:00,idle,,",
  ])[2] == :assigned("Acme", :same_file)
}

test "each site is an interruption in any style of title, and never in a file's name" {
  (site, unread) = (each(distracting_sites), each("", "(3) ", "(20+) "))
  title = each("SITE", "Cats - SITE", "Cats | SITE", "SITE - Cats", "Re: cats.pdf - SITE")
    .replace("SITE", site)
  page = "{unread}{title}{each("", " — Mozilla Firefox")}"
  expect kind_of(Window { app: "Firefox", title: page }, []) == :distraction

  file = "{title}{each(".psd", " (1).png", " - cover.psd", " [final].psd - Photoshop")}"
  expect kind_of(Window { app: "Photoshop", title: file }, []) is none
}

test "a site is still an interruption if a sentence after its name mentions a file" {
  expect kind_of(Window { app: "Safari", title: "Reddit - why logo.ai won't open" }, [])
    == :distraction
}

// She saves a file for Acme, takes their call, and goes back to a window, maybe after a break.
fn going_back(app: Str, title: Str, name: Str, to: Str, after_break: Bool) -> List<Verdict> {
  back = if after_break { "10:30" } else { "09:30" }
  verdicts([
    "09:00,window,{app},{title}",
    "09:10,save,{app},~/Clients/Acme/{name}",
    "09:15,window,Zoom,Acme review",
    "09:30,idle,,",
    "{back},window,{to}",
    "{back},active,,",
    "11:00,idle,,",
  ])
}

const site_files: [Str] = ["heron - SITE", "SITE", "SITE | logo", "logo (SITE)", "[SITE] heron"]

test "a client's file is placed alike whichever site is in its name" (after_break: Bool) {
  (stem, site) = (each(site_files), each(distracting_sites))
  (title, format) = each(("STEM", "sketch"), ("STEM — Edited", "pdf"), ("STEM - ad.kra", "kra"))
  outcomes = [site, "instagram"].map(word => {
    shown = title.replace("STEM", stem.replace("SITE", word))
    name = "{shown.trim_suffix(" — Edited").trim_suffix(".kra")}.{format}"
    going_back("Sketch", shown, name, "Sketch,{shown}", after_break)
  })

  expect outcomes[0] == outcomes[1]
}

test "she's asked about each visit to a client's file that looks personal" (after_break: Bool) {
  (app, title, name) = each(
    ("Illustrator", "bank-fair.ai", "bank-fair.ai"),
    ("Sketch", "bank - Facebook", "bank - Facebook.sketch"),
    ("Bank Designer", "logo.ai", "logo.ai"),  // No word of this name is distinctive.
    ("Safari", "bank.pdf", "bank.pdf"),
  )

  doubt: Verdict = :doubtful(:maybe_personal("Acme"))
  expect going_back(app, title, name, "{app},{title}", after_break)
    == [doubt, :assigned("Acme", :named), doubt]
}

test "so she is about what she exported from such a visit" {
  expect verdicts([
    "09:00,window,Illustrator,bank-fair.ai",
    "09:10,save,Illustrator,Acme/bank-fair.ai",
    "09:15,window,Zoom,Acme review",
    "09:30,window,Illustrator,bank-fair.ai",
    "09:35,save,Illustrator,Desktop/bank-fair-dark.png",
    "09:40,window,Preview,bank-fair-dark.png",
    "10:00,idle,,",
  ])[3] == :doubtful(:maybe_personal("Acme"))
}

test "mail, chat, music and sites in a browser stay interruptions, whatever she saved" (
  after_break: Bool,
) {
  (app, title, name) = each(
    ("Mail", "heron.pdf", "heron.pdf"),
    ("Slack", "bank-fair.png", "bank-fair.png"),
    ("Music", "heron - Facebook", "heron - Facebook.mp3"),
    ("Safari", "heron - Facebook", "heron - Facebook.pdf"),
    ("chrome.exe", "heron - YouTube", "heron.png"),
    ("Firefox", "bank - Reddit", "bank - Reddit.html"),
  )

  expect going_back(app, title, name, "{app},{title}", after_break)[2] == :apart(:interruption)
}

test "so does any window that doesn't show her file" (after_break: Bool) {
  other = each(
    "Safari,heron - Facebook",
    "Figma,heron - Facebook",
    "Sketch,wren - Facebook",
    "Sketch,my bank",
    "Mimestream,heron - Facebook.sketch - Gmail",
    "Mail,heron - Facebook.sketch",
    "Spotify,heron - Facebook.sketch",
  )

  expect going_back("Sketch", "heron - Facebook", "heron - Facebook.sketch", other, after_break)[2]
    == :apart(:interruption)
}

test "a background save, or her own file, leaves an interruption as it is" {
  title = each("heron - Facebook", "bank-fair")
  (front, folder) = each(("wren", "Acme"), (title, "~/Personal"))
  expect verdicts([
    "09:00,window,Sketch,{front}",
    "09:10,save,Sketch,{folder}/{title}.sketch",
    "09:15,window,Zoom,Acme review",
    "09:30,window,Sketch,{title}",
    "11:00,idle,,",
  ])[2] == :apart(:interruption)
}

test "on another day, she's asked about a client's file that looks like an interruption"
    with scenarios {
  rows = """
    2027-01-05 09:00,window,Sketch,heron - Facebook
    2027-01-05 09:10,save,Sketch,~/Clients/Acme/heron - Facebook.sketch
    2027-01-05 09:30,window,Illustrator,wedding-fair.ai
    2027-01-05 09:40,save,Illustrator,~/Clients/Acme/wedding-fair.ai
    2027-01-05 10:00,idle,,
    2027-01-06 09:00,active,,
    2027-01-06 09:00,window,Sketch,heron - Facebook
    2027-01-06 09:30,window,Safari,heron - Facebook
    2027-01-06 10:00,idle,,
    2027-01-07 09:00,active,,
    2027-01-07 09:00,window,Illustrator,wedding-fair.ai
    2027-01-07 09:20,window,Mail,wedding-fair.ai
    2027-01-07 09:30,idle,,
    """

  expected = """

    # Replace each ? with a client's name, or with - to bill nobody.

    # 30m, nothing points to one client
    #    09:00-09:30  30m  Sketch: heron - Facebook [shares "heron" with Acme] [shares "facebook" with Acme]
    2027-01-06 09:00-09:30 ?

    # 20m, it points to Acme, but looks personal
    #    09:00-09:20  20m  Illustrator: wedding-fair.ai
    2027-01-07 09:00-09:20 ?

    """

  with_rows(rows, () => {
    expect run_command("log Acme Birch --personal wedding --from 2027-01-06 --questions")
      == CommandResult { stdout: expected }
  })
}

test "going back to a client's file with a site's name is work, but not in a browser"
    with scenarios {
  lines = [
    "09:00,window,Sketch,heron - Facebook",
    "09:10,save,Sketch,~/Clients/Acme/heron - Facebook.sketch",
    "09:15,window,Zoom,Acme review",
    "09:30,window,Sketch,heron - Facebook",
    "11:00,window,Safari,heron - Facebook",
    "11:30,idle,,",
  ]

  expected = """
    date,time,amount,files
    2027-01-05,2:00,160.00,heron - Facebook.sketch
    Total,2:00,160.00,

    """

  with_log(lines, () => {
    expect run_command("log Acme Birch --invoice Acme --rate 80")
      == CommandResult { stdout: expected }
  })
}

test "going back to a client's file with a personal word is doubtful" with scenarios {
  lines = [
    "09:00,window,Illustrator,wedding-fair.ai",
    "09:10,save,Illustrator,~/Clients/Acme/wedding-fair.ai",
    "09:15,window,Zoom,Acme review",
    "09:30,window,Illustrator,wedding-fair.ai",
    "11:00,window,Illustrator,our-wedding.ai",
    "11:30,idle,,",
  ]

  expected = "date,time,amount,files\n2027-01-05,0:15,,\nTotal,0:15,,\n"
  with_log(lines, () => {
    expect run_command("log Acme Birch --personal wedding --invoice Acme")
      == CommandResult { stdout: expected, stderr: doubt_warning("1h 45m") }
  })
}
