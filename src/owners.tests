import server/scenarios { CommandResult, run_command }
import ./main { doubt_warning, with_rows }
import ./samples { verdicts }

test "a save or an export into a client's folder gives the window to that client" {
  path = each("Acme/logo.ai", "Acme/out/logo@2x.png")
  expect verdicts([
    "09:00,window,Illustrator,logo.ai",
    "09:20,save,Illustrator,{path}",
    "09:30,idle,,",
  ]) == [:assigned("Acme", :saved)]
}

test "background saves neither take a window nor add time" {
  expect verdicts([
    "09:00,window,Illustrator,acme.ai",
    "09:10,save,Illustrator,Birch/leaf.ai",
    "09:20,window,Safari,leaf.ai",
    "09:25,save,Illustrator,Birch/leaf.ai",
    "09:30,idle,,",
    "09:40,save,Safari,Birch/leaf.ai",
  ]) is [:assigned("Acme", :named), :doubtful(_)]
}

test "a save counts if she leaves in the same minute or second" {
  expect verdicts([
    "09:00,window,Illustrator,heron.ai",
    "10:00,save,Illustrator,Acme/heron.ai",
    "10:00,{each("idle,,", "window,Slack,random")}",
  ]) == [:assigned("Acme", :saved)]
}

test "an autosave doesn't count because she arrives in the same minute or second" {
  expect verdicts([
    "09:00,window,Illustrator,logo.ai",
    "09:00,idle,,",
    "10:00,save,Illustrator,Birch/logo.ai",
    "10:00,active,,",
    "11:00,idle,,",
  ]) == [:doubtful(:no_clue)]
}

test "a save from a dialog counts for the document that comes forward at the same time" {
  (dialog, name) = each(("Save As", "logo.ai"), ("Untitled-1", "logo.ai"), ("Export", "logo.png"))
  expect verdicts([
    "09:00,window,Illustrator,{dialog}",
    "09:00,save,Illustrator,Acme/{name}",
    "09:00,window,Illustrator,logo.ai",
    "10:00,idle,,",
  ]) == [:assigned("Acme", :saved)]
}

test "a save from one document doesn't count for the next" {
  expect verdicts([
    "09:00,window,Illustrator,Acme/logo.ai",
    "10:00,save,Illustrator,Acme/logo.ai",
    "10:00,window,Illustrator,logo.ai",
    "11:00,window,Figma,Birch",
    "11:30,idle,,",
  ])[1] == :doubtful(:near(["Acme", "Birch"]))
}

test "a title and a save that disagree are doubtful" {
  expect verdicts([
    "09:00,window,Illustrator,acme.ai",
    "09:20,save,Illustrator,Birch/acme.ai",
    "09:30,idle,,",
  ]) == [:doubtful(:contested(["Acme", "Birch"]))]
}

test "an autosave of another client's file of the same name can't take the window" {
  expect verdicts([
    "09:00,window,Illustrator,logo.ai",
    "09:10,save,Illustrator,Birch/logo.ai",
    "09:20,window,Illustrator,Acme/logo.ai",
    "09:25,save,Illustrator,Acme/logo.ai",
    "09:30,idle,,",
  ]) == [:doubtful(:contested(["Birch", "Acme"])), :assigned("Acme", :saved)]
}

test "nor can it take the window from a file of her own" {
  expect verdicts([
    "09:00,window,Illustrator,logo.ai",
    "09:20,save,Illustrator,~/Personal/logo.ai",
    "09:30,save,Illustrator,Birch/logo.ai",
    "10:00,idle,,",
  ]) is [:doubtful(_)]
}

table Folder  | path: Str {
  acme        | "Acme"
  acme_drafts | "Acme/drafts"
  birch       | "Birch"
  desktop     | "~/Desktop"
}

// Cedar's work is on both sides, to show that a doubt doesn't turn into a guess.
test "logo.ai is billed exactly if each logo.ai that was saved is one client's" (
  others: List<(Folder, Bool)>,
) {
  var lines: List<Text> = [
    "09:00,window,Figma,Cedar",
    "09:10,window,Illustrator,logo.ai",
    "09:11,save,Illustrator,Acme/logo.ai",
    "09:20,window,Figma,Cedar",
    "09:30,idle,,",
  ]

  for (folder, is_later) in others {
    lines.push("09:{if is_later { 25 } else { 15 }},save,Illustrator,{folder.path}/logo.ai")
  }

  verdict = verdicts(lines.map(line => line[..]))[1]
  if others.any(((folder, _)) => folder is :birch | :desktop) {
    expect verdict is :doubtful(_)
  } else {
    expect verdict == :assigned("Acme", :saved)
  }
}

test "a copy on her desktop raises no doubt if it's an export, or if its name is telling" {
  (title, name) =
    each(("logo.ai", "logo.png"), ("heron.ai", "heron.ai"), ("logo.ai - Acme", "logo.ai"))
  expect verdicts([
    "09:00,window,Illustrator,{title}",
    "09:20,save,Illustrator,~/Desktop/{name}",
    "09:30,save,Illustrator,Acme/{name}",
    "10:00,idle,,",
  ]) == [:assigned("Acme", :saved)]
}

test "a client's file is followed through the sitting, and so is its export" {
  expect verdicts([
    "09:00,window,Sketch,heron — Edited",
    "09:05,window,Mail,Birch",
    "09:10,window,Sketch,heron",
    "09:15,save,Sketch,Acme/heron.sketch",
    "09:16,save,Sketch,Desktop/heron@2x.png",
    "09:20,window,Preview,heron@2x.png",
    "09:25,window,Mail,Birch",
    "09:30,window,Safari,Heron - Wikipedia",
    "09:35,idle,,",
  ])
    is [
      :assigned("Acme", :same_file),
      :assigned("Birch", _),
      :assigned("Acme", :saved),
      :assigned("Acme", :same_file),
      :assigned("Birch", _),
      :doubtful(_),
    ]
}

test "a name that any client's file could have isn't followed" {
  expect verdicts([
    "09:00,window,Illustrator,logo-final.ai",
    "09:15,save,Illustrator,Acme/logo-final.ai",
    "09:20,window,Mail,Birch",
    "09:25,window,Illustrator,logo-final.ai",
    "09:35,idle,,",
  ]) is [_, _, :doubtful(_)]
}

test "an export is followed even if she didn't save the document again first" {
  expect verdicts([
    "09:00,window,Illustrator,heron.ai",
    "09:05,save,Illustrator,Acme/heron.ai",
    "09:10,window,Slack,random",
    "09:15,window,Illustrator,heron.ai",
    "09:16,save,Illustrator,Desktop/heron.png",
    "09:20,window,Preview,heron.png",
    "09:25,window,Mail,Birch",
    "09:35,idle,,",
  ])[3] == :assigned("Acme", :same_file)
}

test "a file in another folder, or with a longer name, isn't the one that she saved" {
  expect verdicts([
    "09:00,window,Illustrator,heron.ai",
    "09:20,save,Illustrator,~/Clients/Acme/heron.ai",
    "09:30,window,Illustrator,{each("~/Personal/heron.ai", "heron - tattoo.psd")}",
    "10:00,window,Figma,Birch",
    "10:30,idle,,",
  ])[1] == :doubtful(:near(["Acme", "Birch"]))
}

test "a picture that she exported for two clients goes to neither" {
  expect verdicts([
    "09:00,window,Illustrator,heron.ai",
    "09:01,save,Illustrator,Acme/heron.ai",
    "09:02,save,Illustrator,Desktop/heron-dark.png",
    "09:10,window,Illustrator,heron-dark.ai",
    "09:11,save,Illustrator,Birch/heron-dark.ai",
    "09:15,window,Slack,random",
    "09:16,window,Illustrator,heron-dark.ai",
    "09:17,save,Illustrator,Desktop/heron-dark.png",
    "09:20,window,Preview,heron-dark.png",
    "10:00,idle,,",
  ])[4] == :doubtful(:contested(["Acme", "Birch"]))
}

test "a window is followed to a file exactly if saving that file from it would have counted" {
  folder = each("", "Acme/", "~/", "~/Clients/Acme/", "~/Personal/")
  stem = each("heron", "heron (1)", "heron - tattoo", "wheat - heron")
  title = "{folder}{stem}{each("", ".ai", ".psd", ".ai.pdf")}{each("", " - Illustrator")}"
  (shown, save) = ("window,Illustrator,{title}", "save,Illustrator,~/Clients/Acme/heron.ai")
  saving = verdicts(["09:00,{shown}", "09:10,{save}", "09:30,idle,,"])
  looking = verdicts([
    "09:00,window,Illustrator,heron.ai",
    "09:10,{save}",
    "09:15,window,Slack,random",
    "09:20,{shown}",
    "09:30,idle,,",
  ])

  expect (looking[2] is :assigned("Acme", :named | :same_file))
    == (saving[0] is :assigned("Acme", :named | :saved))
}

// She saves a client's document, and exports it to each format in turn. Each export but the last is
// opened to make the next.
fn exports(hour: Int, client: Str, formats: [Str]) -> List<Text> {
  document = "heron.{formats[0]}"
  var lines: List<Text> = [
    "{hour}:00,window,Illustrator,{document}",
    "{hour}:01,save,Illustrator,{client}/{document}",
  ]

  for step in 1..formats.size {
    lines.push("{hour}:{step}0,window,Illustrator,heron.{formats[step - 1]}")
    lines.push("{hour}:{step}1,save,Illustrator,Desktop/heron.{formats[step]}")
  }

  lines
}

test "a picture belongs to each client that it came from, by however many exports" {
  (first, second) = (["ai", "eps", "pdf", "png"], ["psd", "tif", "jpg", "png"])
  lines = exports(10, "Acme", first[each(0..3)..])
    + exports(11, "Birch", second[each(0..3)..])
    + ["12:00,window,Preview,heron.png", "12:30,idle,,"]
  expect verdicts(lines.map(line => line[..])).last() is some(:doubtful(:contested([_, _])))
}

test "a name without its ending is followed only in the app that saved the file" with scenarios {
  rows = """
    2027-01-05 09:00,window,Sketch,heron
    2027-01-05 09:05,save,Sketch,~/Clients/Acme/heron.pdf
    2027-01-05 09:15,window,Figma,Birch label
    2027-01-05 09:30,window,Sketch,heron
    2027-01-05 09:45,window,Figma,heron
    2027-01-05 10:05,window,Figma,Birch label
    2027-01-05 10:20,idle,,
    """

  expected = """
    date,time,amount,files
    2027-01-05,0:30,,heron.pdf
    Total,0:30,,

    """

  with_rows(rows, () => {
    expect run_command("log Acme Birch --invoice Acme")
      == CommandResult { stdout: expected, stderr: doubt_warning("20m") }
  })
}
