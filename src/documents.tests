// Which file a title shows, as the draft acts on it. saves.tests has the exports.
import server/scenarios { CommandResult, run_command }
import ./main { doubt_warning, with_log, with_rows }
import ./random_titles { name_pieces, text_of }
import ./samples { verdicts }
import ./stretches { Verdict }

// Two of these can fill the 255 bytes that a disk allows for a name.
type Picks = List<u8> where it.size <= 25

const document_titles: [Str] = [
  "FILE",
  "*FILE - Editor",
  "FILE* @ 50% (Birch logo, RGB/8)",
  "Editor - [FILE]",
  "*FILE-1.0 (RGB color 8-bit gamma integer, sRGB-elle.icc, 2 layers) 800x600 – GIMP",
]

// In these, no mark shows where the name ends.
const all_titles: List<Str> = document_titles + ["FILE: view 2", "FILE 100% - Editor"]

// Amid Birch's work, she saves a file for Acme from a window, and later goes back to that window.
// Returns the verdicts on those two visits.
fn saving_and_returning(title: Str, name: Str) -> (Verdict, Verdict) {
  found = verdicts([
    "09:00,window,Figma,Birch",
    "09:10,window,Editor,\"{title}\"",
    "09:11,save,Editor,~/Clients/Acme/{name}",
    "09:20,window,Figma,Birch",
    "09:30,window,Editor,\"{title}\"",
    "09:40,window,Figma,Birch",
    "09:50,idle,,",
  ])

  (found[1], found[3])
}

fn expect_shown(title: Str, name: Str) {
  expect saving_and_returning(title, name)
    == (:assigned("Acme", :saved), :assigned("Acme", :same_file))
}

test "a title that starts with a file's name shows it, whatever marks the name has" (
  before: Picks,
  after: Picks,
) {
  stem = "{text_of(before, name_pieces)} heron {text_of(after, name_pieces)}".trim()
  name = "{stem}.{each("ai", "kra")}"
  expect_shown(each(all_titles).replace("FILE", name), name)
}

test "so it does if the name has an ending or a percentage in the middle, or a run of marks" {
  stem = each(
    "heron.psd - copy",
    "St.Lucia [heron]",
    "heron @ 50% off",
    "heron @ 50% - poster",
    "- [ heron",
    "heron [",
    "heron Inc.",
  )
  name = "{stem}.{each("ai", "kra")}"
  expect_shown(each(document_titles).replace("FILE", name), name)
}

test "a title that leaves out the ending shows the file too, whatever marks its name has" {
  stem = each("", "[", "*", "[WIP] ", "** ", "[[a]] ", "(a) ")
    + "heron"
    + each("", "]", "*", " [v2]", " [a][b]", " (1) **", ".psd [old]", " @ night")
  title = each("NAME", "NAME — Edited", "*NAME", "Editor - [*NAME]").replace("NAME", stem)
  expect_shown(title, "{stem}.sketch")
}

test "in any title, a client's file with a common name isn't guessed to be another's" {
  title = each(all_titles).replace("FILE", "[v2] logo.ai")
  expect saving_and_returning(title, "[v2] logo.ai")
    == (:assigned("Acme", :saved), :doubtful(:near(["Birch"])))
}

test "in any title, a longer name doesn't show a file" {
  longer = each(
    "heron - logo.ai",
    "[WIP] logo.ai",
    "logo (1).pdf",
    "logo [v2].ai",
    "logo.ai.pdf",
    "logo.ai copy.pdf",
    "logo.ai-1.0.pdf",
    "logo.aiff",
  )
  title = each(all_titles).replace("FILE", longer)
  expect saving_and_returning(title, "logo.ai").0 is not :assigned("Acme", _)
}

test "her save counts if the name has brackets, or the title is GIMP's" with scenarios {
  view = "(RGB color 8-bit gamma integer, GIMP built-in sRGB, 2 layers) 800x600"
  rows = """
    2027-01-05 09:00,window,Figma,Birch packaging
    2027-01-05 09:30,window,Illustrator,[WIP] heron.ai @ 100% (RGB/Preview)
    2027-01-05 09:40,save,Illustrator,~/Clients/Acme/[WIP] heron.ai
    2027-01-05 09:48,window,Figma,Birch packaging
    2027-01-05 10:00,idle,,
    2027-01-06 09:00,active,,
    2027-01-06 09:00,window,Figma,Birch packaging
    2027-01-06 09:30,window,GIMP,"*heron.xcf-1.0 {view} – GIMP"
    2027-01-06 09:40,save,GIMP,~/Clients/Acme/heron.xcf
    2027-01-06 09:48,window,Figma,Birch packaging
    2027-01-06 10:00,idle,,
    2027-01-07 09:00,active,,
    2027-01-07 09:00,window,Figma,Birch packaging
    2027-01-07 09:30,window,Illustrator,heron - logo.ai
    2027-01-07 09:40,save,Illustrator,~/Clients/Acme/logo.ai
    2027-01-07 09:48,window,Figma,Birch packaging
    2027-01-07 10:00,idle,,
    """

  expected = """
    date,time,amount,files
    2027-01-05,0:15,20.00,[WIP] heron.ai
    2027-01-06,0:15,20.00,heron.xcf
    Total,0:30,40.00,

    """

  with_rows(rows, () => {
    expect run_command("log Acme Birch --invoice Acme --rate 80")
      == CommandResult { stdout: expected, stderr: doubt_warning("18m") }
  })
}

test "a client's file whose name ends with a bracket stays off another's invoice" with scenarios {
  lines = [
    "09:00,window,Figma,Birch packaging",
    "09:06,window,Sketch,heron [v2]",
    "09:20,save,Sketch,~/Clients/Acme/heron [v2].sketch",
    "09:24,window,Figma,Birch packaging",
    "09:30,idle,,",
  ]

  expected = """
    date,time,amount,files,work
    2027-01-05,0:15,20.00,,Figma: Birch packaging
    Total,0:15,20.00,,

    """

  with_log(lines, () => {
    expect run_command("log Acme Birch --invoice Birch --rate 80 --describe")
      == CommandResult { stdout: expected }
  })
}
