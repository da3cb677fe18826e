import server/scenarios { CommandResult, run_command }
import ./activity { Window }
import ./main { doubt_warning, with_rows }
import ./paths
import ./phrases
import ./titles

fn counts(title: Str, path: Str, app: Str = "Illustrator", at: Int = 30) -> Bool {
  visit = Visit { span: Span { start: 0, end: 60 }, window: Window { app: "Illustrator", title } }
  not in_front(visit, [Save { at, app, path, front: visit.window }]).is_empty()
}

test "a save counts if the title shows its file" {
  title = each(
    "Logo.ai* @ 200% (RGB/Preview)",
    "logo — Edited",
    "Illustrator - [logo.ai]",
    "~/Clients/Acme/logo.ai",
  )

  expect counts(title, "/Users/mia/Clients/Acme/logo.ai")
  expect counts("logo - round 2 (blue).ai @ 50%", "Acme/logo - round 2 (blue).ai")
}

test "a save by another app, or at another time, is in the background" {
  expect not counts("logo.ai", "Acme/logo.ai", app: "Dropbox")
  expect not counts("logo.ai", "Acme/logo.ai", at: each(-1, 61))
}

test "a save at the end of a visit counts only if she hadn't left yet" {
  window = Window { app: "Illustrator", title: "logo.ai" }
  front: Window? = each(none, some(window), some(Window { ..window, title: "Export" }))
  save = Save { at: 60, app: "Illustrator", path: "Acme/logo.ai", front }
  counted = in_front(Visit { span: Span { start: 0, end: 60 }, window }, [save])
  expect counted.has(save) == (front == window)
}

test "so is a save of another document by the app in front" {
  title = each("old logo.ai", "logo - old.ai", "logo.psd", "Acme/work/logo.ai", "Export", "")
  expect not counts(title, "Birch/work/logo.ai")
}

test "an export is named after the document, or comes from an export dialog" {
  expect counts("heron.ai @ 50%", "Desktop/heron-dark@2x.PNG")
  expect counts("Export for Screens…", "Desktop/Artboard 1.svg")
  expect not counts(each("heron.ai", "export-bank.ai"), "Birch/leaf.png")
  expect not counts("heron.ai @ 66.7% (RGB/Preview)", "Birch/preview.png")
}

test "a file with the name of the one in front is another file if it's in another folder" {
  name = each("logo.ai", "logo.png", "brief.pdf")
  title = "~/Desktop/{name}{each("", " (page 1 of 2)", " - Preview")}"
  expect counts(title, "/Users/mia/Desktop/{name}")
  expect not counts(title, "/Users/mia/Clients/Birch/{name}")
}

test "a picture or a PDF that's in front is saved like any document" {
  name = each("logo.png", "brief.pdf")
  expect counts(name, "Acme/{name}")
  expect counts("~/Desktop/{name}", "Acme/{paths.stem(name)}.svg")
}

test "a longer name in another format doesn't show a file" {
  expect not counts(each("logo (1).pdf", "logo - old.psd", "logo [final].SVG"), "Birch/logo.ai")
  expect counts("logo - Paint.NET", "Birch/logo.pdn")
}

test "a picture or a PDF is no export if another app saves it, or it has another name" {
  format = each("png", "pdf")
  expect not counts(each("heron.ai", "Export"), "Birch/heron.{format}", app: "Dropbox")
  expect not counts("heron.ai", "Birch/{each("herons", "old heron", "leaf")}.{format}")
}

test "the end of a longer name isn't another file's name" {
  expect not counts("heron - logo.ai", "Birch/logo.ai")
}

test "nor is the start of a longer name, in an office format" {
  expect not counts("brief (1).doc", "Birch/brief.docx")
}

test "a second PDF isn't an export of the PDF in front" {
  expect not counts("brief.pdf", "Birch/brief 2.pdf")
}

test "a client's folder isn't her home folder" {
  expect not counts("~/work/logo.ai", "~/Clients/Birch/work/logo.ai")
}

test "an export counts if the title starts with the app's name" {
  expect counts("Illustrator - [heron.ai]", "Acme/heron.png")
}

// The next tests know which file is in front, and make its title from that. So they don't depend on
// how the program takes a title apart.
const title_styles: [Str] = [
  "FILE",
  "*FILE - Illustrator",
  "FILE — Edited",
  "FILE (page 1 of 2)",
  "Illustrator - [FILE]",
  "Adobe Illustrator 2027 (64-bit) - FILE",
]

const stems: [Str] = ["logo", "logo 2", "logo (1)", "logo - old", "heron - logo", "v2 [old] logo"]
const formats: [Str] = ["ai", "doc", "docx", "pdf", "png"]

test "of all the files with similar names, only the one in front and its exports count" {
  (stem, format) = (each(stems), each(formats))
  title = each(title_styles).replace("FILE", "{stem}.{format}")
  for saved_stem in stems {
    for saved_format in formats {
      is_hers = if saved_format == format {
        saved_stem == stem
      } else {
        saved_format is "pdf" | "png" and saved_stem.starts_with(stem)
      }

      expect counts(title, "Birch/{saved_stem}.{saved_format}") == is_hers
    }
  }
}

const homes: [Str] = ["~", "/Users/mia", "/home/mia", `C:\Users\mia`]
const places: [Str] = ["~", "~/work", "~/Birch", "~/Birch/work", "/work", "/Volumes/Birch/work"]

test "if the title has a whole path, a file of that name counts only in that folder" {
  (place, home) = (each(places), each(homes))
  shown = place.replace("~", each("~", home))
  title = each(title_styles).replace("FILE", "{shown}/logo.ai")
  for saved_in in places {
    expect counts(title, "{saved_in.replace("~", home)}/logo.ai") == (saved_in == place)
  }
}

test "no title or path causes a panic" (title: Text, path: Text) {
  _ = counts(titles.without_zoom("{title}{each("", " @ ", " — ", "/", ".")}{path}"), path)
}

test "a layer that's named like a file doesn't hide the document, or its export" {
  title = "heron.{each("psd", "kra")} (photo.png, RGB/8)"
  expect counts(title, "Acme/{titles.first_part(title)}")
  expect counts(title, "Acme/heron-dark.png")
  expect not counts(title, "Birch/photo.png")
}

test "the first words of a title aren't a name whose ending is hidden" {
  (title, stem) = each(("heron.v2 final", "heron.v2"), ("heron [v2] copy", "heron [v2]"))
  expect not counts(title, "Birch/{stem}.sketch")
}

table Joint | text: Str {
  blank     | " "
  stop      | ". "
  dot       | "."
  dots      | "..."
  dot_first | " ."
  slash     | "/"
  spaced    | " / "
  backslash | "\\"
}

// The last word stands by itself, since "lucia.maps" would look just like a file.
test "whatever joins a page's words, its export has to begin with them all" (
  first: Joint,
  second: Joint,
  third: Joint,
) {
  page = "st{first.text}lucia{second.text}beach{third.text}maps {each("online", "2027")}"
  title = each(title_styles).replace("FILE", page)
  words = phrases.words(page)
  for from in 0..words.size {
    for until in from + 1..=words.size {
      name = words[from..until].join(" ")
      expect counts(title, "Birch/{name} brief.pdf") == (name == words.join(" "))
    }
  }
}

test "nor is a page's name shortened at its last word, if that's no file's ending" {
  (page, piece) = each(
    ("Visit St. Lucia", "Visit St"),
    ("Booking.com", "Booking"),
    ("Brand v2.1", "Brand v2"),
    ("Wait...what", "Wait"),
    ("The .ai format", "The"),
    ("r/design", "design"),
    ("Home / Fonts", "Fonts"),
    ("https://example.com/design", "design"),
  )

  title = each(title_styles).replace("FILE", page)
  expect not counts(title, "Birch/{piece} brief.pdf")
  expect counts(title, "Birch/{phrases.words(page).join(" ")} 2.pdf")
}

test "an export needs only a real file's name, whatever its format and folder" {
  (stem, format) = (each("heron", "St. Lucia", "v1.2"), each("ai", "kra", "3dm", "c4d", "FCStd"))
  folder = each("", "my work/", "~/a.b/", "/Volumes/My Disk/", `C:\Users\mia\my work\`)
  title = each(title_styles).replace("FILE", "{folder}{stem}.{format}")
  expect counts(title, "Birch/{stem}-dark.png")
  expect not counts(title, "Birch/{each("St", "v1", "work")}-dark.png")
}

test "so it does if a whole path hides the ending, or words follow a known format" {
  title = each("~/my work/heron", "/work/heron", `C:\work\heron`, `\\nas\heron`, "heron.ai, page 2")
  expect counts(title, "Birch/heron-dark.png")
}

test "an export is named after the document, whatever follows its name in the title"
    with scenarios {
  rows = """
    2027-01-05 09:00,window,Rhino,flask.3dm (2 MB) - Rhinoceros 8
    2027-01-05 09:10,save,Rhino,~/Clients/Acme/flask-front.png
    2027-01-05 09:30,idle,,
    2027-01-06 09:00,active,,
    2027-01-06 09:00,window,Krita,"heron.kra (photo.png, RGB/8)"
    2027-01-06 09:10,save,Krita,~/Clients/Acme/heron-dark.png
    2027-01-06 09:20,save,Krita,~/Clients/Birch/photo.png
    2027-01-06 09:30,idle,,
    2027-01-07 09:00,active,,
    2027-01-07 09:00,window,Krita,wren.kra 100%
    2027-01-07 09:10,save,Krita,~/Clients/Acme/wren-dark.png
    2027-01-07 09:45,idle,,
    2027-01-08 09:00,active,,
    2027-01-08 09:00,window,Illustrator,"egret.ai, page 2"
    2027-01-08 09:10,save,Illustrator,~/Clients/Acme/egret-small.pdf
    2027-01-08 09:30,idle,,
    """

  expected = """
    date,time,amount,files
    2027-01-05,0:30,,flask-front.png
    2027-01-06,0:30,,heron-dark.png
    2027-01-08,0:30,,egret-small.pdf
    Total,1:30,,

    """

  with_rows(rows, () => {
    expect run_command("log Acme Birch --invoice Acme")
      == CommandResult { stdout: expected, stderr: doubt_warning("45m") }
  })
}

test "a download isn't the export of a page with a dot or a slash in its title" with scenarios {
  rows = """
    2027-01-05 09:00,window,Safari,St. Lucia holidays - Expedia
    2027-01-05 09:01,save,Safari,~/Clients/Birch/St Albans shopfront.pdf
    2027-01-05 10:00,idle,,
    2027-01-06 09:00,active,,
    2027-01-06 09:00,window,Safari,Is this kerning off? : r/design
    2027-01-06 09:01,save,Safari,~/Clients/Birch/design-brief.pdf
    2027-01-06 09:30,idle,,
    2027-01-07 09:00,active,,
    2027-01-07 09:00,window,Krita,heron.kra
    2027-01-07 09:20,save,Krita,~/Clients/Birch/heron-dark.png
    2027-01-07 09:30,idle,,
    2027-01-08 09:00,active,,
    2027-01-08 09:00,window,Inkscape,~/Desktop/my work/wheat.svg - Inkscape
    2027-01-08 09:20,save,Inkscape,~/Clients/Birch/wheat-small.png
    2027-01-08 09:45,idle,,
    """

  expected = """
    date,time,amount,files
    2027-01-07,0:30,,heron-dark.png
    2027-01-08,0:45,,wheat-small.png
    Total,1:15,,

    """

  with_rows(rows, () => {
    expect run_command("log Acme Birch --invoice Birch")
      == CommandResult { stdout: expected, stderr: doubt_warning("1h 30m") }
  })
}
