import ./samples
import ./stretches { Verdict }

// Returns the verdict on a window in a short gap in Acme's work. `next_day` is a later title.
fn amid_acme(title: Str, next_day: Str = "Untitled") -> Verdict {
  rows = """
    2027-01-05 09:00,window,Figma,Acme Bakery
    2027-01-05 09:10,window,Figma,{title}
    2027-01-05 09:25,window,Figma,Acme Bakery
    2027-01-05 10:00,idle,,
    2027-01-06 09:00,active,,
    2027-01-06 09:00,window,Figma,{next_day}
    2027-01-06 10:00,idle,,
    """
  known = Clients(["Acme Bakery", "Birch Bakery", "Cedar Books"])
  settings = samples.settings_for(known)
  samples.first_day(rows, settings).stretches[1].verdict
}

test "a word from another client's name stops a guess, though the log has no work of theirs" {
  expect amid_acme("Birch moodboard") == :doubtful(:near(["Acme Bakery"]))
}

test "each word of a name points to the clients who have it, whoever else she works for" {
  next_day = each("Untitled", "Birch Bakery", "Cedar Books", "Birch Bakery and Cedar Books")
  expect amid_acme("Acme", next_day) == :assigned("Acme Bakery", :related("acme"))
  expect amid_acme("Bakery", next_day) == :assigned("Acme Bakery", :surrounded)
  expect amid_acme(each("Birch", "Cedar", "Books"), next_day) == :doubtful(:near(["Acme Bakery"]))
}
