import ./samples { verdicts }

test "a chat with unread messages is still an interruption" {
  expect verdicts([
    "09:00,window,Figma,Acme",
    "09:10,window,Safari,(3) WhatsApp",
    "09:25,window,Figma,Acme",
    "10:00,idle,,",
  ])[1] == :apart(:interruption)
}

test "a cover that she's making for a site isn't a visit to it" {
  expect verdicts([
    "09:00,window,Photoshop,heron - Facebook - cover.psd",
    "09:05,save,Photoshop,Acme/heron - Facebook - cover.psd",
    "09:10,window,Slack,random",
    "09:11,window,Photoshop,heron - Facebook - cover.psd",
    "10:00,idle,,",
  ])[2] == :assigned("Acme", :same_file)
}

test "each site is an interruption in any style of title, and never in a file's name" {
  (site, unread) = (each(distracting_sites), each("", "(3) ", "(20+) "))
  title = each("SITE", "Cats - SITE", "Cats | SITE", "SITE - Cats", "Re: cats.pdf - SITE")
    .replace("SITE", site)
  page = "{unread}{title}{each("", " — Mozilla Firefox")}"
  expect kind_of(Window { app: "Firefox", title: page }, []) == :distraction

  file = "{title}{each(".psd", " (1).png", " - cover.psd", " [final].psd - Photoshop")}"
  expect kind_of(Window { app: "Photoshop", title: file }, []) is none
}

test "a site is still an interruption if a sentence after its name mentions a file" {
  expect kind_of(Window { app: "Safari", title: "Reddit - why logo.ai won't open" }, [])
    == :distraction
}
