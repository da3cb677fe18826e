// Recognizes the windows that look like interruptions. `verdict_on_lookalike`, in owners.stet, says
// what becomes of them.
import ./activity { Window }
import ./documents
import ./endings
import ./phrases
import ./titles

const leisure_apps: [Str] = ["spotify", "music", "podcasts", "tv", "netflix", "steam"]

const message_apps: [Str] = [
  "mail", "outlook", "thunderbird", "messages", "slack", "discord", "whatsapp", "telegram",
  "signal",
]

const browsers: [Str] = [
  "safari", "chrome", "chromium", "firefox", "edge", "msedge", "arc", "brave", "opera", "vivaldi",
]

const distracting_sites: [Str] = ["gmail", "facebook", "reddit", "youtube", "netflix", "whatsapp"]

pub type Kind =
  | leisure      // It's in a music, video or games app, where even a song may have a client's name.
  | personal     // It has one of her personal words.
  | distraction  // It's mail, chat or a site such as YouTube.

// `personal` has her own words and phrases, which may be in an app's name or in a title.
pub fn kind_of(window: Window, personal: [Text]) -> Kind? {
  (app, title) = (phrases.words(window.app), phrases.words(window.title))
  if app.any(word => leisure_apps.has(word)) { return :leisure }
  for phrase in personal.map(each => phrases.words(each)) {
    if phrases.has_phrase(app, phrase) or phrases.has_phrase(title, phrase) { return :personal }
  }

  if app.any(word => message_apps.has(word)) or shows_site(window) { :distraction } else { none }
}

// Says whether a window that looks like an interruption may be work on a file that it shows. Only
// the app that saved the file can show that a site's name is no visit to the site.
pub fn may_be_work_on_file(window: Window, saved_by: Str) -> Bool {
  app = phrases.words(window.app)
  if app.any(word => leisure_apps.has(word) or message_apps.has(word)) { return false }
  not shows_site(window) or (window.app == saved_by and not app.any(word => browsers.has(word)))
}

// A site's name has to be a whole part of the title, and outside the name of any file that it
// shows. So youtube-banner.ai and "Facebook - cover.psd" are still work.
fn shows_site(window: Window) -> Bool {
  var rest = without_unread_count(window.title)
  files =
    documents.shown_in(rest, window.app).filter(each => endings.stops_with_known_format(each.name))
  if files.first_where(each => not each.runs_on) is some(file) {
    rest = rest.cut_text(file.name).1 else panic("a document is a piece of its title")
  }

  titles.mentions(rest).any(part => distracting_sites.has(phrases.words(part).join(" ")))
}

// Sites put it first, as in "(20+) Facebook".
fn without_unread_count(title: Str) -> Str {
  (count, some(rest)) = (title.strip_prefix("(") else return title).cut(')') else return title
  if count.trim_suffix("+").to_u64() is none { title } else { rest }
}

expect kind_of(Window { app: "Safari", title: "Cats - YouTube" }, []) == :distraction
expect kind_of(Window { app: "Illustrator", title: "youtube-banner.ai" }, []) is none
expect kind_of(Window { app: "OUTLOOK.EXE", title: "Inbox" }, []) == :distraction
expect kind_of(Window { app: "Safari", title: "My Bank: Log in" }, ["my bank"]) == :personal
