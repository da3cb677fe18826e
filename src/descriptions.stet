// Chooses the window that tells a client what a day's work was.
import unicode
import ./activity { Window }
import ./deliverables
import ./report
import ./sheet { Day, Settings }

// Returns the window that she spent longest in under a client's entries of one day, of those that
// the client may see. In a tie, it's the first.
pub fn work_for(client: Text, day: Day, settings: Settings) -> Text? {
  windows = day.stretches_for(client).group_by(stretch => as_written(stretch.window)).entry_list()
  allowed = windows.filter(alike => {
    Set.of(alike.value.map(stretch => stretch.window)).all(window => may_see(window, settings))
  })

  allowed.max_by(alike => alike.value.sum(stretch => stretch.span.seconds()))?.key
}

fn as_written(window: Window) -> Text { report.as_shown(report.window_text(window)) }

// Dropping an invisible mark can join two words, so each part is checked as it's shown too.
fn may_see(window: Window, settings: Settings) -> Bool {
  (app, title) = (report.as_shown(window.app), report.as_shown(window.title))
  not unicode.trim(title).is_empty()
    and not [window.app, window.title, app, title].any(
      part => deliverables.is_personal(part, settings)
    )
}
