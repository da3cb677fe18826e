// Helpers for tests that draft a timesheet. Unless a test says otherwise, the clients are Acme,
// Birch and Cedar, and "bank" is personal.
import ./activity
import ./clients { Clients }
import ./days { Day }
import ./decisions
import ./settings { Settings }
import ./sheet { Sheet }
import ./stretches { Verdict }

pub fn settings(decided: Str = "") -> Settings {
  settings_for(Clients(["Acme", "Birch", "Cedar"]), ["bank"], decided)
}

// These have a name inside another's, an alias, and a personal phrase with no word in it.
pub fn studio() -> Settings {
  known = Clients(["Acme", "Acme Labs", "Birch", "Cedar"], [("Jo Park", "Birch")])
  settings_for(known, ["my bank", "?"])
}

pub fn settings_for(known: Clients, personal: [Text] = [], decided: Str = "") -> Settings {
  Settings { clients: known, personal, decisions: decisions.parse(decided, known), step: 900 }
}

// Returns a log that has these rows below its header.
pub fn log_of(rows: Str) -> Text { "time,event,app,detail\n{rows}\n" }

// Puts the date of one Tuesday before each line.
pub fn on_tuesday(lines: [Str]) -> Text { lines.map(line => "2027-01-05 {line}").join("\n") }

pub fn draft(log: Str, decided: Str) -> Sheet {
  sheet.draft(activity.parse(log), settings(decided))
}

pub fn first_day(rows: Str, chosen: Settings) -> Day {
  sheet.draft(activity.parse(log_of(rows)), chosen).days[0]
}

// Each line is a line of the log, without its date.
pub fn tuesday(lines: [Str], decided: Str = "") -> Day {
  first_day(on_tuesday(lines), settings(decided))
}

pub fn verdicts(lines: [Str]) -> List<Verdict> {
  tuesday(lines).stretches.map(stretch => stretch.verdict)
}
