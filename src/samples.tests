// Helpers for tests that draft a timesheet for the clients Acme, Birch and Cedar.
import ./activity
import ./clients { Clients }
import ./days { Day }
import ./decisions
import ./settings { Settings }
import ./sheet { Sheet }
import ./stretches { Verdict }

pub fn settings(decided: Str = "") -> Settings {
  known = Clients(["Acme", "Birch", "Cedar"])
  Settings {
    clients: known,
    personal: ["bank"],
    decisions: decisions.parse(decided, known),
    step: 900,
  }
}

pub fn draft(log: Str, decided: Str) -> Sheet {
  sheet.draft(activity.parse(log), settings(decided))
}

// Each line is a line of the log, without its date.
pub fn tuesday(lines: [Str], decided: Str = "") -> Day {
  log = "time,event,app,detail\n" + lines.map(line => "2027-01-05 {line}").join("\n")
  draft(log, decided).days[0]
}

pub fn verdicts(lines: [Str]) -> List<Verdict> {
  tuesday(lines).stretches.map(stretch => stretch.verdict)
}
