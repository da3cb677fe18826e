// The command line. Only this module reads files or prints.
import cli
import io
import system
import time
import ./activity { BadLine }
import ./clients { Clients }
import ./decisions { Decisions }
import ./descriptions
import ./invoices
import ./periods { Period }
import ./rates { Rate }
import ./report
import ./settings { Settings }
import ./sheet
import ./spans

type StepMinutes = Int where 1 <= it <= 1440

// Drafts a timesheet from a log of active windows, saved files and idle periods.
data Options {
  log: cli.File,                // a CSV with the columns time, event, app and detail
  folders: List<Text>,          // each client's folder, by its name or its path
  aliases: List<(Text, Text)>,  // another name that a client goes by
  personal: List<Text>,         // an app, or words in a title, that mean it isn't work
  decisions: cli.File?,         // your decisions, in lines such as: 2027-01-05 14:00-14:30 Acme
  questions: Bool,              // print only the doubts, as decisions for you to fill in
  round: StepMinutes = 15,      // bill in steps of this many minutes
  full: Bool,                   // also list windows and doubts of under a minute
  from: time.Date?,             // show only the days from this one on, such as 2027-01-04
  to: time.Date?,               // show only the days up to and including this one
  invoice: Text?,               // print only this client's invoice, as CSV
  rate: Rate?,                  // what an hour costs on the invoice, such as 80 or 72.50
  describe: Bool,               // say what you worked on, where an invoice's line has no files
}
  where not folders.is_empty(), "name at least one client's folder",
    not (from is some(first) and to is some(last) and last < first), "--from is later than --to",
    rate is none or invoice is not none, "--rate needs --invoice",
    not describe or invoice is not none, "--describe needs --invoice",
    invoice is none or not questions, "--invoice can't be used with --questions"

Options is cli.Cli {
  log as "LOG",
  folders as "CLIENT",
  aliases as "--alias NAME=CLIENT",
  personal as "--personal WORDS",
  decisions as "--decisions FILE",
  round as "--round MINUTES",
  from as "--from DATE",
  to as "--to DATE",
  invoice as "--invoice CLIENT",
  rate as "--rate AMOUNT"
}

data Failure { exit_code: u8, message: Text }

fn read_with<T: Owned>(file: cli.File, parse: fn(Str) -> T fails BadLine) -> T {
  text = io.read_text(file.path()) catch e { fail Failure { exit_code: 2, message: "{e}" } }
  parse(text) catch e {
    fail Failure { exit_code: 1, message: "{file.text()}, line {e.line}: {e.message}" }
  }
}

fn client_to_invoice(options: Options, known: Clients) -> Text? {
  name = try options.invoice
  known.find(name)
    else fail Failure { exit_code: 2, message: "--invoice: \"{name}\" isn't one of the clients" }
}

fn settings_from(options: Options, take known: Clients) -> Settings {
  decided = if options.decisions is some(file) {
    read_with(file, text => decisions.parse(text, known))
  } else {
    Decisions()
  }

  Settings {
    clients: known,
    personal: options.personal,
    decisions: decided,
    step: options.round * 60,
  }
}

fn run(options: Options) {
  known = Clients(options.folders, options.aliases) catch e {
    fail Failure { exit_code: 2, message: e.message }
  }

  invoiced = client_to_invoice(options, known)
  settings = settings_from(options, known)
  period = Period { from: options.from, to: options.to }
  whole = sheet.draft(read_with(options.log, activity.parse), settings)
  describing = if options.describe { some(descriptions.own_saves(whole)) } else { none }
  draft = whole.within(period)
  shortest = if options.full { 0 } else { 60 }
  output = if invoiced is some(client) {
    invoices.text(draft, client, options.rate, settings, describing)
  } else if options.questions {
    report.questions(draft, shortest)
  } else {
    report.text(draft, shortest)
  }

  io.with_stdout(add => add(output)) catch e {
    fail Failure { exit_code: 3, message: "the output is incomplete: {e}" }
  }

  if invoiced is not none { warn_of_doubts(report.seconds_in_question(draft, shortest)) }
}

fn warn_of_doubts(seconds: Int) {
  if seconds == 0 { return }
  length = spans.length_text(seconds)
  io.print_error("timesheet: {length} is still doubtful, and isn't on this invoice")
}

fn main() -> u8 {
  options = cli.read<Options>("timesheet") catch e { return cli.report(e) }
  run(options) catch e {
    return io.report(e.exit_code, "timesheet: {system.unquoted_line(e.message)}")
  }

  0
}
