// Reads the designer's log: a CSV with the columns time, event, app and detail.
import csv
import time
import ./spans { Second, Stamp }
import ./titles

pub data Window { app: Text, title: Text }

// Writes the window as the draft and an invoice name it.
pub fn Window.label(self) -> Text {
  if @title.is_empty() { @app } else { "{@app}: {@title}" }
}

// Returns as much of the title as may name a client, or share a word with their work.
pub fn Window.subject(self) -> Text { titles.without_app_name(@title, @app) }

// What the log says about where her attention was. A save is deliberately not one of these.
pub type Change = window(Window) | idle | active

pub data Signal { at: Second, offset: time.Offset, change: Change }

// `front` is the window that she was in when the save was logged, or none if she was idle.
pub data Save { at: Second, app: Text, path: Text, front: Window? = none }

// Both lists are in order of time. Lines with the same time keep the order that they had.
pub type Activity { pub readonly signals: List<Signal>, pub readonly saves: List<Save> }
  claim signals_in_order(@signals) and saves_in_order(@saves)

pub spec fn signals_in_order(all: [Signal]) -> Bool {
  every later in 0..all.size {
    every earlier in 0..later { all[earlier].at <= all[later].at }
  }
}

pub spec fn saves_in_order(all: [Save]) -> Bool {
  every later in 0..all.size {
    every earlier in 0..later { all[earlier].at <= all[later].at }
  }
}

type Row = signal(Signal) | save(Save)

fn Row.at(self) -> Second {
  match self {
    :signal(signal) => signal.at
    :save(save) => save.at
  }
}

// A mistake in one of her files.
pub data BadLine { line: Int, message: Text }

pub fn parse(text: Str) -> Activity {
  var rows = read_rows(text) catch csv.ParseError(e) {
    fail BadLine { line: e.line, message: "{e.kind.message()}" }
  }

  // A save often has the same time as her next move, so only the rows' order tells where she was.
  rows.sort_by(row => row.at())
  var signals = List<Signal>(), saves = List<Save>()
  var window: Window? = none, is_idle = false
  for done, row in rows {
    // Both lists stay in order, since nothing in them is later than the next row.
    invariant signals_in_order(signals) and saves_in_order(saves)
    invariant done == rows.size or every signal in signals { signal.at <= rows[done].at() }
    invariant done == rows.size or every save in saves { save.at <= rows[done].at() }

    match row {
      :save(save) => saves.push(Save { ..save, front: if is_idle { none } else { window } })
      :signal(signal) => {
        match signal.change {
          :window(front) => window = front
          :idle => is_idle = true
          :active => is_idle = false
        }

        signals.push(signal)
      }
    }
  }

  Activity { signals, saves }
}

fn read_rows(text: Str) -> List<Row> {
  var reader = csv.named_reader(text, ','), rows = List<Row>()
  reader.rename_columns(name => name.trim().lower_ascii())
  if not ["time", "event", "app", "detail"].all(name => reader.names.has(name)) {
    fail BadLine { line: 1, message: "expected the header time,event,app,detail" }
  }

  var has_offsets: Bool? = none
  while reader.next() {
    line = reader.line
    stamp = Stamp.parse(cell(reader, "time"))
      else fail BadLine { line, message: "expected a time such as 2027-01-05 09:30:00" }

    // A time with an offset can't be put in order with one that has none.
    if has_offsets == some(stamp.offset is none) {
      fail BadLine { line, message: "give an offset from UTC on every line or on none" }
    }

    has_offsets = stamp.offset is not none
    rows.push(read_row(stamp, reader))
  }

  rows
}

fn read_row(stamp: Stamp, row: csv.Reader) -> Row {
  (app, detail) = (cell(row, "app"), cell(row, "detail"))
  change: Change = match cell(row, "event").lower_ascii() {
    "idle" => :idle
    "active" => :active
    "window" if app.is_empty() => fail BadLine { line: row.line, message: "a window needs an app" }
    "window" => :window(Window { app, title: titles.without_zoom(detail) })
    "save" if app.is_empty() or detail.is_empty() => {
      fail BadLine { line: row.line, message: "a save needs an app and a path" }
    }
    "save" => return :save(Save { at: stamp.at, app, path: detail })
    else => fail BadLine { line: row.line, message: "expected window, save, idle or active" }
  }

  :signal(Signal { at: stamp.at, offset: stamp.offset else 0, change })
}

fn cell(row: csv.Reader, column: Str) -> Text {
  (row.get(column) else panic("the header was checked")).trim()
}
