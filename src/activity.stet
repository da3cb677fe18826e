// Reads the designer's log: a CSV with the columns time, event, app and detail.
import csv
import time
import ./spans { Second, Stamp }

pub data Window { app: Text, title: Text }

// What the log says about where her attention was. A save is deliberately not one of these.
pub type Change = window(Window) | idle | active

pub data Signal { at: Second, offset: time.Offset, change: Change }

pub data Save { at: Second, app: Text, path: Text }

// Both lists are in order of time. Lines with the same time keep the order that they had.
pub type Activity { pub readonly signals: List<Signal>, pub readonly saves: List<Save> }
  claim signals_in_order(@signals) and saves_in_order(@saves)

pub spec fn signals_in_order(all: [Signal]) -> Bool {
  every later in 0..all.size {
    every earlier in 0..later { all[earlier].at <= all[later].at }
  }
}

pub spec fn saves_in_order(all: [Save]) -> Bool {
  every later in 0..all.size {
    every earlier in 0..later { all[earlier].at <= all[later].at }
  }
}

// The lines in the order that they were written.
data Rows { signals: List<Signal> = [], saves: List<Save> = [] }

// A mistake in one of her files.
pub data BadLine { line: Int, message: Text }

pub fn parse(text: Str) -> Activity {
  var rows = read_rows(text) catch csv.ParseError(e) {
    fail BadLine { line: e.line, message: "{e.kind.message()}" }
  }

  rows.signals.sort_by(signal => signal.at)
  rows.saves.sort_by(save => save.at)
  Activity { signals: rows.signals, saves: rows.saves }
}

fn read_rows(text: Str) -> Rows {
  var reader = csv.named_reader(text, ','), rows = Rows {}
  reader.rename_columns(name => name.trim().lower_ascii())
  if not ["time", "event", "app", "detail"].all(name => reader.names.has(name)) {
    fail BadLine { line: 1, message: "expected the header time,event,app,detail" }
  }

  var has_offsets: Bool? = none
  while reader.next() {
    line = reader.line
    stamp = Stamp.parse(cell(reader, "time"))
      else fail BadLine { line, message: "expected a time such as 2027-01-05 09:30:00" }

    // A time with an offset can't be put in order with one that has none.
    if has_offsets == some(stamp.offset is none) {
      fail BadLine { line, message: "give an offset from UTC on every line or on none" }
    }

    has_offsets = stamp.offset is not none
    rows.add(stamp, reader)
  }

  rows
}

fn Rows.add(edit self, stamp: Stamp, row: csv.Reader) {
  (app, detail) = (cell(row, "app"), cell(row, "detail"))
  change: Change = match cell(row, "event").lower_ascii() {
    "idle" => :idle
    "active" => :active
    "window" if app.is_empty() => fail BadLine { line: row.line, message: "a window needs an app" }
    "window" => :window(Window { app, title: detail })
    "save" if app.is_empty() or detail.is_empty() => {
      fail BadLine { line: row.line, message: "a save needs an app and a path" }
    }
    "save" => {
      @saves.push(Save { at: stamp.at, app, path: detail })
      return
    }
    else => fail BadLine { line: row.line, message: "expected window, save, idle or active" }
  }

  @signals.push(Signal { at: stamp.at, offset: stamp.offset else 0, change })
}

fn cell(row: csv.Reader, column: Str) -> Text {
  (row.get(column) else panic("the header was checked")).trim()
}
