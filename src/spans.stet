// Times and spans of time, to the second. Lengths come from real time, so a change of the clocks
// adds nothing. Dates and times of day come from the designer's own clock.
import time

pub const seconds_per_day = 86_400

// Seconds since 1970, with room for the years 0 to 9999.
pub type Second = Int where -100_000_000_000 <= it <= 300_000_000_000

// `offset` is how many minutes her clock was ahead of UTC, if the log says.
pub data Stamp { at: Second, offset: time.Offset? }

// From `start` up to but not including `end`.
pub data Span { start: Second, end: Second, offset: time.Offset = 0 } where start < end

// Reads "2027-01-05 09:30", which may have seconds, a T for the space, and Z or an offset.
pub fn Stamp.parse(text: Str) -> Stamp? {
  date = try time.Date.parse(try text.slice(0, 10))
  if (try text.get(10)) is not (' ' | 'T') { return none }

  rest = text[11..]
  zone_at = rest.find_in(zone_marks) else rest.size
  local = midnight_of(date) + (try parse_time_of_day(rest[..zone_at].trim_end()))
  if zone_at == rest.size { return Stamp { at: local, offset: none } }

  offset = try parse_offset(rest[zone_at..])

  // This time may be shown by another line's offset, which mustn't take it past the last date.
  at = local - offset * 60
  if at + seconds_per_day > time.max_millis / 1000 { none } else { Stamp { at, offset } }
}

const zone_marks = ascii_set("Z+-")

// Reads Z, or an offset such as +01:00.
pub fn parse_offset(text: Str) -> time.Offset? {
  if text.find_in(zone_marks) != 0 { return none }
  (_, offset) = time.Timestamp.parse_zoned("2000-01-01T00:00:00{text}") catch _ { return none }
  offset
}

pub fn offset_text(offset: time.Offset) -> Text {
  (if offset < 0 { "-" } else { "+" }) + time_text(offset.abs() * 60)
}

// Returns the seconds since midnight.
pub fn parse_time_of_day(text: Str) -> Int? {
  (try time.TimeOfDay.parse(text)).ms_since_midnight() / 1000
}

pub fn midnight_of(date: time.Date) -> Second { date.day_number() * seconds_per_day }

pub fn Span.seconds(self) -> Size { @end - @start }

pub spec fn Span.has(self, at: Int) -> Bool { @start <= at < @end }

pub spec fn Span.is_part_of(self, whole: Span) -> Bool {
  whole.start <= @start and @end <= whole.end and @offset == whole.offset
}

pub fn Span.day_number(self) -> Int { (@start + @offset * 60).floor_div(seconds_per_day) }

pub fn Span.date(self) -> time.Date { time.Date.from_day_number(@day_number()) }

// Returns when the day began on which this span starts.
fn Span.day_start(self) -> Int { @day_number() * seconds_per_day - @offset * 60 }

pub fn Span.day_end(self) -> Int { @day_start() + seconds_per_day }

pub spec fn Span.is_within_day(self) -> Bool {
  (@start + @offset * 60).floor_div(86_400) == (@end - 1 + @offset * 60).floor_div(86_400)
}

// Says whether `next` starts just as this span ends, on the same day by the same clock.
pub fn Span.runs_into(self, next: Span) -> Bool {
  @end == next.start and @offset == next.offset and @day_number() == next.day_number()
}

// Writes a span that lies within one day, as in "09:00-09:30:15" or "23:00-24:00".
pub fn Span.clock_text(self) -> Text { "{@start_text()}-{@end_text()}" }

pub fn Span.start_text(self) -> Text { time_text(@start - @day_start()) }

pub fn Span.end_text(self) -> Text { time_text(@end - @day_start()) }

// Returns the date by the clock that has this offset.
pub fn date_at(at: Second, offset: time.Offset) -> time.Date {
  time.Date.from_day_number((at + offset * 60).floor_div(seconds_per_day))
}

// Writes a time by the clock that has this offset, as in "2027-01-05 09:30".
pub fn date_and_time_text(at: Second, offset: time.Offset) -> Text {
  "{date_at(at, offset)} {time_text((at + offset * 60).floor_mod(seconds_per_day))}"
}

fn time_text(since_midnight: Int) -> Text {
  minute = "{(since_midnight / 3600).zero_pad(2)}:{(since_midnight / 60 % 60).zero_pad(2)}"
  if since_midnight % 60 == 0 { minute } else { "{minute}:{(since_midnight % 60).zero_pad(2)}" }
}

// Writes a length exactly, as in "1h 05m" or "2m 30s".
pub fn length_text(seconds: Int) -> Text {
  if 0 < seconds < 60 { return "{seconds}s" }
  minutes = seconds / 60
  whole = if minutes < 60 { "{minutes}m" } else { "{minutes / 60}h {(minutes % 60).zero_pad(2)}m" }
  if seconds % 60 == 0 { whole } else { "{whole} {(seconds % 60).zero_pad(2)}s" }
}
