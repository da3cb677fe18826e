// Makes logs that run for days, with three clients, breaks, silences, midnights, changes of the
// clocks and decisions.
import random
import time

pub table Front | cells: Str                    | named: Str {
  acme          | "Figma,Acme mark"             | "Acme"
  birch         | "Figma,Birch label"           | "Birch"
  cedar         | "Mail,Cedar"                  | "Cedar"
  invoices      | "Numbers,Acme and Birch"      | ""
  bank          | "Safari,Cedar - my bank"      | ""
  heron         | "Illustrator,heron.ai @ 50%"  | ""
  wheat         | "Illustrator,wheat.ai"        | ""
  heron_page    | "Safari,Heron - Wikipedia"    | ""
  page          | "Safari,Serif fonts"          | ""
  brief         | "Preview,~/Desktop/brief.pdf" | ""
  music         | "Spotify,Acme"                | ""
}

// `front` is the window that shows it.
pub table File | path: Str        | front: Front | owner: Str {
  heron        | "Acme/heron.ai"  | :heron       | "Acme"
  wheat        | "Birch/wheat.ai" | :wheat       | "Birch"
}

// Most are on one side or the other of a limit in NOTES.md.
pub table Wait | seconds: Int {
  no_time      | 0
  second       | 1
  glance       | 29
  look         | 30
  minute       | 60
  spell        | 290
  pause        | 900
  short_break  | 901
  short_gap    | 1200
  long_gap     | 1201
  quiet        | 7200
  silence      | 7201
  day          | 86_400
  holiday      | 86_401
}

pub table Answer | written: Str {
  acme           | "Acme"
  birch          | "Birch"
  nobody         | "-"
}

pub type Act =
  | open(Front)
  | leave
  | come_back
  | save(File)            // Illustrator saves it, whether or not it's in front.
  | change_clocks         // They go back an hour, or forward again.
  | decide(Answer, Wait)  // She later decides the time that starts now.

pub data Move { wait: Wait, act: Act }

// `shift` is how many seconds her clock is ahead of UTC.
pub data Line { at: Int, shift: Int, act: Act }

// `start` and `end` are by her own clock.
pub data Ruling { start: Int, end: Int, answer: Answer }

pub data Story { lines: List<Line> = [], rulings: List<Ruling> = [] }

// Every story starts at 23:30 by her clock, so that even a short one can pass midnight.
pub fn story_of(moves: [Move]) -> Story {
  var now = 20_800 * 86_400 - 9000, shift = 7200
  var story = Story { lines: [Line { at: now, shift, act: :open(:acme) }] }
  for move in moves {
    now += move.wait.seconds
    match move.act {
      :change_clocks => shift = 10_800 - shift
      :decide(answer, length) => {
        // Decisions that disagree are refused, so this starts after the last one.
        start = max(now + shift, story.rulings.last()?.end else 0)
        end = min(start + max(length.seconds, 1), (start / 86_400 + 1) * 86_400)
        story.rulings.push(Ruling { start, end, answer })
      }
      else => story.lines.push(Line { at: now, shift, act: move.act })
    }
  }

  story
}

// Generated lists are short, and have too many long waits to fill a sitting. These are mostly work.
pub fn busy_story(seed: u64) -> Story {
  var rng = random.new(seed), moves = List<Move>()
  for _ in 0..60 {
    wait = Wait.all[rng.below(if rng.below(4) == 0 { Wait.all.size } else { 6 })]
    is_away = moves.last()?.act == :leave
    act: Act = match rng.below(16) {
      0..=11 if is_away => :come_back
      0 => :leave
      1 | 2 => :come_back
      3 | 4 => :save(:heron)
      5 if rng.below(2) == 0 => :change_clocks
      6 => :decide(Answer.all[rng.below(3)], Wait.all[rng.below(8)])
      7 => :save(:wheat)
      else => :open(if rng.below(3) == 0 { :acme } else { Front.all[rng.below(Front.all.size)] })
    }

    moves.push(Move { wait, act })
  }

  story_of(moves)
}

pub fn Story.log_text(self) -> Text {
  rows = @lines.map(line => {
    line.with_cells(match line.act {
      :open(front) => "window,{front.cells}"
      :leave => "idle,,"
      :come_back => "active,,"
      :save(file) => "save,Illustrator,{file.path}"
      :change_clocks | :decide(_, _) => panic("these aren't lines of the log")
    })
  })

  "time,event,app,detail\n" + rows.join("")
}

// Returns a row of the log that has this line's time.
pub fn Line.with_cells(self, cells: Str) -> Text {
  local = @at + @shift
  "{date_text(local)}T{clock_text(local % 86_400)}+0{@shift / 3600}:00,{cells}\n"
}

// The latest comes first, since she can write them in any order.
pub fn Story.decisions_text(self) -> Text {
  @rulings.reversed()
    .map(ruling => {
      from = ruling.start % 86_400
      times = "{clock_text(from)}-{clock_text(from + ruling.end - ruling.start)}"
      "{date_text(ruling.start)} {times} {ruling.answer.written}\n"
    })
    .join("")
}

pub fn date_text(local: Int) -> Text { "{time.Date.from_day_number(local / 86_400)}" }

pub fn clock_text(second: Int) -> Text {
  if second == 86_400 { return "24:00" }
  "{(second / 3600).zero_pad(2)}:{(second / 60 % 60).zero_pad(2)}:{(second % 60).zero_pad(2)}"
}
