// Reads a plan from its text. README.md describes the format.

import unicode
import ./following
import ./geometry { Leg, Length, Meters, Minute, Point, max_number }
import ./naming { appearance }
import ./plan { DelayUnit, Follow, Job, Plan, Priority, Rank, places_in_plan }

// `line` is none if the mistake is in the plan as a whole.
pub data Mistake { line: Int?, message: Text }

table Keyword | form: Str {
  gap         | "gap METERS m"
  job         | "job NAME"
  fixed       | "fixed"
  priority    | "priority NUMBER"
  length      | "length METERS m"
  start       | "start MINUTE min at METERS m"
  pause       | "pause MINUTE to MINUTE min at METERS m"
  finish      | "finish MINUTE min at METERS m"
  follow      | "follow NAME by MINUTES min"
  round       | "round delay to MINUTES min"
}

type Statement = gap(Meters) | job(Text) | detail(Detail)

type Detail =
  | priority(Priority)
  | length(Length)
  | start(Point)
  | pause(from: Point, to: Point)
  | finish(Point)
  | follow(leader: Text, minutes: Minute)
  | round(DelayUnit)

fn mistake(line: Int, message: Str) -> Mistake { Mistake { line, message } }

// An editor may start a new line at any of these, so what follows one in a comment or a name would
// look like a statement, and never be read.
fn is_line_break(c: Char) -> Bool {
  c is '\r' | '\u{b}' | '\u{c}' | '\u{85}' | '\u{2028}' | '\u{2029}'
}

// A blank line or a comment has no words.
fn read_words(line: Int, text: Str) -> List<Str> {
  if unicode.trim(text).chars.any(is_line_break) {
    fail mistake(line, "a line has to end with LF or CR LF")
  }

  words = text.words().list()
  if words.first() is some(first) and first.starts_with("#") { [] } else { words }
}

fn read_number(line: Int, word: Str, least: Int) -> Int {
  if word.parse_digits(10) is some(number) and least <= number <= max_number { return number }
  fail mistake(line, "\"{word}\" isn't a whole number from {least} to {max_number}")
}

fn read_point(line: Int, minute: Str, meter: Str) -> Point {
  Point { minute: read_number(line, minute, 0), meter: read_number(line, meter, 0) }
}

fn read_statement(line: Int, words: [Str]) -> Statement {
  match words {
    ["gap", meters, "m"] => :gap(read_number(line, meters, 0))
    ["job", _, ..] => :job(words[1..].join(" "))
    ["fixed"] => :detail(:priority(:fixed))
    ["priority", rank] => :detail(:priority(:ranked(read_number(line, rank, 1))))
    ["length", meters, "m"] => :detail(:length(read_number(line, meters, 1)))
    ["start", minute, "min", "at", meter, "m"] => :detail(:start(read_point(line, minute, meter)))
    ["finish", minute, "min", "at", meter, "m"] => :detail(:finish(read_point(line, minute, meter)))
    ["pause", from, "to", to, "min", "at", meter, "m"] =>
      :detail(:pause(read_point(line, from, meter), read_point(line, to, meter)))
    ["follow", _, .., "by", minutes, "min"] =>
      :detail(:follow(words[1..words.size - 3].join(" "), read_number(line, minutes, 0)))
    ["round", "delay", "to", minutes, "min"] => :detail(:round(read_number(line, minutes, 1)))
    else => fail mistake(line, what_was_expected(words[0]))
  }
}

fn what_was_expected(first_word: Str) -> Text {
  if Keyword.from_name(first_word) is some(keyword) { return "expected \"{keyword.form}\"" }
  keywords = Keyword.all.map(keyword => keyword.name).join(", ")
  "\"{first_word}\" isn't one of {keywords}"
}

// Its leader may be written later, so it can't be checked until the whole plan is read.
data FollowLine { line: Int, leader: Text, minutes: Minute }

// A job whose lines are still being read.
type Draft {
  line: Int,
  name: Text,
  priority: Priority? = none,
  length: Length? = none,
  route: List<Point> = [],
  is_finished: Bool = false,
  follows: List<FollowLine> = [],
  delay_unit: DelayUnit? = none,
}

fn Draft.add(edit self, line: Int, detail: Detail) {
  match detail {
    :priority(priority) => {
      if @priority is not none {
        fail mistake(line, "the job is already fixed or has a priority")
      }

      @priority = priority
    }
    :length(length) => {
      if @length is not none { fail mistake(line, "the job already has a length") }
      @length = length
    }
    :start(point) => {
      if not @route.is_empty() { fail mistake(line, "the job already has a start") }
      @route.push(point)
    }
    :pause(from, to) => {
      @move_to(line, from)
      @move_to(line, to)
    }
    :finish(point) => {
      @move_to(line, point)
      if @route.size == 1 { fail mistake(line, "the job has to last at least a minute") }
      @is_finished = true
    }
    :follow(leader, minutes) => @follows.push(FollowLine { line, leader, minutes })
    :round(minutes) => {
      if @delay_unit is not none { fail mistake(line, "the job's delay is already rounded") }
      @delay_unit = minutes
    }
  }
}

fn Draft.move_to(edit self, line: Int, next: Point) {
  if @is_finished { fail mistake(line, "the job has already finished") }
  last = @route.last() else fail mistake(line, "the job's start has to come first")
  if next == last { return }
  if next.minute < last.minute {
    fail mistake(line, "time runs backward, from minute {last.minute} to minute {next.minute}")
  }

  if next.minute == last.minute {
    fail mistake(line, "the crew can't get from {last.meter} m to {next.meter} m in no time")
  }

  @route.push(next)
}

fn Draft.lacks(self, what: Str) -> Mistake { mistake(@line, "the job \"{@name}\" needs {what}") }

fn Draft.job(self) -> Job {
  priority = @priority else fail @lacks("a priority, unless it's fixed")
  length = @length else fail @lacks("a length")
  if @route.is_empty() { fail @lacks("a start") }
  if not @is_finished { fail @lacks("a finish") }
  legs = List.filled_by(@route.size - 1, i => Leg { start: @route[i], end: @route[i + 1], length })
  Job { name: @name, priority, legs, delay_unit: @delay_unit else 1 }
}

// A plan whose lines are still being read.
type Reader {
  gap: Meters? = none,
  drafts: List<Draft> = [],
  by_name: Map<Text, Size> = Map(),  // Each draft's index, under the appearance of its name.
}

fn Reader.set_gap(edit self, line: Int, meters: Meters) {
  if @gap is not none { fail mistake(line, "the plan already has a gap") }

  // Below a job's name, it would look like that job's own gap.
  if not @drafts.is_empty() {
    fail mistake(line, "the gap has to come before the first job")
  }

  @gap = meters
}

fn Reader.start_job(edit self, line: Int, name: Str) {
  seen = appearance(name)
  if seen.is_empty() { fail mistake(line, what_was_expected("job")) }
  if naming.joined_line(seen) is some(other) {
    fail mistake(line, "the job's name holds {other}, which takes a line of its own")
  }

  if @by_name.has(seen) {
    fail mistake(line, "there's already a job called \"{name}\"")
  }

  @by_name[seen] = @drafts.size
  @drafts.push(Draft { line, name })
}

fn Reader.add_detail(edit self, line: Int, detail: Detail) {
  edit draft = @drafts.last() else fail mistake(line, "expected \"{Keyword.job.form}\" first")
  draft.add(line, detail)
}

fn Reader.finish(self) -> Plan {
  gap = @gap else fail Mistake { line: none, message: "the plan needs a line such as \"gap 50 m\"" }
  jobs = @drafts.map(draft => draft.job())
  var plan = Plan.new(gap, jobs)
  places = places_in_plan(jobs)
  for index in 0..@drafts.size { @link_leaders(index, places, edit plan) }
  plan
}

// Adds the follow lines of the draft at `index` to the plan. `places` has each draft's place in it.
fn Reader.link_leaders(self, index: Size, places: [Size], edit plan: Plan) {
  follower = places[index]
  var leaders = Set<Size>()
  for FollowLine { line, leader: name, minutes } in @drafts[index].follows {
    named =
      @by_name.get(appearance(name)) else fail mistake(line, "there's no job called \"{name}\"")
    leader = places[named]
    if leader == follower { fail mistake(line, "a job can't follow itself") }
    if leaders.has(leader) { fail mistake(line, "the job already follows \"{name}\"") }
    if not following.share_road(plan.jobs[follower], plan.jobs[leader]) {
      fail mistake(line, "the job shares no road with \"{name}\"")
    }

    follow = Follow { follower, leader, minutes }
    if not follow.can_be_scheduled(plan.jobs) {
      fail mistake(line, "the leader \"{name}\" needs the higher priority")
    }

    leaders.add(leader)
    plan.add_follow(follow)
  }
}

pub fn read(text: Str) -> Plan {
  var reader = Reader {}
  for index, line_text in text.trim_prefix("\u{feff}").lines() {
    line = index + 1
    words = read_words(line, line_text)
    if words.is_empty() { continue }

    match read_statement(line, words) {
      :gap(meters) => reader.set_gap(line, meters)
      :job(name) => reader.start_job(line, name)
      :detail(detail) => reader.add_detail(line, detail)
    }
  }

  reader.finish()
}
