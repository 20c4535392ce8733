import ./model { Small, SmallFollows, SmallJobs, SmallUnit, leg }
import ./odd_characters { NamePiece, every_space, spaces }

// The tests go by its line numbers: the gap is on line 3, and the jobs begin on lines 4 and 9.
const sample = """
  # A comment, and a blank line.

  gap 50 m
  job Gas
    fixed
    length 80 m
    start 60 min at 500 m
    finish 200 min at 500 m
  job Paving  lot #2
    priority 2
    length 120 m
    start 10 min at 900 m
    pause 40 to 55 min at 600 m
    finish 100 min at 0 m
  """

fn sample_line(line: Int) -> Text { sample.lines()[line - 1] }

// The sample, with `text` in place of one line. Line 15 adds to the end of the last job.
fn sample_with(line: Int, text: Str) -> Text {
  lines = sample.lines()
  (lines[..line - 1] + [text] + lines[min(line, lines.size)..]).join("\n")
}

fn mistake_with(line: Int, text: Str) -> Mistake? {
  _ = read(sample_with(line, text)) catch e { return e }
  none
}

test "a job becomes a leg for each move and each pause" {
  found = read(sample)
  legs: List<Leg> = [
    leg((10, 900), (40, 600), 120),
    leg((40, 600), (55, 600), 120),
    leg((55, 600), (100, 0), 120),
  ]

  expect found.gap == 50
  expect found.jobs == [
    Job { name: "Gas", priority: :fixed, legs: [leg((60, 500), (200, 500), 80)] },
    Job { name: "Paving lot #2", priority: :ranked(2), legs },
  ]
}

test "a file from Windows reads the same" {
  expect read("\u{feff}" + sample.replace("\n", "\r\n")).jobs == read(sample).jobs
}

test "a pause may touch the start or the finish, or take no time" {
  expect read(sample_with(13, "pause 10 to 55 min at 900 m")).jobs[1].legs
    == [leg((10, 900), (55, 900), 120), leg((55, 900), (100, 0), 120)]
  expect read(sample_with(13, "pause 40 to 100 min at 0 m")).jobs[1].legs.size == 2
  expect read(sample_with(13, "pause 40 to 40 min at 600 m")).jobs[1].legs.size == 2
}

test "fixed jobs come first, then by priority, and ties stay in the file's order" {
  var text = "gap 0 m\n"
  for name, priority in [
    "priority 10", "priority 9", "fixed", "priority 9", "priority 1", "fixed",
  ] {
    text += "job {name}\n{priority}\nlength 1 m\nstart 0 min at 0 m\nfinish 1 min at 0 m\n"
  }

  expect read(text).jobs.map(job => job.name).join("") == "254130"
}

test "a line that can't be read is refused" {
  expect mistake_with(11, "length 120 yd") == mistake(11, `expected "length METERS m"`)
  expect mistake_with(4, "job ") == mistake(4, `expected "job NAME"`)
  expect mistake_with(13, "paws 40 to 55 min at 600 m") == mistake(
    13,
    `"paws" isn't one of gap, job, fixed, priority, length, start, pause, finish, follow, round`,
  )

  too_small = `"0" isn't a whole number from 1 to 1000000000`
  expect mistake_with(11, "length 0 m") == mistake(11, too_small)
  expect mistake_with(10, "priority 0") == mistake(10, too_small)
  expect mistake_with(12, "start 10 min at 1000000000 m") is none

  word = each("-1", "1.5", "1,000", "1000000001", "99999999999999999999")
  expect mistake_with(12, "start 10 min at {word} m")
    == mistake(12, "\"{word}\" isn't a whole number from 0 to 1000000000")
}

test "nothing that's missing is guessed" {
  expect mistake_with(3, "# 50 m")
    == Mistake { line: none, message: `the plan needs a line such as "gap 50 m"` }
  expect mistake_with(4, "#") == mistake(5, `expected "job NAME" first`)
  expect mistake_with(10, "#")
    == mistake(9, `the job "Paving lot #2" needs a priority, unless it's fixed`)
  expect mistake_with(11, "#") == mistake(9, `the job "Paving lot #2" needs a length`)
  expect mistake_with(12, "#") == mistake(13, "the job's start has to come first")
  expect mistake_with(14, "#") == mistake(9, `the job "Paving lot #2" needs a finish`)
  expect mistake_with(4, "job A\nfixed\nlength 1 m\njob Gas")
    == mistake(4, `the job "A" needs a start`)
}

test "nothing may be said twice" {
  expect mistake_with(4, "gap 5 m") == mistake(4, "the plan already has a gap")
  expect mistake_with(2, "job A") == mistake(3, "the gap has to come before the first job")
  expect mistake_with(11, "fixed") == mistake(11, "the job is already fixed or has a priority")
  expect mistake_with(12, "length 1 m") == mistake(12, "the job already has a length")
  expect mistake_with(13, "start 0 min at 0 m") == mistake(13, "the job already has a start")
  expect mistake_with(13, "finish 20 min at 0 m\n{sample_line(13)}")
    == mistake(14, "the job has already finished")
  expect mistake_with(13, "job Paving lot #2")
    == mistake(13, `there's already a job called "Paving lot #2"`)
}

test "a route that no crew could follow is refused" {
  expect mistake_with(13, "pause 55 to 40 min at 600 m")
    == mistake(13, "time runs backward, from minute 55 to minute 40")
  expect mistake_with(13, "pause 5 to 55 min at 600 m")
    == mistake(13, "time runs backward, from minute 10 to minute 5")
  expect mistake_with(14, "finish 55 min at 0 m")
    == mistake(14, "the crew can't get from 600 m to 0 m in no time")
  expect mistake_with(13, "finish 10 min at 900 m")
    == mistake(13, "the job has to last at least a minute")
}

test "a route that's out by one minute or one meter is refused" {
  expect mistake_with(13, "pause 40 to 39 min at 600 m")
    == mistake(13, "time runs backward, from minute 40 to minute 39")
  expect mistake_with(14, "finish 55 min at 601 m")
    == mistake(14, "the crew can't get from 600 m to 601 m in no time")
}

test "a comment is a line that starts with #, and nothing else is" {
  expect read(sample_with(1, "#A comment")).jobs == read(sample).jobs
  expect mistake_with(13, "{sample_line(13)} # lunch")
    == mistake(13, `expected "pause MINUTE to MINUTE min at METERS m"`)
}

test "a plan that's written out reads back the same" (small_jobs: SmallJobs, gap: Meters) {
  jobs = model.jobs(small_jobs)
  found = read(model.plan_text(jobs, gap))
  expect found.gap == gap and found.jobs == Plan.new(gap, jobs).jobs
}

test "a line with a word that's wrong, missing or extra is refused, at that line" {
  for line in 3..=14 {
    text = sample_line(line)
    expect mistake_with(line, text) is none
    if text.starts_with("job") { continue }  // Any words can be a name.

    expect mistake_with(line, "{text} 5")?.line == line
    words = text.words().list()
    for at in 0..words.size {
      for wrong in ["km", "h", "+5", "5.0", "1000000001", "", "{words[at]} {words[at]}"] {
        changed = words[..at].join(" ") + " {wrong} " + words[at + 1..].join(" ")
        if not changed.is_blank() { expect mistake_with(line, changed)?.line == line }
      }
    }
  }
}

test "no statement can be repeated, and only a pause can be left out" {
  for line in 3..=14 {
    text = sample_line(line)
    expect mistake_with(line, "{text}\n{text}")?.line == line + 1
    expect (mistake_with(line, "") is none) == text.contains("pause")
  }
}

test "a name can't be used again, however far back it was" {
  expect mistake_with(15, "job Gas") == mistake(15, `there's already a job called "Gas"`)
}

test "each number may be as large as the limit, and as small as it can be" {
  most = 1_000_000_000
  largest = model.job("A", most, most, [(most - 1, most), (most, most)])
  smallest = model.job("B", 1, 1, [(0, 0), (1, 0)])
  found = read(model.plan_text([largest, smallest], most))
  expect found.gap == most and found.jobs == [smallest, largest]
}

test "a damaged plan is read or refused, and never crashes" (position: u16, new_byte: u8?) {
  var input = copy sample.bytes
  index = Int(position) % input.size
  if new_byte is some(byte) { input[index] = byte } else { input.truncate(index) }
  _ = read(input.utf8_lossy()) catch _ { return }
}

test "a stray line break at either end of a line hides nothing, and is let through" {
  expect read(sample.replace("\n", each("\r\r\n", "\n\r", "\n\u{c}\n"))).jobs == read(sample).jobs
}

test "a comment can't swallow the lines after a bare CR" {
  expect mistake_with(13, "# Lunch\r{sample_line(13)}")
    == mistake(13, "a line has to end with LF or CR LF")
}

// Unicode's line breaks. An editor may start a new line at any of them.
table LineBreak       | characters: Str {
  lf                  | "\n"
  cr_lf               | "\r\n"
  cr                  | "\r"
  vertical_tab        | "\u{b}"
  form_feed           | "\u{c}"
  next_line           | "\u{85}"
  line_separator      | "\u{2028}"
  paragraph_separator | "\u{2029}"
}

test "whatever ends its lines, a plan is read as it looks or is refused" (
  small_jobs: SmallJobs,
  other: LineBreak,
  from: u8,
  count: Small,
) {
  jobs = model.jobs(small_jobs)
  lines = model.plan_text(jobs, 5).lines().flat_map(line => ["# Note", "{line}"])

  // Some of the lines were pasted in from elsewhere.
  first = Int(from) % lines.size
  var text = ""
  for index, line in lines {
    text += line + if first <= index <= first + count { other.characters } else { "\n" }
  }

  found = read(text) catch _ {
    expect other is not :lf | :cr_lf
    return
  }

  expect found.gap == 5 and found.jobs == Plan.new(5, jobs).jobs
}

test "a name can't be used again with a no-break space after it" {
  expect mistake_with(9, "job Gas\u{a0}")
    == mistake(9, "there's already a job called \"Gas\u{a0}\"")
}

test "two names are accepted just if both can be seen, and they look different" {
  a = [each(NamePiece.all), each(NamePiece.all)]
  for b_start in NamePiece.all {
    for b_end in NamePiece.all {
      var text = "gap 0 m\n", seen = List<Text>()
      for [start, end] in [a, [b_start, b_end]] {
        text += "job {start.typed}{end.typed}\n" + sample.lines()[4..8].join("\n") + "\n"
        seen.push("{start.seen}{end.seen}".trim())
      }

      is_accepted = {
        _ = read(text)
        true
      } catch _ {
        false
      }

      expect is_accepted == (seen[0] != seen[1] and not seen.has(""))
    }
  }
}

test "a follow line may be anywhere among its job's lines, and name an earlier or a later job" {
  line = each(4..=14)
  (name, follower, leader) = if line < 9 { ("Paving lot #2", 0, 1) } else { ("Gas", 1, 0) }
  minutes = each(0, 1_000_000_000)
  text = sample_with(line, "{sample_line(line)}\nfollow {name} by {minutes} min")
  expect read(text).follows == [Follow { follower, leader, minutes }]
}

test "a follow line that can't be read is refused" {
  line = each(
    "follow",
    "follow Gas",
    "follow by 5 min",
    "follow Gas 5 min",
    "follow Gas by min",
    "follow Gas by 5",
    "follow Gas by 5 h",
    "follow Gas by 5 min # cure",
  )
  expect mistake_with(15, line) == mistake(15, `expected "follow NAME by MINUTES min"`)

  word = each("-1", "+5", "1.5", "1000000001")
  expect mistake_with(15, "follow Gas by {word} min")
    == mistake(15, "\"{word}\" isn't a whole number from 0 to 1000000000")
  expect mistake_with(3, "gap 5 m\nfollow Gas by 5 min") == mistake(4, `expected "job NAME" first`)
}

test "a leader's name is matched by how it looks, and may hold any words" {
  text = sample_with(4, "job Caf\u{e9} by 5 min")
  expect read("{text}\nfollow Cafe\u{301}\u{a0}by\u{200b}  5 min by 7 min").follows
    == [Follow { follower: 1, leader: 0, minutes: 7 }]

  name = each("gas", "Gas main", "\u{200b}")
  expect mistake_with(15, "follow {name} by 5 min")
    == mistake(15, "there's no job called \"{name}\"")
}

test "a job can't follow itself, or the same leader twice" {
  expect mistake_with(15, "follow Paving lot #2 by 5 min")
    == mistake(15, "a job can't follow itself")
  expect mistake_with(5, "fixed\nfollow Gas by 5 min") == mistake(6, "a job can't follow itself")

  name = each("Gas", "Gas\u{a0}")
  expect mistake_with(15, "follow Gas by 5 min\nfollow {name} by 6 min")
    == mistake(16, "the job already follows \"{name}\"")
}

// A job of five lines that stands on the 10 m from `meter`.
fn standing(name: Str, priority: Str, meter: Int) -> Text {
  "job {name}\n{priority}\nlength 10 m\nstart 0 min at {meter} m\nfinish 1 min at {meter} m\n"
}

test "a job has to share road with its leader, and touching isn't enough" {
  priority = each("fixed", "priority 2")
  for meter in [490, 580] {
    expect mistake_with(15, standing("Signs", priority, meter) + "follow Gas by 0 min")
      == mistake(20, `the job shares no road with "Gas"`)
  }

  for meter in [491, 579] {
    expect mistake_with(15, standing("Signs", priority, meter) + "follow Gas by 0 min") is none
  }
}

test "a job that isn't fixed can only follow one that's taken before it" {
  priorities = ["fixed", "priority 1", "priority 2"]
  (own, leaders) = (each(0..3), each(0..3))
  follower = standing("F", priorities[own], 0) + "follow L by 0 min\n"
  leader = standing("L", priorities[leaders], 0)
  refusal = `the leader "L" needs the higher priority`
  expect mistake_with(15, follower + leader)
    == if own == 0 or leaders < own { none } else { some(mistake(20, refusal)) }
  expect mistake_with(15, leader + follower)
    == if own == 0 or leaders <= own { none } else { some(mistake(25, refusal)) }
}

test "a round line may be anywhere among its job's lines, and is for that job alone" {
  line = each(4..=14)
  minutes = each(1, 15, 1_000_000_000)
  var expected = read(sample).jobs
  expected[if line < 9 { 0 } else { 1 }].delay_unit = minutes
  text = sample_with(line, "{sample_line(line)}\nround delay to {minutes} min")
  expect read(text).jobs == expected
}

test "a round line that can't be read is refused" {
  line = each(
    "round",
    "round to 15 min",
    "round start to 15 min",
    "round delay 15 min",
    "round delay by 15 min",
    "round delay up to 15 min",
    "round delay to min",
    "round delay to 15",
    "round delay to 15 m",
    "round delay to 15 min # shifts",
  )
  expect mistake_with(15, line) == mistake(15, `expected "round delay to MINUTES min"`)

  word = each("0", "-15", "+15", "1.5", "1,440", "1000000001", "99999999999999999999")
  expect mistake_with(15, "round delay to {word} min")
    == mistake(15, "\"{word}\" isn't a whole number from 1 to 1000000000")
  expect mistake_with(3, "gap 5 m\nround delay to 15 min")
    == mistake(4, `expected "job NAME" first`)
}

test "a job can't have two round lines, even if they'd change nothing" {
  line = each(5, 10)  // The fixed job, and the other.
  text = "round delay to {each(1, 15)} min\n{sample_line(line)}\nround delay to {each(1, 15)} min"
  expect mistake_with(line, text) == mistake(line + 2, "the job's delay is already rounded")
}

test "a plan that has lost the line break after any statement is refused" (
  small_jobs: SmallJobs,
  units: [SmallUnit; 6],
  small_follows: SmallFollows,
) {
  jobs = model.rounded(model.jobs(small_jobs), units)
  text = model.plan_text(jobs, 5, model.follows(jobs, small_follows))
  expect read(text) succeeds

  lines = text.lines()
  for at in 1..lines.size {
    (before, after) = (lines[..at].join("\n"), lines[at..].join("\n"))
    for space in spaces {
      expect read(before + space + after) fails Mistake { .. }
      expect read("{before}{space}# Note\n{after}") fails Mistake { .. }
    }
  }
}

// The rule for names, tried on every run of words.
fn holds_another_line(words: [Str]) -> Bool {
  for from in 0..words.size {
    for to in from + 1..=words.size {
      run = words[from..to]
      if run is ["follow", _, .., "by", _, "min"] | ["round", "delay", "to", _, "min"] | ["#"] {
        return true
      }
    }
  }

  false
}

test "a name is refused just if it holds a follow line, a round line or a comment" {
  parts = ["", "follow", "by", "by x min", "round delay to", "x", "min", "#", "#3"]
  (first, second) = (each(parts), each(parts))
  for third in parts {
    for fourth in parts {
      name = "{first} {second} {third} {fourth}"
      if name.is_blank() { continue }
      expect mistake_with(9, "job {name}")?.line
        == if holds_another_line(name.words().list()) { some(9) } else { none }
    }
  }
}

test "each word of a line in a name counts as it looks, and only if it's the whole word" {
  words = each("follow Gas by 5 min", "round delay to 5 min", "#").words().list()
  space = each(spaces)
  for at, word in words {
    is_any_word = word is "Gas" | "5"
    for (typed, still_counts) in [
      ("{word[..1]}\u{200b}{word[1..]}", true),
      ("{word}s", is_any_word),
      ("s{word}", is_any_word),
      ("", false),
    ] {
      name = ["Signs", words[..at].join(space), typed, words[at + 1..].join(space), "north"]
      expect mistake_with(9, "job " + name.join(space))?.line
        == if still_counts { some(9) } else { none }
    }
  }
}

test "each kind of space counts as a plain one, wherever a name is checked or matched" {
  space = "{each(every_space.char_list())}"
  expect mistake_with(9, "job {space}\u{200b}{space}") == mistake(9, `expected "job NAME"`)

  plan_text = sample_with(4, "job Gas main")
  name = each("Gas_main", "_Gas _ main_").replace("_", space)
  expect read("{plan_text}\n" + standing(name, "fixed", 0)) fails Mistake { line: some(15), .. }
  expect read("{plan_text}\nfollow {name} by 5 min").follows.size == 1
  expect read(plan_text.replace("Gas main", name) + "\nfollow Gas main by 5 min").follows.size == 1

  for line in ["follow Gas by 5 min", "round delay to 5 min", "# north"] {
    expect mistake_with(9, "job " + "Drainage {line}".replace(" ", space))?.line == 9
  }
}

test "any other Braille pattern can be seen" {
  for code in 0x2801..=0x28ff {
    expect mistake_with(9, "job {Char.of(u32(code)) else panic("it's a character")}") is none
  }
}
