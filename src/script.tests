import ./drawn

const layout = "point breaker holes 3\npoint valve#2 holes 2\npermit pump covers breaker valve#2\n"

// Returns the actions of a crew that has these lines.
fn actions_of(lines: Str) -> List<Action> {
  parse("{layout}crew fitters\n{lines}").crews[0].steps.map(step => step.action)
}

test "reads points, permits and each crew's steps" {
  script = parse("""
    {layout}
    crew fitters  # They start first.
      22:00 shift ann
      day 2
      6:05 ann locks breaker valve#2
    crew riggers
      07:00 shift bo
      07:00 bo opens pump
    """)
  expect script.site.points.map(point => (point.name, Int(point.holes)))
    == [("breaker", 3), ("valve#2", 2)]
  [breaker, valve] = script.site.permits[0].covers else panic("the permit covers two points")
  expect script.crews[0].steps[1..].map(step => step.action)
    == [:lock("ann", breaker), :lock("ann", valve)]
  expect script.crews.map(crew => crew.steps.map(step => "{step.line_number} {step.time}"))
    == [["6 day 1 22:00", "8 day 2 06:05", "8 day 2 06:05"], ["10 day 1 07:00", "11 day 1 07:00"]]
}

test "a change of shift is arrivals, then handovers, then departures" {
  expect actions_of("06:00 shift ann, bo,cy\n18:00 shift di for ann, bo, ed\n23:00 shift ends") == [
    :arrive("ann"),
    :arrive("bo"),
    :arrive("cy"),
    :arrive("di"),
    :arrive("ed"),
    :hand_over("ann", "di"),
    :leave("cy"),
    :leave("di"),
    :leave("bo"),
    :leave("ed"),
  ]
}

test "a replacement may be on shift already, and may replace several workers" {
  expect actions_of("06:00 shift ann, bo, cy\n18:00 shift cy for ann, cy for bo")[3..]
    == [:hand_over("ann", "cy"), :hand_over("bo", "cy")]
}

test "a `signs` line gives a step for each permit, and its words can still be names" {
  script = parse("""
    {layout}permit off covers breaker
    crew fitters
      06:00 shift signs
      06:10 signs signs on off pump
      06:20 signs signs off off
      06:30 signs opens off
    """)
  (pump, off) = (PermitId.at(script.site.permits, 0), PermitId.at(script.site.permits, 1))
  expect script.crews[0].steps[1..].map(step => step.action) == [
    :sign_on("signs", off),
    :sign_on("signs", pump),
    :sign_off("signs", off),
    :open("signs", off),
  ]
}

test "an `extends` line gives a step for each point, and its words can still be names" {
  script = parse("""
    point fuse holes 1
    point to holes 1
    permit to covers fuse
    crew fitters
      06:00 shift extends
      06:10 extends extends to to to fuse
    """)
  permit = PermitId.at(script.site.permits, 0)
  expect script.crews[0].steps[1..].map(step => step.action)
    == [:extend("extends", permit, 1), :extend("extends", permit, 0)]
}

test "reads a file that was saved on Windows" {
  expect parse("\u{feff}point breaker holes 3\r\n\r\ncrew fitters\r\n").crews[0].name == "fitters"
}

test "a page break between lines is only white space" {
  expect parse("point breaker holes 3\n\u{c}\n\u{c}crew fitters\n").crews[0].name == "fitters"
}

test "a no-break space separates words, as it seems to" {
  expect actions_of("06:00 shift ann\n18:00 shift cy\u{a0}for\u{a0}ann\n23:00 shift ends\u{a0}")
    == [:arrive("ann"), :arrive("cy"), :hand_over("ann", "cy"), :leave("cy")]
}

const mistakes: List<(Text, Text)> = [
  ("point fan", "expected `point NAME holes NUMBER`"),
  ("point fan holes 0", "expected 1 or more holes, and not 0"),
  ("point breaker holes 1", "there's already a point called breaker"),
  ("point a,b holes 1", "a name can't have a comma or a control character in it"),
  ("crew a\u{1b}b", "a name can't have a comma or a control character in it"),
  ("permit fan covers", "expected `permit NAME covers POINT...`"),
  ("permit fan covers fuse", "no point called fuse is declared above"),
  ("permit fan covers breaker breaker", "the permit names breaker twice"),
  ("permit pump covers breaker", "there's already a permit called pump"),
  ("crew riggers", "there's already a crew called riggers"),
  ("day 0", "expected a day from 1 up, and not 0"),
  ("24:00 shift ends", "expected point, permit, crew, day or a time like 06:30, and not 24:00"),
  ("7:5 shift ends", "expected point, permit, crew, day or a time like 06:30, and not 7:5"),
  (
    "05:59 shift ends",
    "day 1 05:59 is before the crew's last step, at day 1 06:00. Is a `day` line missing?",
  ),
  (
    "07:00 ann locks",
    "expected a shift, or a worker who locks, unlocks, opens, closes, signs or extends something",
  ),
  ("07:00 ann opens fan", "no permit called fan is declared above"),
  ("07:00 ann signs", "expected `signs on PERMIT...` or `signs off PERMIT...`"),
  ("07:00 ann signs on", "expected `signs on PERMIT...` or `signs off PERMIT...`"),
  ("07:00 ann signs off", "expected `signs on PERMIT...` or `signs off PERMIT...`"),
  ("07:00 ann signs pump", "expected `signs on PERMIT...` or `signs off PERMIT...`"),
  ("07:00 ann signs onto pump", "expected `signs on PERMIT...` or `signs off PERMIT...`"),
  ("07:00 ann signs on breaker", "no permit called breaker is declared above"),
  ("07:00 ann signs off pump fan", "no permit called fan is declared above"),
  ("07:00 bo signs on pump", "bo belongs to the crew riggers"),
  ("07:00 ann extends", "expected `extends PERMIT to POINT...`"),
  ("07:00 ann extends pump to", "expected `extends PERMIT to POINT...`"),
  ("07:00 ann extends to breaker", "expected `extends PERMIT to POINT...`"),
  ("07:00 ann extends pump over breaker", "expected `extends PERMIT to POINT...`"),
  ("07:00 ann extends breaker to pump", "no permit called breaker is declared above"),
  ("07:00 ann extends pump to breaker fuse", "no point called fuse is declared above"),
  ("07:00 bo extends pump to breaker", "bo belongs to the crew riggers"),
  ("07:00 cy locks breaker", "cy isn't in an earlier `shift` line"),
  ("07:00 bo locks breaker", "bo belongs to the crew riggers"),
  ("07:00 shift bo for ann", "bo belongs to the crew riggers"),
  ("07:00 shift", "expected `WORKER` or `WORKER for WORKER`, with commas between them"),
  ("07:00 shift cy di", "expected `WORKER` or `WORKER for WORKER`, with commas between them"),
  ("07:00 shift cy for ann, di for ann", "ann is replaced twice"),
  ("07:00 shift cy for ann, ann", "ann is both replaced and on the new shift"),
  ("07:00 shift bea,#cy for ann", "a name can't start with #, which begins a comment"),
  ("07:00 shift ann, ends", "a worker can't be called `ends`"),
]

test "a mistake is reported with its line" {
  (line, message) = each(mistakes)
  text = "{layout}crew riggers\n06:00 shift bo\ncrew fitters\n06:00 shift ann\n{line}"
  expect problem_in(text) == InvalidScript { line_number: 8, message }
}

fn problem_in(input: [u8]) -> InvalidScript? {
  _ = parse(input) catch problem { return problem }
  none
}

expect problem_in("06:00 shift ann")?.message == "a step has to come after a `crew` line"
expect problem_in("day 2")?.message == "a day has to come after a `crew` line"

expect problem_in(['\n', 0xff])
  == InvalidScript { line_number: 2, message: "this line isn't UTF-8" }

// Returns each crew's steps without their line numbers, or none if the script is refused.
fn steps_in(text: Str) -> List<List<(Time, Action)>>? {
  script = parse(text) catch _ { return none }
  script.crews.map(crew => crew.steps.map(step => (step.time, step.action)))
}

// These are all of the characters at which Unicode says that a line has to break, apart from LF.
const other_breaks: List<Text> = ["\r", "\u{b}", "\u{c}", "\u{85}", "\u{2028}", "\u{2029}"]

test "however a line ends, the script keeps all of its steps or is refused" (seed: u64) {
  text = drawn.draw(seed, each(drawn.Kind.all)).text
  lines = text.lines()
  expected = steps_in(text)
  for at in 1..lines.size {
    for line_break in other_breaks {
      changed = lines[..at].join("\n") + line_break + lines[at..].join("\n")
      if steps_in(changed) is some(steps) { expect (changed, some(steps)) == (changed, expected) }
    }
  }
}

test "a # before any word comments out the rest of its line, or the script is refused" (seed: u64) {
  text = drawn.draw(seed, each(drawn.Kind.all)).text
  for at in 1..text.size {
    if text[at - 1] is not ' ' | '\t' | '\n' | ',' { continue }
    line_end = at + text[at..].find_or_end('\n')
    commented = "{text[..at]}#{text[at..]}"
    if steps_in(commented) is some(steps) {
      expect (commented, some(steps)) == (commented, steps_in("{text[..at]}{text[line_end..]}"))
    }
  }
}

fn script_in(text: Str) -> Script? {
  parse(text) catch _ { none }
}

fn with_line(lines: [Str], at: Int, words: [Str]) -> Text {
  (lines[..at] + [words.join(" ")[..]] + lines[at + 1..]).join("\n")
}

test "words are only dropped from a line that starts with #, or after a # by itself" (seed: u64) {
  text = drawn.draw_race(seed, :extending).text
  lines = text.lines()
  mark = each("#", "#2", "##", "#fuse")
  for at, line in lines {
    words = line.words().list()
    for gap in 0..=words.size {
      marked = with_line(lines, at, words[..gap] + [mark] + words[gap..])
      if gap == 0 or mark == "#" or words[..gap].has("#") {
        cut_off = with_line(lines, at, words[..gap])
        expect (marked, script_in(marked)) == (marked, script_in(cut_off))
      } else {
        expect (marked, problem_in(marked)?.line_number) == (marked, some(at + 1))
      }
    }
  }
}

// Either `shift` line gives no step if it comes twice running, and nor does `shift ends` at first.
type Words = shift_worker | shift_ends | locks
data TimedLine { starts_crew: Bool, is_day_2: Bool, is_evening: Bool, words: Words }

test "a script is refused at the first line that's earlier than one above it in its crew" (
  lines: List<TimedLine>,
) {
  var text: List<Text> = ["point breaker holes 3"], hours = List<Int>(), crew = 0
  var has_worker = false
  for at, line in lines {
    if at == 0 or line.starts_crew {
      crew += 1
      text.push("crew c{crew}")
      hours.clear()
      has_worker = false
    }

    (day, hour) = (if line.is_day_2 { 2 } else { 1 }, if line.is_evening { 18 } else { 6 })
    words = match line.words {
      :shift_ends => "shift ends"
      :locks if has_worker => "w{crew} locks breaker"
      :shift_worker | :locks => "shift w{crew}"
    }

    has_worker = has_worker or line.words != :shift_ends
    text.extend(["day {day}", "{hour}:00 {words}"])
    refused_line = problem_in(text.join("\n"))?.line_number
    if hours.any(earlier => day * 24 + hour < earlier) {
      expect (text, refused_line) == (text, some(text.size))
      return
    }

    expect (text, refused_line) == (text, none)
    hours.push(day * 24 + hour)
  }
}

type LineKind = day | crew | step | no_step | point | comment

// The days only go up, so a `day` line can't make a later line a mistake by its time.
test "the next timed line is on a `day` line's day, unless a `crew` line is refused first" (
  kinds: List<LineKind>,
) {
  var text: List<Text> = ["crew first"], days: List<List<Int>> = [[]], day = 1
  for at, kind in kinds {
    text.push(match kind {
      :day => "day {at + 1}"
      :crew => "crew c{at}"
      :step => "06:00 shift w{at}"
      :no_step => "06:00 shift ends"
      :point => "point p{at} holes 1"
      :comment => "# 06:00 shift ends"
    })

    latest = kinds[..at].last_where(earlier => earlier is :day | :step | :no_step)
    if kind == :crew and latest == :day {
      expect (text, problem_in(text.join("\n"))?.line_number) == (text, some(text.size))
      return
    }

    match kind {
      :day => day = at + 1
      :crew => {
        days.push([])
        day = 1
      }
      :step | :no_step => days[days.size - 1].push(day)
      :point | :comment => {}
    }

    crews = parse(text.join("\n")).crews
    expect (text, crews.map(crew => crew.line_times.map(time => Int(time.day)))) == (text, days)
  }
}
