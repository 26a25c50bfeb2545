// Reads a script of points, permits and crews. README.md describes the format.
import unicode
import ./clock { Day, Time }
import ./desk { Action }
import ./site { Holes, PermitId, PointId, Site, Worker }

// `site` is how things stand at the start, with no locks on and nobody on shift.
pub data Script { site: Site, crews: List<Crew> }

// `line_times` has the time of each timed line. One line may give several steps, or none.
pub type Crew {
  pub readonly name: Text,
  pub readonly line_times: List<Time> = [],
  pub readonly steps: List<Step> = [],
}
  // A crew's time never runs backward, from line to line or from step to step.
  claim @line_times.is_sorted()
  claim every at in 1..@steps.size { @steps[at - 1].time <= @steps[at].time }
  claim if @steps.last() is some(step) { @line_times.last() is some(last) and step.time <= last }

pub data Step { time: Time, line_number: Int, action: Action }

pub data InvalidScript { line_number: Int, message: Text }

const byte_order_mark = "\u{feff}"
const keywords: List<Text> = ["shift", "for", "ends"]

type Parser {
  site: Site = Site.new(),
  crews: List<Crew> = [],
  points: Map<Text, PointId> = Map(),
  permits: Map<Text, PermitId> = Map(),
  crew_names: Set<Text> = Set(),
  crew_of: Map<Worker, Text> = Map(),
  line_number: Int = 0,
  // The day that the latest crew has reached, and the workers on its latest shift line.
  day: Day = 1,
  roster: Set<Worker> = Set(),
  // Whether there's been a `day` line since the last timed line.
  is_day_unused: Bool = false,
}

pub fn parse(input: [u8]) -> Script {
  var parser = Parser {}
  for line in input.split('\n') {
    parser.line_number += 1
    text = line.utf8() else fail parser.problem("this line isn't UTF-8")
    if has_inner_break(text) {
      fail parser.problem("there's a line break here that isn't LF or CR LF")
    }

    parser.read_line(text.trim_prefix(byte_order_mark))
  }

  Script { site: parser.site, crews: parser.crews }
}

// An editor may start a new line at any of these, and a comment would then hide what looks like a
// step.
fn has_inner_break(line: Str) -> Bool {
  unicode.trim(line)
    .char_list()
    .any(char => char is '\r' | '\u{b}' | '\u{c}' | '\u{85}' | '\u{2028}' | '\u{2029}')
}

fn Parser.problem(self, message: Str) -> InvalidScript {
  InvalidScript { line_number: @line_number, message }
}

// This and `check_after_comma` are the whole rule for #. A line whose first word starts with # is a
// comment. After other words, only a # by itself begins one, since `valve #2` may be meant as a
// name. Any other word that starts with # is refused.
fn Parser.words_before_comment(self, line: Str) -> List<Str> {
  from line

  var words = unicode.words(line)
  at = words.find_where(word => word.starts_with("#")) else return words
  if at > 0 and words[at] != "#" {
    fail @problem(
      "a name can't start with #, as {words[at]} does. To write a comment, put a space after the #"
    )
  }

  words.truncate(at)
  words
}

// A `shift` line is also split at its commas, so in `shift bea,#cy` a name starts with # though no
// word does. That's only refused once the entry is reached, after any mistake that comes before it.
fn Parser.check_after_comma(self, name: Str) {
  if name.starts_with("#") {
    fail @problem("a name can't start with #, which begins a comment")
  }
}

fn Parser.read_line(edit self, line: Str) {
  words = @words_before_comment(line)
  match words {
    [] => {}
    ["point", name, "holes", holes] => @add_point(name, holes)
    ["point", ..] => fail @problem("expected `point NAME holes NUMBER`")
    ["permit", name, "covers", _, ..] => @add_permit(name, words[3..])
    ["permit", ..] => fail @problem("expected `permit NAME covers POINT...`")
    ["crew", name] => @add_crew(name)
    ["crew", ..] => fail @problem("expected `crew NAME`")
    ["day", number] => @set_day(number)
    ["day", ..] => fail @problem("expected `day NUMBER`")
    [time, ..] => @add_timed_line(time, words[1..])
  }
}

fn Parser.check_name(self, name: Str) {
  if name.has(',') or name.char_list().any(char => char.is_unsafe_to_print()) {
    fail @problem("a name can't have a comma or a control character in it")
  }
}

fn Parser.add_point(edit self, name: Str, number: Str) {
  @check_name(name)
  if @points.has(name) { fail @problem("there's already a point called {name}") }
  holes = parse_holes(number) else fail @problem("expected 1 or more holes, and not {number}")
  @points[name] = @site.add_point(name, holes)
}

fn parse_holes(text: Str) -> Holes? { Holes.of(try text.parse_digits(10)) }

fn Parser.add_permit(edit self, name: Str, point_names: [Str]) {
  @check_name(name)
  if @permits.has(name) { fail @problem("there's already a permit called {name}") }
  var covers = Set<PointId>()
  for point in point_names {
    if not covers.add(@point(point)) { fail @problem("the permit names {point} twice") }
  }

  @permits[name] = @site.add_permit(name, covers.into_list())
}

fn Parser.add_crew(edit self, name: Str) {
  @check_name(name)
  if not @crew_names.add(name) { fail @problem("there's already a crew called {name}") }
  if @is_day_unused {
    fail @problem("the `day` line above has no timed line after it. `day` goes below `crew`")
  }

  @crews.push(Crew { name })
  @day = 1
  @roster.clear()
}

fn Parser.set_day(edit self, number: Str) {
  if @crews.is_empty() { fail @problem("a day has to come after a `crew` line") }
  @day = parse_day(number) else fail @problem("expected a day from 1 up, and not {number}")
  @is_day_unused = true
}

fn parse_day(text: Str) -> Day? { Day.of(try text.parse_digits(10)) }

fn Parser.add_timed_line(edit self, time_text: Str, words: [Str]) {
  time = @next_time(time_text)
  actions = @read_actions(words)
  @crew().add_line(time, @line_number, actions)
  @is_day_unused = false
}

// Reads the time of the latest crew's next line.
fn Parser.next_time(self, text: Str) -> Time {
  time = Time.parse(@day, text)
    else fail @problem("expected point, permit, crew, day or a time like 06:30, and not {text}")
  if @crews.is_empty() { fail @problem("a step has to come after a `crew` line") }
  if @crew().line_times.last() is some(last) and time < last {
    fail @problem("{time} is before the crew's last step, at {last}. Is a `day` line missing?")
  }

  time
}

// `words` are those that follow a line's time.
fn Parser.read_actions(edit self, words: [Str]) -> List<Action> {
  match words {
    ["shift", "ends"] => @change_shift([])
    ["shift", ..] => @change_shift(words[1..].join(" ").split(',').list())
    [name, "locks", _, ..] => words[2..].map(point => Action.lock(@member(name), @point(point)))
    [name, "unlocks", _, ..] => words[2..].map(point => Action.unlock(@member(name), @point(point)))
    [name, "opens", _, ..] => words[2..].map(permit => Action.open(@member(name), @permit(permit)))
    [name, "closes", _, ..] =>
      words[2..].map(permit => Action.close(@member(name), @permit(permit)))
    [name, "extends", permit, "to", _, ..] =>
      words[4..].map(point => Action.extend(@member(name), @permit(permit), @point(point)))
    [_, "extends", ..] => fail @problem("expected `extends PERMIT to POINT...`")
    [name, "signs", "on", _, ..] =>
      words[3..].map(permit => Action.sign_on(@member(name), @permit(permit)))
    [name, "signs", "off", _, ..] =>
      words[3..].map(permit => Action.sign_off(@member(name), @permit(permit)))
    [_, "signs", ..] => fail @problem("expected `signs on PERMIT...` or `signs off PERMIT...`")
    else => fail @problem(
      "expected a shift, or a worker who locks, unlocks, opens, closes, signs or extends something"
    )
  }
}

fn Crew.add_line(edit self, time: Time, line_number: Int, actions: [Action]) {
  proved require if @line_times.last() is some(last) { last <= time }

  @line_times.push(time)
  @steps.append(actions.map(action => Step { time, line_number, action }))
}

// Returns the actions that replace the crew's shift with a new one, in which each entry is a worker
// or `WORKER for WORKER`. The newcomers arrive, then the handovers are made, and then anyone who is
// neither kept on nor replaced leaves.
fn Parser.change_shift(edit self, entries: [Str]) -> List<Action> {
  var incoming = Set<Worker>(), replacements = Map<Worker, Worker>()
  for entry in entries {
    match entry.words().list() {
      [name] => incoming.add(@enroll(name))
      [name, "for", other] => {
        outgoing = @member(other)
        if replacements.has(outgoing) { fail @problem("{outgoing} is replaced twice") }
        replacements[outgoing] = @enroll(name)
        incoming.add(name)
      }
      else => fail @problem("expected `WORKER` or `WORKER for WORKER`, with commas between them")
    }
  }

  var actions = incoming.difference(@roster).map(worker => Action.arrive(worker))
  for outgoing, replacement in replacements {
    if incoming.has(outgoing) {
      fail @problem("{outgoing} is both replaced and on the new shift")
    }

    actions.push(:hand_over(outgoing, replacement))
  }

  for worker in @roster {
    if not incoming.has(worker) and not replacements.has(worker) { actions.push(:leave(worker)) }
  }

  @roster = incoming
  actions
}

// Makes the worker a member of the latest crew, if they aren't yet.
fn Parser.enroll(edit self, name: Str) -> Worker {
  @check_name(name)
  @check_after_comma(name)
  if keywords.has(name) { fail @problem("a worker can't be called `{name}`") }
  if not @crew_of.has(name) { @crew_of[name] = @crew().name }
  @member(name)
}

fn Parser.member(self, name: Str) -> Worker {
  crew = @crew_of.get(name) else fail @problem("{name} isn't in an earlier `shift` line")
  if crew != @crew().name { fail @problem("{name} belongs to the crew {crew}") }
  name
}

fn Parser.crew(self) -> edit Crew { @crews[@crews.size - 1] }

fn Parser.point(self, name: Str) -> PointId {
  @points.get(name) else fail @problem("no point called {name} is declared above")
}

fn Parser.permit(self, name: Str) -> PermitId {
  @permits.get(name) else fail @problem("no permit called {name} is declared above")
}
