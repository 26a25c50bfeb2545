// Chooses order 3, so that a step fails in it if order 1 works and any other order doesn't. There
// are far too many orders to try, so this works one out from what happened in order 1.
//
// Why that misses nothing: until a step fails, who a crew has on shift, their locks and what
// they're signed on to depend only on how far that crew has got, since a worker belongs to one
// crew. And within a minute, each crew can have got anywhere. So if order 1 works, it shows all
// that a crew can do to a point or a permit, and the first step to fail in another order is
// refused for something that other crews did in that minute. There are four ways:
//
// 1. A permit is open when the step needs it closed, or the reverse, or it's closed while in use.
//    That takes one crew opening or closing it in a minute when another crew does anything to it
//    (`permit_clash`).
// 2. A hasp has no free hole for a lock or a handover (`overfill`).
// 3. A point would have no lock under an open permit (`lay_bare`).
// 4. One crew extends a permit, and at some stage of that minute another has a worker on it with no
//    lock on the new point. That fails whenever the extending crew goes first. It didn't in order
//    1, so it does in order 2 (`fails_in_reverse`).
//
// If order 1 fails, the script is flagged anyway, and what's found here is only a guess.
import ./clock { Time }
import ./desk { Event }
import ./ranking { Ranks }
import ./rehearsal { Entry, Rehearsal, StepId }
import ./script { Script }
import ./site { PermitId }

// How to make a step fail: follow a lead, or take the crews in reverse, as order 2 does.
type Hazard = lead(Lead) | reversal

// Steps of different crews in one minute. Each of those crews in turn goes as far as its step here,
// before anyone else acts in that minute.
type Lead = List<StepId>

// A line of one point's history, or of one permit's sheet.
data Mark { id: StepId, time: Time, event: Event }

// A lead at a permit, and whether the permit is extended in that minute.
data Clash { lead: Lead, has_extension: Bool }

// Counts of the locks on a point and the open permits that cover it, or changes in those.
data Tally { locks: Int = 0, permits: Int = 0 }

// Where a crew can stop in a minute, which is after a step or before any, and what it has changed
// at one point by then. `peak` is the change in locks at the step's height, as in mid-handover.
data Stop { step: StepId? = none, change: Tally = Tally {}, peak: Int = 0 }

// Returns the ranks of order 3, which are the shuffle's unless there's a hazard to steer into.
pub fn steer(plan: Script, take shuffle: Ranks) -> Ranks {
  hazard = find(plan) else return shuffle
  match hazard {
    :lead(lead) => with_lead(plan, shuffle, lead)
    :reversal => ranking.in_reverse(plan)
  }
}

// Gives the lead's steps, and their crews' earlier ones in that minute, ranks below any shuffle's.
fn with_lead(plan: Script, take ranks: Ranks, lead: Lead) -> Ranks {
  for place, id in lead {
    steps = plan.crews[id.crew].steps
    for at in 0..=id.step {
      if steps[at].time == steps[id.step].time { ranks[id.crew][at] = place - lead.size }
    }
  }

  ranks
}

// If order 1 works, none means that every order does.
fn find(plan: Script) -> Hazard? {
  first = rehearsal.run(plan, ranking.as_listed(plan))
  if find_lead(plan, first.log) is some(lead) { return :lead(lead) }
  if fails_in_reverse(plan, first) { :reversal } else { none }
}

fn find_lead(plan: Script, log: [Entry]) -> Lead? {
  (histories, sheets) = marks_in(plan, log)
  clashes = sheets.flat_map(sheet => minutes_of(sheet).filter_map(permit_clash))

  // A clash at a permit that's being extended has to be chosen first. The new point's history only
  // has that permit's marks from the extension on, so a lead from it might not fail. Any of the
  // other leads would do, but a different choice would change what `--order 3` prints.
  clashes.first_where(clash => clash.has_extension)?.lead
    else lead_at_points(plan, histories)
    else clashes.first()?.lead
}

// Only an extension can fail with no lead, so other scripts are spared this rehearsal.
fn fails_in_reverse(plan: Script, first: Rehearsal) -> Bool {
  plan.crews.any(crew => crew.steps.any(step => step.action is :extend(_, _, _)))
    and first.failures().is_empty()
    and not rehearsal.run(plan, ranking.in_reverse(plan)).failures().is_empty()
}

// Returns each point's marks, and each permit's.
fn marks_in(plan: Script, log: [Entry]) -> (List<List<Mark>>, List<List<Mark>>) {
  var histories = List.filled(plan.site.points.size, List<Mark>())
  var sheets = List.filled(plan.site.permits.size, List<Mark>())
  for entry in log {
    :done(changes) = entry.outcome else continue
    time = plan.crews[entry.id.crew].steps[entry.id.step].time
    for change in changes {
      mark = Mark { id: entry.id, time, event: change.event }
      match change.place {
        :point(point) => histories[point].push(mark)
        :permit(permit) => sheets[Int(permit)].push(mark)
      }
    }
  }

  (histories, sheets)
}

fn minutes_of(marks: [Mark]) -> List<[Mark]> { marks.chunks_by(mark => mark.time) }

// `minute` is from one permit's sheet. Another crew's opening or closing is chosen over its signing
// or extending.
fn permit_clash(minute: [Mark]) -> Clash? {
  switch = try minute.first_where(is_switch)
  rival = try (minute.first_where(mark => mark.id.crew != switch.id.crew and is_switch(mark))
    else minute.first_where(mark => mark.id.crew != switch.id.crew))
  Clash {
    lead: lead_between(switch, rival),
    has_extension: minute.any(mark => mark.event is :extended(_, _)),
  }
}

fn is_switch(mark: Mark) -> Bool { mark.event is :opened(_) | :closed(_) }

// `switch` is the first opening or closing of a permit in a minute, and `rival` is what another
// crew does to that permit. An opening needs the permit closed, and anything else needs it open. If
// the two need the same, the rival fails straight after the switch, unless its crew is on the
// permit and so stops the closing. Otherwise the rival fails before the switch.
fn lead_between(switch: Mark, rival: Mark) -> Lead {
  need_the_same = (switch.event is :opened(_)) == (rival.event is :opened(_))
  if need_the_same { [switch.id, rival.id] } else { [rival.id] }
}

fn lead_at_points(plan: Script, histories: [List<Mark>]) -> Lead? {
  for at, history in histories {
    var start = Tally {}
    for minute in minutes_of(history) {
      crews = minute.chunks_by(mark => mark.id.crew).map(stops_of)
      lead = shared_switching(minute)
        else overfill(crews, plan.site.points[at].holes - start.locks)
        else lay_bare(crews, start)
      if lead is not none { return lead }
      for mark in minute { start.count(mark.event) }
    }
  }

  none
}

// The crews' tallies at a point only add up if no two crews open or close the same permit. If two
// do, that's a clash by itself.
fn shared_switching(minute: [Mark]) -> Lead? {
  var first_switches = Map<PermitId, Mark>()
  for mark in minute {
    if mark.event is :opened(permit) | :closed(permit) {
      switch = first_switches.get_or_insert(permit, mark)
      if switch.id.crew != mark.id.crew { return lead_between(switch, mark) }
    }
  }

  none
}

fn Tally.count(edit self, event: Event) {
  match event {
    :lock_on(_) => @locks += 1
    :lock_off(_) => @locks -= 1
    :opened(_) | :extended(_, _) => @permits += 1
    :closed(_) => @permits -= 1
    :signed_on(_) | :signed_off(_) => {}
  }
}

// `marks` are one crew's, in one minute.
fn stops_of(marks: [Mark]) -> List<Stop> {
  var stops: List<Stop> = [Stop {}], change = Tally {}
  for step in marks.chunks_by(mark => mark.id) {
    var peak = change.locks
    for mark in step {
      change.count(mark.event)
      peak = max(peak, change.locks)
    }

    stops.push(Stop { step: step[0].id, change, peak })
  }

  stops
}

// The other crews stop where they have the most locks on, and then one goes to its peak. Only one
// can be at a peak, since nobody acts in the middle of a handover.
fn overfill(crews: [List<Stop>], free_holes: Int) -> Lead? {
  fullest = crews.map(stops => highest(stops, stop => stop.change.locks))
  total = fullest.sum(stop => stop.change.locks)
  for at, stops in crews {
    top = highest(stops, stop => stop.peak)
    if total - fullest[at].change.locks + top.peak > free_holes {
      return lead_to(fullest[..at] + fullest[at + 1..] + [top])
    }
  }

  none
}

// Each crew stops where it has the fewest locks on, and of those places, the most permits open.
fn lay_bare(crews: [List<Stop>], start: Tally) -> Lead? {
  barest = crews.map(stops => highest(stops, stop => (-stop.change.locks, stop.change.permits)))
  locks = start.locks + barest.sum(stop => stop.change.locks)
  permits = start.permits + barest.sum(stop => stop.change.permits)
  if locks == 0 and permits > 0 { lead_to(barest) } else { none }
}

fn highest<K: Ordered>(stops: [Stop], key: fn(Stop) -> K) -> Stop {
  stops.max_by(key) else panic("a crew can always stop before its first step")
}

fn lead_to(stops: [Stop]) -> Lead { stops.filter_map(stop => stop.step) }
