// Works out an order in which a step fails, without trying the orders, which are far too many.
//
// Until a step fails, a crew's locks and who it has signed on depend only on how far that crew has
// got, and within a minute each crew can have got anywhere. So if order 1 works, it shows all that
// a crew can do to a point or a permit, and another order can only fail where crews meet at one. At
// a point, they open or close the same permit, they need more holes than it has, or they leave it
// bare under an open permit. At a permit, one opens or closes it while another extends it or signs
// on or off.
//
// There's one other way, which needs no search: one crew extends a permit, and at some stage of
// that minute another has a worker on it with no lock on the new point. That fails whenever the
// extending crew goes first, as it does in order 1 or order 2.
import ./clock { Time }
import ./desk { Event }
import ./ranking { Ranks }
import ./rehearsal { Entry, Rehearsal, StepId }
import ./script { Script }
import ./site { PermitId }

// Steps of different crews in one minute. Each of those crews in turn goes as far as its step here,
// before anyone else acts in that minute.
type Lead = List<StepId>

// A line of one point's history, or of one permit's sheet.
data Mark { id: StepId, time: Time, event: Event }

// Counts of the locks on a point and the open permits that cover it, or changes in those.
data Tally { locks: Int = 0, permits: Int = 0 }

// Where a crew can stop in a minute, which is after a step or before any, and what it has changed
// at one point by then. `peak` is the change in locks at the step's height, as in mid-handover.
data Stop { step: StepId? = none, change: Tally = Tally {}, peak: Int = 0 }

// Returns the ranks of order 3, which are the shuffle's unless there's a failure to steer into.
pub fn steer(plan: Script, take shuffle: Ranks) -> Ranks {
  first = rehearsal.run(plan, ranking.as_listed(plan))
  if find(plan, first.log) is some(lead) { return with_lead(plan, shuffle, lead) }

  // This is the one kind of failure that has no lead.
  if has_extension(plan)
      and works(first)
      and not works(rehearsal.run(plan, ranking.in_reverse(plan))) {
    return ranking.in_reverse(plan)
  }

  shuffle
}

fn has_extension(plan: Script) -> Bool {
  plan.crews.any(crew => crew.steps.any(step => step.action is :extend(_, _, _)))
}

fn works(run: Rehearsal) -> Bool { run.failures().is_empty() }

// Gives the lead's steps, and their crews' earlier ones in that minute, ranks below any shuffle's.
fn with_lead(plan: Script, take ranks: Ranks, lead: Lead) -> Ranks {
  for place, id in lead {
    steps = plan.crews[id.crew].steps
    for at in 0..=id.step {
      if steps[at].time == steps[id.step].time { ranks[id.crew][at] = place - lead.size }
    }
  }

  ranks
}

// `log` has to be that of order 1. If no step failed there, this returns a lead that makes one
// fail, or none if every order works or order 2 fails in that other way. Otherwise its answer is
// only a guess.
fn find(plan: Script, log: [Entry]) -> Lead? {
  (histories, sheets) = marks_in(plan, log)

  // This has to come first. A point's history only has a permit's marks from its extension on, so
  // it misleads if other crews open or close that permit in the same minute.
  for sheet in sheets {
    for minute in sheet.chunks_by(mark => mark.time) {
      if extension_clash(minute) is some(lead) { return lead }
    }
  }

  for at, history in histories {
    var start = Tally {}
    for minute in history.chunks_by(mark => mark.time) {
      crews = minute.chunks_by(mark => mark.id.crew).map(stops_of)
      lead = permit_clash(minute)
        else overfill(crews, plan.site.points[at].holes - start.locks)
        else lay_bare(crews, start)
      if lead is not none { return lead }
      for mark in minute { start.count(mark.event) }
    }
  }

  for sheet in sheets {
    for minute in sheet.chunks_by(mark => mark.time) {
      if use_clash(minute) is some(lead) { return lead }
    }
  }

  none
}

// Returns each point's marks, and each permit's.
fn marks_in(plan: Script, log: [Entry]) -> (List<List<Mark>>, List<List<Mark>>) {
  var histories = List.filled(plan.site.points.size, List<Mark>())
  var sheets = List.filled(plan.site.permits.size, List<Mark>())
  for entry in log {
    :done(changes) = entry.outcome else continue
    time = plan.crews[entry.id.crew].steps[entry.id.step].time
    for change in changes {
      mark = Mark { id: entry.id, time, event: change.event }
      match change.place {
        :point(point) => histories[point].push(mark)
        :permit(permit) => sheets[Int(permit)].push(mark)
      }
    }
  }

  (histories, sheets)
}

fn Tally.count(edit self, event: Event) {
  match event {
    :lock_on(_) => @locks += 1
    :lock_off(_) => @locks -= 1
    :opened(_) | :extended(_) => @permits += 1
    :closed(_) => @permits -= 1
    :signed_on(_) | :signed_off(_) => {}
  }
}

// `marks` are one crew's, in one minute.
fn stops_of(marks: [Mark]) -> List<Stop> {
  var stops: List<Stop> = [Stop {}], change = Tally {}
  for step in marks.chunks_by(mark => mark.id) {
    var peak = change.locks
    for mark in step {
      change.count(mark.event)
      peak = max(peak, change.locks)
    }

    stops.push(Stop { step: step[0].id, change, peak })
  }

  stops
}

// If two crews open or close a permit, the second's first use of it fails either straight after the
// first's, where they both open it or both close it, or else before it.
fn permit_clash(minute: [Mark]) -> Lead? {
  var first_uses = Map<PermitId, Mark>()
  for mark in minute {
    if mark.event is :opened(permit) | :closed(permit) {
      first = first_uses.get_or_insert(permit, mark)
      if first.id.crew != mark.id.crew {
        return if first.event == mark.event { [first.id, mark.id] } else { [mark.id] }
      }
    }
  }

  none
}

// `permit_clash` has found nothing, so only one crew opens or closes this permit in the minute. If
// it starts closed, another crew's first mark is a sign-on or an extension, which fails before the
// opening. If it starts open, that crew either is on it and stops the closing, or can't sign on to
// or extend it afterward.
fn use_clash(minute: [Mark]) -> Lead? {
  switching = try minute.first_where(mark => mark.event is :opened(_) | :closed(_))
  using = try minute.first_where(mark => mark.id.crew != switching.id.crew)
  if switching.event is :opened(_) { [using.id] } else { [switching.id, using.id] }
}

fn extension_clash(minute: [Mark]) -> Lead? {
  if not minute.any(mark => mark.event is :extended(_)) { return none }
  permit_clash(minute) else use_clash(minute)
}

// The other crews stop where they have the most locks on, and then one goes to its peak. Only one
// can be at a peak, since nobody acts in the middle of a handover.
fn overfill(crews: [List<Stop>], free_holes: Int) -> Lead? {
  fullest = crews.map(stops => highest(stops, stop => stop.change.locks))
  total = fullest.sum(stop => stop.change.locks)
  for at, stops in crews {
    top = highest(stops, stop => stop.peak)
    if total - fullest[at].change.locks + top.peak > free_holes {
      return lead_to(fullest[..at] + fullest[at + 1..] + [top])
    }
  }

  none
}

// Each crew stops where it has the fewest locks on, and of those places, the most permits open.
fn lay_bare(crews: [List<Stop>], start: Tally) -> Lead? {
  barest = crews.map(stops => highest(stops, stop => (-stop.change.locks, stop.change.permits)))
  locks = start.locks + barest.sum(stop => stop.change.locks)
  permits = start.permits + barest.sum(stop => stop.change.permits)
  if locks == 0 and permits > 0 { lead_to(barest) } else { none }
}

fn highest<K: Ordered>(stops: [Stop], key: fn(Stop) -> K) -> Stop {
  stops.max_by(key) else panic("a crew can always stop before its first step")
}

fn lead_to(stops: [Stop]) -> Lead { stops.filter_map(stop => stop.step) }
