import concurrency_check { Timing }
import cores

// A world that's small enough for generated calls to meet each other often.
type Name = ann | bo | cy

table Spot | holes: site.Holes {
  breaker  | 3
  valve    | 2
}

table Job | covers: List<Spot> {
  motor   | [:breaker]
  pump    | [:breaker, :valve]
}

type Request =
  | arrive(Name)
  | leave(Name)
  | lock(Name, Spot)
  | unlock(Name, Spot)
  | open(Name, Job)
  | close(Name, Job)
  | extend(Name, Job, Spot)
  | sign_on(Name, Job)
  | sign_off(Name, Job)
  | hand_over(Name, Name)

// The spec, written without any of the site's code.
data Model {
  locks: Set<(Name, Spot)> = Set(),
  active: Set<Job> = Set(),
  here: Set<Name> = Set(),
  signed: Set<(Name, Job)> = Set(),
  added: Set<(Job, Spot)> = Set(),
}

fn Model.covers(self, job: Job) -> List<Spot> {
  job.covers + Spot.all.filter(spot => @added.has((job, spot)))
}

fn Model.count(self, spot: Spot) -> Int { @locks.count(((_, at)) => at == spot) }

fn Model.is_safe(self) -> Bool {
  @active.all(job => @covers(job).all(spot => @count(spot) > 0))
    and Spot.all.all(spot => @count(spot) <= spot.holes)
    and @locks.all(((name, _)) => @here.has(name))
    and @signed.all(((name, job)) => {
      @active.has(job) and @covers(job).all(spot => @locks.has((name, spot)))
    })
}

// Makes the change without asking whether it's safe. Returns false if it can't even be tried.
fn Model.force(edit self, request: Request) -> Bool {
  match request {
    :arrive(name) => {
      @here.add(name)
      true
    }
    :leave(name) => @here.swap_remove(name)
    :lock(name, spot) => @locks.add((name, spot))
    :unlock(name, spot) => @locks.swap_remove((name, spot))
    :open(name, job) => @here.has(name) and @active.add(job)
    :close(name, job) => @here.has(name) and @active.swap_remove(job)
    :extend(name, job, spot) =>
      @here.has(name) and @active.has(job) and not job.covers.has(spot) and @added.add((job, spot))
    :sign_on(name, job) => @signed.add((name, job))
    :sign_off(name, job) => @signed.swap_remove((name, job))
    :hand_over(from, to) => {
      for spot in Spot.all {
        if @locks.has((from, spot)) { @locks.add((to, spot)) }
      }

      for job in Job.all {
        if @signed.has((from, job)) { @signed.add((to, job)) }
      }

      if not (@is_safe() and @here.has(to) and from != to) { return false }
      @signed.retain(((name, _)) => name != from)
      @locks.retain(((name, _)) => name != from)
      @here.swap_remove(from)
    }
  }
}

fn Model.allows(edit self, request: Request) -> Bool {
  var next = copy self
  if not (next.force(request) and next.is_safe()) { return false }
  self = next
  true
}

// The count of locks or workers after each change that a request made, or none if it was refused.
type Answer { counts: List<(Place, Int)>? }

// `extra` is for the replacement, who is counted beside the outgoing worker in mid-handover.
fn Model.counts(self, spots: [Spot], extra: Int = 0) -> List<(Place, Int)> {
  spots.map(spot => (Place.point(point_id(spot)), @count(spot) + extra))
}

fn Model.head_counts(self, jobs: [Job], extra: Int = 0) -> List<(Place, Int)> {
  jobs.map(job => (Place.permit(permit_id(job)), @signed.count(((_, on)) => on == job) + extra))
}

fn Model.answer(edit self, request: Request) -> Answer {
  before = copy self
  if not @allows(request) { return Answer { counts: none } }
  counts: List<(Place, Int)> = match request {
    :arrive(_) | :leave(_) => []
    :lock(_, spot) | :unlock(_, spot) => @counts([spot])
    :open(_, job) | :close(_, job) => @counts(@covers(job)) + @head_counts([job])
    :extend(_, job, spot) => @counts([spot]) + @head_counts([job])
    :sign_on(_, job) | :sign_off(_, job) => @head_counts([job])
    :hand_over(from, to) => {
      held = Spot.all.filter(spot => before.locks.has((from, spot)))
      jobs = Job.all.filter(job => before.signed.has((from, job)))
      before.counts(held.filter(spot => not before.locks.has((to, spot))), 1)
        + before.head_counts(jobs.filter(job => not before.signed.has((to, job))), 1)
        + @head_counts(jobs)
        + @counts(held)
    }
  }

  Answer { counts }
}

fn empty_site() -> Site {
  var start = Site.new()
  points = Spot.all.map(spot => start.add_point(spot.name, spot.holes))
  for job in Job.all {
    _ = start.add_permit(job.name, job.covers.map(spot => points[Int(spot)]))
  }

  start
}

const layout = empty_site()

fn point_id(spot: Spot) -> PointId { Int(spot) }

fn permit_id(job: Job) -> PermitId { PermitId.at(layout.permits, Int(job)) }

fn ask_desk(request: Request) -> Answer {
  action: Action = match request {
    :arrive(name) => :arrive(name.name)
    :leave(name) => :leave(name.name)
    :lock(name, spot) => :lock(name.name, point_id(spot))
    :unlock(name, spot) => :unlock(name.name, point_id(spot))
    :open(name, job) => :open(name.name, permit_id(job))
    :close(name, job) => :close(name.name, permit_id(job))
    :extend(name, job, spot) => :extend(name.name, permit_id(job), point_id(spot))
    :sign_on(name, job) => :sign_on(name.name, permit_id(job))
    :sign_off(name, job) => :sign_off(name.name, permit_id(job))
    :hand_over(from, to) => :hand_over(from.name, to.name)
  }

  changes = perform(action) catch _ { return Answer { counts: none } }
  Answer { counts: changes.map(change => (change.place, Int(change.count))) }
}

fn is_accepted(request: Request) -> Bool { ask_desk(request).counts is not none }

// Reads the shared site as a Model.
fn observed() -> Model {
  now = Plant.snapshot()
  var model = Model {}
  for name in Name.all {
    if now.on_shift.has(name.name) { model.here.add(name) }
    for spot in Spot.all {
      if now.points[point_id(spot)].locks.has(name.name) { model.locks.add((name, spot)) }
    }
  }

  for job in Job.all {
    if now.permits[permit_id(job)].is_open { model.active.add(job) }
    for point in now.permits[permit_id(job)].covers[job.covers.size..] {
      model.added.add((job, Spot.all[point]))
    }

    for name in Name.all {
      if now.permits[permit_id(job)].workers.has(name.name) { model.signed.add((name, job)) }
    }
  }

  model
}

// Everyone is on shift, and only ann's locks protect the work on the pump.
fn begin_work(is_ann_signed_on: Bool = false) -> Model {
  for name in Name.all { expect is_accepted(:arrive(name)) }
  for spot in Spot.all { expect is_accepted(:lock(:ann, spot)) }
  expect is_accepted(:open(:ann, :pump))
  if is_ann_signed_on { expect is_accepted(:sign_on(:ann, :pump)) }
  observed()
}

with Plant = empty_site()

test "the desk answers just as the model does" (requests: List<Request>) {
  var model = begin_work(each(false, true))
  for request in requests {
    expect ask_desk(request) == model.answer(request)
    expect observed() == model
  }
}

test "a handover reports the replacement's locks first, with the count after each half" {
  _ = begin_work()
  (breaker, valve) = (Place.point(point_id(:breaker)), Place.point(point_id(:valve)))
  expect perform(:hand_over("ann", "cy")) == [
    Change { place: breaker, event: :lock_on("cy"), count: 2 },
    Change { place: valve, event: :lock_on("cy"), count: 2 },
    Change { place: breaker, event: :lock_off("ann"), count: 1 },
    Change { place: valve, event: :lock_off("ann"), count: 1 },
  ]
}

type Requests = List<Request> where it.size <= 6

// Each crew has a core of its own, so that another can run between any two calls of Plant.
test "crews that act at once get the answers of some sequential order" (crews: [Requests; 3]) {
  start = begin_work(each(false, true))
  calls = always(
    () => observed().is_safe(),
    () => concurrency_check.merge(
      cores.map(
        crews,
        requests => requests.map(request => concurrency_check.call(request, Timing {}, ask_desk)),
      )
    ),
  )

  expect calls.all(call => call.result is not none)
  expect concurrency_check.find_violation(
    start,
    calls,
    (model, call) => call.result == model.answer(call.request),
  ) is none
}

test "nobody sees a handover half done, or gets between its halves" {
  start = begin_work(each(false, true))
  races: List<Request> = [:hand_over(:ann, :cy), :unlock(:cy, :valve), :hand_over(:ann, :bo)]
  accepted = always(
    () => observed().is_safe()
      and Spot.all.all(spot => observed().count(spot) == 1)
      and observed().signed.size == start.signed.size,
    () => simulate(only: [], () => cores.map(races, is_accepted)),
  )

  expect accepted[0] != accepted[2] and not accepted[1]
}

test "nobody gets between a change and its count of locks" {
  _ = begin_work()
  races: List<Request> = [:lock(:bo, :breaker), :lock(:cy, :breaker)]
  answers = simulate(only: [], () => cores.map(races, ask_desk))
  breaker = Place.point(point_id(:breaker))
  expect answers.flat_map(answer => answer.counts else []).sorted_by(((_, count)) => count)
    == [(breaker, 2), (breaker, 3)]
}

test "of a sign-on and a closing that race, just one is accepted" {
  _ = begin_work()
  races: List<Request> = [:sign_on(:ann, :pump), :close(:bo, :pump)]
  accepted = always(
    () => observed().is_safe(),
    () => simulate(only: [], () => cores.map(races, is_accepted)),
  )

  expect accepted[0] != accepted[1]
}

test "of an extension and a step that would leave its point unsafe, just one is accepted" {
  _ = begin_work()
  setup: List<Request> = [:close(:ann, :pump), :open(:ann, :motor), :lock(:bo, :breaker)]
  for request in setup { expect is_accepted(request) }
  rival: Request = each(:unlock(:ann, :valve), :sign_on(:bo, :motor))
  races: List<Request> = [:extend(:cy, :motor, :valve), rival]
  accepted = always(
    () => observed().is_safe(),
    () => simulate(only: [], () => cores.map(races, is_accepted)),
  )

  expect accepted[0] != accepted[1]
}
