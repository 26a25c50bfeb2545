// A site with ann, bo and cy on shift, and a breaker whose hasp has two holes.
fn site_with_breaker() -> (Site, PointId) {
  var site = Site.new()
  breaker = site.add_point("breaker", 2)
  for worker in ["ann", "bo", "cy"] { site.arrive(worker) }
  (site, breaker)
}

test "a hasp takes one lock for each hole" {
  var (site, breaker) = site_with_breaker()
  site.lock("ann", breaker)
  expect site.lock("ann", breaker) fails :already_locked(breaker)
  site.lock("bo", breaker)
  expect site.lock("cy", breaker) fails :hasp_full(breaker)
  site.unlock("ann", breaker)
  site.lock("cy", breaker)
  expect site.points[breaker].locks == Set.of(["bo", "cy"])
}

test "a worker can't take off someone else's lock" {
  var (site, breaker) = site_with_breaker()
  site.lock("ann", breaker)
  expect site.unlock("bo", breaker) fails :no_lock_to_remove(breaker)
  expect site.points[breaker].locks == Set.of(["ann"])
}

test "a worker leaves only once their locks are off, and can do nothing after that" {
  var (site, breaker) = site_with_breaker()
  site.lock("ann", breaker)
  expect site.leave("ann") fails :locks_left([breaker])
  site.unlock("ann", breaker)
  site.leave("ann")
  expect site.lock("ann", breaker) fails :off_shift("ann")
  expect site.unlock("ann", breaker) fails :off_shift("ann")
  expect site.leave("ann") fails :off_shift("ann")
}

test "a permit opens only when every point that it covers is locked" {
  var (site, breaker) = site_with_breaker()
  valve = site.add_point("valve", 1)
  pump = site.add_permit("pump", [breaker, valve])
  expect site.open_permit("cy", pump) fails :not_locked([breaker, valve])
  site.lock("ann", breaker)
  expect site.open_permit("cy", pump) fails :not_locked([valve])
  expect site.close_permit("cy", pump) fails :not_open
  site.lock("bo", valve)
  site.open_permit("cy", pump)
  expect site.open_permit("cy", pump) fails :already_open
}

test "the last lock stays on until every permit that covers its point is closed" {
  var (site, breaker) = site_with_breaker()
  pump = site.add_permit("pump", [breaker])
  motor = site.add_permit("motor", [breaker])
  site.lock("ann", breaker)
  site.lock("bo", breaker)
  site.open_permit("ann", pump)
  site.open_permit("bo", motor)
  site.unlock("ann", breaker)
  expect site.unlock("bo", breaker) fails :last_lock(breaker, pump)
  site.close_permit("ann", pump)
  expect site.unlock("bo", breaker) fails :last_lock(breaker, motor)
  site.close_permit("bo", motor)
  site.unlock("bo", breaker)
  expect site.points[breaker].locks.is_empty()
}

test "in a handover the replacement's lock goes on before the worker's comes off" {
  var (site, breaker) = site_with_breaker()
  valve = site.add_point("valve", 2)
  pump = site.add_permit("pump", [breaker, valve])
  site.lock("ann", breaker)
  site.lock("ann", valve)
  site.lock("cy", valve)  // That fills the valve's hasp, but cy needs no second lock there.
  site.open_permit("ann", pump)

  var in_one_step = copy site
  expect in_one_step.hand_over("ann", "cy") == Handover {
    applied: [LockCount { point: breaker, count: 2 }],
    signed_on: [],
    signed_off: [],
    removed: [LockCount { point: breaker, count: 1 }, LockCount { point: valve, count: 1 }],
  }

  expect site.begin_handover("ann", "cy") == [breaker]
  expect site.points.all(point => point.locks == Set.of(["ann", "cy"]))
  expect site.finish_handover("ann", "cy") == [breaker, valve]
  expect site.points.all(point => point.locks == Set.of(["cy"]))
  expect not site.on_shift.has("ann")
  expect site == in_one_step
}

test "one full hasp stops the whole handover" {
  var (site, breaker) = site_with_breaker()
  valve = site.add_point("valve", 1)
  site.lock("ann", breaker)
  site.lock("ann", valve)
  before = copy site
  expect site.hand_over("ann", "cy") fails :no_hole_for_replacement([valve])
  expect site.hand_over("ann", "di") fails :off_shift("di")
  expect site.hand_over("di", "ann") fails :off_shift("di")
  expect site == before
}

test "a worker can't hand over to themselves" {
  var (site, _) = site_with_breaker()
  expect site.hand_over("cy", "cy") fails :own_replacement
}

test "a refusal names every point at fault and no other, whatever order they were locked in" {
  var (site, breaker) = site_with_breaker()
  valve = site.add_point("valve", 1)
  fuse = site.add_point("fuse", 1)
  spare = site.add_point("spare", 1)
  pump = site.add_permit("pump", [fuse, spare, valve])
  site.lock("bo", spare)
  expect site.open_permit("ann", pump) fails :not_locked([fuse, valve])
  for point in [fuse, breaker, valve] { site.lock("ann", point) }
  expect site.leave("ann") fails :locks_left([breaker, valve, fuse])
  expect site.hand_over("ann", "cy") fails :no_hole_for_replacement([valve, fuse])
}

test "where several reasons apply, the first is given" {
  var (site, _) = site_with_breaker()
  valve = site.add_point("valve", 1)
  pump = site.add_permit("pump", [valve])
  expect site.open_permit("di", pump) fails :off_shift("di")
  expect site.close_permit("di", pump) fails :off_shift("di")
  site.lock("ann", valve)
  site.open_permit("ann", pump)
  expect site.lock("ann", valve) fails :already_locked(valve)
  expect site.unlock("bo", valve) fails :no_lock_to_remove(valve)
  expect site.hand_over("di", "ed") fails :off_shift("di")
  expect site.hand_over("ann", "di") fails :off_shift("di")
}

test "a worker signs on only to an open permit, and with their own lock on each of its points" {
  var (site, breaker) = site_with_breaker()
  valve = site.add_point("valve", 2)
  pump = site.add_permit("pump", [valve, breaker])
  expect site.sign_on("di", pump) fails :off_shift("di")
  expect site.sign_on("ann", pump) fails :not_open
  for point in [breaker, valve] { site.lock("bo", point) }
  site.open_permit("bo", pump)
  expect site.sign_off("bo", pump) fails :not_signed_on
  expect site.sign_on("ann", pump) fails :own_locks_missing([valve, breaker])
  site.lock("ann", valve)
  expect site.sign_on("ann", pump) fails :own_locks_missing([breaker])
  site.lock("ann", breaker)
  site.sign_on("ann", pump)
  expect site.sign_on("ann", pump) fails :already_signed_on
  expect site.sign_off("di", pump) fails :off_shift("di")
  expect site.permits[pump].workers == Set.of(["ann"])
}

test "a permit can't be closed while anyone is signed on, even the closer" {
  var (site, breaker) = site_with_breaker()
  pump = site.add_permit("pump", [breaker])
  for worker in ["bo", "ann"] { site.lock(worker, breaker) }
  site.open_permit("cy", pump)
  for worker in ["bo", "ann"] { site.sign_on(worker, pump) }
  expect site.close_permit("cy", pump) fails :in_use(["ann", "bo"])
  site.sign_off("bo", pump)
  expect site.close_permit("ann", pump) fails :in_use(["ann"])
  site.sign_off("ann", pump)
  site.close_permit("ann", pump)
}

test "a worker's lock stays on until they've signed off every permit that covers its point" {
  var (site, breaker) = site_with_breaker()
  valve = site.add_point("valve", 1)
  fan = site.add_permit("fan", [valve])
  pump = site.add_permit("pump", [breaker])
  motor = site.add_permit("motor", [breaker])
  for point in [breaker, valve] { site.lock("ann", point) }
  for permit in [motor, pump, fan] {
    site.open_permit("ann", permit)
    site.sign_on("ann", permit)
  }

  expect site.leave("ann") fails :locks_left([breaker, valve])
  expect site.unlock("ann", breaker) fails :signed_on_to(pump)
  site.sign_off("ann", pump)
  expect site.unlock("ann", breaker) fails :signed_on_to(motor)
  site.sign_off("ann", motor)
  expect site.unlock("ann", breaker) fails :last_lock(breaker, pump)
  site.lock("bo", breaker)
  site.unlock("ann", breaker)
}

test "a handover carries the worker's permits, and a replacement doesn't sign on twice" {
  var (site, breaker) = site_with_breaker()
  pump = site.add_permit("pump", [breaker])
  motor = site.add_permit("motor", [breaker])
  for worker in ["ann", "cy"] { site.lock(worker, breaker) }
  for permit in [motor, pump] {
    site.open_permit("ann", permit)
    site.sign_on("ann", permit)
  }

  site.sign_on("cy", motor)

  // The hasp has no hole for bo's lock.
  before = copy site
  expect site.hand_over("ann", "bo") fails :no_hole_for_replacement([breaker])
  expect site == before

  expect site.hand_over("ann", "cy") == Handover {
    applied: [],
    signed_on: [WorkerCount { permit: pump, count: 2 }],
    signed_off: [WorkerCount { permit: pump, count: 1 }, WorkerCount { permit: motor, count: 1 }],
    removed: [LockCount { point: breaker, count: 1 }],
  }

  expect site.permits.all(permit => permit.workers == Set.of(["cy"]))
  expect site.unlock("cy", breaker) fails :signed_on_to(pump)
}

test "an open permit is extended to a locked point, which it then covers for good" {
  var (site, breaker) = site_with_breaker()
  drain = site.add_point("drain", 1)
  seal = site.add_permit("seal", [drain])
  motor = site.add_permit("motor", [drain])
  expect site.extend_permit("di", seal, drain) fails :off_shift("di")
  expect site.extend_permit("cy", seal, drain) fails :not_open
  site.lock("ann", drain)
  for permit in [seal, motor] { site.open_permit("ann", permit) }
  expect site.extend_permit("cy", seal, drain) fails :already_covered(drain)
  expect site.extend_permit("cy", seal, breaker) fails :not_locked([breaker])
  site.lock("bo", breaker)
  site.extend_permit("cy", seal, breaker)
  expect site.permits.map(permit => permit.covers) == [[drain, breaker], [drain]]
  expect site.extend_permit("cy", seal, breaker) fails :already_covered(breaker)
  expect site.unlock("bo", breaker) fails :last_lock(breaker, seal)
  site.close_permit("ann", seal)
  site.unlock("bo", breaker)
  expect site.open_permit("ann", seal) fails :not_locked([breaker])
}

test "a permit isn't extended until everyone who is signed on has their own lock on the point" {
  var (site, breaker) = site_with_breaker()
  drain = site.add_point("drain", 3)
  seal = site.add_permit("seal", [breaker])
  for worker in ["bo", "ann"] { site.lock(worker, breaker) }
  site.open_permit("cy", seal)
  for worker in ["bo", "ann"] { site.sign_on(worker, seal) }
  expect site.extend_permit("cy", seal, drain) fails :not_locked([drain])
  site.lock("cy", drain)
  expect site.extend_permit("cy", seal, drain) fails :unprotected(["ann", "bo"], drain)
  site.lock("ann", drain)
  expect site.extend_permit("ann", seal, drain) fails :unprotected(["bo"], drain)
  site.lock("bo", drain)
  site.extend_permit("ann", seal, drain)
  expect site.unlock("bo", drain) fails :signed_on_to(seal)
}
