// The state of a site: its isolation points, the locks on them, its permits and who is on shift.
// Every rule about what may happen there is in this module, which uses no ports.

// A worker's name, which is also the tag on each of their locks.
pub type Worker = Text
pub type Holes = Int where it >= 1
pub type PointId = Size  // a position in the site's points
pub type PermitId = index of Site.permits

// `locks` has the tag of each lock on the point's hasp.
pub data Point { name: Text, holes: Holes, locks: Set<Worker> = Set() }

// `workers` has everyone who is signed on to the permit.
pub data Permit {
  name: Text,
  covers: List<PointId>,
  is_open: Bool = false,
  workers: Set<Worker> = Set(),
}

// The points that a worker has locked, and the permits that they're signed on to.
pub data Holdings { points: Set<PointId> = Set(), permits: Set<PermitId> = Set() }

pub data LockCount { point: PointId, count: Size }
pub data WorkerCount { permit: PermitId, count: Size }

// The points or permits that each of a handover's stages changed, with their counts just after it.
pub data Handover {
  applied: List<LockCount>,
  signed_on: List<WorkerCount>,
  signed_off: List<WorkerCount>,
  removed: List<LockCount>,
}

// Why a step couldn't be taken. If several reasons apply, it's the one that comes first here.
pub type Refusal =
  | off_shift(Worker)
  | already_locked(PointId)
  | hasp_full(PointId)
  | own_replacement
  | no_hole_for_replacement(List<PointId>)
  | no_lock_to_remove(PointId)
  | signed_on_to(PermitId)
  | last_lock(PointId, PermitId)
  | locks_left(List<PointId>)
  | already_open
  | not_open
  | already_covered(PointId)
  | not_locked(List<PointId>)
  | in_use(List<Worker>)
  | already_signed_on
  | own_locks_missing(List<PointId>)
  | not_signed_on
  | unprotected(List<Worker>, PointId)

pub type Site {
  pub readonly points: List<Point> = [],
  pub readonly permits: List<Permit> = [],
  // Each worker comes with what they hold, so a handover needn't search the site.
  pub readonly on_shift: Map<Worker, Holdings> = Map(),
  // For each point, the open permits that cover it, so unlocking needn't search.
  needed_by: List<Set<PermitId>> = [],
}
  // A point that an open permit covers never has zero locks.
  claim every permit in @permits {
    if permit.is_open {
      every id in permit.covers { id < @points.size and @points[id].locks.size > 0 }
    }
  }
  // Whoever is signed on to a permit has their own lock on every point of it, and it's open.
  claim every permit in @permits {
    every worker in permit.workers {
      permit.is_open
        and every id in permit.covers { id < @points.size and @points[id].locks.has(worker) }
    }
  }
  // Every permit covers a point, so nobody can be signed on without a lock.
  claim every permit in @permits { permit.covers.size > 0 }
  // No hasp holds more locks than it has holes.
  claim every point in @points { point.locks.size <= point.holes }
  // Nobody has gone off shift and left a lock on.
  claim every point in @points {
    every tag in point.locks { @on_shift.has(tag) }
  }
  // No step gets around those rules by adding holes, or by taking a point off a permit.
  claim every method {
    @points.size >= (old @points).size
      and every at, before in old @points { @points[at].holes == before.holes }
  }
  claim every method {
    @permits.size >= (old @permits).size and every id: PermitId, before in (old self).permits {
      every point in before.covers { @permits[id].covers.has(point) }
    }
  }
  // A method that isn't listed here, even a new one, leaves that part of the site alone.
  claim every method except [extend_permit] {
    every id: PermitId, before in (old self).permits { @permits[id].covers == before.covers }
  }
  claim every pub method except [lock, unlock, hand_over] {
    every at, before in old @points { identical(@points[at].locks, before.locks) }
  }
  claim every pub method except [open_permit, close_permit] {
    every id: PermitId, before in (old self).permits { @permits[id].is_open == before.is_open }
  }
  claim every pub method except [sign_on, sign_off, hand_over] {
    every id: PermitId, before in (old self).permits {
      identical(@permits[id].workers, before.workers)
    }
  }
  claim every pub method except [arrive, leave, hand_over] {
    every worker: Worker { @on_shift.has(worker) == (old @on_shift).has(worker) }
  }
  // Each worker's points agree with the tags on the hasps.
  claim every at, point in @points {
    every tag in point.locks { @on_shift[tag].points.has(at) }
  }
  claim every worker, held in @on_shift {
    every id in held.points { id < @points.size and @points[id].locks.has(worker) }
  }
  // Every permit has an id, so a claim about every id covers them all.
  claim @permits.size <= 1 << 32
  // Each worker's permits agree with the names on the permits.
  claim every id: PermitId, permit in @permits {
    every worker in permit.workers { @on_shift.has(worker) and @on_shift[worker].permits.has(id) }
  }
  claim every worker, held in @on_shift {
    every id in held.permits {
      is_declared(@permits, id) and @permits[id].workers.has(worker)
    }
  }
  // Each point's open permits agree with the permits themselves.
  claim @needed_by.size == @points.size
  claim every point, ids in @needed_by {
    every id: PermitId {
      ids.has(id) == (is_declared(@permits, id) and needs(@permits[id], point))
    }
  }

pub fn Site.new() -> Site {
  claim result.points.is_empty() and result.permits.is_empty() and result.on_shift.is_empty()

  Site {}
}

pub fn Site.add_point(edit self, name: Str, holes: Holes) -> PointId {
  claim result == (old @points).size and @points.size == result + 1
  claim @points[result].name == name and @points[result].holes == holes
  claim @points[result].locks.is_empty()
  claim identical(@permits, old @permits)

  @points.push(Point { name, holes })
  @needed_by.push(Set())
  @points.size - 1
}

pub fn Site.add_permit(edit self, name: Str, take covers: List<PointId>) -> PermitId {
  require not covers.is_empty()
  claim Int(result) == (old @permits).size and @permits.size == Int(result) + 1
  claim @permits[result].name == name and @permits[result].covers == old covers
  claim not @permits[result].is_open and @permits[result].workers.is_empty()
  claim identical(@points, old @points)

  @permits.push(Permit { name, covers })
  PermitId.at(@permits, @permits.size - 1)
}

pub fn Site.point_name(self, id: PointId) -> Str { @points[id].name }

pub fn Site.permit_name(self, id: PermitId) -> Str { @permits[id].name }

pub fn Site.lock_counts(self, ids: [PointId]) -> List<LockCount> {
  ids.map(id => LockCount { point: id, count: @points[id].locks.size })
}

pub fn Site.worker_counts(self, ids: [PermitId]) -> List<WorkerCount> {
  ids.map(id => WorkerCount { permit: id, count: @permits[id].workers.size })
}

pub fn Site.covered_by(self, id: PermitId) -> List<PointId> { @permits[id].covers }

pub fn Site.snapshot(self) -> Site { self }

pub fn Site.arrive(edit self, worker: Worker) {
  claim @on_shift.has(worker)
  claim same_shift_but_one(old self, self, worker)
  claim identical(@points, old @points)
  claim identical(@permits, old @permits)

  if not @on_shift.has(worker) { @on_shift[worker] = Holdings {} }
}

pub fn Site.leave(edit self, worker: Worker) fails Refusal {
  claim succeeds
    == ((old @on_shift).has(worker) and every point in old @points { not point.locks.has(worker) })
  claim if not (old @on_shift).has(worker) {
    fails :off_shift(worker)
  } else if fails {
    fails :locks_left(ids) and lists_just(ids, old @points, point => point.locks.has(worker))
  }

  claim if fails { identical(self, old self) } else { not @on_shift.has(worker) }
  claim same_shift_but_one(old self, self, worker)
  claim identical(@points, old @points)
  claim identical(@permits, old @permits)

  @check_on_shift(worker)
  held = @on_shift[worker].points
  if not held.is_empty() { fail Refusal.locks_left(in_order(held)) }
  @on_shift.swap_remove(worker)
}

pub fn Site.lock(edit self, worker: Worker, id: PointId) fails Refusal {
  spec before = (old self).points[id]
  claim succeeds
    == ((old @on_shift).has(worker)
      and not before.locks.has(worker)
      and before.locks.size < before.holes)
  claim if not (old @on_shift).has(worker) {
    fails :off_shift(worker)
  } else if before.locks.has(worker) {
    fails :already_locked(id)
  } else if fails {
    fails :hasp_full(id)
  }

  claim if fails { identical(self, old self) } else { @points[id].locks.has(worker) }
  claim same_locks_but_one(old @points, @points, worker, id)
  claim identical(@permits, old @permits)

  @check_on_shift(worker)
  point = @points[id]
  if point.locks.has(worker) { fail Refusal.already_locked(id) }
  if point.is_full() { fail Refusal.hasp_full(id) }
  @points[id].locks.add(worker)
  @on_shift[worker].points.add(id)
}

pub fn Site.unlock(edit self, worker: Worker, id: PointId) fails Refusal {
  spec before = (old self).points[id]
  spec is_needed = any permit in old @permits { permit.is_open and permit.covers.has(id) }
  spec is_own = (old @on_shift).has(worker) and before.locks.has(worker)
  spec is_working = any permit in old @permits { works_at(permit, worker, id) }
  claim succeeds == (is_own and not is_working and not (is_needed and before.locks.size == 1))
  claim if not (old @on_shift).has(worker) {
    fails :off_shift(worker)
  } else if not before.locks.has(worker) {
    fails :no_lock_to_remove(id)
  } else if is_working {
    fails :signed_on_to(permit) and is_first_worked_at(old self, permit, worker, id)
  } else if fails {
    fails :last_lock(id, permit) and is_first_to_need(old self, permit, id)
  }

  claim if fails { identical(self, old self) } else { not @points[id].locks.has(worker) }

  // Nobody else's lock comes off.
  claim same_locks_but_one(old @points, @points, worker, id)
  claim identical(@permits, old @permits)

  @check_on_shift(worker)
  point = @points[id]
  if not point.locks.has(worker) { fail Refusal.no_lock_to_remove(id) }
  if @signed_permit_on(id, worker) is some(permit) { fail Refusal.signed_on_to(permit) }
  if point.locks.size == 1 and @permit_needing(id) is some(permit) {
    fail Refusal.last_lock(id, permit)
  }

  @points[id].locks.swap_remove(worker)
  @on_shift[worker].points.swap_remove(id)
}

pub fn Site.open_permit(edit self, worker: Worker, id: PermitId) fails Refusal {
  spec before = (old self).permits[id]
  spec is_isolated = every point in before.covers { (old self).points[point].locks.size > 0 }
  claim succeeds == ((old @on_shift).has(worker) and not before.is_open and is_isolated)
  claim if not (old @on_shift).has(worker) {
    fails :off_shift(worker)
  } else if before.is_open {
    fails :already_open
  } else if fails {
    fails :not_locked(ids)
      and ids == before.covers.filter(point => (old self).points[point].locks.size == 0)
  }

  claim if fails { identical(self, old self) } else { @permits[id].is_open }
  claim same_permits_but_one(old self, self, id)
  claim identical(@points, old @points)

  @check_on_shift(worker)
  permit = @permits[id]
  if permit.is_open { fail Refusal.already_open }
  unlocked = permit.covers.filter(point => @points[point].locks.is_empty())
  if not unlocked.is_empty() { fail Refusal.not_locked(unlocked) }
  set_need(edit @needed_by, permit.covers, id, true)
  @permits[id].is_open = true
}

pub fn Site.close_permit(edit self, worker: Worker, id: PermitId) fails Refusal {
  spec before = (old self).permits[id]
  claim succeeds == ((old @on_shift).has(worker) and before.is_open and before.workers.is_empty())
  claim if not (old @on_shift).has(worker) {
    fails :off_shift(worker)
  } else if not before.is_open {
    fails :not_open
  } else if fails {
    fails :in_use(names) and names == before.workers.keys().sorted()
  }

  claim if fails { identical(self, old self) } else { not @permits[id].is_open }
  claim same_permits_but_one(old self, self, id)
  claim identical(@points, old @points)

  @check_on_shift(worker)
  permit = @permits[id]
  if not permit.is_open { fail Refusal.not_open }
  if not permit.workers.is_empty() { fail Refusal.in_use(permit.workers.keys().sorted()) }
  set_need(edit @needed_by, permit.covers, id, false)
  @permits[id].is_open = false
}

pub fn Site.extend_permit(edit self, worker: Worker, id: PermitId, point: PointId) fails Refusal {
  spec before = (old self).permits[id]
  spec locks = (old self).points[point].locks
  claim succeeds
    == ((old @on_shift).has(worker)
      and before.is_open
      and not before.covers.has(point)
      and locks.size > 0
      and every other in before.workers { locks.has(other) })
  claim if not (old @on_shift).has(worker) {
    fails :off_shift(worker)
  } else if not before.is_open {
    fails :not_open
  } else if before.covers.has(point) {
    fails :already_covered(point)
  } else if locks.size == 0 {
    fails :not_locked([point])
  } else if fails {
    fails :unprotected(names, point) and names == before.workers.difference(locks).keys().sorted()
  }

  // That one permit gains that one point, at the end, and no lock changes.
  claim if fails {
    identical(self, old self)
  } else {
    @permits[id].covers == before.covers + [point] and @permits[id].name == before.name
  }

  claim same_permits_but_one(old self, self, id)
  claim identical(@points, old @points)

  @check_on_shift(worker)
  permit = @permits[id]
  if not permit.is_open { fail Refusal.not_open }
  if @needed_by[point].has(id) { fail Refusal.already_covered(point) }
  if @points[point].locks.is_empty() { fail Refusal.not_locked([point]) }
  lacking = permit.workers.difference(@points[point].locks)
  if not lacking.is_empty() { fail Refusal.unprotected(lacking.keys().sorted(), point) }
  @needed_by[point].add(id)
  @permits[id].covers.push(point)
}

pub fn Site.sign_on(edit self, worker: Worker, id: PermitId) fails Refusal {
  spec before = (old self).permits[id]
  spec has_locks = every point in before.covers { (old self).points[point].locks.has(worker) }
  claim succeeds
    == ((old @on_shift).has(worker)
      and before.is_open
      and not before.workers.has(worker)
      and has_locks)
  claim if not (old @on_shift).has(worker) {
    fails :off_shift(worker)
  } else if not before.is_open {
    fails :not_open
  } else if before.workers.has(worker) {
    fails :already_signed_on
  } else if fails {
    fails :own_locks_missing(ids)
      and ids == before.covers.filter(point => not (old self).points[point].locks.has(worker))
  }

  claim if fails { identical(self, old self) } else { @permits[id].workers.has(worker) }
  claim if succeeds { same_workers_but_one(before, @permits[id], worker) }
  claim same_permits_but_one(old self, self, id)
  claim identical(@points, old @points)

  @check_on_shift(worker)
  permit = @permits[id]
  if not permit.is_open { fail Refusal.not_open }
  if permit.workers.has(worker) { fail Refusal.already_signed_on }
  lacking = permit.covers.filter(point => not @points[point].locks.has(worker))
  if not lacking.is_empty() { fail Refusal.own_locks_missing(lacking) }
  @permits[id].workers.add(worker)
  @on_shift[worker].permits.add(id)
}

pub fn Site.sign_off(edit self, worker: Worker, id: PermitId) fails Refusal {
  spec before = (old self).permits[id]
  claim succeeds == ((old @on_shift).has(worker) and before.workers.has(worker))
  claim if not (old @on_shift).has(worker) {
    fails :off_shift(worker)
  } else if fails {
    fails :not_signed_on
  }

  claim if fails { identical(self, old self) } else { not @permits[id].workers.has(worker) }

  // Nobody else is signed off.
  claim if succeeds { same_workers_but_one(before, @permits[id], worker) }
  claim same_permits_but_one(old self, self, id)
  claim identical(@points, old @points)

  @check_on_shift(worker)
  if not @permits[id].workers.has(worker) { fail Refusal.not_signed_on }
  @permits[id].workers.swap_remove(worker)
  @on_shift[worker].permits.swap_remove(id)
}

// The replacement's locks go on and they sign on. Then the outgoing worker signs off, takes their
// locks off and goes off shift. Each stage is a method, so that the site's claims hold between
// them, and is private, so that no caller can stop there.
pub fn Site.hand_over(edit self, outgoing: Worker, replacement: Worker) -> Handover fails Refusal {
  spec are_both_here = (old @on_shift).has(outgoing) and (old @on_shift).has(replacement)
  spec has_room = every point in old @points { not lacks_hole(point, outgoing, replacement) }
  claim succeeds == (are_both_here and outgoing != replacement and has_room)
  claim if not (old @on_shift).has(outgoing) {
    fails :off_shift(outgoing)
  } else if not (old @on_shift).has(replacement) {
    fails :off_shift(replacement)
  } else if outgoing == replacement {
    fails :own_replacement
  } else if fails {
    fails :no_hole_for_replacement(ids)
      and lists_just(ids, old @points, point => lacks_hole(point, outgoing, replacement))
  }

  // All of the outgoing worker's locks and permits move, and nobody else's, or else nothing
  // changes.
  claim if fails { identical(self, old self) }
  claim if succeeds {
    @points.size == (old @points).size and every at, before in old @points {
      has_taken_over(before.locks, @points[at].locks, outgoing, replacement)
    }
  }

  claim if succeeds {
    @permits.size == (old @permits).size and every at, before in old @permits {
      has_taken_over(before.workers, @permits[at].workers, outgoing, replacement)
    }
  }

  claim if succeeds { @on_shift.has(replacement) and not @on_shift.has(outgoing) }
  claim same_shift_but_one(old self, self, outgoing)
  claim same_but_workers(old @permits, @permits)

  applied = @lock_counts(@begin_handover(outgoing, replacement))
  var signed_on = List<WorkerCount>(), signed_off = List<WorkerCount>()
  if not @on_shift[outgoing].permits.is_empty() {  // This test only saves time.
    signed_on = @worker_counts(@sign_on_replacement(outgoing, replacement))
    signed_off = @worker_counts(@sign_off_outgoing(outgoing, replacement))
  }

  removed = @lock_counts(@finish_handover(outgoing, replacement))
  Handover { applied, signed_on, signed_off, removed }
}

// A handover's first stage, and the only one that can be refused. The replacement applies a lock
// beside each of the outgoing worker's, unless they have one there. Returns the points that got
// one.
fn Site.begin_handover(edit self, outgoing: Worker, replacement: Worker) -> List<PointId>
    fails Refusal {
  claim if fails { identical(self, old self) }
  claim if succeeds {
    @points.size == (old @points).size and every at, before in old @points {
      has_joined(before.locks, @points[at].locks, outgoing, replacement)
    }
  }

  claim every worker: Worker { @on_shift.has(worker) == (old @on_shift).has(worker) }
  claim identical(@permits, old @permits)

  @check_on_shift(outgoing)
  @check_on_shift(replacement)
  if outgoing == replacement { fail Refusal.own_replacement }
  joined = @on_shift[outgoing].points.difference(@on_shift[replacement].points)
  full = joined.filter(id => @points[id].is_full())
  prove every at, point in @points { full.has(at) == lacks_hole(point, outgoing, replacement) }
  if not full.is_empty() { fail Refusal.no_hole_for_replacement(in_order(full)) }

  for id in joined {
    invariant @points.size == (old @points).size
    invariant every at, before in old @points {
      if joined.has(at) and not _rest.has(at) {
        has_joined(before.locks, @points[at].locks, outgoing, replacement)
          and @points[at].locks.size == before.locks.size + 1
          and @points[at].holes == before.holes
      } else {
        identical(@points[at], before)
      }
    }

    @points[id].locks.add(replacement)
  }

  @on_shift[replacement].points.add_all(joined)

  // Without this step, the proof that workers' points still agree with the hasps can get stuck.
  prove every at, point in @points {
    every tag in point.locks { @on_shift[tag].points.has(at) }
  } by {
    prove has_joined((old @points)[at].locks, point.locks, outgoing, replacement)
  }

  in_order(joined)
}

// The replacement signs on to each of the outgoing worker's permits, unless they're on it already.
// Returns the permits that they signed on to.
fn Site.sign_on_replacement(edit self, outgoing: Worker, replacement: Worker) -> List<PermitId> {
  require @on_shift.has(outgoing) and @on_shift.has(replacement)
  proved require every point in @points {
    if point.locks.has(outgoing) { point.locks.has(replacement) }
  }

  claim same_but_workers(old @permits, @permits)
  claim every at, before in old @permits {
    has_joined(before.workers, @permits[at].workers, outgoing, replacement)
  }

  claim every worker: Worker { @on_shift.has(worker) == (old @on_shift).has(worker) }
  claim identical(@points, old @points)

  joined = @on_shift[outgoing].permits.difference(@on_shift[replacement].permits)
  for id in joined {
    invariant same_but_workers(old @permits, @permits)
    invariant every other: PermitId, before in (old self).permits {
      if joined.has(other) and not _rest.has(other) {
        has_joined(before.workers, @permits[other].workers, outgoing, replacement)
      } else {
        identical(@permits[other], before)
      }
    }

    @permits[id].workers.add(replacement)
  }

  @on_shift[replacement].permits.add_all(joined)
  in_order(joined)
}

// The outgoing worker signs off all of their permits, which this returns.
fn Site.sign_off_outgoing(edit self, outgoing: Worker, replacement: Worker) -> List<PermitId> {
  require @on_shift.has(outgoing)

  // They sign off no permit until the replacement is on it.
  proved require every permit in @permits {
    if permit.workers.has(outgoing) { permit.workers.has(replacement) }
  }

  claim same_but_workers(old @permits, @permits)
  claim every at, before in old @permits {
    has_left(before.workers, @permits[at].workers, outgoing)
  }

  claim every worker: Worker { @on_shift.has(worker) == (old @on_shift).has(worker) }
  claim identical(@points, old @points)

  held = replace(edit @on_shift[outgoing].permits, Set())
  for id in held {
    invariant same_but_workers(old @permits, @permits)
    invariant every other: PermitId, before in (old self).permits {
      if held.has(other) and not _rest.has(other) {
        has_left(before.workers, @permits[other].workers, outgoing)
      } else {
        identical(@permits[other], before)
      }
    }

    @permits[id].workers.swap_remove(outgoing)
  }

  in_order(held)
}

// A handover's last stage. The outgoing worker removes all of their locks and goes off shift.
// Returns the points that lost a lock.
fn Site.finish_handover(edit self, outgoing: Worker, replacement: Worker) -> List<PointId> {
  require outgoing != replacement
  require @on_shift.has(outgoing) and @on_shift.has(replacement)
  require @on_shift[replacement].points.has_all(@on_shift[outgoing].points)

  // No lock comes off until the replacement has one beside it.
  proved require every point in @points {
    if point.locks.has(outgoing) { point.locks.has(replacement) }
  }

  proved require every permit in @permits { not permit.workers.has(outgoing) }

  claim @points.size == (old @points).size
    and every at, before in old @points { has_left(before.locks, @points[at].locks, outgoing) }
  claim not @on_shift.has(outgoing)
  claim same_shift_but_one(old self, self, outgoing)
  claim identical(@permits, old @permits)

  held = copy @on_shift[outgoing].points
  for id in held {
    invariant @points.size == (old @points).size
    invariant every at, before in old @points {
      if held.has(at) and not _rest.has(at) {
        has_left(before.locks, @points[at].locks, outgoing)
          and @points[at].locks.size == before.locks.size - 1
          and @points[at].holes == before.holes
      } else {
        identical(@points[at], before)
      }
    }

    @points[id].locks.swap_remove(outgoing)
  }

  @on_shift.swap_remove(outgoing)
  in_order(held)
}

fn in_order<Id: Ordered + Key + Plain>(ids: Set<Id>) -> List<Id> {
  claim every id: Id { result.has(id) == ids.has(id) }
  claim every at in 1..result.size { result[at - 1] < result[at] }

  ids.keys().sorted()
}

fn set_need(edit needed_by: [Set<PermitId>], points: [PointId], permit: PermitId, is_needed: Bool) {
  claim every at, before in old needed_by {
    every other: PermitId {
      needed_by[at].has(other)
        == if other == permit and points.has(at) { is_needed } else { before.has(other) }
    }
  }

  for done, point in points {
    invariant every at, before in old needed_by {
      every other: PermitId {
        needed_by[at].has(other)
          == if other == permit and points[..done].has(at) { is_needed } else { before.has(other) }
      }
    }

    if is_needed { needed_by[point].add(permit) } else { needed_by[point].swap_remove(permit) }
  }
}

// Returns the first open permit that covers the point.
fn Site.permit_needing(self, point: PointId) -> PermitId? { @needed_by[point].keys().min() }

// Returns the first permit that covers the point and that the worker is signed on to.
fn Site.signed_permit_on(self, point: PointId, worker: Worker) -> PermitId? {
  claim match result {
    some(id) => is_first_worked_at(self, id, worker, point)
    none => every permit in @permits { not works_at(permit, worker, point) }
  }

  least_in_both(@on_shift[worker].permits, @needed_by[point])
}

// Either set may be huge, so this goes through the smaller.
fn least_in_both(a: Set<PermitId>, b: Set<PermitId>) -> PermitId? {
  claim if result is some(least) { a.has(least) and b.has(least) }
  claim every id in a {
    if b.has(id) { result is some(least) and least <= id }
  }

  both = if a.size < b.size { a.filter(id => b.has(id)) } else { b.filter(id => a.has(id)) }
  both.keys().min()
}

fn Site.check_on_shift(self, worker: Worker) {
  if not @on_shift.has(worker) { fail Refusal.off_shift(worker) }
}

fn Point.is_full(self) -> Bool { @locks.size >= @holes }

// Says that no lock has gone on or come off, except perhaps this worker's on this point.
spec fn same_locks_but_one(before: [Point], after: [Point], worker: Worker, id: PointId) -> Bool {
  after.size == before.size and every at in 0..before.size {
    every tag: Worker {
      (tag == worker and at == id) or after[at].locks.has(tag) == before[at].locks.has(tag)
    }
  }
}

// Says that nobody has come on or gone off shift, except perhaps this worker.
spec fn same_shift_but_one(before: Site, after: Site, worker: Worker) -> Bool {
  every other: Worker {
    other == worker or after.on_shift.has(other) == before.on_shift.has(other)
  }
}

// Says that no permit has been added or changed, except perhaps this one.
spec fn same_permits_but_one(before: Site, after: Site, id: PermitId) -> Bool {
  after.permits.size == before.permits.size and every other: PermitId, permit in before.permits {
    other == id or after.permits[other] == permit
  }
}

// Says that no permit has been added or changed, except in who is signed on to it.
spec fn same_but_workers(before: [Permit], after: [Permit]) -> Bool {
  after.size == before.size and every at, permit in before {
    after[at].name == permit.name
      and after[at].covers == permit.covers
      and after[at].is_open == permit.is_open
  }
}

// Says that nobody has signed on to or off the permit, except perhaps this worker.
spec fn same_workers_but_one(before: Permit, after: Permit, worker: Worker) -> Bool {
  every other: Worker {
    other == worker or after.workers.has(other) == before.workers.has(other)
  }
}

// Says that `ids` has each point that's at fault and no other, once each and in order.
spec fn lists_just(ids: [PointId], points: [Point], is_at_fault: fn(Point) -> Bool) -> Bool {
  (every id in ids { id < points.size and is_at_fault(points[id]) })
    and (every at, point in points {
      if is_at_fault(point) { ids.has(at) }
    })
    and every at in 1..ids.size { ids[at - 1] < ids[at] }
}

spec fn is_declared(permits: [Permit], id: PermitId) -> Bool { Int(id) < permits.size }

spec fn needs(permit: Permit, point: Int) -> Bool { permit.is_open and permit.covers.has(point) }

// Says that of the open permits that cover the point, this one was added first.
spec fn is_first_to_need(site: Site, id: PermitId, point: PointId) -> Bool {
  is_declared(site.permits, id) and every other: PermitId, permit in site.permits {
    if other <= id {
      (permit.is_open and permit.covers.has(point)) == (other == id)
    }
  }
}

spec fn works_at(permit: Permit, worker: Worker, point: Int) -> Bool {
  permit.workers.has(worker) and permit.covers.has(point)
}

// Says that of the worker's permits that cover the point, this one was added first.
spec fn is_first_worked_at(site: Site, id: PermitId, worker: Worker, point: PointId) -> Bool {
  is_declared(site.permits, id) and every other: PermitId, permit in site.permits {
    if other <= id { works_at(permit, worker, point) == (other == id) }
  }
}

spec fn lacks_hole(point: Point, outgoing: Worker, replacement: Worker) -> Bool {
  point.locks.has(outgoing) and not point.locks.has(replacement) and point.locks.size >= point.holes
}

// Each of these compares the tags on a hasp, or the names on a permit, before and after.
spec fn has_joined(
  before: Set<Worker>,
  after: Set<Worker>,
  outgoing: Worker,
  replacement: Worker,
) -> Bool {
  every tag: Worker {
    after.has(tag) == (before.has(tag) or (tag == replacement and before.has(outgoing)))
  }
}

spec fn has_left(before: Set<Worker>, after: Set<Worker>, outgoing: Worker) -> Bool {
  every tag: Worker { after.has(tag) == (before.has(tag) and tag != outgoing) }
}

spec fn has_taken_over(
  before: Set<Worker>,
  after: Set<Worker>,
  outgoing: Worker,
  replacement: Worker,
) -> Bool {
  every tag: Worker {
    after.has(tag)
      == if tag == replacement {
        before.has(replacement) or before.has(outgoing)
      } else {
        tag != outgoing and before.has(tag)
      }
  }
}
