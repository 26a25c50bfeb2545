// The state of a site: its isolation points, the locks on them, its permits and who is on shift.
// Every rule about what may happen there is in this module, which uses no ports.

// A worker's name, which is also the tag on each of their locks.
pub type Worker = Text
pub type Holes = Int where it >= 1
pub type PointId = index of Site.points
pub type PermitId = index of Site.permits

// `locks` has the tag of each lock on the point's hasp.
pub data Point { name: Text, holes: Holes, locks: Set<Worker> = Set() }
pub data Permit { name: Text, covers: List<PointId>, is_active: Bool = false }

// Why a step couldn't be taken.
pub type Refusal =
  | off_shift(Worker)
  | already_locked(PointId)
  | hasp_full(PointId)
  | no_own_lock(PointId)
  | last_lock(PointId, PermitId)
  | locks_left(List<PointId>)
  | not_locked(List<PointId>)
  | already_active
  | not_active

pub type Site {
  pub readonly points: List<Point> = [],
  pub readonly permits: List<Permit> = [],
  pub readonly on_shift: Set<Worker> = Set(),
}
  // A point that an active permit covers never has zero locks.
  claim every permit in @permits {
    if permit.is_active {
      every id in permit.covers { 0 <= Int(id) < @points.size and @points[id].locks.size > 0 }
    }
  }
  // No hasp holds more locks than it has holes.
  claim every point in @points { point.locks.size <= point.holes }
  // Nobody has gone off shift and left a lock on.
  claim every point in @points {
    every tag in point.locks { @on_shift.has(tag) }
  }

pub fn Site.new() -> Site { Site {} }

pub fn Site.add_point(edit self, name: Str, holes: Holes) -> PointId {
  @points.push(Point { name, holes })
  PointId.at(@points, @points.size - 1)
}

pub fn Site.add_permit(edit self, name: Str, take covers: List<PointId>) -> PermitId {
  @permits.push(Permit { name, covers })
  PermitId.at(@permits, @permits.size - 1)
}

// Returns the points that carry a lock of this worker's, in the order in which they were added.
pub fn Site.locked_by(self, worker: Worker) -> List<PointId> {
  var held = List<PointId>()
  for id: PointId, point in @points {
    if point.locks.has(worker) { held.push(id) }
  }

  held
}

pub fn Site.arrive(edit self, worker: Worker) { @on_shift.add(worker) }

pub fn Site.leave(edit self, worker: Worker) {
  claim succeeds
    == ((old @on_shift).has(worker) and every point in old @points { not point.locks.has(worker) })
  claim if fails { identical(self, old self) }
  claim identical(@points, old @points)

  @check_on_shift(worker)
  held = @locked_by(worker)
  if not held.is_empty() { fail Refusal.locks_left(held) }
  @on_shift.swap_remove(worker)
}

pub fn Site.lock(edit self, worker: Worker, id: PointId) {
  spec before = (old self).points[id]
  claim succeeds
    == ((old @on_shift).has(worker)
      and not before.locks.has(worker)
      and before.locks.size < before.holes)
  claim if fails { identical(self, old self) } else { @points[id].locks.has(worker) }
  claim same_locks_but_one(old @points, @points, worker, id)

  @check_on_shift(worker)
  point = @points[id]
  if point.locks.has(worker) { fail Refusal.already_locked(id) }
  if point.is_full() { fail Refusal.hasp_full(id) }
  @points[id].locks.add(worker)
}

pub fn Site.unlock(edit self, worker: Worker, id: PointId) {
  spec before = (old self).points[id]
  spec is_needed = any permit in old @permits { permit.is_active and permit.covers.has(id) }
  spec is_own = (old @on_shift).has(worker) and before.locks.has(worker)
  claim succeeds == (is_own and not (is_needed and before.locks.size == 1))
  claim if fails { identical(self, old self) } else { not @points[id].locks.has(worker) }

  // Nobody else's lock comes off.
  claim same_locks_but_one(old @points, @points, worker, id)

  @check_on_shift(worker)
  point = @points[id]
  if not point.locks.has(worker) { fail Refusal.no_own_lock(id) }
  if point.locks.size == 1 and @active_permit_on(id) is some(permit) {
    fail Refusal.last_lock(id, permit)
  }

  @points[id].locks.swap_remove(worker)
}

pub fn Site.open_permit(edit self, worker: Worker, id: PermitId) {
  spec before = (old self).permits[id]
  spec is_isolated = every point in before.covers { (old self).points[point].locks.size > 0 }
  claim succeeds == ((old @on_shift).has(worker) and not before.is_active and is_isolated)
  claim if fails { identical(self, old self) } else { @permits[id].is_active }
  claim identical(@points, old @points)

  @check_on_shift(worker)
  permit = @permits[id]
  if permit.is_active { fail Refusal.already_active }
  unlocked = permit.covers.filter(point => @points[point].locks.is_empty())
  if not unlocked.is_empty() { fail Refusal.not_locked(unlocked) }
  @permits[id].is_active = true
}

pub fn Site.close_permit(edit self, worker: Worker, id: PermitId) {
  claim succeeds == ((old @on_shift).has(worker) and (old self).permits[id].is_active)
  claim if fails { identical(self, old self) } else { not @permits[id].is_active }
  claim identical(@points, old @points)

  @check_on_shift(worker)
  if not @permits[id].is_active { fail Refusal.not_active }
  @permits[id].is_active = false
}

fn Site.active_permit_on(self, point: PointId) -> PermitId? {
  at = try @permits.find_where(permit => permit.is_active and permit.covers.has(point))
  PermitId.at(@permits, at)
}

fn Site.check_on_shift(self, worker: Worker) {
  if not @on_shift.has(worker) { fail Refusal.off_shift(worker) }
}

fn Point.is_full(self) -> Bool { @locks.size >= @holes }

// Says that no lock has gone on or come off, except perhaps this worker's on this point.
spec fn same_locks_but_one(before: [Point], after: [Point], worker: Worker, id: PointId) -> Bool {
  after.size == before.size and every at in 0..before.size {
    every tag: Worker {
      (tag == worker and at == Int(id)) or after[at].locks.has(tag) == before[at].locks.has(tag)
    }
  }
}
