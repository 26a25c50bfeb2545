// The state of a site: its isolation points, the locks on them and who is on shift. Every rule
// about what may happen there is in this module, which uses no ports.

// A worker's name, which is also the tag on each of their locks.
pub type Worker = Text
pub type Holes = Int where it >= 1
pub type PointId = index of Site.points

// `locks` has the tag of each lock on the point's hasp.
pub data Point { name: Text, holes: Holes, locks: Set<Worker> = Set() }

// Why a step couldn't be taken.
pub type Refusal =
  | off_shift(Worker)
  | already_locked(PointId)
  | hasp_full(PointId)
  | no_own_lock(PointId)
  | locks_left(List<PointId>)

pub type Site { pub readonly points: List<Point> = [], pub readonly on_shift: Set<Worker> = Set() }
  // No hasp holds more locks than it has holes.
  claim every point in @points { point.locks.size <= point.holes }
  // Nobody has gone off shift and left a lock on.
  claim every point in @points {
    every tag in point.locks { @on_shift.has(tag) }
  }

pub fn Site.new() -> Site { Site {} }

pub fn Site.add_point(edit self, name: Str, holes: Holes) -> PointId {
  @points.push(Point { name, holes })
  PointId.at(@points, @points.size - 1)
}

// Returns the points that carry a lock of this worker's, in the order in which they were added.
pub fn Site.locked_by(self, worker: Worker) -> List<PointId> {
  var held = List<PointId>()
  for id: PointId, point in @points {
    if point.locks.has(worker) { held.push(id) }
  }

  held
}

pub fn Site.arrive(edit self, worker: Worker) { @on_shift.add(worker) }

pub fn Site.leave(edit self, worker: Worker) {
  claim succeeds
    == ((old @on_shift).has(worker) and every point in old @points { not point.locks.has(worker) })
  claim if fails { identical(self, old self) }
  claim identical(@points, old @points)

  @check_on_shift(worker)
  held = @locked_by(worker)
  if not held.is_empty() { fail Refusal.locks_left(held) }
  @on_shift.swap_remove(worker)
}

pub fn Site.lock(edit self, worker: Worker, id: PointId) {
  spec before = (old self).points[id]
  claim succeeds
    == ((old @on_shift).has(worker)
      and not before.locks.has(worker)
      and before.locks.size < before.holes)
  claim if fails { identical(self, old self) } else { @points[id].locks.has(worker) }
  claim same_locks_but_one(old @points, @points, worker, id)

  @check_on_shift(worker)
  point = @points[id]
  if point.locks.has(worker) { fail Refusal.already_locked(id) }
  if point.is_full() { fail Refusal.hasp_full(id) }
  @points[id].locks.add(worker)
}

pub fn Site.unlock(edit self, worker: Worker, id: PointId) {
  claim if fails { identical(self, old self) } else { not @points[id].locks.has(worker) }

  // Nobody else's lock comes off.
  claim same_locks_but_one(old @points, @points, worker, id)

  @check_on_shift(worker)
  if not @points[id].locks.has(worker) { fail Refusal.no_own_lock(id) }
  @points[id].locks.swap_remove(worker)
}

fn Site.check_on_shift(self, worker: Worker) {
  if not @on_shift.has(worker) { fail Refusal.off_shift(worker) }
}

fn Point.is_full(self) -> Bool { @locks.size >= @holes }

// Says that no lock has gone on or come off, except perhaps this worker's on this point.
spec fn same_locks_but_one(before: [Point], after: [Point], worker: Worker, id: PointId) -> Bool {
  after.size == before.size and every at in 0..before.size {
    every tag: Worker {
      (tag == worker and at == Int(id)) or after[at].locks.has(tag) == before[at].locks.has(tag)
    }
  }
}
