// The permit desk, through which all crews share one site. Each action is a single step there.
import ./site { LockCount, PermitId, PointId, Site, Worker }

pub locked port Plant = Site {
  arrive,
  leave,
  lock,
  unlock,
  open_permit,
  close_permit,
  sign_on,
  sign_off,
  hand_over,
  lock_counts,
  covered_by,
  snapshot,
}

pub type Action =
  | arrive(Worker)
  | leave(Worker)
  | lock(Worker, PointId)
  | unlock(Worker, PointId)
  | open(Worker, PermitId)
  | close(Worker, PermitId)
  | sign_on(Worker, PermitId)
  | sign_off(Worker, PermitId)
  | hand_over(outgoing: Worker, replacement: Worker)

pub type Event = lock_on(Worker) | lock_off(Worker) | opened(PermitId) | closed(PermitId)

// Something that happened at a point, and how many locks were on it just afterward.
pub data Change { point: PointId, event: Event, lock_count: Size }

// Carries out the action and returns what it changed, in order. If the site refuses it, this fails
// with the reason, and nothing has changed.
pub fn perform(action: Action) -> List<Change> {
  // The site is only asked for this action, so nobody's step is taken under another worker's name.
  claim before Plant.arrive(worker) { action == :arrive(worker) }
  claim before Plant.leave(worker) { action == :leave(worker) }
  claim before Plant.lock(worker, point) { action == :lock(worker, point) }
  claim before Plant.unlock(worker, point) { action == :unlock(worker, point) }
  claim before Plant.open_permit(worker, permit) { action == :open(worker, permit) }
  claim before Plant.close_permit(worker, permit) { action == :close(worker, permit) }
  claim before Plant.sign_on(worker, permit) { action == :sign_on(worker, permit) }
  claim before Plant.sign_off(worker, permit) { action == :sign_off(worker, permit) }
  claim before Plant.hand_over(from, to) { action == :hand_over(from, to) }

  // It's asked just once, and the action is refused if and only if the site refuses it.
  claim Plant.arrive.calls.size
      + Plant.leave.calls.size
      + Plant.lock.calls.size
      + Plant.unlock.calls.size
      + Plant.open_permit.calls.size
      + Plant.close_permit.calls.size
      + Plant.sign_on.calls.size
      + Plant.sign_off.calls.size
      + Plant.hand_over.calls.size
    == 1
  claim succeeds == match action {
    :arrive(_) => Plant.arrive returned _
    :leave(_) => Plant.leave returned _
    :lock(_, _) => Plant.lock returned _
    :unlock(_, _) => Plant.unlock returned _
    :open(_, _) => Plant.open_permit returned _
    :close(_, _) => Plant.close_permit returned _
    :sign_on(_, _) => Plant.sign_on returned _
    :sign_off(_, _) => Plant.sign_off returned _
    :hand_over(_, _) => Plant.hand_over returned _
  }

  // No other crew acts between a change and the count of locks.
  atomic Plant {
    match action {
      :arrive(worker) => {
        Plant.arrive(worker)
        []
      }
      :leave(worker) => {
        Plant.leave(worker)
        []
      }
      :lock(worker, point) => {
        Plant.lock(worker, point)
        changes_at([point], :lock_on(worker))
      }
      :unlock(worker, point) => {
        Plant.unlock(worker, point)
        changes_at([point], :lock_off(worker))
      }
      :open(worker, permit) => {
        Plant.open_permit(worker, permit)
        changes_at(Plant.covered_by(permit), :opened(permit))
      }
      :close(worker, permit) => {
        Plant.close_permit(worker, permit)
        changes_at(Plant.covered_by(permit), :closed(permit))
      }
      :sign_on(worker, permit) => {
        Plant.sign_on(worker, permit)
        []
      }
      :sign_off(worker, permit) => {
        Plant.sign_off(worker, permit)
        []
      }
      :hand_over(outgoing, replacement) => {
        handover = Plant.hand_over(outgoing, replacement)
        changes_of(handover.applied, :lock_on(replacement))
          + changes_of(handover.removed, :lock_off(outgoing))
      }
    }
  }
}

fn changes_at(points: [PointId], event: Event) -> List<Change> {
  changes_of(Plant.lock_counts(points), event)
}

fn changes_of(counts: [LockCount], event: Event) -> List<Change> {
  counts.map(locks => Change { point: locks.point, event, lock_count: locks.count })
}
