// The permit desk, through which all crews share one site. Each action is a single step there.
import ./site { LockCount, PermitId, PointId, Site, Worker, WorkerCount }

pub locked port Plant = Site {
  arrive,
  leave,
  lock,
  unlock,
  open_permit,
  close_permit,
  extend_permit,
  sign_on,
  sign_off,
  hand_over,
  lock_counts,
  worker_counts,
  covered_by,
  snapshot,
}

pub type Action =
  | arrive(Worker)
  | leave(Worker)
  | lock(Worker, PointId)
  | unlock(Worker, PointId)
  | open(Worker, PermitId)
  | close(Worker, PermitId)
  | extend(Worker, PermitId, PointId)
  | sign_on(Worker, PermitId)
  | sign_off(Worker, PermitId)
  | hand_over(outgoing: Worker, replacement: Worker)

// Who takes the action, which in a handover is the outgoing worker.
pub fn Action.worker(self) -> Str {
  match self {
    :arrive(worker) | :leave(worker) | :hand_over(worker, _) => worker
    :lock(worker, _) | :unlock(worker, _) => worker
    :open(worker, _) | :close(worker, _) | :extend(worker, _, _) => worker
    :sign_on(worker, _) | :sign_off(worker, _) => worker
  }
}

pub type Event =
  | lock_on(Worker)
  | lock_off(Worker)
  | opened(PermitId)
  | closed(PermitId)
  | extended(PermitId, PointId)
  | signed_on(Worker)
  | signed_off(Worker)

pub type Place = point(PointId) | permit(PermitId)

// Something that happened, and how many locks were on the point or workers on the permit just
// after.
pub data Change { place: Place, event: Event, count: Size }

// Carries out the action and returns what it changed, in order. If the site refuses it, this fails
// with the reason, and nothing has changed.
pub fn perform(action: Action) -> List<Change> {
  // The site is only asked for this action, so nobody's step is taken under another worker's name.
  claim before Plant.arrive(worker) { action == :arrive(worker) }
  claim before Plant.leave(worker) { action == :leave(worker) }
  claim before Plant.lock(worker, point) { action == :lock(worker, point) }
  claim before Plant.unlock(worker, point) { action == :unlock(worker, point) }
  claim before Plant.open_permit(worker, permit) { action == :open(worker, permit) }
  claim before Plant.close_permit(worker, permit) { action == :close(worker, permit) }
  claim before Plant.extend_permit(worker, permit, point) {
    action == :extend(worker, permit, point)
  }

  claim before Plant.sign_on(worker, permit) { action == :sign_on(worker, permit) }
  claim before Plant.sign_off(worker, permit) { action == :sign_off(worker, permit) }
  claim before Plant.hand_over(from, to) { action == :hand_over(from, to) }

  // It's asked just once, and the action is refused if and only if the site refuses it.
  claim Plant.arrive.calls.size
      + Plant.leave.calls.size
      + Plant.lock.calls.size
      + Plant.unlock.calls.size
      + Plant.open_permit.calls.size
      + Plant.close_permit.calls.size
      + Plant.extend_permit.calls.size
      + Plant.sign_on.calls.size
      + Plant.sign_off.calls.size
      + Plant.hand_over.calls.size
    == 1
  claim succeeds == match action {
    :arrive(_) => Plant.arrive returned _
    :leave(_) => Plant.leave returned _
    :lock(_, _) => Plant.lock returned _
    :unlock(_, _) => Plant.unlock returned _
    :open(_, _) => Plant.open_permit returned _
    :close(_, _) => Plant.close_permit returned _
    :extend(_, _, _) => Plant.extend_permit returned _
    :sign_on(_, _) => Plant.sign_on returned _
    :sign_off(_, _) => Plant.sign_off returned _
    :hand_over(_, _) => Plant.hand_over returned _
  }

  // No other crew acts between a change and its count of locks or workers.
  atomic Plant {
    match action {
      :arrive(worker) => {
        Plant.arrive(worker)
        []
      }
      :leave(worker) => {
        Plant.leave(worker)
        []
      }
      :lock(worker, point) => {
        Plant.lock(worker, point)
        changes_at([point], :lock_on(worker))
      }
      :unlock(worker, point) => {
        Plant.unlock(worker, point)
        changes_at([point], :lock_off(worker))
      }
      :open(worker, permit) => {
        Plant.open_permit(worker, permit)
        changes_at(Plant.covered_by(permit), :opened(permit)) + changes_on(permit, :opened(permit))
      }
      :close(worker, permit) => {
        Plant.close_permit(worker, permit)
        changes_at(Plant.covered_by(permit), :closed(permit)) + changes_on(permit, :closed(permit))
      }
      :extend(worker, permit, point) => {
        Plant.extend_permit(worker, permit, point)
        event = Event.extended(permit, point)
        changes_at([point], event) + changes_on(permit, event)
      }
      :sign_on(worker, permit) => {
        Plant.sign_on(worker, permit)
        changes_on(permit, :signed_on(worker))
      }
      :sign_off(worker, permit) => {
        Plant.sign_off(worker, permit)
        changes_on(permit, :signed_off(worker))
      }
      :hand_over(outgoing, replacement) => {
        handover = Plant.hand_over(outgoing, replacement)
        point_changes(handover.applied, :lock_on(replacement))
          + permit_changes(handover.signed_on, :signed_on(replacement))
          + permit_changes(handover.signed_off, :signed_off(outgoing))
          + point_changes(handover.removed, :lock_off(outgoing))
      }
    }
  }
}

fn changes_at(points: [PointId], event: Event) -> List<Change> {
  point_changes(Plant.lock_counts(points), event)
}

fn changes_on(permit: PermitId, event: Event) -> List<Change> {
  permit_changes(Plant.worker_counts([permit]), event)
}

fn point_changes(counts: [LockCount], event: Event) -> List<Change> {
  counts.map(locks => Change { place: :point(locks.point), event, count: locks.count })
}

fn permit_changes(counts: [WorkerCount], event: Event) -> List<Change> {
  counts.map(workers => Change { place: :permit(workers.permit), event, count: workers.count })
}
