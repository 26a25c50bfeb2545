// The permit desk, through which all crews share one site. Each action is a single step there.
import ./site { PermitId, PointId, Site, Worker }

pub locked port Plant = Site {
  arrive,
  leave,
  lock,
  unlock,
  open_permit,
  close_permit,
  begin_handover,
  finish_handover,
  lock_count,
  covered_by,
  snapshot,
}

pub type Action =
  | arrive(Worker)
  | leave(Worker)
  | lock(Worker, PointId)
  | unlock(Worker, PointId)
  | open(Worker, PermitId)
  | close(Worker, PermitId)
  | hand_over(outgoing: Worker, replacement: Worker)

pub type Event = lock_on(Worker) | lock_off(Worker) | opened(PermitId) | closed(PermitId)

// Something that happened at a point, and how many locks were on it just afterward.
pub data Change { point: PointId, event: Event, lock_count: Size }

// Carries out the action and returns what it changed, in order. If the site refuses it, this fails
// with the reason, and nothing has changed.
pub fn perform(action: Action) -> List<Change> {
  // No other crew acts between a handover's halves, or between a change and the count of locks.
  atomic Plant {
    match action {
      :arrive(worker) => {
        Plant.arrive(worker)
        []
      }
      :leave(worker) => {
        Plant.leave(worker)
        []
      }
      :lock(worker, point) => {
        Plant.lock(worker, point)
        changes_at([point], :lock_on(worker))
      }
      :unlock(worker, point) => {
        Plant.unlock(worker, point)
        changes_at([point], :lock_off(worker))
      }
      :open(worker, permit) => {
        Plant.open_permit(worker, permit)
        changes_at(Plant.covered_by(permit), :opened(permit))
      }
      :close(worker, permit) => {
        Plant.close_permit(worker, permit)
        changes_at(Plant.covered_by(permit), :closed(permit))
      }
      :hand_over(outgoing, replacement) => hand_over(outgoing, replacement)
    }
  }
}

fn hand_over(outgoing: Worker, replacement: Worker) -> List<Change> {
  // The worker's locks come off only once the replacement's are on, and then they always do.
  claim before Plant.finish_handover(from, to) { Plant.begin_handover(from, to) returned _ }
  claim after Plant.begin_handover(from, to) returned _ { Plant.finish_handover(from, to) called }

  applied = changes_at(Plant.begin_handover(outgoing, replacement), :lock_on(replacement))
  removed = changes_at(Plant.finish_handover(outgoing, replacement), :lock_off(outgoing))
  applied + removed
}

fn changes_at(points: [PointId], event: Event) -> List<Change> {
  points.map(point => Change { point, event, lock_count: Plant.lock_count(point) })
}
