// Keeps the crews' tasks in step with simulated time. A crew gets its turn once all the others are
// waiting for a later one, so the result doesn't depend on how the tasks happen to be scheduled.
import tasks
import ./clock { Time }

// A crew's claim to its next turn. Within one minute, the lowest rank goes first.
pub data Ticket { time: Time, rank: Int, crew: Size }

pub Ticket is Ordered

pub shared port Turns = Line { join, quit, turn_of }

// `busy_count` is how many crews have neither joined the line nor finished.
pub type Line {
  wakers: List<tasks.Notify>,
  busy_count: Size,
  waiting: Heap<Ticket> = Heap(),
  current_crew: Size? = none,
  turn_count: Int = 0,
}

pub fn Line.new(crew_count: Size) -> Line {
  Line { wakers: List.filled_by(crew_count, _ => tasks.Notify.new()), busy_count: crew_count }
}

// Ends the crew's turn if it has one, waits for its next, and returns that turn's number.
pub fn wait_for_turn(ticket: Ticket) -> Int {
  waker = Turns.join(ticket)
  :ok(turn) =
    waker.wait_for_item(() => Turns.turn_of(ticket.crew)) else panic("nothing cancels a rehearsal")
  turn
}

// Each crew has to call this after its last step, or the others would wait for it forever.
pub fn finish() { Turns.quit() }

fn Line.join(edit self, ticket: Ticket) -> tasks.Notify {
  @waiting.push(ticket, (a, b) => a < b)
  @quit()
  @wakers[ticket.crew]
}

fn Line.quit(edit self) {
  @current_crew = none
  @busy_count -= 1
  if @busy_count == 0 and @waiting.pop((a, b) => a < b) is some(next) {
    @current_crew = next.crew
    @busy_count = 1
    @turn_count += 1
    @wakers[next.crew].wake_all()
  }
}

fn Line.turn_of(self, crew: Size) -> Int? {
  if @current_crew == crew { @turn_count } else { none }
}
