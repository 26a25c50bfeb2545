// Says what each order's number means, as in `--order N`.
import ./hazards
import ./ranking { Ranks }
import ./rehearsal { Rehearsal }
import ./script { Script }

// Numbers the ways to interleave the steps that different crews take in the same minute.
pub type Order = Int where it >= 1

// This shuffle is steered into a failure, if order 1 has none and some other order has one.
// hazards.stet says how.
pub const steered_order = 3

pub fn rehearse(plan: Script, order: Order = 1) -> Rehearsal {
  rehearsal.run(plan, ranks_in(plan, order))
}

pub fn ranks_in(plan: Script, order: Order) -> Ranks {
  match order {
    1 => ranking.as_listed(plan)
    2 => ranking.in_reverse(plan)
    orders.steered_order => hazards.steer(plan, ranking.shuffled(plan, order))
    else => ranking.shuffled(plan, order)
  }
}
