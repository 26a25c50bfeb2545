// The plain ways to rank the steps that different crews take in the same minute.
import random
import ./script { Script, Step }

// For each crew, the rank of each of its steps. Within a minute, the lowest rank goes first.
pub type Ranks = List<List<Int>>

pub fn as_listed(plan: Script) -> Ranks { by_crew(plan, crew => crew) }

pub fn in_reverse(plan: Script) -> Ranks { by_crew(plan, crew => -crew) }

fn by_crew(plan: Script, rank_of: fn(Int) -> Int) -> Ranks {
  List.filled_by(plan.crews.size, crew => List.filled(plan.crews[crew].steps.size, rank_of(crew)))
}

// The same seed always gives the same shuffle. None of its ranks is below 0.
pub fn shuffled(plan: Script, seed: Int) -> Ranks {
  List.filled_by(plan.crews.size, crew => shuffle_crew(seed, crew, plan.crews[crew].steps))
}

fn shuffle_crew(seed: Int, crew: Size, steps: [Step]) -> List<Int> {
  // Sorting a crew's ranks within each minute makes every order equally likely. Without that, a
  // high rank holds up the crew's later steps, and other crews seldom get between those.
  var rng = random.stream(seed, crew)
  var ranks = List.filled_by(steps.size, _ => rng.below(Int.max_value())), start = 0
  for minute in steps.chunks_by(step => step.time) {
    ranks[start..start + minute.size].sort()
    start += minute.size
  }

  ranks
}
