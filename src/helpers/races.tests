// Several calls at once.
import random
import sim
import tasks
import server/scenarios { Call, Reply, wait }

// Sends the calls within a few milliseconds, so that they overlap. By itself, `simulate` tries only
// a few orders of a whole server's tasks. It picks others for each seed, which also sets the gaps.
pub fn race(seed: sim.Seed, racing: [Call]) -> List<Reply> {
  var rng = random.new(seed)
  delays = List.filled_by(racing.size, _ => 1ms * rng.below(3))
  tasks.map_index(racing.size, i => {
    wait(delays[i])
    racing[i].send()
  })
}
