// What a call carries from each of its searches and shortenings to the next.

import random
import ./avoided { Avoided }
import ./watch { Watch }

pub data SearchState { rng: random.Rng, avoided: Avoided, watch: Watch }

// It begins with nothing to avoid, and nothing to watch. Only a repair goes on to set a watch.
pub fn SearchState.new(seed: u64) -> SearchState {
  SearchState { rng: random.new(seed), avoided: Avoided.new(), watch: Watch.idle() }
}
