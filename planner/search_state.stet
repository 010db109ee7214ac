// What a call carries from each of its searches and shortenings to the next.

import random
import ./avoided { Avoided }

pub data SearchState { rng: random.Rng, avoided: Avoided }

pub fn SearchState.new(seed: u64) -> SearchState {
  SearchState { rng: random.new(seed), avoided: Avoided.new() }
}
