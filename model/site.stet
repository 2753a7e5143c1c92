// A place that gets weather, as a user describes it.

import ./climate { Climate }
import ./neighbors { Place }

// Sites at the same place share all of their randomness. That includes those that are given none.
pub data Site { climate: Climate, place: Place = Place {} }
