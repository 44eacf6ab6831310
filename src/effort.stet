// How much a search may do before it gives up.
//
// Work is counted in pairs of dots that are looked at, so that a result can be repeated.

pub data Effort { spent: Int = 0, limit: Int, deadline: MonotonicTime? = none }

// This takes a second or two. Only panels with hundreds of dots get that far.
const max_matching_work = 400_000_000

// Balancing also charges for each dot, aim and option, and a billion of its units take about a
// second.
const max_balancing_work = 9_000_000_000

// This is for a slow machine, and for a picture such as a ring, whose band takes far longer than is
// counted. It leaves a second to choose among what was found.
const max_balancing_time = 9s

pub fn Effort.for_matching() -> Effort { Effort { limit: max_matching_work } }

pub fn Effort.for_balancing() -> Effort {
  Effort { limit: max_balancing_work, deadline: Clock.monotonic() + max_balancing_time }
}

pub fn Effort.is_used_up(self) -> Bool {
  @spent >= @limit or (@deadline is some(deadline) and Clock.monotonic() >= deadline)
}
