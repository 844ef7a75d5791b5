// How many deliveries a tower may have in flight. A recovering tower may manage far less than its
// stated capacity, so it starts small and earns more, as a TCP connection does.
must not panic

import ./terms { Capacity }

// A tower with no allowance could never succeed, and so could never earn one.
pub type Allowance = Int where it >= 1

pub const initial: Allowance = 2

pub fn after_success(allowance: Allowance, capacity: Capacity) -> Allowance {
  claim if allowance < capacity { allowance < result <= capacity } else { result == allowance }

  if allowance < capacity { allowance + 1 } else { allowance }
}

pub fn after_timeout(allowance: Allowance) -> Allowance {
  claim result < allowance or result == 1

  max(allowance / 2, 1)
}
