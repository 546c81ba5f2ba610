// Checks that the time for some work grows in step with its size.

import hotextents

// How long each kind of work took.
pub type Times = Map<Text, Duration>

// Says whether each time at the full size is at most `max_growth` times that at a smaller size.
// Other work on the machine only ever adds time, so it takes the best of several tries.
pub fn scales(
  time: fn(Size) -> Times fails hotextents.Error,
  small_size: Size,
  full_size: Size,
  max_growth: Int,
) -> Bool fails hotextents.Error {
  tries = List.filled_by(5, _ => (time(small_size), time(full_size)))
  var is_within = true
  for work, _ in tries[0].0 {
    small = tries.map(pair => pair.0[work]).sorted()[0]
    full = tries.map(pair => pair.1[work]).sorted()[0]
    Console.print("{full} to {work}, and {small} for 1/{full_size / small_size} as many")
    if full > small * max_growth { is_within = false }
  }

  is_within
}
