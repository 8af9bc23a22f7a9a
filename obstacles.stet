// What can keep a visit from its date. Callers know it as `refusal.Obstacle`. It has its own module
// so that rules.stet, whose guards all have to be proved, doesn't import the search along with it.

import ./course { Visit }

pub type Obstacle =
  | not_in_package
  // Her other sessions of its kind are all used or fixed.
  | none_left
  | in_the_past
  | outside_validity
  | closed
  | away
  | missed
  | protected_day
  | big_day
  // It's within the minimum gap after this visit, which is used or fixed.
  | too_close(earlier: Visit, minimum: Int)
  // No plan that keeps the earlier fixed visits leads up to it within the maximum gaps.
  | out_of_reach
  // The search found no such plan, but ran out of effort before it could rule one out.
  | not_found
