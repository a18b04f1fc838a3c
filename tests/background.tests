// Tests background joints. The numbered cases are their ticket's.

import /motion { check, smallest_tank, tank_levels }
import ./random_shows { maybe_with_tank, random_show, with_marks }

test "the mark changes neither the check, the tank's levels nor the smallest tank" (seed: u32) {
  (figure, show) = maybe_with_tank(each(false, true), seed, random_show(seed, 4, 6, 3))
  with_background = with_marks(seed, (figure, show)).0
  expect check(with_background, show) == check(figure, show)
  expect tank_levels(with_background, show) == tank_levels(figure, show)
  expect smallest_tank(with_background, show) == smallest_tank(figure, show)
}
