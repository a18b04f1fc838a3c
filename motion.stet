// Checks that a mechanical figure can perform a show. Playback and control of the machinery stay
// with the caller.

import ./core/limits { Violation, find_violations }
import ./core/show { Figure, Show }
import ./core/validate { InvalidInput, validate }

// Examines every frame of a show. It passes if there are no violations.
export fn check(figure: Figure, show: Show) -> List<Violation> fails InvalidInput {
  validate(figure, show)
  find_violations(figure, show)
}

// Says in words why input was refused.
export fn explain(problem: InvalidInput) -> Text { "{problem}" }
