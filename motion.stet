// Checks that a mechanical figure can perform a show. Playback and control of the machinery stay
// with the caller.

import ./core/validate { InvalidInput }

// Says in words why input was refused.
export fn explain(problem: InvalidInput) -> Text { "{problem}" }
