import /tests/sketch { cue, figure_of, shortage, show_of, zone }

test "a goal is narrowed to the first run of its frames that still breaks the limit" {
  figure = figure_of(1, air_capacity: 4, forbidden: [zone(0, 1, 49)])
  show = show_of([[cue(10, 0), cue(20, 50), cue(30, 50), cue(40, 0)]])
  listed = Frames { first: 5, last: 45 }
  (goal, narrowed) = each(
    (Goal.apart(0, listed), Goal.apart(0, Frames { first: 11, last: 20 })),
    (Goal.enough_air(listed), Goal.enough_air(Frames { first: 11, last: 20 })),
  )
  expect goal.violation(Draft.new(figure, show)) is some(violation)
    and goal.narrowed_to(violation) == narrowed
}

test "an overload is divided where a movement starts or ends, and the worst part comes first" {
  figure = figure_of(2, air_capacity: 4)
  show = show_of([[cue(10, 0), cue(30, 100)], [cue(20, 0), cue(25, 10)]])
  overload = shortage(11, 30, 3)
  expect goals_for(figure, show, overload)
    == [(21, 25), (11, 20), (26, 30)].map(((first, last)) => Goal.enough_air(Frames {
      first,
      last,
    }))
}

test "a goal for air is narrowed to one set of movements, and a hold's poses don't divide it" {
  show = show_of([[cue(10, 0), cue(20, 50), cue(30, -10)], [cue(12, 0), cue(14, 0)]])
  expect Goal.enough_air(Frames { first: 11, last: 30 }).violation(Draft.new(figure_of(2, 4), show))
    == shortage(11, 20, 1)
}
