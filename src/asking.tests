const noon = Moment.from_seconds(12 * 3_600)

fn stop(showing: Str, choices: Int, time_left: Duration = 9h, rank: Int = 0) -> Unasked {
  Unasked { showing, choices, last_chance: noon + time_left, rank }
}

expect due([], none, noon).is_empty()

test "the hardest home has the fewest choices, then the least time left, then the best rank" {
  expect due([stop("easy", 9, 2h), stop("hard", 2)], none, noon) == ["hard"]
  expect due([stop("easy", 2), stop("hard", 2, 2h, 1)], none, noon) == ["hard"]
  expect due([stop("second", 2, rank: 1), stop("first", 2)], none, noon) == ["first"]
}

test "an open request holds up the next one for half an hour" {
  expect due([stop("next", 2)], noon - 29m, noon).is_empty()
  expect due([stop("next", 2)], noon - 30m, noon) == ["next"]
}

test "a home whose time to ask is running out doesn't wait, and nor do harder ones" {
  expect due([stop("easy", 9), stop("urgent", 5, 1h), stop("hard", 2)], noon, noon)
    == ["hard", "urgent"]
}
