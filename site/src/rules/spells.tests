fn span(first: Int, last: Int) -> Span { Span { first, last } }

test "a missing day ends a dry spell, and isn't dry itself" {
  rain = Series(0, [30, 0, 0, none, 0, 9, 0, 10, 0, 12])
  expect find_spells(rain, :under(10)) == [span(1, 2), span(4, 6), span(8, 8)]
  expect may_be_longer(rain, span(1, 2)) and may_be_longer(rain, span(4, 6))
  expect not may_be_longer(rain, span(8, 8))
}

test "a day that just reaches the threshold is hot" {
  expect find_spells(Series(5, [300, 310, 299, 300]), :at_least(300)) == [span(5, 6), span(8, 8)]
}

expect find_spells(Series(0, []), :under(10)).is_empty()

test "a longer spell has to be earlier, and an equal one is a tie" {
  spells = [span(0, 5), span(10, 13), span(20, 22), span(30, 31), span(40, 42), span(50, 59)]
  expect last_longer(spells, span(40, 42)) == span(10, 13)
  expect last_tie(spells, span(40, 42)) == span(20, 22)
  expect last_tie(spells, span(20, 22)) is none
  expect last_longer(spells, span(0, 5)) is none and last_longer(spells, span(50, 59)) is none
}
