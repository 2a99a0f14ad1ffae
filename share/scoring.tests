const bass = Sizes { minimum: 12, trophy: 20 }
const pike = Sizes { minimum: 24, trophy: 36 }

expect score(bass, 11.75) is none
expect score(bass, 12) == 6_000
expect score(bass, 20) == 10_000
expect score(bass, 23) == 11_500
expect score(pike, 24) == 6_667
expect score(pike, 30) == 8_333
expect points_text(8_250) == "82.50" and points_text(0) == "0.00"

test "a fish that only equals the score to beat isn't long enough" {
  expect shortest_above(bass, :quarter_inch, 8_000) == 16.25
  expect shortest_above(bass, :tenth_inch, 8_000) == 16.1
  expect shortest_above(bass, :quarter_inch, 7_999) == 16
  expect shortest_above(pike, :quarter_inch, 6_667) == 24.25
}

test "the target is never under the minimum, or past the end of the ruler" {
  expect shortest_above(bass, :quarter_inch, each(0, 5_999)) == 12
  expect shortest_above(bass, :quarter_inch, each(499_875, 1 << 50)) is none
}
