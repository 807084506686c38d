const latest = Int.max_value()

fn share(numerator: Int, denominator: Int) -> Bandwidth { Bandwidth { numerator, denominator } }

test "a deadline is rounded up, but only if it isn't whole" {
  expect after(100, 10, share(1, 4)) == 140
  expect after(100, 10, share(3, 10)) == 134
  expect after(100, 9, share(3, 10)) == 130
  expect after(100, 0, share(3, 10)) == 100
}

test "a deadline is exact for the largest numbers" {
  expect after(0, latest, share(latest, latest)) == latest
  expect after(0, latest - 1, share(latest - 1, latest)) == latest
  expect after(0, 1, share(latest - 1, latest)) == 2
  expect after(1, latest, share(1, 1)) is none
  expect after(latest, latest, share(1, latest)) is none
}
