import ./retired { Retired }

fn share(numerator: Int, denominator: Int) -> Bandwidth { Bandwidth { numerator, denominator } }

fn task(cost: Micros, period: Int) -> Task { Task { name: "task", cost, period, start: 0 } }

test "a retired task counts until its end, and not at it" {
  var retirements = Retirements()
  for end in [6_000, 3_000] { retirements.add(Retired { task: task(1, 4), end }) }
  registered = TaskSet()
  load = Load(registered, retirements, task(1, 4))

  expect load.earliest_fit(share(1, 4)) == 0
  expect load.earliest_fit(share(1, 2)) == 3_000
  expect load.earliest_fit(share(3, 4)) == 6_000
  expect load.fits_at(3_000, share(1, 2)) and not load.fits_at(2_999, share(1, 2))
  expect load.fits_at(6_000, share(3, 4)) and not load.fits_at(6_000, share(4, 5))
}

test "nothing fits before the end of a task that was forgotten" {
  (registered, retirements) = (TaskSet(), Retirements(forgotten_end: 70))
  load = Load(registered, retirements)
  expect load.earliest_fit(share(1, 100)) == 70
  expect load.fits_at(70, share(1, 1)) and not load.fits_at(69, share(1, 100))
}

// Since 1/(n (n + 1)) = 1/n - 1/(n + 1), the load at time t is 1/t - 1/last.
test "a load of many unlike fractions is exact" {
  (first, middle, last) = (3_000_000_000, 3_000_000_020, 3_000_000_050)
  var registered = TaskSet(), retirements = Retirements()
  for n in first..middle {
    retirements.add(Retired { task: task(1, n * (n + 1)), end: n + 1 })
  }

  for n in middle..last {
    expect registered.add_if_fits(task(1, n * (n + 1)), share(1, 2))
  }

  time = each(first + 1..middle)
  bandwidth = share(time * last - last + time, time * last)
  expect Load(registered, retirements).earliest_fit(bandwidth) == time
  expect Load(registered, retirements, task(1, Int.max_value())).earliest_fit(bandwidth) == time + 1
}
