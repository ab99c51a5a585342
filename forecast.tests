// The forecast after each of these periods, for a core with a budget of 1,000.
fn forecasts(counts: [Accesses]) -> List<Accesses> {
  var forecast: Accesses = 1000, all = List<Accesses>()
  for used in counts {
    forecast = next(1000, forecast, used, was_paused: false)
    all.push(forecast)
  }

  all
}

test "an idle core's forecast halves until it's nothing" {
  expect forecasts([0; 11]) == [500, 250, 125, 62, 31, 15, 7, 3, 1, 0, 0]
}

test "steady use settles an eighth below the forecast, which then covers jitter" {
  expect forecasts([400; 20]).last() == 450
  expect forecasts([400, 400, 400, 400, 380, 420, 380, 420])
    == [725, 587, 518, 484, 455, 463, 445, 458]
}

test "a burst brings the whole budget back at once" {
  expect forecasts([0, 0, 251]) == [500, 250, 1000]
  expect forecasts([0, 0, 250]) == [500, 250, 265]
}

test "so does a pause, even if the core made no accesses" {
  expect next(1000, previous: 0, used: 0, was_paused: true) == 1000
}
