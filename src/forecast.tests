import ./samples { valley }

// The lift has a chair of four seats each minute. Each load is how many boarded from the main lane.
fn after(loads: [Size], limit: Positive = 4) -> Forecast {
  var forecast = Forecast(valley().lifts[0])
  for riders in loads { forecast.record(riders, 0, limit) }
  forecast
}

test "before the first chair, the forecast assumes full ones" {
  expect after([]).wait(each(Lane.all), 8) == 120
}

test "the main lane moves at its recent rate, and the singles lane gets the rest" {
  expect after([2, 4]).wait(:main, 12) == 240 and after([2, 4]).wait(:singles, 12) == 720
}

test "seats that were kept free don't count for the singles lane, or change the signs" {
  forecast = after([2, 2], limit: 3)
  expect forecast.wait(:singles, 12) == 720 and forecast.wait(:main, 12) == 360
}

test "each chair counts by its own limit, and one that went over it left no seat" {
  var forecast = after([4, 1], limit: 2)
  forecast.record(1, 0, 4)
  expect forecast.wait(:singles, 12) == 540
}

test "chairs that nobody waited for don't make the main lane look slow" {
  expect after([0, 0, 0, 3]).wait(:main, 12) == 240
}

test "old chairs are forgotten" {
  expect after(List.filled(50, 1) + List.filled(30, 4)).wait(:main, 12) == 180
}

test "a party takes the singles lane only if all of it would board sooner" {
  forecast = after([3, 3])
  expect forecast.quicker_lane(0, 0, 1) == :main and forecast.quicker_lane(6, 0, 1) == :singles
  expect forecast.quicker_lane(6, 0, 2) == :main and forecast.quicker_lane(6, 5, 1) == :main
  expect after(List.filled(30, 4)).quicker_lane(40, 0, 1) == :main
}
