// Examples of the clock that the day's calls share, and of their errors' texts.
import tours { Vehicle, Window, plan }
import /src/roads { call, road }

test "a mistyped time moves the clock for good, but not in a copy of the plan" {
  van = Vehicle { capacity: 10, shift: Window { closes: 480 } }
  var day = plan(road(), [call(1, 10, 1, 100, 200)], [van])
  var kept = copy day
  expect day.insert(call(2, 20, 1), now: 5000) == :unserved
  expect day.cancel(1, now: 51) fails :earlier_than_last_request(5000)
  expect kept.cancel(1, now: 51) == :taken_from(0)
  expect kept.tours[0].is_idle()
}

// The text of the error that the call fails with.
fn error_text<T, E: Shown>(action: fn() -> T fails E) -> Text {
  _ = action() catch error { return "{error}" }
  panic("the call succeeded")
}

test "the same window again moves only the clock, and each refusal says why" {
  var day = plan(road(), [call(1, 10, 1, 100, 120)], [Vehicle { capacity: 10 }])
  tours_before = day.tours
  window = Window { opens: 100, closes: 120 }
  expect day.change_window(1, window, now: 50) == :served_by(0)
  expect day.tours == tours_before

  expect error_text(() => day.insert(call(2, 10, 1), now: 49))
    == "the last request came at 50, and this one is earlier"
  expect error_text(() => day.cancel(1, now: 49))
    == "the last request or cancellation came at 50, and this one is earlier"
  expect error_text(() => day.change_window(1, window, now: 49))
    == "the last request, cancellation or change came at 50, and this one is earlier"
  expect error_text(() => day.cancel(9, now: 50)) == "no stop has the id 9"
  expect error_text(() => day.change_window(1, Window { closes: 59 }, now: 50))
    == "with that window for stop 1, its vehicle would miss a window or overrun its shift"
  expect error_text(() => day.cancel(1, now: 91)) == "the vehicle has already set off for stop 1"
}
