// Takes a cancelled stop off a tour that may be under way.
import ./insertion
import ./problem { Stop, Time, TravelTimes, Vehicle }
import ./progress
import ./schedule { Schedule }
import ./tour as whole_day { Tour }

pub type CancelError =
  | earlier_than_last_request(Time)
  | unknown_id(Int)
  | already_set_off(Int)
  | needed_as_shortcut(Int)

CancelError is Shown {
  fn text(self) -> Text {
    match self {
      :earlier_than_last_request(last) =>
        "the last request or cancellation came at {last}, and this one is earlier"
      :unknown_id(id) => "no stop has the id {id}"
      :already_set_off(id) => "the vehicle has already set off for stop {id}"
      :needed_as_shortcut(id) =>
        "without the way through stop {id}, its vehicle would miss a window or overrun its shift"
    }
  }
}

// Any unserved stops that then fit join the tour.
pub fn take_off(
  times: TravelTimes,
  vehicle: Vehicle,
  now: Time,
  stop: Stop,
  edit tour: Tour,
  edit unserved: List<Stop>,
) fails CancelError {
  var schedule = progress.resumed(times, vehicle, tour, now)

  // The schedule leaves out the trips that are finished.
  trip = schedule.trips.find_where(stops => stops.has(stop)) else fail :already_set_off(stop.id)
  slot = 2 * trip + 1
  route = schedule.slots[slot]
  at = route.stops.find(stop) else panic("it's on this trip")
  if at < route.begun_legs { fail :already_set_off(stop.id) }

  // The direct way may be slower than the way through the stop.
  if route.travel_with_tail(times, at, route, at + 1) is none { fail :needed_as_shortcut(stop.id) }
  schedule.set_slot(times, slot, route.stops[..at] + route.stops[at + 1..])

  // No other vehicle has gained any room or time, so only this one needs trying.
  var schedules: List<Schedule> = [schedule]
  unserved = insertion.insert_all(times, edit schedules, unserved)
  unserved.sort_by(each => each.id)
  tour = progress.retimed(times, tour, now, schedules[0])
}
