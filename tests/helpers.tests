// What several of the tests in this folder share.
import tours { Load, Plan, Tour, Vehicle }
import /src/model { Trips }
import /src/roads { ids }

pub const reloading_van = Vehicle { capacity: 10, reload: 15 }

pub const van_and_bike: List<Vehicle> = [Vehicle { capacity: 10 }, Vehicle { capacity: 1 }]

pub fn vans(capacities: [Load]) -> List<Vehicle> {
  capacities.map(capacity => Vehicle { capacity })
}

pub fn visited_ids(day: Plan) -> List<List<Int>> { day.tours.map(tour => ids(tour.stops())) }

pub fn trips_of(tour: Tour) -> Trips { tour.trips.map(trip => trip.stops()) }

// For each trip, its departure, its stops' ids and starts, and its return.
pub fn timetable(tour: Tour) -> Text {
  tour.trips
    .map(trip => {
      visits = trip.visits.map(visit => "{visit.stop.id}@{visit.start}").join(" ")
      "{trip.departure} {visits} {trip.back_at}"
    })
    .join(", ")
}
