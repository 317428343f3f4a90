// Why a stop that the search can't make room for in its routes has none in the timed tours.
part of tours

proof fn timing_makes_no_room(day: Plan, routes: [Route], stop: Stop) {
  require are_for(day.times, routes, day.fleet), room.cannot_make_room(day.times, routes, stop)
  require every vehicle, tour in day.tours { tour.visited() == routes[vehicle].stops }
  claim day.cannot_make_room_for(stop)

  prove every vehicle, tour in day.tours {
    every moved in tour.visited() {
      room.fits_elsewhere(day.times, routes, vehicle, moved) or every taker, other in day.tours {
        taker == vehicle or day.cannot_add(taker, other.visited(), moved)
      }
    }
  }
}
