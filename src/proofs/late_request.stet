// Why the stops that follow a request into the tours don't change what's claimed of the others.
part of late_request

proof fn leaving_out_more(few: [Stop], more: [Stop], routes: [Route], earlier: [Route]) {
  require differ_only_in(few, routes, earlier), every stop in few { more.has(stop) }
  claim differ_only_in(more, routes, earlier)

  prove every at, route in routes {
    apart_from(route.stops, more) == apart_from(earlier[at].stops, more)
  } by {
    leaving_out_twice(route.stops, few, more)
    leaving_out_twice(earlier[at].stops, few, more)
  }
}

proof fn leaving_out_twice(stops: [Stop], few: [Stop], more: [Stop]) {
  require every stop in few { more.has(stop) }
  claim apart_from(apart_from(stops, few), more) == apart_from(stops, more)

  if stops.size > 0 { leaving_out_twice(stops[..stops.size - 1], few, more) }
}
