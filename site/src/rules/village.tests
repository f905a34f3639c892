expect Neighbor.okafor.meters_from_cottage() == 225

test "no two houses overlap on the map" {
  places = Neighbor.all.map(neighbor => neighbor.place()) + [cottage]
  for i, place in places {
    expect places[..i].all(other => other.distance_to(place) > 100.0)
  }
}
