import ./support/seats { south_seat }

expect places.size == 600
expect stand_of(0) == :north and stand_of(74) == :north and stand_of(75) == :north_east
expect stand_of(599) == :north_west

test "each stand is where its name says" {
  expect seat_at(Point { x: 520.0, y: 120.0 }).map(stand_of) == Stand.north
  expect seat_at(Point { x: 920.0, y: 400.0 }).map(stand_of) == Stand.east
  expect seat_at(Point { x: 250.0, y: 610.0 }).map(stand_of) == Stand.south_west
}

test "the field and the corners of the plan have no seats" {
  expect seat_at(bowl.center) is none
  expect seat_at(Point { x: 10.0, y: 10.0 }) is none
}

test "every seat is on the plan, has elbow room and can be pressed" {
  for seat in 0..attendance {
    point = places[seat].point
    expect 0.0 < point.x < bowl.width and 0.0 < point.y < bowl.height
    expect seats_within(17.0, seat) == [seat]
    expect seat_at(point) == seat
  }
}

test "a fan hears a few others, and they hear that fan" {
  heard = List.filled_by(attendance, seat => neighbors(seat))
  for seat in 0..attendance {
    expect 7 <= heard[seat].size <= 24
    expect heard[seat].all(other => other != seat and heard[other].has(seat))
  }
}

test "sound crosses every aisle" {
  stand = each(0..8)
  var crossings = 0
  for seat in stand * 75..(stand + 1) * 75 {
    crossings += neighbors(seat).count(other => Int(stand_of(other)) == (stand + 1) % 8)
  }

  expect crossings >= 10
}

test "a walk keeps to its row, and goes round past the north" {
  expect walk(30, 0.125) == 105
  expect walk(30, -0.125) == 555
  expect walk(555, 0.125) == 30
}

test "every seat is drawn in the stand that counts it" {
  for seat, place in places {
    expect (8.0 * place.turn - F64(seat / 75)).abs() < 0.5
    expect place.point == bowl.point_at(F64(place.row), place.turn)
  }
}

test "a lap on the keys comes within earshot of every fan" {
  var seat = south_seat, reached = Set<Seat>()
  for _ in 0..32 {
    seat = walk(seat, 1.0 / 32.0)
    for listener in seats_within(125.0, seat) { reached.add(listener) }
  }

  expect reached.size == 600
}
