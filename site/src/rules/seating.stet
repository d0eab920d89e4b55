// Who sits where, and who can hear whom. Seats are numbered stand by stand, and then row by row.
import ./bowl { Point }

pub const attendance = 600
pub const seats_per_stand = 75
pub const rows = 6

// Each row has one seat more than the row in front.
const front_row_seats = 10

// These are distances on the plan, where seats are about 20 apart.
const fan_earshot = 58.0
const press_tolerance = 34.0

pub type Seat = Int where 0 <= it < attendance

pub table Stand | label: Str {
  north         | "North"
  north_east    | "North-East"
  east          | "East"
  south_east    | "South-East"
  south         | "South"
  south_west    | "South-West"
  west          | "West"
  north_west    | "North-West"
}

pub data Place { row: Int, turn: F64, point: Point }

pub const places: List<Place> = Stand.all.flat_map(stand => lay_out(stand))

fn lay_out(stand: Stand) -> List<Place> {
  var laid = List<Place>()
  for row in 0..rows {
    seats = front_row_seats + row
    for number in 1..=seats {
      turn = stand.turn_at(F64(number) / F64(seats + 1))
      laid.push(Place { row, turn, point: bowl.point_at(F64(row), turn) })
    }
  }

  laid
}

// How far round the bowl it is to a share of the way across this stand.
pub fn Stand.turn_at(self, share: F64) -> F64 {
  (F64(Int(self)) + share - 0.5) / F64(Stand.all.size)
}

pub fn stand_of(seat: Seat) -> Stand {
  claim 75 * Int(result) <= seat < 75 * Int(result) + 75

  Stand.all[seat / seats_per_stand]
}

pub spec fn is_within(distance: F64, seat: Seat, of: Seat) -> Bool {
  places[seat].point.distance_to(places[of].point) <= distance
}

pub fn seats_within(distance: F64, of: Seat) -> List<Seat> {
  claim every seat: Seat { result.has(seat) == is_within(distance, seat, of) }

  var found = List<Seat>()
  for seat in 0..attendance {
    if places[seat].point.distance_to(places[of].point) <= distance { found.push(seat) }
  }

  found
}

pub spec fn is_neighbor(other: Seat, of: Seat) -> Bool {
  other != of and is_within(58.0, other, of)
}

// The other seats that a fan can hear.
pub fn neighbors(seat: Seat) -> List<Seat> {
  claim every other: Seat { result.has(other) == is_neighbor(other, seat) }

  seats_within(fan_earshot, seat).filter(other => other != seat)
}

// The seat that a press is meant for. There's none on the field, or outside the stadium.
pub fn seat_at(point: Point) -> Seat? {
  seat = nearest_seat(point)
  if places[seat].point.distance_to(point) <= press_tolerance { seat } else { none }
}

// Where a walk along the row ends. A positive turn is clockwise.
pub fn walk(from: Seat, turn: F64) -> Seat {
  nearest_seat(bowl.point_at(F64(places[from].row), places[from].turn + turn))
}

fn nearest_seat(point: Point) -> Seat {
  var nearest: Seat = 0
  for seat in 0..attendance {
    if places[seat].point.distance_to(point) < places[nearest].point.distance_to(point) {
      nearest = seat
    }
  }

  nearest
}
