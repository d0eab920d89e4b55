// Names for the seats that tests sing from.
import ../seating { Seat, Stand }

// This is halfway along the stand's fourth row.
pub fn middle_seat(stand: Stand) -> Seat { Int(stand) * 75 + 39 }

// Goes along the nine seats round the middle one, a step at a time, and then starts over.
pub fn seat_near_middle(stand: Stand, step: Int) -> Seat { middle_seat(stand) - 4 + step % 9 }

pub const north_seat = middle_seat(:north)
pub const east_seat = middle_seat(:east)
pub const west_seat = middle_seat(:west)

// A game begins with the leader here.
pub const south_seat = middle_seat(:south)

// This is halfway along the East's back row, at the very edge of the picture.
pub const easternmost_seat: Seat = 217
