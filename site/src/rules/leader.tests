fn sing(edit leader: Leader, count: Int) -> List<Pitch?> {
  leader.is_held = true
  var heard = List<Pitch?>()
  for _ in 0..count {
    leader.tick()
    heard.push(leader.call()?.pitch)
  }

  heard
}

test "the leader glides to an aim, and then settles on the nearest note" {
  var leader = Leader()
  expect sing(edit leader, 1) == [6200]
  leader.aim_at(6330)
  expect sing(edit leader, 7) == [6250, 6300, 6330, 6330, 6330, 6300, 6300]
}

test "a note that's chosen in silence is sung with no glide" {
  var leader = Leader()
  leader.aim_at(6900)
  leader.tick()
  expect leader.call() is none and leader.note() == :a
  expect sing(edit leader, 1) == [6900]
}

test "an aim past the end of the leader's range stops there" {
  var leader = Leader()
  leader.aim_at(1_000_000)
  expect leader.aim == 8000
  leader.aim_at(-5)
  expect leader.aim == 4400
}

test "the leader is out of breath after twelve seconds, and needs over two to get it back" {
  var leader = Leader()
  expect sing(edit leader, 239).all(sung => sung == 6200)
  expect sing(edit leader, 49).all(sung => sung is none)
  expect sing(edit leader, 1) == [6200]
}

test "letting go brings back five ticks of breath for each tick of rest, up to a lungful" {
  (rest, breath) = each((1, 45), (10, 90), (60, 240))
  var leader = Leader()
  _ = sing(edit leader, 200)
  leader.is_held = false
  for _ in 0..rest { leader.tick() }

  expect leader.voice.breath == breath
  expect sing(edit leader, breath).find(none) == breath - 1
}

test "a winded leader who lets go and tries again has just as long to wait" {
  var leader = Leader()
  _ = sing(edit leader, 240)
  leader.is_held = false
  leader.tick()
  expect sing(edit leader, 48).find(6200) == 47
}
