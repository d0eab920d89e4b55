import ./fixture { Fixture }

// Does just what the advice says, for the two seconds that it's on show. Also checks that during a
// hold, the advice is to keep that note.
fn obey(edit game: Game, advice: Advice) {
  if advice is :go_to(stand, _) { game.move_to(Int(stand) * 75 + 35 + game.age / 20 % 9) }
  for _ in 0..40 {
    if advice is :meet(note, way) | :bring(note, way) and game.leader.note() != note {
      game.aim_at(game.leader.aim + (if way == :up { 15 } else { -15 }))
    }

    game.tick()
    if game.victory is none and game.hold is some(hold) {
      expect for_game(game, game.crowd.fans[0].ear) == :hold(hold.note)
    }
  }
}

test "doing only what the coach says wins" {
  set_time_limit(120s)
  fixture = each(Fixture.all)
  var game = Game(each(1..=4), fixture)
  expect for_game(game, fixture.ear) == :begin
  game.press()
  while game.victory is none and game.ticks_played < 4800 {
    obey(edit game, for_game(game, fixture.ear))
  }

  expect for_game(game, fixture.ear) == :enjoy
}

expect way_to(6000, :d) == :up and way_to(6000, :b) == :down and way_to(7100, :c) == :up
expect way_to(4400, :e) == :up and way_to(8000, :a) == :down
