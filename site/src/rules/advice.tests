import ./fixture { Fixture }
import ./lessons { obey }

test "doing only what the coach says wins" {
  set_time_limit(120s)
  fixture = each(Fixture.all)
  var game = Game(each(1..=4), fixture)
  expect for_game(game, fixture.ear) == :begin
  game.press()
  while game.victory is none and game.ticks_played < 4800 {
    obey(edit game, for_game(game, fixture.ear))
  }

  expect for_game(game, fixture.ear) == :enjoy
}

expect way_to(6000, :d) == :up and way_to(6000, :b) == :down and way_to(7100, :c) == :up
expect way_to(4400, :e) == :up and way_to(8000, :a) == :down
