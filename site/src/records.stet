// The fastest win for each fixture, which the browser keeps.
import json { Json }
import storage
import ./rules/fixture { Fixture }

type TickCount = Int where it >= 1

data Records { fewest_ticks: Map<Text, TickCount> = Map() }
Records is Json

live saved = storage.slot("records", Records {})

pub fn best(fixture: Fixture) -> Int? { @saved.value.fewest_ticks.get(fixture.name) }

pub fn add_win(fixture: Fixture, ticks: TickCount) { @saved.change(it => it.add(fixture, ticks)) }

fn Records.add(edit self, fixture: Fixture, ticks: TickCount) {
  @fewest_ticks[fixture.name] = min(ticks, @fewest_ticks.get(fixture.name) else ticks)
}

test "only a faster win replaces a record, and only that fixture's" {
  var records = Records {}
  for ticks in [900, 700, 800] { records.add(:friendly, ticks) }

  records.add(:derby, 2000)
  expect records.fewest_ticks.get("friendly") == 700 and records.fewest_ticks.get("derby") == 2000
}
