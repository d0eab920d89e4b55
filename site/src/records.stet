// The fastest win for each difficulty, which the browser keeps.
import json { Json }
import storage
import ./rules/difficulty { Difficulty }

type TickCount = Int where it >= 1

data Records { fewest_ticks: Map<Text, TickCount> = Map() }
Records is Json

live saved = storage.slot("records", Records {})

pub fn best(difficulty: Difficulty) -> Int? { @saved.value.fewest_ticks.get(difficulty.name) }

pub fn add_win(difficulty: Difficulty, ticks: TickCount) {
  @saved.change(it => it.add(difficulty, ticks))
}

fn Records.add(edit self, difficulty: Difficulty, ticks: TickCount) {
  @fewest_ticks[difficulty.name] = min(ticks, @fewest_ticks.get(difficulty.name) else ticks)
}

test "only a faster win replaces a record, and only that difficulty's" {
  var records = Records {}
  for ticks in [900, 700, 800] { records.add(:friendly, ticks) }

  records.add(:derby, 2000)
  expect records.fewest_ticks.get("friendly") == 700 and records.fewest_ticks.get("derby") == 2000
}
