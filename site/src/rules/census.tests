import ./difficulty { Difficulty }
import ./pitch { Pitch }
import ./vocal_range { VocalRange }
import ./voice { Voice }

fn fan_singing(wanted: Pitch?) -> Fan {
  var voice = Voice(VocalRange { low: 4000, high: 8000 }, 100, 6000)
  if wanted is some(sung) { voice.sing(sung) }
  Fan { voice, ear: 200 }
}

test "octaves share a camp, and a fan between two notes is in just one" {
  pitches: List<Pitch?> = [6000, 4800, 7180, 6050, 6900, none, none]
  census = count(pitches.map(fan_singing))
  expect census.camps == [3, 1, 0, 0, 0, 0, 0, 0, 0, 1, 0, 0]
  expect census.silent == 2
  expect census.largest_camp() == :c
}

test "it takes four singers in five to carry a stand, whoever is silent" {
  rivals = List.filled(10, fan_singing(6000)) + List.filled(25, fan_singing(none))
  expect count(rivals + List.filled(39, fan_singing(6900))).carrier() is none
  expect count(rivals + List.filled(40, fan_singing(6900))).carrier() == Note.a
}

test "a few voices don't carry a stand that's otherwise silent" {
  expect count(List.filled(24, fan_singing(6900))).carrier() is none
  expect count(List.filled(25, fan_singing(6900))).carrier() == Note.a
}

test "stands that rival notes carry don't add up" {
  (on_c, on_a) =
    (count(List.filled(50, fan_singing(6000))), count(List.filled(50, fan_singing(6900))))
  expect most_carried([on_c, on_a, count([]), on_a]) == 2
  expect most_carried([count([]), count([])]) == 0
}

test "a crowd that hasn't begun is all silent" {
  crowd = Crowd(7, :friendly)
  expect of_stadium(crowd).silent == 600
  expect of_stand(crowd, :west).silent == 75
  expect unison(crowd) is none
  expect silences(crowd.fans) == Silences { out_of_breath: 0, out_of_reach: 0, resting: 600 }
}

test "the silent of a crowd that's left alone are out of breath or can't reach" {
  (seed, difficulty, ticks, out_of_breath, out_of_reach) = each(
    (12, Difficulty.friendly, 1, 3, 1),
    (12, Difficulty.friendly, 400, 95, 29),
    (7, Difficulty.friendly, 1, 7, 0),
    (4242, Difficulty.derby, 200, 112, 29),
  )
  var crowd = Crowd(seed, difficulty)
  for _ in 0..ticks { crowd.tick(none) }

  expect silences(crowd.fans) == Silences { out_of_breath, out_of_reach, resting: 0 }
}

test "the stands add up to the stadium" {
  var crowd = Crowd(7, :friendly)
  for _ in 0..100 { crowd.tick(none) }

  stands = Stand.all.map(stand => of_stand(crowd, stand))
  for note in Note.all {
    expect stands.sum(stand => stand.singing(note)) == of_stadium(crowd).singing(note)
  }
}

test "the scoreboard counts the stands of the note that has the most" (carried: List<Note?>) {
  stands =
    carried.map(note => count(List.filled(30, fan_singing(note.map(it => 6000 + 100 * Int(it))))))
  expect most_carried(stands) == Note.all.map(note => carried.count(it => it == note)).max()
}
