import ./crowd { Crowd }

test "only the latest minute is kept, and its bands lie edge to edge" {
  var crowd = Crowd(7, :friendly), history = History()
  for _ in 0..130 {
    crowd.tick(none)
    history.record(census.of_stadium(crowd))
  }

  latest = census.of_stadium(crowd)
  expect history.samples.size == 121 and history.samples.last() == latest

  var edge = latest.silent / 2
  for note in Note.all {
    expect history.band(note).last() == (edge, edge + latest.singing(note))
    edge += latest.singing(note)
  }
}
