test "a hold starts over if the note changes" {
  expect prolong(none, :d) == Hold { note: :d, ticks: 1 }
  expect prolong(Hold { note: :d, ticks: 9 }, :d) == Hold { note: :d, ticks: 10 }
  expect prolong(Hold { note: :d, ticks: 9 }, :e) == Hold { note: :e, ticks: 1 }
}
