import ../rules/fan { Fan }
import ../rules/vocal_range { VocalRange }
import ../rules/voice { Voice }

test "a banner names a camp once it has a singer" {
  var fans =
    List.filled(75, Fan { voice: Voice(VocalRange { low: 5500, high: 6500 }, 60, 6000), ear: 200 })
  expect camp_text(census.count(fans)) is none
  fans[40].voice.sing(6000)
  expect camp_text(census.count(fans)) == "C 1"
}
