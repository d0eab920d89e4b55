// What the choir should sing for a moment of a game, as heard from the middle of the field.
import ../rules/bowl
import ../rules/fan { full_fervor }
import ../rules/game { Game }
import ../rules/seating { Seat, attendance }
import ./choir { Cue }

// The leader comes after the fans.
pub const singers = attendance + 1

const calm_volume = 0.007
const fervent_volume = 0.016
const leader_volume = 0.26

pub fn of_game(game: Game) -> List<Cue> {
  // Everyone is heard on just the pitch that they sing, so nobody is heard without breath.
  claim result.size == 601
  claim every seat: Seat { result[seat].pitch == game.crowd.fans[seat].voice.sung }
  claim result[600].pitch == game.leader.voice.sung

  var cues = List<Cue>()
  for seat, fan in game.crowd.fans {
    volume = calm_volume + (fervent_volume - calm_volume) * F64(fan.fervor) / F64(full_fervor)
    cues.push(Cue { pitch: fan.voice.sung, volume, pan: pan_of(seat) })
  }

  cues.push(Cue {
    pitch: game.leader.voice.sung,
    volume: leader_volume,
    pan: pan_of(game.leader.seat),
  })

  cues
}

fn pan_of(seat: Seat) -> F64 { seating.places[seat].point.x / bowl.width }
