// The camps' sizes over the last minute.
import ./census { Census }
import ./pitch { Note }
import ./ticks

pub const ticks_per_sample = ticks.per_second / 2
const most_samples = 60 * ticks.per_second / ticks_per_sample + 1

// The oldest sample is first.
pub type History { pub readonly samples: List<Census> }

pub fn History.new() -> History { History { samples: [] } }

pub fn History.record(edit self, take sample: Census) {
  @samples.push(sample)
  if @samples.size > most_samples { _ = @samples.remove(0) }
}

// Where a camp begins and ends in each sample, when the whole attendance is lined up by note with
// half of the silent at each end.
pub fn History.band(self, note: Note) -> List<(Int, Int)> {
  @samples.map(sample => {
    start = sample.silent / 2 + sample.camps[..Int(note)].sum()
    (start, start + sample.singing(note))
  })
}
