// Where all six hundred are: a column for each camp, and then why the rest are silent.
import ../colors
import ../play
import ../rules/census { Silences }
import ../rules/pitch { Note }

// The columns keep this scale until a camp outgrows it, so that small camps look small.
const least_scale = 150

// An unseen line with every term keeps room for the longest, so that nothing jumps in a rest.
const every_reason = Silences { out_of_breath: 1, out_of_reach: 1, resting: 1 }

pub view Camps() {
  census = play.stadium
  scale = max(least_scale, census.singing(census.largest_camp()))

  <section class="panel">
    <h2>"The camps"</h2>
    <ul class="camps">
      for note in Note.all {
        color = colors.of_note(note)
        <li
          class.yours={note == play.game.leader.note()}
          class.nobody={census.singing(note) == 0}
          style.color="{color}"
        >
          <b><span>{note.label}</span></b>
          <i style.height="{70 * census.singing(note) / scale}px"></i>
          <small>"{census.singing(note)}"</small>
        </li>
      }
    </ul>
    <div class="sum">
      <p class="total"><Terms singing={census.camps.sum()} silences={play.silences}/></p>
      <p class="spacer"><Terms singing={1} silences={every_reason}/></p>
    </div>
  </section>
}

view Terms(singing: Int, silences: Silences) {
  <span><b>"{singing}"</b> " singing"</span>
  " "
  <span>"+ " <b>"{silences.out_of_breath}"</b> " out of breath"</span>
  " "
  <span>"+ " <b>"{silences.out_of_reach}"</b> " can't reach"</span>
  " "
  if silences.resting > 0 {
    <span>"+ " <b>"{silences.resting}"</b> " resting"</span>
    " "
  }
  <span>"= " <b>"{singing + silences.total()}"</b> " fans"</span>
}
