// Where all six hundred are: a column for each camp, and then the silent.
import ../colors
import ../play
import ../rules/pitch { Note }

// The columns keep this scale until a camp outgrows it, so that small camps look small.
const least_scale = 150

pub view Camps() {
  census = play.stadium
  singing = census.camps.sum()
  scale = max(least_scale, census.singing(census.largest_camp()))

  <section class="panel">
    <h2>"The camps"</h2>
    <ul class="camps">
      for note in Note.all {
        color = colors.of_note(note)
        <li
          class.yours={note == play.game.leader.note()}
          class.nobody={census.singing(note) == 0}
          style.color="rgb({color.red} {color.green} {color.blue})"
        >
          <b><span>{note.label}</span></b>
          <i style.height="{70 * census.singing(note) / scale}px"></i>
          <small>"{census.singing(note)}"</small>
        </li>
      }
    </ul>
    <p class="total">
      <b>"{singing}"</b>
      " singing + "
      <b>"{census.silent}"</b>
      " silent = "
      <b>"{singing + census.silent}"</b>
      " fans"
    </p>
  </section>
}
