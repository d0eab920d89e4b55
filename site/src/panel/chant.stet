// A winner's chant: its notes, how it's getting on, and its buttons.
import ../colors
import ../focus { HandsKeysBack }
import ../play
import ../rules/chant { Chant, fewest_notes, most_notes, ticks_to_write }
import ../rules/pitch { Note, note_of }
import ../rules/recital { Recital }
import ../rules/seating { attendance }

pub view ChantPanel() {
  <section class="panel chant" aria-label="The chant">
    if play.game.recital is some(recital) {
      <Chanting recital={recital}/>
    } else if play.game.chant is some(chant) {
      <Teaching chant={chant}/>
    } else {
      <Buttons><button class="primary" on.click={play.teach()}>"Teach a chant"</button></Buttons>
    }
  </section>
}

view Teaching(chant: Chant) {
  <ol class="notes">
    for i, written in chant.notes key i { <Written note={note_of(written)}/> }
    for _ in chant.notes.size..most_notes { <li class="blank" aria-hidden="true"></li> }
  </ol>
  <p class="state">
    if chant.draft() is some(draft) {
      color = colors.of_note(draft.note)
      <span>"Writing {draft.note.label}"</span>
      <progress
        aria-label="The note being written"
        max={ticks_to_write}
        value={draft.ticks}
        style.color="{color}"
      ></progress>
    } else {
      "{chant.notes.size} of {most_notes} notes"
    }
  </p>
  <Buttons>
    <button disabled={chant.notes.is_empty()} on.click={play.undo()}>"Undo"</button>
    <button class="primary" disabled={chant.notes.size < fewest_notes} on.click={play.sing_back()}>
      "Sing it back"
    </button>
  </Buttons>
}

view Chanting(recital: Recital) {
  <ol class="notes">
    for i, written in recital.notes key i {
      <Written note={note_of(written)} is_current={recital.beat() == i}/>
    }
    <li class="rest" aria-current={recital.beat() == recital.notes.size}>"rest"</li>
  </ol>
  <p class="state">"{recital.chanting()} of {attendance} chanting"</p>
  <Buttons>
    if recital.is_learned { <strong role="status">"They've got it!"</strong> }
    <button on.click={play.stop()}>"Stop"</button>
  </Buttons>
}

view Written(note: Note, is_current: Bool = false) {
  color = colors.of_note(note)

  <li class="note" aria-current={is_current} style.color="{color}">
    <b>{note.label}</b>
  </li>
}

view Buttons(children: view()) {
  <HandsKeysBack class="buttons" even_by_key={true}>children()</HandsKeysBack>
}
