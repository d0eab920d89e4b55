# Reviews

## 2027-01-08, at a8a2edf

One bug, seen in the built page in Chromium. I found none in the counts, breath, winning or the chant's rules.

### Bug: after a double click on a chant's button, Space deletes a note or stops the chant

**Input.** Open `/?crowd=12` at 1280 by 720, win, teach six notes and choose "Sing it back". Double-click the left half of "Stop", with 120 or 300 ms between the clicks. Then hold Space to sing, and let go. A double tap at 390 by 800 does the same.

**Right answer.** The chant stops with all six notes kept, and Space sings. README.md says that "Stop" keeps the notes, and that each of the chant's buttons "gives the stadium the focus, whether it's worked by a pointer or a key".

**What it did.** The chant stopped, but the focus was left on "Undo". Space sang nothing, and letting go of it deleted the last note: A♭ A B♭ B C C♯ became A♭ A B♭ B C. There's no redo, so the note has to be taught again.

These double clicks lose the keys too, though single clicks don't:

| Double click | The focus is left on | Space then |
|-|-|-|
| "Sing it back" | "Stop" | stops the chant that has just begun |
| the right half of "Stop" | "Sing it back" | starts the chant again |
| "Teach a chant" | nothing | scrolls the page, and doesn't sing |

Nothing has the focus after a double click on "Take on the League", "Lead another crowd" or the help's "Back to the stands", either. README.md gives it to the stadium "after the help is closed in any way".

### For the owner to decide

README.md names or allows each of these, but a player could mind.

1. **Should a short phone window show everything?** At 375 by 553, the chant's buttons begin 29 pixels below the window. At 844 by 340, the South's banner and the back of that stand are cut off. A phone's browser bars can leave that little.
2. **Should a chant be thrown away without asking?** At 1280 by 720, while a chant runs, the brightest button is "Take on the League" or "Lead another crowd", in the panel below it. One click forgets the chant.
3. **Should a laptop with a touch screen get "Tap to start"?** Its main pointer is a mouse, so it doesn't. A first finger held for two seconds sang D in silence, and the sound began only when it lifted.
4. **Should a click beside the stadium take the keys away?** After a click on the camps' panel, Space doesn't sing until the stadium has the focus again.

### What I tried

- **The rules, through a caller that isn't committed.** Obeying the coach won all of 1,299 crowds, across the three difficulties, and then got a random chant of three to eight notes learned in each. None of 323 Friendly crowds united in three minutes alone. In 182 games with five minutes of random presses, glides and chant buttons after the win, no guard failed, no fan sang without breath or out of range, nobody was wrongly told that they can't reach, and the counts were always 600. The keys keep to their row from every seat.
- **Whole games on the page,** from the first note to "They've got it!", in a Derby with a mouse and a Friendly with a touch screen. In each of about 12,600 frames the line added up to 600 and agreed with the camps' columns. The help froze the line and silenced a chant.
- **The controls.** Double clicks on the toolbar and the help, two fingers, a canceled touch, turning the phone during a note, both mouse buttons, both ends of the leader's range, and the sound of a first tap.
- **Addresses and best times.** Garbled, repeated and oversized seeds, a reload after a win, and storage that's full, blocked or garbled.

Touch was only emulated, and I didn't judge the sound by ear.
