# Reviews

Nothing below is still open. Both bugs are fixed, and so are the second review's questions 1, 2 and 5. The owner has settled the rest, which README.md gives as limits.

## 2027-01-08, at a8a2edf

One bug, seen in the built page in Chromium. I found none in the counts, breath, winning or the chant's rules.

### Bug: after a double click on a chant's button, Space deletes a note or stops the chant

**Input.** Open `/?crowd=12` at 1280 by 720, win, teach six notes and choose "Sing it back". Double-click the left half of "Stop", with 120 or 300 ms between the clicks. Then hold Space to sing, and let go. A double tap at 390 by 800 does the same.

**Right answer.** The chant stops with all six notes kept, and Space sings. README.md says that "Stop" keeps the notes, and that each of the chant's buttons "gives the stadium the focus, whether it's worked by a pointer or a key".

**What it did.** The chant stopped, but the focus was left on "Undo". Space sang nothing, and letting go of it deleted the last note: A♭ A B♭ B C C♯ became A♭ A B♭ B C. There's no redo, so the note has to be taught again.

These double clicks lose the keys too, though single clicks don't:

| Double click | The focus is left on | Space then |
|-|-|-|
| "Sing it back" | "Stop" | stops the chant that has just begun |
| the right half of "Stop" | "Sing it back" | starts the chant again |
| "Teach a chant" | nothing | scrolls the page, and doesn't sing |

Nothing has the focus after a double click on "Take on the League", "Lead another crowd" or the help's "Back to the stands", either. README.md gives it to the stadium "after the help is closed in any way".

### For the owner to decide

README.md names or allows each of these, but a player could mind.

1. **Should a short phone window show everything?** At 375 by 553, the chant's buttons begin 29 pixels below the window. At 844 by 340, the South's banner and the back of that stand are cut off. A phone's browser bars can leave that little.
2. **Should a chant be thrown away without asking?** At 1280 by 720, while a chant runs, the brightest button is "Take on the League" or "Lead another crowd", in the panel below it. One click forgets the chant.
3. **Should a laptop with a touch screen get "Tap to start"?** Its main pointer is a mouse, so it doesn't. A first finger held for two seconds sang D in silence, and the sound began only when it lifted.
4. **Should a click beside the stadium take the keys away?** After a click on the camps' panel, Space doesn't sing until the stadium has the focus again.

### What I tried

- **The rules, through a caller that isn't committed.** Obeying the coach won all of 1,299 crowds, across the three difficulties, and then got a random chant of three to eight notes learned in each. None of 323 Friendly crowds united in three minutes alone. In 182 games with five minutes of random presses, glides and chant buttons after the win, no guard failed, no fan sang without breath or out of range, nobody was wrongly told that they can't reach, and the counts were always 600. The keys keep to their row from every seat.
- **Whole games on the page,** from the first note to "They've got it!", in a Derby with a mouse and a Friendly with a touch screen. In each of about 12,600 frames the line added up to 600 and agreed with the camps' columns. The help froze the line and silenced a chant.
- **The controls.** Double clicks on the toolbar and the help, two fingers, a canceled touch, turning the phone during a note, both mouse buttons, both ends of the leader's range, and the sound of a first tap.
- **Addresses and best times.** Garbled, repeated and oversized seeds, a reload after a win, and storage that's full, blocked or garbled.

Touch was only emulated, and I didn't judge the sound by ear.

## 2027-01-08, at 0327790

A second review of the same code, which looks where the first didn't. It found one small bug, seen in the released page in Chromium. The first review's bug and questions are still open.

### Bug: after Back, "Share" can copy a link to another crowd

This is rare, since the address has to gain a `#` part while the page is open, and the page never adds one.

**Input.** Open `/?crowd=12&match=friendly`. In the same tab, go to that address with `#top` on the end. Choose "Derby" and then "New crowd", which gave me crowd 7683. Press the browser's Back, and then "Share crowd 7683".

**Right answer.** The link is for the crowd that's on show, whichever Back leaves there. README.md says "The address has the crowd's seed, so a link brings the same fans."

**What it did.** The page stayed on Derby crowd 7683, but the address and the copied link were `/?crowd=12&match=friendly`. It still said "Link copied. It brings the same six hundred fans." "Restart" didn't put the address right, and a reload brought crowd 12.

### For the owner to decide

README.md rules out none of these, but a player could mind.

1. **Should the sound keep up on a device that's set to a high sample rate?** At 192 kHz the page made only 0.3 to 0.5 seconds of sound in each second, with no notice. At 96 kHz it fell behind in two runs of five, by up to a quarter. At 48 kHz and below it kept up. I forced those rates on the page's audio context, on a server's processor, so a real device's figures will differ.
2. **Should "Sound off" mean that it stays off?** A new page's button says "Sound off", yet the first press of a seat plays the whole stadium. To begin in silence, a player has to turn the sound on and off again, after every reload.
3. **Should a phone on its side leave more room to drag?** At 844 by 390, a finger in the middle of the South can go down only three semitones before the screen ends, and in the back row under two. The ladder's lower notes are off the screen too. The player has to lift and press again.
4. **Should the stadium stay still when the coach's line wraps?** At 1024 by 600, it jumps 14 pixels, nearly a row of seats, when "You've won the microphone…" comes and goes.
5. **Should a high-contrast theme show the bars?** With forced colors, the camps' columns vanish and the ladder's bars are black on dark. The camps' figures, the fans and the river still show.

### What I tried

- **A whole game by keys alone,** from the first note to "They've got it!" with a chant of eight notes. The output never clipped, and its highest peak was 0.77.
- **Best times in three tabs.** One tab's win showed in another. A tab that had been left and brought back by Back then won more slowly, and the faster time was kept.
- **Long runs.** In twenty minutes of a Derby with the sound on, the heap stayed near 4 MB, and the clock and the sound kept time. None of twelve Friendly crowds united in half an hour alone.
- **Fast and slow screens.** The ticket's lines for ticks 200 and 400 were exact at 4, 20 and 160 frames a second. With the processor slowed sixfold, the clock lost about a second in twenty. The three recorded games also replay exactly as JavaScript.
- **Mixed controls.** After each of 108 random bursts of mouse, touch, keys, the help, the toolbar and hiding the tab, no note was stuck, nothing had thrown, and the sound ran just when it should. I also tried a pen, the wheel during a drag, letting go over a button, the help's backdrop and a toast's button.
- **Other setups.** Windows from 320 to 1920 pixels wide, a default font of 24 pixels, and a machine with no condensed font. Without one, the header wraps at 667 by 375, but the stadium and the coach still show.

Touch, the pen and forced colors were only emulated, and I didn't judge the sound by ear.
