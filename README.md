# Lead the Stadium

You have one strong voice, and six hundred fans are each singing a pitch of their own. Coax them onto a single note. The page makes its own sound, with an oscillator for every singer.

It's written in Stet, whose pages are experimental. It has been tried only in Chromium, and not on a real phone.

    stet run --watch    # serves the page, and prints its address
    stet prove          # proves the claims
    stet test           # runs the tests, which need Chromium
    stet test --scripts # also clicks the built page, listens to it and reads its styles
    stet release        # writes the site to site/dist

The sound needs https, unless the page is served from your own machine.

## How to play

- **Press and hold a seat** to sing from there, and **drag up or down** to change your pitch. A tap sings for half a second. Or hold Space, with ↑ ↓ for the pitch and ← → to walk round the stands.
- Fans follow only a pitch that's close to theirs. Meet a camp on its color, and glide it gently to the note that you want. A coach's line says what to try next.
- **Hold all eight stands on one note for three seconds** to win. You then get a microphone that reaches every seat.
- **Teach a chant** after a win. Hold three to eight notes with the whole stadium, one after another, and choose "Sing it back". The chant spreads from your stand, until the crowd sings it without you.
- In the League and the Derby, fans need a closer pitch, and rivals with megaphones split camps off.
- The address has the crowd's seed, so a link brings the same fans. The browser keeps your best time at each difficulty.

## The rules

Where the brief was silent, these rules decide.

- A *camp* is everyone whose pitch is nearest the same one of the twelve notes, in any octave and any seat.
- A note *carries* a stand with four in five of that stand's singers, and at least 25 of them.
- A fan who isn't chanting comes in on the octave of whoever pulls hardest, and only you can make them change it in the middle of a note.
- You aren't one of the 600, but you have a range and limited breath as they do.
- The game moves in *ticks*, twenty to a second.
- **A tap sings.** Every press of a seat or of Space tries to sing for at least ten ticks from when it began, and a longer one ends when it's let go. Those ticks cost breath and start the clock like any others. One that you have no breath for is silent, and isn't made up later. A new press takes over at once, though a held key's repeats aren't presses, and a second finger is ignored while the first is down. A new game, or the stadium's losing the focus, ends the note.
- **A click hands the keys back.** The stadium has the focus after a pointer's click on any button of the toolbar, and after the help is closed in any way. Someone who works the sound or share button by keyboard stays on it.
- **So does a double click or a double tap.** The rest of it leaves the focus with the stadium, and works nothing that has taken the button's place, not even a seat. A button that stays takes every click, so two on "Undo" remove two notes. A press counts as the rest if it's near the first, and within half a second of the last. "Tap to start" is the exception, and a second tap there presses the seat under it.
- **The help pauses the game.** While it's open no tick passes and the speakers are silent. The game then goes on from where it stood, with the sound as it was set. Restart, New crowd, another difficulty and a reload end a game without asking.
- **Back and Forward leave the game alone,** so long as they stay within the page. The address is put back to the crowd and the difficulty that are on show.
- **A silent rival turns gray,** as any silent fan does. Their megaphone and their ring of loyalty stay easy to see.
- **A new page says "Sound on",** though nothing is heard until you first sing or tap to start. Choosing the button before that turns the sound off without making any, and choosing it again starts the sound. A reload goes back to "Sound on".
- **The sound is made at 48 kHz at most.** A device that's set higher plays the same sound for the same work, unless its browser refuses to resample.
- **A phone begins with "Tap to start".** Where the main pointer is a finger, that button lies over the stadium. Tapping it starts the sound, and doesn't sing, move you or start the clock. That tap, the sound button or singing by Space removes it until a reload, even if the sound fails.
- **The coach can be read.** Each line but the opening one stays for at least two seconds of play, unless a button changes the step or the game. "Undo" changes neither.
- **The line under the camps says why fans are silent,** as in "476 singing + 95 out of breath + 29 can't reach = 600 fans". Both of those figures show even at 0, and you're in neither. The line never wraps between a figure and its words, and its panel keeps its height.
  - A fan is *out of breath* from the tick in which they run out, through the tick in which their lungs are full again, whatever pitch they want.
  - Any other fan *can't reach* if they try for a pitch that has no octave in their range. One who takes another octave is singing.
  - The rest of the silent aren't trying for any pitch, so neither reason is true of them. They're chanters in a rest, or a crowd before its first tick. While there are any, the line counts them too, as in "0 singing + 0 out of breath + 0 can't reach + 600 resting = 600 fans".
- A stand with no singers shows its name alone, and an empty meter with no note's color.
- The ladder lets the colors of the fans behind it show through.
- With forced colors, the camps' columns, the ladder and a chant's notes keep their notes' colors. The stadium and the camps keep a dark backing, so their names and figures can be read in a light theme too.
- The keys keep to one row, and there's one best time for each difficulty.

A chant has these rules:

- **Writing.** After "Teach a chant", a note is written once you've sung it, and it has carried all eight stands, for the same twenty ticks in a row. It keeps your octave on the last of them, and is in tune. It's never the note just written, in any octave, and a chant takes eight at most. "Undo" removes the last, and restarts the twenty ticks.
- **Rounds.** "Sing it back" needs three notes. While it runs nothing is written, and there's no "Undo". A *beat* is fifteen ticks, and a *round* is a beat for each note and then one of rest. Rounds repeat from the next tick, in which the stand where you chose the button begins to chant.
- **A chanter** goes straight to each beat's pitch and ignores every pull, even yours. Range and breath apply as ever, and in the rest they're silent and breathe in. Others hear them as any singer, and they catch and lose fervor as anyone does. They hold up a white scarf, even while they're silent.
- **Joining.** As a beat begins, a fan joins if three or more neighbors sang as chanters in the tick before. If you sang the chant's note in that tick, in any octave, the whole stand joins that you're in as the beat begins.
- **Rivals.** As each beat begins, even the first, a rival who isn't won over drops out with all their neighbors, and none of them can join. Nobody else drops out.
- **"They've got it!"** comes at the end of the first round in which you were silent throughout, and each note carried all eight stands on its beat's last tick. The words stay beside the notes, and the chant goes on.
- **"Stop"** takes those words away and returns to teaching, with the notes kept and all twenty ticks to go. Each fan goes on from the pitch that they last wanted. A new game forgets the chant.
- The notes and the buttons are in view with the stadium, and each button gives the stadium the focus, whether it's worked by a pointer or a key.

These must always hold:

- Chanting or not, nobody sings without breath or outside their range, however they tap, and the counts add up to 600.
- A chanting fan sings only the current beat's note, and each note of a chant is one that you and all eight stands held together.
- The reason that's given for a fan's silence is true of that fan, in the tick that's on show.
- The same crowd and the same moves give the same song, win and time as they did before the line gave reasons.
- Opening and closing the help changes nothing in the crowd, the clock or a hold that's under way.
- After any button that hands the keys back, however fast it's clicked, Space sings and does nothing else.
- While the button says "Sound off", nothing is heard.
- A copied link brings the crowd and the difficulty that were on show when it was copied.
- Short of a reload, a sound that you've turned off comes back only by the sound button.

### Limits that are meant to stay

- A short phone window doesn't show everything: at 375 by 553 a chant's buttons are below it, and at 844 by 340 the back of the South is cut off.
- A new game forgets the chant without asking, even by the result's button beside it.
- A laptop with a touch screen gets no "Tap to start", so a first touch there is silent until the finger lifts.
- A click beside the stadium takes the keys away, and Space doesn't sing until the stadium has the focus again.
- Near a screen's edge there's little room to drag, so you may have to lift and press again to glide further.
- In some windows the stadium shifts by about a row of seats when the coach's line wraps.

### Proved, and where each proof stops

The proofs are about the simulation. These things are only tested, wherever a rule below depends on them:

- **The page:** what it shows, how it reads your controls, its twenty ticks a second, its pause for the help, when it starts a new game, and the best times that it keeps.
- **The seats:** where each one is, and so who is a neighbor, who is within your earshot, and which stand a seat is drawn in.
- **The difficulties:** how near a pitch has to be to count as *close*, who the rivals are, and when one is won over.

These are proved:

- **Everyone is counted once.** A crowd always has 600 fans. The silent and each camp are counted exactly, and add up to 600. Each stand counts its own 75 seats in the same way.
- **The reason for a silence is true.** Every silent fan has just one reason, and no singer has any. After each tick, it's the one that the rules above give: out of breath, can't reach or resting. Each reason is counted exactly, and the three add up to the silent. That a crowd is resting before its first tick is only tested.
- **The nearest reachable octave, or silence.** Unless they're a chanter in a rest, a fan with breath sings the pitch that they want, or else its nearest octave in their range. They're quiet if there's none.
- **Fans take your octave or keep their own,** unless they're chanting. One who hears you, and is close in pitch, wants your octave. Any other singer leaps by an octave only when a glide leaves their range. Which octave those others come in on after a silence is only tested.
- **Nobody sings without breath, not even you.** A tick of song costs a tick of breath, and a tick of silence brings back at most five. A fan who runs out stays quiet until their lungs are full. Your lungs hold twelve seconds, and you sing exactly when you try to and have the breath. Tapping, letting go, changing seats and changing pitch bring no extra. It's only tested that running out makes you wait as a fan does, and that a silence other than a chant's rest brings back all five.
- **A tap sings.** You try to sing while a press is held and for ten ticks from when it began, and at no other time. Those ticks pass even if you have no breath. Letting go, moving and changing pitch don't alter them, and a new game has none. That losing the focus ends the note is only tested.
- **Your voice goes where you aim it,** within your range. A new note starts on your aim, and a held one comes half a semitone nearer in each tick. An aim that's left alone stays on its note. That it then settles in tune is only tested.
- **Fans keep their note until they hear a close pitch,** unless they're chanting. It has to come from a neighbor, or from you within earshot, which is everywhere only after a win. A rival who isn't won over may also head for their own note, by the shorter way round. Octaves aside, these fans all glide by at most a quarter of a semitone in a tick. The pull itself is only tested: that fans do follow a close pitch, how fast, that far pitches add nothing to it, and that a rival gets back to their note.
- **No false wins, and no missed ones.** Once you've sung, the game is won exactly when one note has carried all eight stands for 60 ticks in a row, and it stays won. You needn't be singing that note. The clock counts the ticks from your first note to the win.
- **A chant is what you held together.** There's none before a win. A note is written exactly when you and all eight stands have held it for twenty ticks in a row, it isn't the last one written, and there are fewer than eight. The twenty start over at "Teach a chant", "Undo" and "Stop". What's written is your pitch, in tune. Within a game only "Undo" removes a note, and only the last. "Sing it back" needs three notes, takes just those that are written, and keeps them as they are.
- **A chanter sings only the current beat's note.** Each note has fifteen ticks in turn, and then the rest has fifteen. Whatever they hear, a chanter sings that note as their range and breath allow, and is silent in the rest. None of the chant's buttons changes a fan's voice, and after "Stop" nobody is chanting. That others hear a chanter as any singer is only tested.
- **Fans join a chant and drop out by the rules above,** and only as a beat begins. It's only tested that no neighbor is counted twice among the three, and that a chant reaches everyone.
- **"They've got it!" is earned.** It comes exactly at the end of the first whole round in which you were silent and each note carried all eight stands on its beat's last tick. It lasts until "Stop" or a new game.
- **The synthesizer is given just the pitches that are sung,** yours and each fan's, and none for the silent. How loud each is, which side it comes from, and the sound that comes out are only tested.

### Checked at run time

The compiler guards each index, sum and range that it can't prove safe, and a guard that fails stops that part of the page. The proofs above are about ticks that finish, and don't show that no guard fails.

### Only tested

- How fervor, rivals and the three difficulties behave, and that far pitches make no difference beside a close one.
- That a seed brings the same crowd, that a crowd left alone for a minute doesn't unite, and that a game can be won. One test wins in the page just by doing what the coach says.
- That the song hasn't changed. A win at each difficulty is compared with its recorded note and time, and so is every fan's pitch in the first fifteen seconds of a chant that follows it.
- The coach's lines, and that each stays for two seconds. Doing what the coach says also gets a chant learned at each difficulty, even after the rivals have split off.
- A chant on the page, from "Teach a chant" to "Restart": its notes, progress, beat, count, scarves, focus and pause. The chanters in a Derby are compared with a plain model.
- That the ladder's backing is faint and its notes have contrast, in test/ladder.mjs.
- That whatever has a note's color keeps it under forced colors, light and dark, and that its words have contrast. test/forced_colors.mjs only emulates those themes.
- What the page shows. Tests read back the camps, the totals, the stands' meters, the wheel, the ladder, the river, and the fans' and rivals' colors, and compare them with counts of their own.
- That the line under the camps fits its panel in five sizes of window, and that the panel is as tall whatever the figures, even with "resting". That a stand with no singers shows just its name and an empty meter.
- That the help changes nothing. A game with pauses shows the same as one without them, and a hold outlasts a reading.
- The pointer, touch, the keys, the focus, "Tap to start", links and best times. Random mixes of the controls are compared with a model, and the page shows the same words and ladder for the keys as for the pointer.
- Double clicks and double taps, on the built page. test/double_clicks.mjs follows a chant through them, and test/click_runs.mjs gives a random run of two to four to each button that hands the keys back, but for "Tap to start" and the results of a League and a Derby.
- That the address and a copied link name the game on show, after random mixes of Back, Forward and new games.
- The synthesizer's pitch, stereo position and silence.
- What reaches the speakers. test/sound.mjs plays the built page in Chromium and measures its output. Your note comes out at its pitch and from your side, "Sound off", the help and a hidden tab are silent, and the sound comes back afterward. No other button or key brings back a sound that you've turned off. On an emulated touch screen, the first press after "Tap to start" is heard while the finger is down.
- That the sound button tells the truth. test/sound_button.mjs listens after each step of eight mixes of notes, that button and other controls, and after a device fails in mid-song.
- That D comes out within 4 Hz at nine sample rates from 16 to 384 kHz, and is never made at over 48. test/sample_rates.mjs only emulates those devices.
- The vowel and the echo. In test/acoustics.mjs, a tone can still be measured half a second after it stops and is gone after three, and even noise comes out over 10 dB stronger around 520 Hz than around 1700 Hz.
- A browser that can't make the sound. test/sound_faults.mjs breaks each of the page's calls to Web Audio in turn. The page says so, the button says "Sound off", and you can still sing. The button is then disabled, unless it's only that the device wouldn't start.
- That the whole stadium and the coach show together, in 154 sizes of window from 576 by 360 up, with a mouse and with a touch screen, and for each kind of the coach's lines at 844 by 390. A chant of eight notes and its buttons show with them in 15 sizes, which include 390 by 800 and 844 by 390. The stadium doesn't shrink below 384 pixels to fit a shorter window, so an upright phone needs about 660 pixels of height for a chant.

Nobody has judged the sound by ear.

## The code

| In site/src | What it has |
|-|-|
| rules/ | The simulation and its claims, with no vars or views. Start at voice.stet, fan.stet and census.stet. A chant is written in chant.stet, and sung back in recital.stet. |
| play.stet | The game that's on, its loop and its pause |
| focus.stet | Handing the keys back to the stadium, even after a double click |
| stage/ | The stadium's picture and controls |
| panel/ | The figures and the chant beside it, and the help |
| audio/ | The synthesizer and the speaker |

The page uses Stet's look, icons, dialog and toasts. It leaves these parts:

- widgets/shortcuts runs a command when a key is pressed, and singing needs keys that are held and let go.
- extra/data_table is for rows to sort and filter, and the camps are a bar chart in the order of the notes.
- widgets/tabs switches between panels, and the difficulty buttons start a game.
- extra/undo keeps a document's earlier versions, and "Undo" only removes the last note.
- extra/zoomable would take the drag that changes the pitch.
- widgets/tooltips has little to add, since the buttons show their words except on narrow screens.
