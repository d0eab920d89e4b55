# Lead the Stadium

This is a game for anyone who has wanted to start a chant. You have one strong voice, and six hundred fans are each singing a pitch of their own. Coax them onto a single note, and then teach them a tune. The page makes its own sound, and colors each fan by the note that they sing.

It's written in Stet, whose pages are experimental. It has been tried only in Chromium, and not on a real phone.

## Try it

    stet run

1. Open <http://127.0.0.1:8080/?crowd=12>. The fans are all colors, and you're the amber D in the South stand.
2. Within a minute or so, press ↑ three times. Your marker turns green and says F.
3. Hold Space for five seconds. You hear the crowd and your own note, the clock starts, and a ladder of notes appears beside you. Fans inside your dotted circle turn green, and the South's banner names F as its largest camp.

The sound needs https, unless the page is served from your own machine.

## How to play

Press and hold a seat to sing from there, and drag up or down to change your pitch. Or hold Space, with ↑ and ↓ for the pitch, and ← and → to walk along your row.

Fans follow only a pitch that's close to theirs. So meet a camp on its color, and glide it gently to the note that you want. The coach's line says what to try next. You win when one note carries all eight stands for three seconds, and you then get a microphone that reaches every seat.

A winner can teach a chant. Hold three to eight notes with the whole stadium, one after another, and choose "Sing it back". The chant spreads from your stand, until the crowd sings it without you.

There are three difficulties, and the browser keeps your best time at each. The Friendly is the easiest. In the League and the Derby, fans need a closer pitch, and rivals with megaphones split camps off.

## The rules

[SPEC.md](SPEC.md) is the brief, and these rules decide what it leaves open. No change may break one that's marked **Always**.

### The crowd

- The game moves in *ticks*, twenty to a second.
- A *camp* is everyone whose pitch is nearest the same one of the twelve notes, in any octave and any seat.
- A note *carries* a stand when it has four in five of that stand's singers, and at least 25 of them.
- A fan who isn't chanting comes in on the octave of whoever pulls hardest. Only you can make them change it in the middle of a note.
- **Always:** Nobody sings without breath or outside their range, even in a chant. That goes for you too, however you tap.
- **Always:** The counts add up to 600. You aren't one of them.
- **Always:** The reason that's given for a fan's silence is true of that fan, in the tick that's on show. There are three reasons:
  - A fan is *out of breath* from the tick in which they run out, through the tick in which their lungs are full again, whatever pitch they want.
  - Any other fan *can't reach* if they try for a pitch that has no octave in their range.
  - The rest are *resting*, and aren't trying for any pitch. They're chanters in a rest, or a crowd before its first tick.

### Singing

- Every press of a seat or of Space tries to sing for at least ten ticks, and a longer one ends when it's let go. Those ticks cost breath and start the clock like any others. One that you have no breath for is silent, and isn't made up later.
- A new press takes over at once. A held key's repeats aren't presses, and a second finger is ignored while the first is down. Only the mouse's left button sings, and keys that are pressed with Ctrl, Alt or Meta are left to the browser.
- A new game, or the stadium's losing the focus, ends the note.

### Chants

- After "Teach a chant", a note is written once you've sung it, and it has carried all eight stands, for the same twenty ticks in a row. It keeps your octave on the last of them, and is in tune. It's never the note just written, in any octave, and a chant takes eight at most. "Undo" removes the last, and restarts the twenty ticks.
- "Sing it back" needs three notes. While it runs nothing is written, and there's no "Undo". A *beat* is fifteen ticks, and a *round* is a beat for each note and then one of rest. Rounds repeat from the next tick, in which the stand where you chose the button begins to chant.
- A chanter goes straight to each beat's pitch and ignores every pull, even yours. In the rest they're silent and breathe in. Others hear them as any singer, and they catch and lose fervor as anyone does.
- As a beat begins, a fan joins if three or more neighbors sang as chanters in the tick before. If you sang the chant's note in that tick, in any octave, the whole stand joins that you're in as the beat begins.
- As each beat begins, even the first, a rival who isn't won over drops out with all their neighbors, and none of them can join. Nobody else drops out.
- "They've got it!" comes at the end of the first round in which you were silent throughout, and each note carried all eight stands on its beat's last tick. The words stay beside the notes, and the chant goes on.
- "Stop" takes those words away and returns to teaching, with the notes kept and all twenty ticks to go. Each fan goes on from the pitch that they last wanted.
- **Always:** A chanter sings only the current beat's note, and each note of a chant is one that you and all eight stands held together.

### Games and links

- **Always:** The same crowd and the same moves give the same song, win and time.
- **Always:** A copied link brings the crowd and the difficulty that were on show when it was copied.
- The address names the game that's on show, by a seed from 1 to 99999 and a difficulty. Back and Forward leave the game alone so long as they stay within the page, and the address is put back.
- "Restart", "New crowd", another difficulty, the result's button and a reload each end a game without asking.
- **Always:** The help changes nothing in the crowd, the clock or a hold that's under way. While it's open, no tick passes.

### Handing the keys back

- These hand the keys back, by giving the stadium the focus: a pointer's click on any button of the toolbar, a new game, "Tap to start", closing the help in any way, and a chant's buttons, even by key. Someone who works the sound or share button by keyboard stays on it.
- **Always:** After a button hands the keys back, however fast it's clicked, Space sings and does nothing else. The rest of a double click or a double tap works nothing that has taken the button's place, not even a seat, though a second tap on "Tap to start" presses the seat under it. A button that stays takes every click, so two on "Undo" remove two notes. A press counts as the rest if it's near the first, and within half a second of the last.

### The sound

- A new or reloaded page says "Sound on", though nothing is heard until you first sing or tap to start. Choosing the button before that turns the sound off without making any, and choosing it again starts the sound.
- **Always:** While the button says "Sound off", nothing is heard. Short of a reload, a sound that you've turned off comes back only by that button.
- The speakers are silent behind the help and in a hidden tab. Afterward the sound is as it was set.
- Where the main pointer is a finger, "Tap to start" lies over the stadium. Tapping it starts the sound, and doesn't sing, move you or start the clock. That tap, the sound button or singing by Space removes it until a reload, even if the sound fails.
- The sound is made at 48 kHz at most. A device that's set higher plays the same sound for the same work, unless its browser refuses to resample.

### What's shown

- Each of the coach's lines but the opening one stays for at least two seconds of play, unless a button changes the step or the game. "Undo" changes neither.
- The line under the camps reads like "476 singing + 95 out of breath + 29 can't reach = 600 fans". Those reasons show even at 0, and "resting" is added while anyone is. The line never wraps between a figure and its words, and its panel keeps its height.
- A silent fan turns gray. So does a silent rival, whose megaphone and ring of loyalty stay easy to see. A chanter holds up a white scarf, even while they're silent.
- A stand with no singers shows its name alone, and an empty meter with no note's color.
- The ladder lets the colors of the fans behind it show through.
- A chant's notes and buttons are in view with the stadium.
- With forced colors, the camps' columns, the ladder and a chant's notes keep their notes' colors. The stadium and the camps keep a dark backing, so their words can be read in a light theme too.

### Limits that are meant to stay

- A short phone window doesn't show everything, since the stadium doesn't shrink below 384 pixels to fit one. At 844 by 340 the back of the South is cut off. An upright phone needs about 660 pixels of height for a chant, so at 375 by 553 its buttons are below the window.
- A laptop with a touch screen gets no "Tap to start", so a first touch there is silent until the finger lifts.
- A click beside the stadium takes the keys away, and Space doesn't sing until the stadium has the focus again.
- Near a screen's edge there's little room to drag, so you may have to lift and press again to glide further.
- In some windows the stadium shifts by about a row of seats when the coach's line wraps.
- A new game forgets the chant, even by the result's button right beside it.

## What's proved

The proofs are about the simulation, and hold for every crowd and every move. They don't cover the page, where each seat is, or what each difficulty sets, even where a rule depends on those.

- **Everyone is counted once.** A crowd always has 600 fans. The silent and each camp are counted exactly, and add up to 600. Each stand counts its own 75 seats in the same way.
- **The reason for a silence is true** after each tick. Every silent fan has just one, and no singer has any. Each reason is counted exactly, and the three add up to the silent.
- **Fans sing the nearest octave that they can reach,** of the pitch that they want, and are quiet if there's none. That goes for every fan with breath, except a chanter in a rest.
- **Fans take your octave or keep their own,** unless they're chanting. One who hears you, and is close in pitch, wants your octave. Any other singer leaps by an octave only when a glide leaves their range.
- **Fans keep their note until they hear a close pitch,** unless they're chanting. It has to come from a neighbor, or from you within earshot, which is everywhere only after a win. A rival who isn't won over may also head for their own note, by the shorter way round. Octaves aside, these fans glide by at most a quarter of a semitone in a tick.
- **Nobody sings without breath.** A tick of song costs a tick of breath, and a tick of silence brings back at most five. A fan who runs out stays quiet until their lungs are full. Your lungs hold twelve seconds, and nothing that you do between ticks adds to them.
- **You sing exactly when you try to and have the breath.** You try while a press is held and for ten ticks from when it began, unless the note is cut off, and at no other time.
- **Your voice goes where you aim it,** within your range. A new note starts on your aim, and a held one comes half a semitone nearer in each tick. An aim that's left alone stays on its note.
- **No win is false, and none is missed.** Once you've sung, the game is won exactly when one note has carried all eight stands for 60 ticks in a row, and it stays won. You needn't be singing that note. The clock counts the ticks from your first note to the win.
- **A chant is what you held together.** There's none before a win. Its notes are written and undone exactly by the rules above, and "Sing it back" takes just those notes. None of its buttons changes a fan's voice, and after "Stop" nobody is chanting.
- **A chanter sings only the current beat's note,** as their range and breath allow, and is silent in the rest. Fans join and drop out, and "They've got it!" comes, exactly by the rules above.
- **The synthesizer is given just the pitches that are sung,** yours and each fan's, and none for the silent.

The compiler guards each index, sum and range that it can't prove safe, and a guard that fails stops that part of the page. The proofs are about ticks that finish, and don't show that no guard fails.

## What's only tested

Tests of the simulation cover what the proofs leave out:

- They check where each seat is, and so who is a neighbor, who is within earshot and which stand a seat is drawn in.
- They check how near a pitch has to be at each difficulty, who the rivals are, when one is won over, and that one gets back to their note.
- They check that fans do follow a close pitch, how fast, that far pitches add nothing, how fervor spreads, and which octave a fan comes in on.
- They check that running out of breath makes you wait as a fan does, that a silence brings back all five ticks of breath, that your aim settles in tune, and that a crowd is resting before its first tick.
- They check that others hear a chanter as any singer, that no neighbor counts twice among the three, and that a chant reaches everyone. A Derby's chanters are compared with a plain model.
- They check that a seed brings the same crowd, and that one left alone for a minute doesn't unite. A win at each difficulty, and fifteen seconds of a chant after it, are compared with a recording.
- They check the coach's lines, and that obeying them wins and gets a chant learned at each difficulty.

All that the page does is only tested. Those tests play whole games and chants, and compare the figures and colors on show with counts of their own. They try the pointer, touch, the keys, the focus, double clicks, the help, links and best times, some of them in random mixes. They check that the stadium and the coach show together in 143 sizes of window from 576 by 360 up, and a chant with them in 15.

The sound that comes out is only tested too, and so are each singer's volume and side. Scripts listen to the built page for your note's pitch and side, the vowel, the echo and each silence. They check the pitch at nine sample rates, and break each call to Web Audio in turn. The page then says so, the button says "Sound off", and you can still sing. The button is disabled too, unless it's only that the device wouldn't start.

Touch, forced colors and the sample rates are only emulated, and nobody has judged the sound by ear.

## Working on it

    stet run --watch    # serves the page, and reloads it after each edit
    stet prove          # proves the claims
    stet test           # runs the tests, which need Chromium
    stet test --scripts # also clicks the built page, listens to it and reads its styles
    stet release        # writes the site to site/dist

| Where | What it has |
|-|-|
| site/src/rules/ | The simulation and its claims. Start at voice.stet, fan.stet and census.stet. A chant is written in chant.stet, and sung back in recital.stet. |
| site/src/play.stet | The game that's on, its loop and its pause |
| site/src/focus.stet | Handing the keys back, even after a double click |
| site/src/stage/ | The stadium's picture, and its pointer and keys in controls.stet |
| site/src/panel/ | The figures and the chant beside it, and the help |
| site/src/audio/ | The synthesizer and the speaker |
| site/style.css | The page's named colors, and its layout in each kind of window |
| site/src/*.tests | The page's tests, with a file for each subject. They share the steps in helpers.tests, as the rules' tests do those in rules/support/. |
| test/ | The scripts that run the built page, and their steps in support/ |

The spec functions and the tests' plain models are kept apart from the code that they check, so that one slip can't change both.

The page uses Stet's look, icons, dialog and toasts. It leaves these parts:

- widgets/shortcuts runs a command when a key is pressed, and singing needs keys that are held and let go.
- extra/data_table is for rows to sort and filter, and the camps are a bar chart in the order of the notes.
- widgets/tabs switches between panels, and the difficulty buttons start a game.
- extra/undo keeps a document's earlier versions, and "Undo" only removes the last note.
- extra/zoomable would take the drag that changes the pitch.
- widgets/tooltips has little to add, since the buttons show their words except on narrow screens.
