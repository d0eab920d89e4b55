# Lead the Stadium

You have one strong voice, and six hundred fans are each singing a pitch of their own. Coax them onto a single note. The page makes its own sound, with an oscillator for every singer.

It's written in Stet, whose pages are experimental. It has been tried only in Chromium.

    stet run --watch    # serves the page, and prints its address
    stet prove          # proves the claims
    stet test           # runs the tests, which need Chromium
    stet release        # writes the site to site/dist

The sound needs https, unless the page is served from your own machine.

## How to play

- **Press and hold a seat** to sing from there, and **drag up or down** to change your pitch. Or hold Space, with ↑ ↓ for the pitch and ← → to walk round the stands.
- Fans follow only a pitch that's close to theirs. Meet a camp on its color, and glide it gently to the note that you want. A coach's line says what to try next.
- **Hold all eight stands on one note for three seconds** to win. You then get a microphone that reaches every seat.
- In the League and the Derby, fans need a closer pitch, and rivals with megaphones split camps off.
- The address has the crowd's seed, so a link brings the same fans. The browser keeps your best time at each difficulty.

## The rules

Where the brief was silent, the page decides as follows.

- A *camp* is everyone whose pitch is nearest the same one of the twelve notes, in any octave and any seat.
- A note *carries* a stand with four in five of that stand's singers, and at least 25 of them.
- You aren't one of the 600, but you have a range and limited breath as they do.

### Proved

- **Everyone is counted once.** A crowd always has 600 fans. The count of the silent and of each camp is exactly the number of fans who are in it, and those add up to 600. A stand's counts add up to 75, and which seats it has is only tested.
- **The nearest reachable octave, or silence.** A voice with breath sings the pitch that it wants if it can, and otherwise the nearest octave of that pitch in its range. It's quiet if there's none. Which pitch a fan wants, including whose octave they try for, is only tested.
- **Nobody sings without breath.** Whoever is singing has some left, and each tick of a fan's song costs a tick of their breath.
- **Only close pitches pull.** In a tick, the pull moves a fan by at most a quarter of a semitone, and leaves them on the same note if nothing that they hear is close.
- **No false wins.** A game is won only at a moment when one note carries all eight stands, and it stays won.

### Only tested

- That the pull goes toward close singers, that only nearby seats are heard, and how fervor and rivals behave.
- That a seed brings the same crowd, that a crowd left alone for a minute doesn't unite, that a win takes a hold of three seconds, and that a game can be won. One test wins in the page just by doing what the coach says.
- What the page shows. Tests read back the camps, the totals, the stands' meters, the wheel, the ladder, the river and the fans' colors, and compare them with counts of their own.
- The pointer, touch, the keys, links and best times.
- The synthesizer's pitch, stereo position and silence. The vowel, the echo and the way to the speakers have no test. They were checked by measuring Chromium's output, and not by ear.

## The code

| In site/src | What it has |
|-|-|
| rules/ | The simulation and its claims, with no vars or views. Start at voice.stet, fan.stet and census.stet. |
| play.stet | The game that's on, and its loop |
| stage/ | The stadium's picture and controls |
| panel/ | The figures beside it |
| audio/ | The synthesizer and the speaker |

The page uses Stet's look, icons, dialog and toasts. It leaves these parts:

- widgets/shortcuts runs a command when a key is pressed, and singing needs keys that are held and let go.
- extra/data_table is for rows to sort and filter, and the camps are a bar chart in the order of the notes.
- widgets/tabs switches between panels, and the difficulty buttons start a game.
- extra/zoomable would take the drag that changes the pitch.
- widgets/tooltips has little to add, since the buttons show their words except on narrow screens.
