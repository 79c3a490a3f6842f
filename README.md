# Peanuts for the Crows

This is a browser game about winning the trust of five wary crows. You sit on a porch on an autumn evening, and toss thirty peanuts to coax them past the scarecrow and onto your railing. Each crow's first visit of an evening leaves you a present. You come back each day from Monday to Friday, with a fresh bag, less daylight and a nearer scarecrow, so a perfect week has 25 presents.

## Start it

You need Stet, which the game is written in, and Node 22.15 or later. Run this in the project's folder:

    stet run --watch

1. Open http://127.0.0.1:8080. It's Monday, with 30 peanuts in the bag and golden grass at the back of the lawn.
2. Press the Up arrow once. A ring appears in the gold, and the line under the yard says who "would stay and eat it there".
3. Press Space to toss. The peanut bounces and rolls, and a crow comes down for it.
4. Wait ten seconds. The counts nearly always read 29 in the bag and 1 eaten, and the notebook says who ate it and who watched.

Then toss a little nearer each time, as the gold spreads toward you. To publish the game, run `stet release`, which writes the site to site/dist.

## Run the proofs and the tests

    stet prove --thorough
    stet test --thorough --scripts

The proofs take a minute or two. The tests take about six, and need Chromium and Python 3.

It's proved that no peanut goes astray or goes to two crows, and that a crow only approaches a place when its hunger outweighs its fear. It's also proved that crows learn only from what they could see, that nothing is tossed after sunset, and that a night never adds a memory or strengthens one. Those proofs cover the game's rules within one week, and don't rule out a crash or a hang. The page, its controls, when it may start a new week, the saving and most of the numbers are only tested.

## The rules

A rule that begins with "Proved" holds however you play, and one that begins with "Checked" is checked as the game runs. Every other rule has only been tested on examples.

### Tossing

Point and click to toss, or drag a finger and lift it, or use the arrow keys and Space. A peanut lands in the ring, and bounces and rolls on to about the cross.

- In the **golden grass**, some crow would stay and eat. Out to the **dotted line**, one would only snatch the peanut and hide it. Safe meals spread the gold, and so does hunger, so it pays to wait.
- The line under the yard forecasts what a toss would do if it went just as intended and the crows stayed put, so it can turn out wrong. If you leave the aim where you tossed, it says calmly that another toss there would startle the crow. The red warning only comes back once the aim moves.
- Proved: the forecast blames a fright only within 3 m of it, the scarecrow only within 4 m, and you only within 12.5 m. That it picks the real reason is only tested.
- Proved: before sunset, a toss is refused only if the bag is empty, a peanut is moving or you've gone indoors.
- A double click or a double tap on any dialog's button tosses nothing. After a tap in a dialog, the yard ignores a finger for three quarters of a second.

### The peanuts

- Proved: a peanut only goes forward, from the bag to the air, the ground and a beak, and is then eaten or hidden. None leaves the bag without a toss, or moves while it's lying. Once a crow has it, no other ever does.
- A peanut lies where it stopped rolling, and is hidden where it was buried.
- Proved: when the evening is over, each of the thirty is eaten, hidden or lying. It can only be still in the bag if the sun has set or you've gone indoors. That evening's counts and visitors never change again.

### Where a crow goes

A crow's fear of a place is its inborn worry and its memories, added up and rounded once, to the nearest point. Its hunger grows with time.

- Proved: being farther from cover, or nearer to the scarecrow or to you, never lessens its inborn worry. Measuring those distances, and how much each counts, are only tested.
- Proved: a crow sets off for a place only when its hunger is above its fear there, and that stays so all the way. If something that it sees tips the balance, it gives up. Nothing that it does or sees makes it hungrier.
- Proved: it's bound for that very place, or for within 20 cm of a peanut, and it dares any stop that it makes for on the way. Any other crow stays put, or is going straight to its perch or to where it buries peanuts.
- Such a retreat needs no courage. Nor does the ground that a crow hops or flies over, or the last 20 cm to a peanut. Its path clears the washing and the hedge.
- Proved, for each step of time: a crow takes a peanut only after such an approach to where that peanut lies. It counts as a visitor once an evening, and only as it stands on the railing. The loop that makes the steps is only tested.
- A crow does go for a peanut that it can see and dares. It turns toward the latest landing that it saw, and watches from behind it.
- A crow that has seen no landing for 16 to 24 seconds, depending on the crow, goes to look round the washing or the hedge. It takes them in turn, at that pace, and skips a turn if it finds nowhere there that it dares. So if you toss nothing more, a peanut anywhere in the gold is taken within a minute, at least 19 times in 20.
- A crow keeps clear of where the others are heading, doesn't make a third in a race, lets a newcomer have the railing, and doesn't start a stroll while a peanut is moving. These manners never change a fear, and don't go by sight, so it knows a newcomer even if it missed a visit.

### What a crow sees and learns

The crows learn from the game's record of events, which has each landing, snatch and meal once, where and when it happened, and with the right crow. Of that, it's only proved that there's one meal on record for each peanut that's eaten.

- Proved: a crow sees a spot unless the washing or the hedge is in the way, even if it stands right against them. One that's burying a peanut sees less, and nothing 1.15 m or more away.
- An event is seen or missed at a single spot, from the height of the crow's eye, and another crow is seen at its feet.
- Proved: all week, a crow remembers exactly the recorded events that it could see, in order and each with its day. Any other event leaves it just as it was. A new week's crows remember nothing.
- Proved: a crow only sets off for a peanut that it can see, and a rival that can't see the peanut go keeps coming.
- A lying peanut makes no difference to how the crows move until one can see it. A rival is noted as losing a race just when it saw that.
- Proved: a landing startles just the crows that are close and can see it. Each makes for its perch, or for its burying place if it has a peanut. The landing worries any other watcher that can see one of those crows, and is gentle to the rest, so no crow that's out of its sight comes into it.
- Proved: a startle or a worry makes its spot more frightening, unless the crow is so used to the spot that it still has no fear there. A meal or a gentle landing lowers each watcher's fear of that spot, unless it was nil already, and raises it nowhere.
- A landing is close within 1.15 m. A gentle one builds a little trust, and a snatch teaches about half as much as a meal.

### The notebook

The notebook measures each crow's courage at its hungriest, after each event. Pick a crow to read the week's notes under their days, and to shade the lawn for it alone. Picking it brings its newest note into view.

- "To go" is the distance along the ground, from the stretch of railing that you can reach to the nearest spot that the crow dares. The whole lawn counts, and so does the ground straight out from that stretch. It's "all the way" once the crow dares the railing, and "won't come" if it dares no spot at all. The notes and the results measure from the same stretch.
- Proved: that measure is never less than the true distance, and at most 10 cm more. Showing it to the nearest 10 cm, and so never more than 0.2 m too far, is only tested.
- The chart follows the share of the lawn that the crow dares, over the days of the week so far. That share is sampled, and is within a point of a much finer sample. Each chart is scaled to its own line, so compare crows by their figures.
- Proved: the running totals that keep a late evening smooth give the same fears as adding up afresh.

### An evening

| Day | Daylight | Scarecrow, from the railing's middle |
|-|-|-|
| Monday | no limit | 0.2 m right, 6.4 m out |
| Tuesday | 3:30 | 3.0 m right, 5.0 m out |
| Wednesday | 3:00 | 2.5 m left, 4.5 m out |
| Thursday | 2:30 | 2.0 m right, 3.5 m out |
| Friday | 2:00 | 3.0 m straight out |

- Fear of the scarecrow, its coat and the forecast move with it. Memories stay at their spots. It fades while a crow, a peanut or the aim is behind it.
- Daylight runs from the evening's start, with a warning at 0:30. The sun follows the clock, and on Monday the bag.
- The evening stands still while the help or a question is open, or the page is hidden.
- Proved: once the sun has set it stays set, no peanut leaves the bag, and no crow goes after a new peanut.
- After sunset, a moving peanut lands, a crow that's fetching or holding one finishes, and then the results come up.
- If the bag is empty first, the evening ends a few seconds after the last peanut is dealt with. If a crow might still get hungry enough for one that's lying out, dusk waits, but for a minute at most, and not past sunset.
- The results' buttons ignore any press that begins in their first second. After "Sit a while", the way on is under the yard.

### Calling it a night

"Call it a night" is under the yard, from an evening's start until sunset or the results. It asks first, and says how many peanuts are still in the bag. "Stay out", or Escape, leaves the evening just as it was. "Go indoors" brings up the usual results at once, and the presents, the best results and the night are as after any other evening.

- Proved: before sunset, going indoors always ends the evening, with every crow bound for its perch. From sunset, or once the evening is over, it changes nothing.
- Proved: nobody becomes a visitor, the bag and the lying peanuts stay as they are, a moving peanut is left lying, and one in a beak stays that crow's.
- A crow that's eating finishes its meal, and one that's carrying a peanut hides it.
- Proved: if no peanut is yet to land and no crow is eating, every crow's memories stay just as they were.
- Otherwise that last landing or meal teaches what any other does, and nothing more, so going indoors never causes a fright or prevents one. At any frame rate, each crow sees the landing from wherever it would have been if you'd stayed out, even on its way to or from a peanut that it now doesn't get.

### A night, and the week

- Proved: there's a night just when an evening is over and it isn't Friday. It leads to the very next day, with a full bag, nothing lying, no visitors and each crow on its perch.
- Proved: each crow wakes with a hunger of 35 to 50, less 10 for each peanut that it hid the evening before, and never below 0.
- Proved: it wakes with just the memories that it had. A memory counts in full on its own day. Each night leaves a fright as it was, whether felt or watched, and exactly a quarter of anything else.
- A crow doesn't look for a peanut where yesterday's landed. The notebook says what the night did to its courage and its hunger.
- "Start over" returns to a new Monday, and asks first if an unfinished week has had a toss.
- A week is finished once Friday's results come up, and the best is the one with the most presents. The other two best results, the earliest visit and the most visitors, count only Mondays.

### Coming back

The browser keeps your best results, the sound setting and the week. Opening the page again resumes the evening that you'd got to, with its daylight, peanuts, crows, notebook and gifts, or with its results if it's over. An evening that was kept before the game had weeks resumes as a Monday.

- No time passes while the page is closed. It may resume up to five seconds back, but never from before a toss, a landing, a meal, a snatch, a visit, an evening's end or a night. So a reload never gives back or loses a peanut, changes who got one, or adds or removes a memory. A peanut that was moving lands and stops where it would have.
- A night and the evening that it leads to are kept in one write, so none is repeated or skipped. Starting over replaces the kept week at once.
- Checked as it resumes: a kept week has to be in a state that the proved rules allow. For example, each crow's memories have to match the record of events, and each earlier day has to have a finished evening. From there on, all that's proved holds again.
- Checked, by code that's only tested: each day's landings and meals have to be on record, peanuts, crows, daylight and timers have to be within bounds, and the notebook's courage figures and visitors have to agree with the evening.
- If the kept week can't be read, or fails those checks, a new one begins and the page says so. Your best results stay. A fairly played week is never refused.
- If the browser won't keep anything, the game plays on. If it stops partway, the older copy is dropped, since that would give peanuts back.
- If the browser resets its graphics, the yard is drawn again as soon as they're back.

### Several pages

One week is kept, and every page plays that one. No page, however old, takes back play that has been kept, except by starting a new week.

- Checked at every save: a page only replaces the copy that it last read or wrote, or one that can't be resumed. If it finds any other, it takes that up instead.
- A page that you return to, by Back, Forward or switching tabs, takes up the kept week as a reload would, before anything can be done in it. If that week has come from another page, any question that was left open goes. If nothing readable is kept, the page carries on with the week that it has.
- With two windows in view, the evening runs in the one that you last opened, turned to or pressed something in. The other stands still, shows the week as it's kept, and says so under the yard.

## Known limits

- A pinch on the yard tosses a peanut.
- On a phone that's held sideways, the advice runs into the notebook.
- Under steady tossing, a peanut at the hedge's foot can wait for a pause, since crows don't peek while they're seeing landings.
- Of two saves that are made in the same instant, only one stays, since a browser has no lock on its storage.
- In a kept week, the notes' words, the chart's earlier points and who came on an earlier day are taken on trust. A week that's forged to agree with itself will resume.
- Stet's pages are experimental, and the game has only been tried in Chromium. Touch has only been emulated, and nobody has listened to the sounds.

## The code

The game is in site/src, and most tests are beside the file that they test.

| Files | What they hold |
|-|-|
| yard, days, sight, flock, peanuts, mind, crow, week | The rules, and their claims |
| evening, evening/ | An evening's state and claims, and a part for each of its jobs |
| history | The week's record of events, and what it should have taught each crow |
| point, toss, flight, body, habits | Movement, and what a crow chooses when it's idle |
| courage, plot, fearmap | How courage is measured, and fear all over the lawn |
| kept, samples/ | The week as it's saved, and older saves for the tests |
| keeping | Which page has the week, and when it's saved |
| forecast, survey, notebook, coach, record, words | What the player is told |
| session, questions, keys, pointer, sound | The state and the clock, the controls and the sounds |
| app, stage, notebook_panel, help, ending | The views |
| painting, camera, paint/ | The picture |
| fixtures.tests, players.tests, referees.tests, porch.tests | What the tests share: placed crows and peanuts, simulated players, slow checks, and steps on the page |

A simulated player checks that the game can be won, and another wins it through the page by following its advice. A referee watches every step of eight erratic Mondays and twelve later evenings, and checks the news against what the peanuts and the crows did. One test plays at random in three pages at once. Two scripts in test/ drive Chromium through the Back button and a reset of its graphics. The tests read back a few pixels of the picture, and the rest was checked by eye. Friday's frames were timed by hand.

The page uses Stet's look, icons, dialogs, toasts and shortcuts. It leaves out extra/data_table, since the notebook is five illustrated entries and the week's results a line of names for each day, with nothing to sort or filter. It leaves out tooltips too, since the forecast has to follow a point on the canvas and work under a finger.
