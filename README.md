# Peanuts for the Crows

You're on a porch on an autumn evening, with thirty peanuts and five wary crows. Coax one past the scarecrow and onto your railing, and it will leave you a present. Then come back tomorrow, with a fresh bag, less daylight and a nearer scarecrow. Each crow's first visit of an evening leaves its present, so a perfect week, from Monday to Friday, has 25.

    stet run --watch    # serves it at http://127.0.0.1:8080
    stet release        # writes the site to site/dist

It's written in Stet, whose pages are experimental, and it has only been tried in Chromium. It needs Node 22.15 or later to build, and Chromium and Python 3 to test.

## How to play

Point and click to toss, or drag a finger and lift it, or use the arrow keys and Space. A peanut lands in the ring, and bounces and rolls on to about the cross.

- In the **golden grass**, some crow would stay and eat. Out to the **dotted line**, one would only snatch the peanut and hide it, which teaches the flock about half as much.
- Safe meals spread the gold, and so does hunger, so it pays to wait.
- A landing within 1.15 m startles a crow, and worries those who see both the landing and the fright. Any other landing that a crow sees builds a little trust.
- The washing and the hedge block a crow's view, and a crow that's burying a peanut sees only what's beside it.
- A crow that has seen no landing for 16 to 24 seconds, depending on the crow, goes to look round the washing or the hedge. It takes them in turn, at that pace, and skips a turn if it finds nowhere there that it dares. So if you toss nothing more, a peanut that stops anywhere in the gold is nearly always taken within a minute.
- The **notebook** measures each crow's courage at its hungriest. Pick a crow to read the week's notes under their days, and to shade the lawn for it alone. Picking it brings its newest note into view.
  - "To go" is the distance along the ground, from the stretch of railing that you can reach to the nearest spot that the crow dares. The whole lawn counts, and so does the ground straight out from that stretch. It's "all the way" once the crow dares the railing, and "won't come" if it dares no spot at all. The notes and the results measure from the same stretch.
  - The chart follows the share of the lawn that the crow dares, over the days of the week so far. Each chart is scaled to its own line, so compare crows by their figures.

The line under the yard says what a toss would do if it went just as intended and the crows stayed put, so it can turn out wrong. One peanut moves at a time. If you leave the aim where you tossed, the line says calmly that another toss there would startle the crow, and the red warning only comes back once the aim moves.

## The week

| Day | Daylight | Scarecrow, from the railing's middle |
|-|-|-|
| Monday | no limit | 0.2 m right, 6.4 m out |
| Tuesday | 3:30 | 3.0 m right, 5.0 m out |
| Wednesday | 3:00 | 2.5 m left, 4.5 m out |
| Thursday | 2:30 | 2.0 m right, 3.5 m out |
| Friday | 2:00 | 3.0 m straight out |

**An evening**
- Fear of the scarecrow, its coat and the forecast move with it. Memories stay at their spots. It fades while a crow, a peanut or the aim is behind it.
- Daylight runs from the evening's start, with a warning at 0:30. The sun follows the clock, and on Monday the bag.
- Any evening stands still while the help or a question is open, or the page is hidden.
- From sunset, nothing can be tossed and no crow sets off for a peanut. A moving peanut lands, a crow that's fetching or holding one finishes, and then the results come up. Untossed peanuts count as still in the bag.
- If the bag is empty first, the evening ends a few seconds after the last peanut is dealt with. If a crow might still get hungry enough for one that's lying out, dusk waits, but for a minute at most, and not past sunset.
- The results' buttons ignore any press that begins in their first second. A double click or a double tap on any dialog's button tosses nothing: after a tap in a dialog, the yard ignores a finger for three quarters of a second. After "Sit a while", the way on is under the yard.

**Calling it a night**
- "Call it a night" is under the yard, from an evening's start until sunset or the results. It asks first, and says how many peanuts are still in the bag. "Stay out", or Escape, leaves the evening just as it was.
- "Go indoors" brings up the usual results at once, and the presents, the best results and the night are as after any other evening. Untossed peanuts count as still in the bag, on Monday too, and lying ones are left lying. A crow that's only on its way to one turns back to roost, and makes no visit.
- A peanut that's moving or in a beak is settled at once. A moving one lands and is left lying. Each crow makes of that landing just what it would have if you'd stayed out, from wherever it would have been by then, even if that's on its way to or from a peanut that it now doesn't get. A crow that's eating finishes its meal, and one that's carrying a peanut hides it.
- Going indoors itself teaches the crows nothing. That last landing or meal teaches what any other does, so going indoors never causes a fright or prevents one.

**A night**
- It leaves a quarter of whatever a gentle landing, a meal or a snatch still counts for. Only the total is rounded, to the nearest point. A fright, felt or watched, counts in full all week.
- Each crow starts the next evening at its perch, with a hunger of 35 to 50, less 10 for each peanut that it hid the evening before, and never below 0. The notebook says what the night did to its courage and its hunger.
- Peanuts left lying are swept away, and the bag is full again. Every crow is a newcomer at the railing, and doesn't look for a peanut where yesterday's landed.

"Start over" returns to a new Monday, and asks first if an unfinished week has had a toss. A week is finished once Friday's results come up, and the best is the one with the most presents. The other two best results, the earliest visit and the most visitors, count only Mondays.

## Coming back

The browser keeps your best results, the sound setting and the week. Opening the page again resumes the evening that you'd got to, with its daylight, peanuts, crows, notebook and gifts, or with its results if it's over. An evening that was kept before the game had weeks resumes as a Monday.

- No time passes while the page is closed. It may resume up to five seconds back, but never from before a toss, a landing, a meal, a snatch, a visit, an evening's end or a night. A peanut that was moving lands and stops where it would have.
- Starting over replaces the kept week at once.
- If the kept week can't be read, or breaks the game's rules, a new one begins and the page says so. Your best results stay.
- If the browser won't keep anything, the game plays on. If it stops partway, the older copy is dropped, since that would give peanuts back.
- If the browser resets its graphics, the yard is drawn again as soon as they're back.
- **One week is kept, and every page plays that one.** A page that you return to, by Back, Forward or switching tabs, takes up the kept week as a reload would, before anything can be done in it. If that week has come from another page, any question that was left open goes. If nothing readable is kept, the page carries on with the week that it has.
- **With two windows in view, the evening runs in the one that you last opened, turned to or pressed something in.** The other stands still, shows the week as it's kept, and says so under the yard.

## The rules, and how they're kept

What's proved holds however you play. What's only tested has been tried on examples. These gaps are shared by all the rules:
- The proofs are about the game's rules, within one week. What the page shows, its controls, and when it may start a new week aren't proved. Nor do the proofs rule out a crash or a hang.
- The crows learn from the game's own record of landings, snatches and meals. It's proved that there's one meal on record for each peanut that's eaten. It's only tested that each landing and snatch is recorded once, that each event is recorded where and when it happens, and that it names the right crow.

**Each peanut is eaten, hidden or left lying, and only one crow gets it.**
- Proved: a peanut only goes forward, from the bag to the air, the ground and a beak, and is then eaten or hidden. None leaves the bag without a toss, or moves while it's lying. Once a crow has it, no other ever does.
- Proved: when the evening is over, each of the thirty is eaten, hidden or lying. It can only be still in the bag if the sun has set or you've gone indoors. That evening's counts and visitors never change again.
- Only tested: that a peanut lies where it stopped rolling and is hidden where it was buried, and that the evening does end, and when.

**From sunset, nothing is tossed and no crow sets off for a peanut.**
- Proved: once the sun has set it stays set, no peanut leaves the bag, and no crow goes after a new peanut. Before then, a toss is refused only if the bag is empty, a peanut is moving or you've gone indoors.
- Only tested: how much daylight each day has and how it runs down, the warning, that the results wait for a crow that's fetching and then do come up, and that the evening stands still when it should.

**Going indoors ends the evening, and itself teaches the crows nothing.**
- Proved: before sunset, going indoors always ends the evening, with every crow bound for its perch. From sunset, or once the evening is over, it changes nothing. Nobody becomes a visitor, the bag and the lying peanuts stay as they are, a moving peanut is left lying, and one in a beak stays that crow's.
- Proved: if no peanut is yet to land and no crow is eating, every crow's memories stay just as they were. Otherwise, it isn't proved that going indoors teaches nothing of its own.
- Only tested: that an eater's peanut is eaten and a carried one hidden; that the last landing teaches just what it would have if you'd stayed out, at any frame rate; when the button is offered; and that "Stay out" changes nothing.

**A crow approaches only when its hunger outweighs its remembered fear of that place.**
- Proved: a crow sets off for a place only when its hunger is above its fear there, and that stays so all the way. If something it sees tips the balance, it gives up.
- Proved: it's bound for that very place, or for within 20 cm of a peanut, and it dares any stop that it makes for on the way. Any other crow stays put, or is going straight to its perch or to where it buries peanuts.
- Proved: a crow takes a peanut only after such an approach to where that peanut lies. It counts as a visitor once an evening, and only as it stands on the railing.
- Proved: nothing that a crow does or sees makes it hungrier.
- Only tested: how fast hunger grows, how its memories add up to a fear, which places it picks, and that its path clears the washing and the hedge. It's also only tested that a crow does go for a peanut that it dares, arrives, and picks it up, and that one in the gold is taken within a minute, at least 19 times in 20.
- The ground that a crow hops or flies over doesn't count, and nor do the last 20 cm. It weighs the places that it comes down at, and for a peanut, the spot where that lies.
- A retreat needs no courage. A crow goes back to its perch, or to where it buries peanuts, however much it fears that place.

**Birds learn only from events they could see.**
- Proved: all week, a crow remembers exactly the recorded events that it could see, in order and each with its day. A new week's crows remember nothing. What it makes of a landing depends only on itself and the crows that it can see.
- Proved: an event leaves a crow that can't see it just as it was. A crow only sets off for a peanut that it can see, and a rival that can't see the peanut go keeps coming.
- Proved: a crow sees a spot unless the washing or the hedge is in the way, even if it stands right against them. A crow that's burying a peanut sees less: nothing 1.15 m or more away.
- Only tested: the height of a crow's eye; that a lying peanut makes no difference to how the crows move until one can see it; that a rival is noted as losing a race just when it saw that; and that a crow turns toward the latest landing that it saw, and watches from behind it.
- An event is seen or missed at a single spot, and another crow at its feet. For a landing after you've gone indoors, what a crow could see goes by where it would have been if you'd stayed out, and working that out is only tested.
- Manners, including whose turn it is at the railing, don't go by sight. A crow keeps clear of where the others are heading, doesn't make a third in a race, lets a newcomer have the railing, and doesn't start a stroll while a peanut is moving, whether or not it can see them. It knows a newcomer from a past visitor even if it missed the visit. Manners never change a fear, and are only tested.

**A night never adds a memory, strengthens one, or passes one to another crow.**
- Proved: each crow wakes with just the memories that it had. A memory counts in full on its own day. Each night leaves a fright as it was, and exactly a quarter of anything else.
- Proved: there's a night just when an evening is over and it isn't Friday. It leads to the very next day, with a full bag, no visitors, and each crow on its perch and as hungry as the rule says.
- Only tested: that a fear is those memories and the day's worries added up and rounded once, and where the scarecrow and its coat are each day.

**A close landing startles them, and a safe meal makes that spot less frightening to everyone watching.**
- Proved: a landing startles just the crows that are close and can see it. Each makes for its perch, or for its burying place if it has a peanut. The landing worries any other watcher that can see one of those crows, and is a gentle landing to the rest.
- Proved: a startle or a worry makes its spot more frightening, unless the crow is so used to the spot that it still has no fear there. A meal or a gentle landing lowers each watcher's fear of that spot, unless it was nil already, and raises it nowhere.
- Only tested: the distance that counts as close, and the size of each lesson.

**The birds weigh a place's distance from cover, the scarecrow and the thrower.**
- Proved: being farther from cover, or nearer to either of the others, never lessens a crow's inborn worry.
- Only tested: measuring those distances, and how much each counts.

**The notebook never gives a crow more than 0.2 m further to go than a spot on the lawn that it dares.**
- Proved: "to go" is at most 10 cm more than the distance to the nearest spot that the crow dares at its hungriest, and is never less. Spots count if they're on the lawn or straight out from the railing.
- Only tested: that the notebook takes that measure after each event, and shows it to the nearest 10 cm; when it's "all the way"; and the share of the lawn, which is sampled, and is within a point of a much finer sample.

**A resumed week keeps every rule that a fresh one does.**
- Checked each time a week is resumed: it has to be in a state that the proved rules allow, or it's refused. For example, each crow's memories have to match the record of events, and each earlier day has to have a finished evening. From there on, all that's proved above holds again.
- Also checked then, by code that's only tested: that each day's landings and meals are on record, that peanuts, crows, daylight and timers are within bounds, and that the notebook's courage figures and visitors agree with the evening. It's only tested that a fairly played week is never refused.
- The notes' words, the chart's earlier points and who came on an earlier day are taken on trust, and a week that's forged to agree with itself will resume.

**A reload never gives back or loses a peanut, changes who got one, or adds or removes a memory. It never reopens an evening that you've ended, repeats or skips a night, or gives back more than five seconds of daylight.**
- Only tested: that an evening reads back as it was written and goes on just as it would have, and when it's saved. A night and the evening that it leads to are kept in one write.

**No page, however old, takes back play that has been kept. Only starting a new week does.**
- Checked at every save: a page only replaces the copy that it last read or wrote, or one that can't be resumed. If it finds any other, it takes that up instead.
- Only tested: that a page takes up the week when it's returned to, and which window runs the evening. One test plays at random in three pages at once.
- A browser has no lock on its storage, so of two saves that are made in the same instant, only one stays. That's why just one window runs the evening.

The rules for taking a peanut and visiting the railing are proved for each step of time, and the loop that makes the steps is only tested. The running totals that keep a late evening smooth are proved to give the same fears as adding up afresh.

It's proved that the forecast blames a fright only within 3 m of it, the scarecrow only within 4 m, and you only within 12.5 m, but not that it picks the real reason. The rest of the forecast, the bouncing, the shading, the notes, the chart, the results and the best results are only tested.

A simulated player checks that the game can be won, and another wins it through the page by following its advice. A referee watches every step of eight erratic Mondays and twelve later evenings, and checks the news against what the peanuts and the crows did. The tests read back a few pixels of the picture, and the rest was checked by eye. Two scripts in test/ drive Chromium through the Back button and a reset of its graphics. Touch has only been emulated. Friday's frames were timed by hand. Nobody has listened to the sounds.

## The code

Apart from those scripts, it's all in site/src.

| Files | What they hold |
|-|-|
| yard, days, sight, flock, peanuts, mind, crow, evening, week | The rules, and their claims |
| history | What the week should have taught each crow, for the proofs and for checking a kept one |
| point, toss, body, habits | Movement, and what a crow does when it's idle |
| courage, plot, fearmap | How courage is measured, and fear all over the lawn |
| kept, keeping, samples/ | The week as it's saved, when a page may replace it, and an older save for the tests |
| forecast, survey, notebook, coach, record, words | What the player is told |
| session, keys, sound | The state, the clock, the keyboard and the sounds |
| app, stage, pages, help, ending | The views |
| camera, paint/ | The picture |

The page uses Stet's look, icons, dialogs, toasts and shortcuts. It leaves out extra/data_table, since the notebook is five illustrated entries and the week's results a line of names for each day, with nothing to sort or filter, and tooltips, since the forecast has to follow a point on the canvas and work under a finger.
