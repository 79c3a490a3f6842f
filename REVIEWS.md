# Reviews

## 2027-01-09, at e059a53

### What I tried

- The built page in Chromium, by mouse, keyboard and emulated touch, in windows from 320 by 568 to 1280 by 800. That included double clicks and taps on the new button and its answers, two tabs, and picking crows.
- Twelve whole weeks through the page, with wild tosses, going indoors at random and 175 reloads. Each evening made thirty, no peanut went backward, no memory was lost, and no save was refused. Going indoors took about 60 ms at most, on Friday too.
- In throwaway tests, twelve more weeks with 1,450 saves read back, some 140,000 aims over the five days, and 1,800 tosses that were each played both ways, going indoors and staying out.

### Bugs, worst first

**1. Going indoors can give the flock a fright that staying out doesn't, and it lasts all week.**
- Input: on a new Monday, wait three seconds, and toss about 3.3 m right and 7.6 m out, where a crow will only snatch the peanut. About half a second before a crow takes it, toss a second one right at it. While that's in the air, press "Call it a night" and then "Go indoors".
- Right answer: nobody is startled. If you stay out from the same saved moment, the crow is gone before the landing, and every crow that sees it notes "Saw one land at a polite distance." The ticket says that going indoors teaches nothing, good or bad, and that a crow on its way to a peanut turns back to roost. README.md says that the peanut lands "among the crows as they'd be by then".
- What it did: Pepper's note was "Startled by a close landing!", and the other four had "Saw Pepper take fright." There was such a fright in nine tries of nine, over three evenings, with the second toss 0.2, 0.4 and 0.6 s before the snatch. Staying out gave none.
- It's rarer by chance, and goes both ways. Of the 1,800 tosses, going indoors at once startled more crows in 9, and fewer in 3, though README.md says that it can't take back a bad toss. It changed some other lesson in 12.

**2. A double tap on "Stay out" tosses a peanut.**
- Input: on a touch screen of 390 by 664, on a new Monday, tap "Call it a night", and then tap "Stay out" twice, anything from 60 to 300 ms apart.
- Right answer: 30 in the bag, as after a double click of the mouse. The ticket's first "must hold" is that "Stay out" leaves the evening just as it was.
- What it did: 29 in the bag, a peanut lying in the yard, and a note of its landing for every crow. That happened in seven of the eight touch sizes that I tried, all but 390 by 844. "Keep playing", in the question for "Start over", does the same.

**3. On a phone that's held sideways, the advice runs into the notebook.** This one is only cosmetic.
- Input: open a new Monday on a touch screen of 844 by 390, or 667 by 375.
- Right answer: all of the advice can be read.
- What it did: its last line, "peanut in the golden grass.", is drawn across the notebook's top edge, pale on cream, and can hardly be read.

### For the owner to decide

These follow from README.md's rule that only one week is kept, but each loses play without a word. In each, tab A is left open while you play on in tab B.

- **One toss in A replaces B's week.** I went indoors on Monday and Tuesday in B, tossed once in A, and reloaded B. It went from Wednesday back to the open Monday. The ticket says that a reload never reopens an evening that you've ended. Should the rule for tabs outrank that?
- **Just looking at A can undo B's evening.** I began Tuesday in A, opened B, and sat there until the results without tossing. After four seconds back in A, reloading B gave Tuesday with 3:27 left. A reload should give back five seconds of daylight at most.
- **"Start over" in A doesn't ask if A has had no toss,** even though B's week has. It wiped a week that had reached Thursday. Should it ask whenever the kept week has had a toss?

## 2027-01-09, at 652e312

The code is the same as in the review above, so its bugs stand. I looked where it didn't.

### What I tried

- The released site in Chromium, from a plain file server: the Back button, a reset of the graphics, blocked storage, a save cut short, play by keyboard alone, held keys on both questions, a finger held down through sunset, two fingers, and the notices and results on small phones. Touch was emulated.
- A whole week through the page, following its advice, which brought 25 presents. The results and best results were right, and no frame's code took more than about 30 ms.
- 22 saves from two older builds, one before weeks and one before going indoors. All resumed with the same peanuts.
- In throwaway tests, 30,000 tosses, none of which went through the washing or the hedge; 24 weeks, in which the results came within six seconds of any sunset; and 586 first tosses, each left for ten minutes.

### Bugs, worst first

**1. In a single tab, the Back button brings up an old evening, and one toss there loses the week.**
- Input: play to Tuesday. In the same tab, go to another site, and then open the game by its address, as from a bookmark. Play on to Thursday, and toss once. Press Back twice, toss, and reload.
- Right answer: Thursday, with 29 in the bag. README.md says that opening the page again resumes the evening that you'd got to, and that a reload never reopens an ended evening or repeats a night. It makes an exception only for two tabs.
- What it did: Back showed Tuesday with 3:29 left and 30 in the bag, and gave no warning. After the toss and the reload it was still Tuesday, and the play since was gone for good. The same happened from a Monday.
- It gives back daylight without a toss, too. I left Tuesday at 3:29, came back by the address and sat until 3:05. After Back twice and five seconds there, a reload gave 3:26.
- Chromium had kept the earlier page alive for Back. It does that for a limited time, and I went back within a minute.

**2. If the browser resets its graphics, the yard stays ruined while the clock runs.**
- Input: open the game with the canvas drawn by the GPU, and have the GPU's process restart, as after a driver reset. I started Chromium with `--use-angle=swiftshader --enable-unsafe-swiftshader --ignore-gpu-blocklist --enable-gpu-rasterization`, and sent the DevTools command `Browser.crashGpuProcess`. The canvas got `contextlost` and then `contextrestored`. I forced this, and don't know how often a player would meet it.
- Right answer: the yard is drawn as before, once the canvas is restored.
- What it did: the lawn turned solid red or black, the crows left smears, and the gold, the hedge and the fence were gone. The rest was drawn too large, so the railing was out of the picture and nothing was where you'd aim for it. It was still so after "Come back tomorrow", with Tuesday's daylight running. That was two tries of two, at 1280 by 800 and 390 by 664. Resizing the window mended it.

**More on bug 2 of the review above.** A double tap also tosses a peanut into the new evening after "Come back tomorrow" (at 844 by 390) and "Back to Monday" (there, and at 390 by 664).

### For the owner to decide

- **Some golden grass is a dead end.** On a new Monday, wait 20 seconds and toss at the foot of the hedge, 5.2 m right and 8.2 m out. Ten minutes later the peanut still lay in the gold, with all five crows at 100% hunger, and none had come to where it could see it. The front of the washing is the same. Of 586 first tosses that the forecast said a crow would eat, or would dare but couldn't see, 84 were never taken. For most it said "can't see that spot just now", which suggests that waiting will help, and for eleven it said that a crow would stay and eat. This follows from the rule of sight, but the help says that in the golden grass "one would stay and eat". Should the gold leave those strips out, or idle crows look there?
- **Trying to pinch-zoom the yard on a phone tosses a peanut,** where the first finger lifts. Should a second finger call the toss off?
