# Reviews

## 2027-01-09, at e059a53

### What I tried

- The built page in Chromium, by mouse, keyboard and emulated touch, in windows from 320 by 568 to 1280 by 800. That included double clicks and taps on the new button and its answers, two tabs, and picking crows.
- Twelve whole weeks through the page, with wild tosses, going indoors at random and 175 reloads. Each evening made thirty, no peanut went backward, no memory was lost, and no save was refused. Going indoors took about 60 ms at most, on Friday too.
- In throwaway tests, twelve more weeks with 1,450 saves read back, some 140,000 aims over the five days, and 1,800 tosses that were each played both ways, going indoors and staying out.

### Bugs, worst first

**1. Going indoors can give the flock a fright that staying out doesn't, and it lasts all week.**
- Input: on a new Monday, wait three seconds, and toss about 3.3 m right and 7.6 m out, where a crow will only snatch the peanut. About half a second before a crow takes it, toss a second one right at it. While that's in the air, press "Call it a night" and then "Go indoors".
- Right answer: nobody is startled. If you stay out from the same saved moment, the crow is gone before the landing, and every crow that sees it notes "Saw one land at a polite distance." The ticket says that going indoors teaches nothing, good or bad, and that a crow on its way to a peanut turns back to roost. README.md says that the peanut lands "among the crows as they'd be by then".
- What it did: Pepper's note was "Startled by a close landing!", and the other four had "Saw Pepper take fright." There was such a fright in nine tries of nine, over three evenings, with the second toss 0.2, 0.4 and 0.6 s before the snatch. Staying out gave none.
- It's rarer by chance, and goes both ways. Of the 1,800 tosses, going indoors at once startled more crows in 9, and fewer in 3, though README.md says that it can't take back a bad toss. It changed some other lesson in 12.

**2. A double tap on "Stay out" tosses a peanut.**
- Input: on a touch screen of 390 by 664, on a new Monday, tap "Call it a night", and then tap "Stay out" twice, anything from 60 to 300 ms apart.
- Right answer: 30 in the bag, as after a double click of the mouse. The ticket's first "must hold" is that "Stay out" leaves the evening just as it was.
- What it did: 29 in the bag, a peanut lying in the yard, and a note of its landing for every crow. That happened in seven of the eight touch sizes that I tried, all but 390 by 844. "Keep playing", in the question for "Start over", does the same.

**3. On a phone that's held sideways, the advice runs into the notebook.** This one is only cosmetic.
- Input: open a new Monday on a touch screen of 844 by 390, or 667 by 375.
- Right answer: all of the advice can be read.
- What it did: its last line, "peanut in the golden grass.", is drawn across the notebook's top edge, pale on cream, and can hardly be read.

### For the owner to decide

These follow from README.md's rule that only one week is kept, but each loses play without a word. In each, tab A is left open while you play on in tab B.

- **One toss in A replaces B's week.** I went indoors on Monday and Tuesday in B, tossed once in A, and reloaded B. It went from Wednesday back to the open Monday. The ticket says that a reload never reopens an evening that you've ended. Should the rule for tabs outrank that?
- **Just looking at A can undo B's evening.** I began Tuesday in A, opened B, and sat there until the results without tossing. After four seconds back in A, reloading B gave Tuesday with 3:27 left. A reload should give back five seconds of daylight at most.
- **"Start over" in A doesn't ask if A has had no toss,** even though B's week has. It wiped a week that had reached Thursday. Should it ask whenever the kept week has had a toss?
