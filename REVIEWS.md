# Reviews

The three bugs below have since been fixed, and the questions settled. README.md says what holds now.

## 2027-01-09, after "Carry on"

Two bugs were found. Each loses saved days without warning, and each takes two tabs and a fault in the browser's storage. None was found with one tab, or with storage that works.

### What was tried

All of it was on the built page in Chromium, mostly with its timers sped up.

- Seven whole weeks, starting from 2 to 8, with random slips, and reloaded and carried on after about half the days. A separate player followed only the sign. The gates, groups, each week's number, the kinds of mistake, luck and the counts by announcement all agreed with it.
- The ticket's first case, typed gates, Escape and P over and over, double clicks, a minimized window, sorting ten answers, deleting a page's only row, and phone widths.
- One week in two tabs, with one of them frozen, or left and come back to by Back. Site data that was blocked, full, or cleared in the middle of a week. Eleven kinds of damaged week. A logbook of 3,000 weeks, which opened in 1.5 s.

No other browser, real phone or screen reader was tried.

### Bugs

**1. After one failed read, a tab replaces days that another tab has saved.**

- Input: in tab A, play a flawless Monday of 2, and go on to Tuesday's departures. In tab B, carry that week on and play a flawless Tuesday. As B saves, have A's one read of the storage fail. (The review forced this, by aborting that IndexedDB transaction. It wasn't seen to happen by itself.) With the storage working again, wait 20 seconds, and play Tuesday in A with two wrong answers.
- Right answer: the logbook keeps "2 days, at least 3 flights, 9 of 9". README.md says that "a saved day never changes, so the first to finish a day keeps it", and excepts only two saves at the same instant.
- What it did: A showed no warning and played on, and the week became "2 days, 2 flights, 7 of 9". When A's reads failed while B played Wednesday too, "3 days, 15 of 15" became "2 days, 7 of 9".

**2. A deletion that the browser refused goes through later, and takes the days played since.**

- Input: have one saved week, X, with a Monday of 2, and then fill the site's storage. (The review used DevTools' `Storage.overrideQuotaForOrigin` with 1 byte, and waited 32 seconds for Chromium to notice.) In tab A, play a new Monday, which is refused, and end the week. Delete X in A's logbook, which says that the change wasn't saved. Lift the quota. Tab B still lists X, so carry it on there for a flawless Tuesday and Wednesday, and end the week. Back in A, carry on A's own week and finish its Tuesday.
- Right answer: X stays, with "3 days, at least 4 flights, 15 of 15". Those two days were saved after the deletion, and README.md says that a deleted week "comes back whole with its next finished day".
- What it did: X was listed with its 3 days until A's Tuesday was saved. Then it was gone from the logbook, and neither tab asked or warned.

### For the owner to decide

Each of these was seen, and may be what you want.

1. **Should the stamp ignore a record that's set after you carry on?** The ticket says "my record as it stood when I carried on". Carry on with a record of 2, set 5 in another tab, and then keep 3: the stamp says "Your record is 5", where the ticket's words give "New record, up from 2". README.md gives this as a choice.
2. **Should deleting old weeks work on a full disk?** It does, until a day has been refused in that tab. After that the rows go, with a warning, but nothing is deleted, and a reload brings them back.
3. **Should deleting a week be final?** If tab A's Tuesday was refused and its week ended, and tab B deletes all weeks, a reload of A brings that week back, with no new day played. And a tab that stopped at "Carried on elsewhere" can resume once the week is deleted. Its Tuesday then brings the week back, and the tab that had reached Thursday is stopped. After "Delete all weeks", "Back to your last report" also still opens the deleted week.
4. **Is it enough that one of two simultaneous saves wins?** README.md names this gap. With two last answers 0 to 100 ms apart, one Tuesday was kept each time, and the other tab stopped and said why.
5. **Does large text matter on a phone?** README.md only covers the usual size. At 360 pixels wide with 24-pixel text, the sign can be read, but the gates' labels overlap and Pause is off the right edge.
6. **May the notice about a refused save cover the gates?** README.md names this too. At 390 by 700 it covers most of each B gate until it's dismissed, though their labels can still be read.

## 2027-01-09, a second look

One more bug was found. It takes one tab and a browser that's killed, and it loses a record without warning. The program hasn't changed since the review above, whose two bugs weren't tried again.

### What was tried

All of it was on the built page in Chromium, with a player that read only the sign. The bug's crash was on the real clock.

- Killing the browser from 0 to 70 seconds after a day, quitting it properly, crashing just the tab, and stalling it during an announcement.
- Three tabs acting at random for 105 days, with storage that worked: starting, carrying on, ending, reloading and deleting. After every step, no saved day had changed, only a deletion had removed a week, and each open logbook's counts of weeks and questions matched the disk.
- Double clicks and taps where the second lands on another control: Resume over a gate, and a row's bin under the confirmation's Delete. None answered a question or deleted a week.
- Caps Lock, the number pad, French, Dvorak and Russian keys, and a held Enter.
- The chimes, by the notes that were started, and muting them. An address without HTTPS, four time zones, the rows per page, high contrast, and damaged records.

No other browser, real phone, screen reader or page translator was tried.

### Bugs

**1. A crash loses a record that the logbook still has, and the stamp then announces a record that's never saved.**

- Input: in a fresh browser, start from 2 at Sprint, and play a flawless Monday and Tuesday. Go on to Wednesday's departures, wait 20 seconds, and kill the whole browser (`kill -9`). Open the page again. Then carry the week on, give three wrong answers on Wednesday, and end the week.
- Right answer: the record is 3, and the stamp says "Your record is 3". README.md says that a kept day raises the record, and that "none goes down". Its limits let a crash take the day that you were in, or one from the last few milliseconds, and only let a record be lost to two tabs.
- What it did: the logbook had "2 days, at least 3 flights, 9 of 9", but the first screen said "Your record at this pace: 2 flights", with no warning. After the lost Wednesday, the stamp said "New record, up from 2", and the first screen still said 2. Carrying on and ending the week again gave the same stamp. A new week with a flawless Monday of 2 was told "Your record is 2".
- How often: the record fell back to 2 in all eight such kills from 0 to 30 seconds after Tuesday, though six of them came after the first screen had shown 3. It survived a kill after 70 seconds, a proper quit, and a crash of the tab alone.

### For the owner to decide

Each of these was seen, and may be what you want.

1. **Should the game pause after a stall?** The browser was stopped for 10 seconds, about 0.2 seconds into an announcement. When it ran again, the sign went straight on to the next, with no pause or repeat. README.md trusts the browser to keep time.
2. **Should one damaged record cost the others?** With a sound record of 7 at Stroll beside a Sprint record of -1, the page gave no warning, and after the next kept day the Stroll record was no longer among the saved ones. README.md says that records that can't be read count as none, whereas the logbook does say when a week can't be read.
3. **Should Back return to the game?** From the logbook it leaves the site, since the screens share one address. Nothing that's saved is lost.
4. **Should the keys work on any keyboard?** With a Russian layout, no gate can be typed and the P key doesn't pause. On a French one the digits need Shift. Shift+P doesn't pause, though Shift+B chooses a side.
5. **Should the calendar say "kept" and "lost" in words?** It marks them only by color and a line through the name, so it has no text for a screen reader to read. In high contrast, today and a kept day look like any other, and the report's bars vanish, though their numbers stay.
