# Now Boarding Somewhere Else

A memory game in a web page. You mind a tour group whose flights keep being moved, and find out how many you can keep current, and whether old answers are what trip you.

It's written in Stet, whose pages are experimental, and it has only been tried in Chromium. These need Node 22.15 or later.

    stet run --watch       # serves it at http://127.0.0.1:8080
    stet test --scripts    # the scripts in test/ also need Python 3.10 and Chromium
    stet prove
    stet release           # writes the site to site/dist

## How to play

Learn the day's departures, and then watch the sign. Each announcement sends one flight to a **new gate**, **swaps** two, or has one **take over** the gate that another just left. When a traveler asks the way, click their gate, or type its letter and number. P or Escape pauses.

A week has five days, and a day has two more questions than travelers. Everyone asks at least once, in an order that's drawn afresh each day. Anyone may ask again, but never twice running. If you get at most one answer wrong, you've kept that day's group current, and tomorrow's has one more traveler. Otherwise it has one fewer. Groups run from 2 to 8. The evening says how many flights you kept, or after a lost day, how many different travelers you sent wrong.

A kept day counts for the travelers that you never sent to a wrong gate: the whole group, or one fewer after a slip. A lost day counts for nothing. The report, the copied result and your record all use the largest such count. It's "at least" that many, unless you lost a day with that many flights or more. A record that was saved under an earlier way of counting stands. Your record at a pace is never below the number of a week that the logbook lists at that pace, so one that was lost or damaged comes back from your weeks. It outlasts a crash, and the deletion of those weeks.

The report also sorts your wrong answers, and replays each day as a chart. It suggests a slower or quicker pace only if there is one, a smaller group only if no finished day had 2, and a larger group only if none had 8. Day by day, a kept day with a slip reads "3 of 4 flights kept".

Your settings, your record at each pace and your finished days are saved in the browser. An unfinished day isn't, so while a week is being played, paused or not, the browser asks before the page is reloaded, closed or left. If you stay, you lose nothing. It doesn't ask on the other screens, unless something has yet to be saved.

## The logbook

A day is saved under its week when its last answer is given, and never before. It's saved as what was announced, who traveled and what you answered, so it never changes. There's no limit on weeks.

The logbook opens from the first screen and from any report, always at all paces. It lists the weeks by when they began, newest first, 25 to a page, and each date opens its report, without a record stamp. A week with no kept day is listed as "no group". Above the list are the findings for the chosen pace, which count each finished day of the listed weeks once, on every page:

- The number of weeks, and the right answers out of all.
- A chart of each week's number, oldest first. A week with no kept day is at 0.
- "Do old answers trip you?", as if all those days were one week, with no advice.
- The questions and wrong answers for each kind of announcement, by the one that last moved the flight. A swap moves both flights, and a takeover only the one that takes. Half a percent rounds up.

You can delete one week, or all weeks at every pace, after confirming. Records and settings stay. A deletion happens then or never, and works on a full disk. If the browser refuses it, the week stays listed, and the logbook says that it wasn't deleted. That's also so if the week is the last trace of a record, and the browser has no room at all to save that record. A deleted week that another tab is still playing comes back whole with its next finished day.

A saved week that can't be read, or that breaks a rule of the game, is left out of everything. The logbook says how many there are, at any pace, and only deleting all weeks removes them. If the browser won't save, you can still play, and the page says so. Such a week stays in that tab's logbook while the page is open, and the next save or deletion tries it again.

## Carrying on a week

Each listed week with fewer than five days has a "Carry on" button. It opens the departures of the first day that you hadn't finished, at that week's own pace, and leaves your settings alone. The group's size follows from the last finished day. The day is drawn afresh each time, travelers and all, and an earlier try at it counts for nothing.

From there it's a week like any other. Its days are saved under the same date, and its report covers all of them. The stamp compares the week's number with your record as it stood when you carried on, or as in any week, with a better one that another tab has set since.

Two tabs can have the same week open, but a saved day never changes, so the first to finish a day keeps it. The other tab then stops, says why, and offers the logbook, where the week can be carried on from its latest day. A tab reads the week from the disk before each save, so even one that missed the news stops when it finishes its day. If that read fails, the save counts as refused. A day that the browser refused to save gives way in the same manner, and a report whose week has since moved on says so.

## What must always hold

- A saved day is never replaced, apart from two saves at the same instant, and only goes by a deletion that you confirmed after it was saved.
- Your record never goes down, and is never below what your logbook shows at that pace.

## Where the brief was silent

- An **outdated gate** is any empty gate that the flight had earlier that day. **Someone else's** is another flight's current gate, even if this flight had it several moves ago. An **invention** is an empty gate that this flight never had, even if another flight once did.
- A gate has **just** been left only until the next announcement or question.
- Only a flight that has moved is asked about, so each question has an old answer to resist.
- There are usually more gates to invent than old ones to remember, so counts alone would mislead. The report only calls a kind of mistake a habit if you made three or more mistakes, and that kind is at least two standard deviations above blind guessing at those same questions. This is a game, and not a clinical test.
- Someone who guesses among the empty gates has no old-gate habit. So for a "Yes", outdated gates must also be two standard deviations above blind guessing among the empty gates, counting only the wrong answers that chose one. Otherwise the other two kinds are tried. The luck that's shown is still that of all eleven wrong gates. If, after three or more wrong answers, outdated gates stand out against that luck but not among the empty gates, a sentence under the answer says that such guessing could explain them.
- The right gate is shown after each answer. Whose gate you chose is kept for the report.
- If you pause, hide the tab, leave the window or are asked whether to leave during an announcement, the game pauses. When you resume, the announcement is shown again in full, and marked as a repeat.
- It also pauses if the page stands still for more than one second during an announcement, whatever you saw of it. A shorter stall changes nothing, and nor does one at any other time. The page looks 50 times a second, so a stall that's within a fiftieth of a second of the limit may count too.
- If you end a week early, the unfinished day is left out of the report.

## Limits

- If you agree to leave during a week, its finished days stay in the logbook, but the day that you were in is lost. That's also so if the browser crashes, or doesn't ask, as a phone's may not.
- Deleting all weeks takes them one by one, about half a second for 500. If you leave in that time the rest stay, and so does a week that another tab adds a day to.
- The logbook is only in this browser, and goes if the site's data is cleared.
- A day takes a few milliseconds to reach the disk. A reload in that time doesn't lose it, but closing the tab or a crash could.
- A record that's set while the disk is full can be lost with its day, if the browser crashes within a minute.
- If the browser won't save, a notice at the foot of the window says so. On a phone it covers the B gates until it's dismissed.
- The play screen follows the browser's text size only as far as there's room. On a narrow phone, the sign's sentences grow, but the header, the tiles and the map's labels hardly do.
- A week that one tab couldn't save comes back when that tab next saves, deletes or reloads, even if another tab has deleted it meanwhile.
- The keys go by the character that's typed. With a layout such as Russian, no gate can be typed and P doesn't pause, and with a French one the digits need Shift. Clicks, taps and Escape work with any.
- In high contrast, the calendar doesn't show which day is today or which were kept, and the report's bars vanish, though their numbers stay.
- A window that's covered but keeps the focus doesn't pause, so announcements go by behind it.
- If two tabs finish the same day of one week at the same instant, the later save replaces the other, since both have read the disk before either writes.

## The rules, and how they're checked

### Proved

These hold for every week that could be played, with the gaps that the next section gives. They don't say that the code never panics.

Gates and questions:

- **Each flight has exactly one current gate, and no two share one** (board.stet).
- **Every answer follows from the announcements.** After the opening board, only an announcement changes a gate, and just as it says. A takeover comes straight after the announcement that emptied its gate (script.stet). Nothing in a day is skipped. Each question takes one answer, which is judged by the gates as they then stood and never changes (day.stet).
- **A question is only about a flight whose previous gate is nobody's current gate** (script.stet). So that gate always counts as outdated, and every other answer is sorted as defined above too (verdict.stet).
- A day has two more questions than travelers, and ends on one. Every traveler asks, and none twice running (planner.stet, week.stet).

Time and controls:

- **No announcement goes by unshown.** It ends only when the pace's whole time has passed without a pause, and no click or key skips it. A stall of more than a second pauses it, and a shorter one changes nothing. After a pause it's marked as a repeat (game.stet). Its time starts once the browser is drawing the page, and the page looks for a stall before it ends (session.stet, app.stet). Measuring a stall is only tested.
- **A week waits while you're away.** It stands still while it's paused or another screen is up, unless you start or carry on one in its place. If you hide the tab, leave the window or are asked whether to leave, it waits for your next move (game.stet, session.stet).
- **Each of your moves comes only from its own control:** starting a week, carrying one on, dismissing the opening board, choosing a gate, going on to the next day and resuming (app.stet). Only resuming, or starting or carrying on a week, ends a pause (game.stet).

Days and weeks:

- A day is kept just when you've answered all its questions, with at most one wrong (day.stet).
- Monday's group has the size that was asked for. Each later one is one larger after a kept day and otherwise one smaller, from 2 to 8. The next day can begin just when today is over and isn't Friday, and earlier days never change (week.stet).
- **A week that's carried on keeps its pace, and its groups grow and shrink as if you'd never left.** It opens at the departures of its first unfinished day, with no answers (game.stet, week.stet). It keeps its date and its earlier travelers (entry.stet).
- **No week has more than five days,** whether it's being played, carried on or read back. A week can be carried on just when it has one to four finished days that keep the rules (week.stet, game.stet, saved_week.stet).

The report and the findings:

- **Every flight that's counted for you was asked about that day, and you never sent its traveler to a wrong gate.** A kept day counts for the whole group, or one fewer after a slip (day.stet, week.stet). The number that you can keep current is the largest of those counts (findings.stet).
- A kept day raises the record at its pace to that day's count, if that's larger, and no other day changes a record. **Counting saved weeks leaves each record at least as high as every readable one's number at that pace.** A week that can't be read raises none, and neither step lowers one (record_book.stet). That the page counts every listed week, and saves the records before it deletes one, is only tested.
- The three kinds of mistake add up to your wrong answers. A habit is only named after three or more, and is never a kind that you didn't make. The sentence about the empty gates also needs three, one of them outdated, and never comes with a "Yes" (findings.stet). The comparison with luck, which decides whether either is said, is only tested.
- **The findings count each finished day of the listed weeks exactly once, and nothing else.** Each saved week that can be read is listed once, newest first, and choosing a pace keeps just the weeks at that pace (listing.stet).
- New gate, Swap and Takeover add up to all the questions, and to all the wrong answers, and each percent is the nearest whole one (causes.stet). Which of the three a question goes to is only tested.

Saved weeks:

- **A saved day never changes.** What's proved is that it reads back as the very day that you played, with the same gates, verdicts and travelers, and nothing drawn afresh (saved_day.stet, saved_week.stet). A week is only written after a read of the disk has succeeded, and has shown that every day there would be kept (archive.stet). That nothing else writes a week is only tested.
- Only finished days are saved (entry.stet). A saved week is only read if its days keep the rules above, and any week's finished days do (saved_week.stet, week.stet).
- The logbook's two ways of deleting only run after you've confirmed, and only an answer starts a save (app.stet). A save that was refused or cut short may be finished later. That a deletion never is, is only tested.

### Where the proofs stop

- **At the screen.** No claim says what's drawn. That the sign shows the game's announcement, and that the report, the copied result and the logbook show the findings for the right days, is only tested. So is that each control waits for a click or a key, and passes on the gate, group size, pace or week that you chose.
- **At the browser.** It's trusted to report a hidden tab, a lost focus or an attempt to leave, and to keep time. That the page keeps listening for those, and runs each timer for as long as it should, is only tested. The claims in session.stet and app.stet also assume Stet's model of a page, which is experimental.
- **At storage.** No claim says what the browser ends up holding. It's only tested that each finished day is saved under its own week, that each record is saved under its own pace, that both can be loaded again, and that only the week you chose is deleted. So is the check on a saved week's travelers. Saved records that can't be read count as none, until their copies on disk or the logbook's weeks bring them back.
- **Between tabs.** Another tab could save between a save's read and its write. That a tab hears of another's days, and stops, is only tested.

### Checked as it runs

The planner panics if the script refuses an announcement that it has proposed, or its last-resort question. So a fault there could stop a day from starting, but couldn't make it unfair. Sorting a question by its announcement panics if its flight has never moved, which the script rules out.

### Only tested

- That the planner always finishes and never panics, uses all three kinds of announcement, lets any traveler ask at any turn or ask again, asks about each flight as often over many days, and hardly ever asks about the flight that has only just moved.
- That someone who tracks exactly 3 flights and guesses the rest, starting from 3, is told 3 in at least 70% of weeks, and 5 or more in under 5%.
- That with a 10% chance of a slip for each traveler after the first, someone who slips to any empty gate alike is told "Yes" in under 5% of weeks, and of ten-week logbooks. Someone whose slips are the previous gate 30% of the time is told so in at least 80% of five-week logbooks.
- The logbook's rows, chart and warnings, with two tabs, damaged weeks, a full disk and the keyboard. One test keeps a week as this version saves it, so that later ones have to show it alike.
- Carrying on from the page: by click, keyboard and tap, from a week that the first logbook saved, with a fresh day each time and the settings left alone.
- That when two tabs have one week, the slower doesn't replace the other's days, even after a reload or a refused save.
- That a deletion happens at once or never, that a failed read replaces no day, and that a record outlasts a killed browser (test/faults.py). test/mishaps.py has two tabs play, delete and reload at random while reads, writes and deletions fail, and checks the disk after each step.
- That a stall pauses just when it should. test/stall.py stops Chromium, and test/busy.py keeps the page busy at the start, the middle and the end of an announcement.
- That 500 of the largest weeks open within two seconds of the page's load, and that a reload straight after a day's last answer keeps the day. test/logbook.py tries both in Chromium.
- That a week can always be finished, whatever was pressed before.
- That the browser asks before a week is left, and at no other time. test/stay.py reloads, goes Back and closes the tab in Chromium, and stays each time.
- How long each pace is, and how long the opening board and a verdict stay.
- The evening's sentence, the advice, the comparison with luck, just when the empty gates are mentioned, when the report says "at least", and when it calls a week a record.
- That nothing on the sign is cut off or covered, in windows from 320 to 2560 pixels wide and at least 280 high, at the browser's usual text size, and that nothing spills out of the report or the logbook.
- That with text of 16, 20 or 24 pixels, in windows from 320 to 1920 wide, Pause and Sound fit, no labels overlap, nothing on the sign is cut off and the play screen doesn't scroll sideways (test/large_text.py).
- The page. Its tests use a player that reads only the sign, and shares no code with the game. It gets a whole week right, and the report, chart and table are compared with what it heard and answered. It also gets a day right when every announcement and verdict is interrupted, by the pause button, the P key, a hidden tab, a lost focus or an attempt to leave. Other tests cover keys, records and small screens.

No test listens to the chimes. The page hasn't been tried with a screen reader.

## The code

It's in site/src. Most views have a .css file beside them.

| Files | What they have |
|-|-|
| board, verdict, script, planner, day, week, game, findings, causes, advice, record_book, cast | The rules, with no vars or views |
| entry, saved_day, saved_week, listing | The rules for saving, reading and listing weeks |
| session, settings, records, archive, keys, sound | The state, the clock and the input |
| app, welcome, play, sign, terminal, report, habits, replay, routes, share, logbook, trend, week_list | The screens |
| figure, scenery, flaps, notice, marks, wording | Drawings and sentences that they share |

Of Stet's parts, it uses the look, icons, dialog, toasts, tabs, shortcuts, data_table and the router's `ask_before_leaving`. A gate is typed as two separate shortcuts, since a two-key sequence times out while the player thinks. The day-by-day strip is a plain list and not a data_table, as it's a picture of the group's size whose order mustn't change. Weeks are read by `storage.records` but not written by it, since it would try a refused deletion again. Stet has no part for charts, so those are plain SVG.
