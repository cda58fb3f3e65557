# Now Boarding Somewhere Else

A memory game in a web page. You mind a tour group whose flights keep being moved, and find out how many you can keep current, and whether old answers are what trip you.

It's written in Stet, whose pages are experimental, and it has only been tried in Chromium. These need Node 22.15 or later.

    stet run --watch    # serves it at http://127.0.0.1:8080
    stet test
    stet prove
    stet release        # writes the site to site/dist

## How to play

Learn the day's departures, and then watch the sign. Each announcement sends one flight to a **new gate**, **swaps** two, or has one **take over** the gate that another just left. When a traveler asks the way, click their gate, or type its letter and number. P or Escape pauses.

A week has five days. If you get at most one answer wrong, you've kept that day's group current, and tomorrow's has one more traveler. Otherwise it has one fewer. Groups run from 2 to 8.

The report gives the largest group that you kept current, sorts your wrong answers, and replays each day as a chart. Your settings and your record at each pace are saved in the browser. A week in progress isn't, so a reload ends it.

## Where the brief was silent

- An **outdated gate** is any empty gate that the flight had earlier that day. **Someone else's** is another flight's current gate, even if this flight had it several moves ago. An **invention** is an empty gate that this flight never had, even if another flight once did.
- Only a flight that has moved is asked about, so each question has an old answer to resist.
- There are usually more gates to invent than old ones to remember, so counts alone would mislead. The report only calls a kind of mistake a habit if you made three or more mistakes, and that kind is at least two standard deviations above blind guessing at those same questions. This is a game, and not a clinical test.
- The right gate is shown after each answer. Whose gate you chose is kept for the report.
- If you pause, hide the tab or leave the window during an announcement, it's shown again in full, and marked as a repeat.
- If you end a week early, the unfinished day is left out of the report.

## The rules, and how they're checked

These are proved, for every day that could be played:

- **Each flight has exactly one current gate, and no two share one** (board.stet).
- **Every answer follows from the announcements.** After the opening board, only an announcement changes a gate, and just as it says (script.stet). A day goes through its script without skipping anything, waits at each question, and judges one answer to it by the gates as they then stand (day.stet). That the screen draws each announcement correctly, and for long enough, is only tested.
- **A question is only about a flight whose previous gate is nobody's current gate** (script.stet).
- Each answer gets the verdict that's defined above, so at a question, the previous gate always counts as outdated (verdict.stet).
- The number of flights that you can keep current is the largest among the days that count as kept (findings.stet). Which days count is only tested.

The rest is only tested:

- That the planner always fills a day, uses all three kinds of announcement, spreads its questions over the group, and hardly ever asks about the flight that has only just moved.
- The group's size from day to day, the report's counts, and the comparison with luck.
- The page. Its tests use a player that reads only the sign, and shares no code with the game. It gets a whole week right, and the report, chart and table are compared with what it heard and answered. Other tests cover pauses, hidden tabs, keys, records and small screens.

No test listens to the chimes, or checks the pause when the window loses the focus. The page hasn't been tried with a screen reader.

## The code

It's in site/src. Most views have a .css file beside them.

| Files | What they have |
|-|-|
| board, verdict, script, planner, day, week, findings, cast | The rules, with no vars or views |
| session, settings, records, keys, sound | The state, the clock and the input |
| app, welcome, play, sign, terminal, report, replay, routes, share | The screens |
| figure, scenery, flaps, notice, marks, wording | Drawings and sentences that they share |

Of Stet's parts, it uses the look, icons, dialog, tabs, shortcuts and data_table. A gate is typed as two separate shortcuts, since a two-key sequence times out while the player thinks. The day-by-day strip is a plain list and not a data_table, as it's a picture of the group's size whose order mustn't change.
