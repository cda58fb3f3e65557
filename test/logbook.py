#!/usr/bin/env python3
"""Tries the built page's logbook on Chromium's real storage and clock.

A page test waits for each write to finish, and can't time anything.
"""
import json, random, sys, time

sys.dont_write_bytecode = True
from support.chromium import HEADING, run

TOTALS = "[...document.querySelectorAll('.logbook dd')].map(dd => dd.textContent).join(', ')"
ANSWER = "document.querySelector('[aria-label=\"Gate A1\"]').click()"
PEOPLE = ["ada", "bo", "chidi", "dev", "eli", "fen", "gus", "hana"]
WEEKS = 500

# Stores weeks as Stet does, in the one database that the page has made.
STORE = """async weeks => {
  const result = request => new Promise(done => request.onsuccess = () => done(request.result))
  const database = await result(indexedDB.open((await indexedDB.databases())[0].name))
  const writing = database.transaction('files', 'readwrite'), files = writing.objectStore('files')
  files.clear()
  weeks.forEach((body, at) => files.put({key: `weeks/${at}`, name: '', type: '', lastModified: 0, body}))
  await new Promise(done => writing.oncomplete = done)
  database.close()
}"""


def reload_at_last_answer(tab, address):
    tab.call("Page.navigate", url=address)
    for label in ["2", "Sprint", "Start the week", "Got them"]:
        tab.click(label)
    for number in range(1, 5):
        tab.wait_until(f"({HEADING}).startsWith('Question {number} ')")
        if number < 4:
            tab.read(ANSWER)

    # This is quicker than any person, and usually overtakes the write.
    tab.send("Runtime.evaluate", expression=f"{ANSWER}; setTimeout(() => location.reload())")
    while not tab.prompts:
        tab.receive()
    tab.send("Page.handleJavaScriptDialog", accept=True)

    # The old page would take a question with it as it goes.
    while tab.receive().get("method") != "Page.loadEventFired":
        pass
    tab.click("Logbook")
    tab.wait_until(f"/^1, . of 4$/.test({TOTALS})")
    tab.click("Carry on")
    tab.wait_until(f"""({HEADING}) == "Tuesday's departures" """)


def longest_day(size, wrong):
    """It has as many announcements as the planner ever gives, and its last answers are wrong."""
    gates = random.sample(range(12), size)
    day = {"gates": gates[:], "cues": [], "choices": []}
    for question in range(size + 2):
        asker = question % size
        for flight in random.choices(range(size), k=3 if question else size - 1) + [asker]:
            gates[flight] = random.choice([gate for gate in range(12) if gate not in gates])
            day["cues"].append({"announce": {"move": [flight, gates[flight]]}})
        day["cues"].append({"ask": asker})
        miss = random.randint(1, 11) if question >= size + 2 - wrong else 0
        day["choices"].append((gates[asker] + miss) % 12)
    return day


def week(sizes, wrong):
    return json.dumps({
        "began": f"2026-{random.randint(10, 12)}-{random.randint(10, 30)}T12:00:00Z",
        "pace": random.choice(["stroll", "brisk", "sprint"]),
        "days": [longest_day(size, min(wrong, size + 2)) for size in sizes],
        "groups": [[{"person": name, "city": name} for name in PEOPLE[:size]] for size in sizes],
        "party": PEOPLE,
    })


def time_opening(tab, address, weeks, totals):
    """The time runs from the start of the page's load, so it includes reading the weeks."""
    tab.read(f"({STORE})({json.dumps(weeks)})")
    tab.call("Page.navigate", url="about:blank")
    started = time.monotonic()
    tab.call("Page.navigate", url=address)
    tab.click("Logbook")
    tab.wait_until(f"{TOTALS} == '{totals}'")
    tab.read("new Promise(done => requestAnimationFrame(() => setTimeout(done)))")
    assert tab.read("document.querySelectorAll('.point').length") == WEEKS
    return time.monotonic() - started


def time_largest_logbooks(tab, address):
    tab.call("Page.navigate", url=address)
    tab.click("Logbook")
    tab.wait_until("document.body.innerText.includes('There are no weeks yet')")

    # The first has the most announcements that a week can have, and the second the most mistakes.
    # The third is the largest that can be carried on.
    random.seed(1)
    kinds = [([8] * 5, 1, 45, 50), ([8, 7, 6, 5, 4], 10, 0, 40), ([8] * 4, 1, 36, 40)]
    for sizes, wrong, right, asked in kinds:
        weeks = [week(sizes, wrong) for _ in range(WEEKS)]
        totals = f"{WEEKS}, {right * WEEKS} of {asked * WEEKS}"

        # The best of three leaves out a moment when the machine is busy with something else.
        seconds = min(time_opening(tab, address, weeks, totals) for _ in range(3))
        print(f"{WEEKS} weeks with groups of {sizes} opened in {seconds:.2f} s")
        assert seconds < 2

    started = time.monotonic()
    tab.click("Carry on")
    tab.wait_until(f"""({HEADING}) == "Friday's departures" """)
    print(f"One of them was carried on in {time.monotonic() - started:.2f} s")


if __name__ == "__main__":
    run(reload_at_last_answer)
    run(time_largest_logbooks, alone=True)
