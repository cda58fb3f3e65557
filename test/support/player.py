"""A tab that plays whole days in a moment, and whose storage can be made to fail."""
import json, pathlib

from .chromium import HEADING, Tab

ROWS = """[...document.querySelectorAll('.weeks tbody tr')]
  .map(row => [...row.children].slice(1, 5).map(cell => cell.innerText.trim()).join(', '))"""


class Player(Tab):
    def __init__(self, browser, address):
        super().__init__(browser)
        source = pathlib.Path(__file__).with_suffix(".js").read_text()
        self.call("Page.addScriptToEvaluateOnNewDocument", source=source)
        self.load("Page.navigate", url=address)

    def load(self, method="Page.reload", **params):
        self.send(method, **params)
        while True:
            message = self.receive()
            if self.prompts:
                self.prompts.clear()
                self.send("Page.handleJavaScriptDialog", accept=True)
            is_ours = message.get("sessionId") == self.session["sessionId"]
            if is_ours and message.get("method") == "Page.loadEventFired":
                return self.wait_until("document.querySelector('.welcome') != null")

    def refuse(self, *faults):
        """Each is "read", "write" or "delete". With none, the storage works again."""
        self.read(f"faults = {json.dumps(faults)}")

    def settle(self):
        self.read("settle()")

    def press(self, selector):
        self.wait_until(f"document.querySelector('{selector}') != null")
        self.read(f"document.querySelector('{selector}').click()")

    def texts(self, selector):
        return self.read(f"texts('{selector}')")

    def expect_words(self, words):
        self.wait_until(f"document.body.innerText.includes({json.dumps(words)})")

    def start_week(self, pace, size=2):
        for label in [size, pace, "Start the week"]:
            self.click(label)

    def play_day(self, wrong=0):
        """Plays from the departures, or the evening before. It's false if the game stopped it."""
        if self.read(HEADING).endswith(" is over"):
            self.press(".sign button")
        self.wait_until(f"({HEADING}).endsWith('departures')")
        return self.read(f"playDay({wrong})")

    def end_week(self):
        self.press("[aria-label=Pause]")
        self.click("End the week")

    def expect_rows(self, *rows):
        """The logbook soon lists just these weeks, which are given without their dates."""
        self.wait_until(f"{ROWS}.join('; ') == '{'; '.join(rows)}'")

    def carry_on(self, row):
        self.press(f".weeks tr:nth-child({row}) .carry-on")

    def delete(self, row):
        """A row of None stands for all weeks."""
        self.press(f".weeks tr:nth-child({row}) .delete" if row else ".delete-all")
        self.press("dialog .danger")
