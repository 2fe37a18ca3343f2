"""Uses the page as a person would, and hands back what came out of its speakers."""
import array
import base64
import json
import pathlib

from .hearing import Sound

STUDIO = (pathlib.Path(__file__).parent / "studio.js").read_text()
SLOPE = [1] * 6 + [2] * 5 + [3] * 4 + [4] * 4 + [5] * 3 + [6] * 3 + [7] * 3 + [8] * 3
BASE_32 = "0123456789abcdefghijklmnopqrstuv"


class Player:
    """Opens a fresh, windless page, with room to record this many seconds."""

    def __init__(self, browser, seconds):
        self.browser = browser
        self.profile = browser.call("Target.createBrowserContext")
        target = browser.call("Target.createTarget", url="about:blank", **self.profile)
        self.session = browser.call("Target.attachToTarget", flatten=True, **target)["sessionId"]
        self.call("Page.enable")
        self.call("Runtime.enable")
        self.call("Page.setBypassCSP", enabled=True)  # The page's policy would refuse the live tap.
        source = f"{STUDIO}\nstudio.seconds = {seconds}"
        self.call("Page.addScriptToEvaluateOnNewDocument", source=source)
        self.call("Page.navigate", url=browser.site)
        self.run("studio.until(() => document.readyState == 'complete')")
        self.click("Calm", allows_sound=False)

    def call(self, method, **params):
        return self.browser.call(method, self.session, **params)

    def run(self, code, **options):
        reply = self.call(
            "Runtime.evaluate", expression=code, awaitPromise=True, returnByValue=True, **options
        )
        if "exceptionDetails" in reply:
            raise RuntimeError(reply["exceptionDetails"]["exception"]["description"])
        return reply["result"].get("value")

    def wait(self, seconds):
        return self.run(f"studio.wait({seconds})")

    def click(self, label, allows_sound=True):
        self.run(f"studio.button({json.dumps(label)}).click()", userGesture=allows_sound)
        self.wait(0)

    def pluck(self, length, **options):
        self.click(f"length {length}", **options)

    def string(self, *lengths, start=0, song=()):
        """Follows a link to a village whose only strings are these, end to end along the top row.

        Each bar of its song is given as its beats and then its lengths.
        """
        roofs = {start + sum(lengths[:i]) for i in range(len(lengths) + 1)}
        plots = (f"{14 - ground:x}0" if at in roofs else "00" for at, ground in enumerate(SLOPE))
        score = "".join(BASE_32[number] for bar in song for number in (*bar, 0, 0, 0)[:4])
        link = f"slope{'.' if song else ''}{score}-{''.join(plots)}"
        self.run(f"location.hash = '{link}'; studio.until(() => !location.hash)")
        self.wait(0)

    def pick_bar(self, number):
        self.run(f"document.getElementById('bar-{number - 1}').click()", userGesture=True)
        self.wait(0)

    def record(self, seconds):
        """Lets time pass, and returns a function that gives its sound once the test has ended."""
        start, end = self.wait(0), self.wait(seconds)
        return lambda: self.sound_between(start, end)

    def sound_between(self, start, end):
        self.run("studio.finish()")
        left, right = (
            array.array("f", base64.b64decode(self.run(f"studio.samples({ear}, {start}, {end})")))
            for ear in (0, 1)
        )
        return Sound(left, right, self.run("studio.rate"))

    def close(self):
        self.browser.call("Target.disposeBrowserContext", **self.profile)
