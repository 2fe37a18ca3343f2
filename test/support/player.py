"""Uses the page as a person would, and hands back what came out of its speakers."""
import array
import base64
import pathlib

from .hearing import Sound
from .tab import Tab
from .villages import SLOPE

STUDIO = (pathlib.Path(__file__).parent / "studio.js").read_text()
BASE_32 = "0123456789abcdefghijklmnopqrstuv"


class Player(Tab):
    """Opens a fresh, windless page, with room to record this many seconds."""

    def __init__(self, browser, seconds):
        super().__init__(browser)
        self.call("Page.enable")
        self.call("Page.setBypassCSP", enabled=True)  # The page's policy would refuse the live tap.
        source = f"{STUDIO}\nstudio.seconds = {seconds}"
        self.call("Page.addScriptToEvaluateOnNewDocument", source=source)
        self.open_calm()

    def wait(self, seconds):
        """Moves the studio's clock on, and returns how far the recording has got."""
        return self.run(f"studio.wait({seconds})")

    def pluck(self, length, **options):
        self.click(f"length {length}", **options)

    def string(self, *lengths, start=0, song=()):
        """Follows a link to a village whose only strings are these, end to end along the top row.

        Each bar of its song is given as its beats and then its lengths.
        """
        roofs = {start + sum(lengths[:i]) for i in range(len(lengths) + 1)}
        plots = (f"{14 - ground:x}0" if at in roofs else "00" for at, ground in enumerate(SLOPE))
        score = "".join(BASE_32[number] for bar in song for number in (*bar, 0, 0, 0)[:4])
        link = f"slope{'.' if song else ''}{score}-{''.join(plots)}"
        self.run(f"location.hash = '{link}'")
        self.until("!location.hash")
        self.wait(0)

    def pick_bar(self, number):
        self.click(selector=f"#bar-{number - 1}")

    def record(self, seconds):
        """Lets time pass, and returns a function that gives its sound once the test has ended."""
        start, end = self.wait(0), self.wait(seconds)
        return lambda: self.sound_between(start, end)

    def sound_between(self, start, end):
        self.run("studio.finish()")
        left, right = (
            array.array("f", base64.b64decode(self.run(f"studio.samples({ear}, {start}, {end})")))
            for ear in (0, 1)
        )
        return Sound(left, right, self.run("studio.rate"))
