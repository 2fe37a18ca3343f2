"""Uses the page with a finger on an upright phone, in real time and at points of the window."""
import time

from .tab import Tab

# Notes when each of these events last happened.
WATCH = """
    window.seen = {}
    for (const name of ["pointerdown", "click", "scrollend"]) {
      for (const source of [window, visualViewport]) {
        source.addEventListener(name, event => seen[name] = event.timeStamp, true)
      }
    }
"""


class Visitor(Tab):
    """Has a village of their own in a new browser, and has opened a link, if there is one."""

    def __init__(self, browser, link, mine):
        super().__init__(browser)
        size = {"width": 390, "height": 800, "deviceScaleFactor": 1, "mobile": True}
        self.call("Emulation.setDeviceMetricsOverride", **size)
        self.call("Emulation.setTouchEmulationEnabled", enabled=True)
        self.open_calm(link, mine)

        # A notice takes a moment to slide in.
        time.sleep(0.5)

    def touch(self, kind, points, at):
        """Sends an event when it's due. It carries that time, however busy the machine is."""
        time.sleep(max(0, at - time.time()))
        points = [{"x": x, "y": y} for x, y in points]
        self.call("Input.dispatchTouchEvent", type=kind, touchPoints=points, timestamp=at)

    def press(self, point, hold=0.03):
        began = time.time()
        self.touch("touchStart", [point], began)
        self.touch("touchEnd", [], began + hold)

        # The second frame comes after the page has dealt with the touch, and with any click.
        time.sleep(0.2)
        self.run("new Promise(done => requestAnimationFrame(() => requestAnimationFrame(done)))")

    def flick(self, start, end):
        began = time.time()
        self.touch("touchStart", [start], began)
        for step in range(1, 6):
            point = [a + (b - a) * step / 5 for a, b in zip(start, end)]
            self.touch("touchMove", [point], began + step * 0.02)
        self.touch("touchEnd", [], began + 0.1)

    def stop_glide(self, start, end, point, after, hold=0.03):
        """Flicks, and then touches a point. Says whether that touch was in time to stop the scroll."""
        self.run(WATCH)
        self.flick(start, end)
        time.sleep(after)
        self.press(point, hold=hold)
        self.until("seen.scrollend")
        return self.run("seen.scrollend > seen.pointerdown && !seen.click")
