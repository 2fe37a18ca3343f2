"""Uses the page with a mouse or a finger, in real time and at points of the window."""
import json
import time

SIX = "knoll-80000000000070" + "00" * 24

# Notes when each of these events last happened.
WATCH = """
    window.seen = {}
    for (const name of ["pointerdown", "click", "scrollend"]) {
      for (const source of [window, visualViewport]) {
        source.addEventListener(name, event => seen[name] = event.timeStamp, true)
      }
    }
"""


class Visitor:
    """Has a village of their own in a new browser, and has opened a link, if there is one."""

    def __init__(self, browser, width, height, link="", mine=SIX, has_finger=True):
        self.browser, self.has_finger = browser, has_finger
        self.profile = browser.call("Target.createBrowserContext")
        target = browser.call("Target.createTarget", url="about:blank", **self.profile)
        self.session = browser.call("Target.attachToTarget", flatten=True, **target)["sessionId"]
        self.call("Runtime.enable")
        size = {"width": width, "height": height, "deviceScaleFactor": 1, "mobile": has_finger}
        self.call("Emulation.setDeviceMetricsOverride", **size)
        self.call("Emulation.setTouchEmulationEnabled", enabled=has_finger)
        self.call("Page.navigate", url=f"{browser.site}icon.svg")
        self.run(f"localStorage.village = JSON.stringify('{mine}')")
        self.call("Page.navigate", url=f"{browser.site}#{link}")
        self.until("document.getElementById('village') && !location.hash")

        # The wind would only slow the page, and a notice takes a moment to slide in.
        self.run(f"{self.find('Calm')}.click()")
        time.sleep(0.5)

    def call(self, method, **params):
        return self.browser.call(method, self.session, **params)

    def run(self, code):
        reply = self.call("Runtime.evaluate", expression=code, awaitPromise=True, returnByValue=True)
        if "exceptionDetails" in reply:
            raise RuntimeError(reply["exceptionDetails"]["exception"]["description"])
        return reply["result"].get("value")

    def until(self, condition):
        deadline = time.monotonic() + 20
        while not self.run(f"Boolean({condition})"):
            if time.monotonic() > deadline:
                raise TimeoutError(condition)
            time.sleep(0.01)

    def find(self, label):
        """Gives the code for the button that has this text or label."""
        names = "[it.textContent.trim(), it.ariaLabel]"
        buttons = "[...document.querySelectorAll('button')]"
        return f"{buttons}.find(it => {names}.includes({json.dumps(label)}))"

    def middle(self, label):
        box = self.run(f"{self.find(label)}.getBoundingClientRect().toJSON()")
        return box["x"] + box["width"] / 2, box["y"] + box["height"] / 2

    def send(self, phase, point, at, count=1):
        """Sends an event when it's due. It carries that time, however busy the machine is."""
        time.sleep(max(0, at - time.time()))
        x, y = point
        if self.has_finger:
            kind = {"down": "touchStart", "move": "touchMove", "up": "touchEnd"}[phase]
            points = [] if phase == "up" else [{"x": x, "y": y}]
            self.call("Input.dispatchTouchEvent", type=kind, touchPoints=points, timestamp=at)
        else:
            kind = {"down": "mousePressed", "move": "mouseMoved", "up": "mouseReleased"}[phase]
            button = {"button": "left", "clickCount": count}
            self.call("Input.dispatchMouseEvent", type=kind, x=x, y=y, timestamp=at, **button)

    def press(self, *points, gap=0, hold=0.03):
        """Presses each point in turn, with `gap` seconds from one press to the next."""
        start = time.time()
        for place, point in enumerate(points):
            count = place + 1 if point == points[0] and gap < 0.5 else 1
            self.send("down", point, start + place * gap, count)
            self.send("up", point, start + place * gap + hold, count)
        time.sleep(0.2)

    def flick(self, start, end):
        began = time.time()
        self.send("down", start, began)
        for step in range(1, 6):
            point = [a + (b - a) * step / 5 for a, b in zip(start, end)]
            self.send("move", point, began + step * 0.02)
        self.send("up", end, began + 0.1)

    def stop_glide(self, start, end, point, after, hold=0.03):
        """Flicks, and then touches a point. Says whether that touch was in time to stop the scroll."""
        self.run(WATCH)
        self.flick(start, end)
        time.sleep(after)
        self.press(point, hold=hold)
        self.until("seen.scrollend")
        return self.run("seen.scrollend > seen.pointerdown && !seen.click")

    def stored(self):
        """Gives the village that a reload would show, and the earlier ones."""
        return self.run("[JSON.parse(localStorage.village), localStorage.earlier ?? '']")

    def close(self):
        self.browser.call("Target.disposeBrowserContext", **self.profile)
