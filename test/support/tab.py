"""The one way in which the scripts drive a tab."""
import json
import time


class Tab:
    """A blank tab in a new browser profile, so it shares no storage with any other."""

    def __init__(self, browser):
        self.browser = browser
        self.profile = browser.call("Target.createBrowserContext")
        target = browser.call("Target.createTarget", url="about:blank", **self.profile)
        self.session = browser.call("Target.attachToTarget", flatten=True, **target)["sessionId"]
        self.call("Runtime.enable")

    def call(self, method, **params):
        return self.browser.call(method, self.session, **params)

    def run(self, code, **options):
        reply = self.call(
            "Runtime.evaluate", expression=code, awaitPromise=True, returnByValue=True, **options
        )
        if "exceptionDetails" in reply:
            raise RuntimeError(reply["exceptionDetails"]["exception"]["description"])
        return reply["result"].get("value")

    def until(self, condition):
        deadline = time.monotonic() + 20
        while not self.run(f"Boolean({condition})"):
            if time.monotonic() > deadline:
                raise TimeoutError(condition)
            time.sleep(0.01)

    def wait(self, seconds):
        """Waits on the page's own clock, so that its earlier timers have all run."""
        self.run(f"new Promise(done => setTimeout(done, {1000 * seconds}))")

    def open_calm(self, link="", mine=None):
        """Loads the page with no wind. `mine` is first stored as the player's own village."""
        if mine:
            self.call("Page.navigate", url=f"{self.browser.site}icon.svg")
            self.run(f"localStorage.village = JSON.stringify('{mine}')")
        self.call("Page.navigate", url=f"{self.browser.site}#{link}")
        self.until("document.getElementById('village') && !location.hash")
        self.click("Calm", allows_sound=False)

    def click(self, label="", selector="button", allows_sound=True):
        """Presses the first match whose label ends like this. It's by code, so nothing scrolls."""
        code = f"""{{
            const found = [...document.querySelectorAll({json.dumps(selector)})].find(
              it => (it.ariaLabel ?? it.textContent.trim()).endsWith({json.dumps(label)})
            )
            if (!found) throw new Error({json.dumps(f"no {selector} says {label}")})
            found.click()
        }}"""
        self.run(code, userGesture=allows_sound)
        self.wait(0)

    def choose(self, item):
        self.click("Villages")
        self.click(item)

    def notices(self):
        """A toast's text ends with its buttons, from OK on, so those are cut off."""
        texts = self.run("[...document.querySelectorAll('[data-kind]')].map(it => it.textContent)")
        return [text.partition("OK")[0] for text in texts]

    def kept(self):
        """Gives the village that a reload would show."""
        return self.run("JSON.parse(localStorage.village)")

    def stored(self):
        """Gives that village, and the earlier ones."""
        return [self.kept(), self.run("localStorage.earlier ?? ''")]

    def close(self):
        self.browser.call("Target.disposeBrowserContext", **self.profile)
