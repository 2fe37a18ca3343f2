"""Serves the built site on the loopback address, and drives it in Chromium over a pipe."""
import contextlib
import functools
import http.server
import json
import os
import shutil
import subprocess
import tempfile
import threading


class QuietHandler(http.server.SimpleHTTPRequestHandler):
    def log_message(self, *_):
        pass


class Chromium:
    def __init__(self, commands, replies, site):
        self.commands, self.replies, self.site = commands, replies, site
        self.last_id = 0
        self.unread = b""
        self.errors = []

    def call(self, method, session=None, **params):
        self.last_id += 1
        command = {"id": self.last_id, "method": method, "params": params}
        if session:
            command["sessionId"] = session
        self.commands.write(json.dumps(command).encode() + b"\0")
        self.commands.flush()
        while (message := self.next_message()).get("id") != self.last_id:
            details = message.get("params", {})
            if "exceptionDetails" in details or details.get("type") == "error":
                self.errors.append(details)
        if "error" in message:
            raise RuntimeError(f"{method}: {message['error']}")
        return message["result"]

    def next_message(self):
        while b"\0" not in self.unread:
            piece = self.replies.read1(1 << 20)
            if not piece:
                raise RuntimeError("Chromium has stopped")
            self.unread += piece
        message, _, self.unread = self.unread.partition(b"\0")
        return json.loads(message)


@contextlib.contextmanager
def start(folder):
    handler = functools.partial(QuietHandler, directory=folder)
    with (
        http.server.ThreadingHTTPServer(("127.0.0.1", 0), handler) as server,
        tempfile.TemporaryDirectory(ignore_cleanup_errors=True) as profile,
    ):
        threading.Thread(target=server.serve_forever, daemon=True).start()
        program = os.environ.get("CHROME_PATH") or shutil.which("chromium") or "google-chrome"
        flags = ["--headless", "--remote-debugging-pipe", f"--user-data-dir={profile}"]
        flags += ["--disable-background-networking", "--mute-audio"]
        flags.append("--autoplay-policy=document-user-activation-required")
        if os.geteuid() == 0:
            flags.append("--no-sandbox")  # Chromium has none for root, and won't start otherwise.

        # Chromium reads its commands from descriptor 3, and answers on 4.
        command = ["sh", "-c", 'exec "$@" 3<&0 4>&1 >/dev/null 2>&1', "sh", program, *flags]
        with subprocess.Popen(command, stdin=subprocess.PIPE, stdout=subprocess.PIPE) as process:
            try:
                site = f"http://127.0.0.1:{server.server_port}/"
                yield Chromium(process.stdin, process.stdout, site)
            finally:
                process.terminate()
                server.shutdown()
