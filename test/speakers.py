#!/usr/bin/env python3
"""Plays the built page in Chromium, and listens to what it sends to the speakers.

A page test can't hear anything, and a claim can't name the browser's calls.
"""
import contextlib
import http.server
import json
import os
import shutil
import signal
import subprocess
import tempfile
import threading
import time

# This runs before the page does, and puts a meter in front of the speakers. Times are on the
# audio's own clock, which stands still once the audio is closed.
METER = """
const meters = [];

window.AudioContext = class extends AudioContext {
  constructor(...options) {
    super(...options);
    this.meter = { node: new AnalyserNode(this), clickedAt: 0, heardAt: -1 };
    this.meter.node.connect(super.destination);
    meters.push(this.meter);
  }

  get destination() { return this.meter.node; }
};

addEventListener("click", () => {
  for (const meter of meters) meter.clickedAt = meter.node.context.currentTime;
}, { capture: true });

setInterval(() => {
  for (const meter of meters) {
    const samples = new Float32Array(meter.node.fftSize);
    meter.node.getFloatTimeDomainData(samples);
    if (samples.some(sample => sample > 0.002)) meter.heardAt = meter.node.context.currentTime;
  }
}, 10);

window.secondsHeard = () => Math.max(0, ...meters.map(meter => meter.heardAt - meter.clickedAt));
"""


class Tab:
    """Drives one tab by Chromium's DevTools protocol, in which a zero byte ends each message."""

    def __init__(self, chromium):
        self.chromium, self.last_id, self.session = chromium, 0, {}
        target = self.call("Target.createTarget", url="about:blank")
        self.session = self.call("Target.attachToTarget", flatten=True, **target)

    def call(self, method, **params):
        self.last_id += 1
        request = {"id": self.last_id, "method": method, "params": params, **self.session}
        self.chromium.stdin.write(json.dumps(request).encode() + b"\0")
        self.chromium.stdin.flush()
        while (reply := self.receive()).get("id") != self.last_id:
            pass
        assert "result" in reply and "exceptionDetails" not in reply["result"], reply
        return reply["result"]

    def receive(self):
        message = b""
        while (byte := self.chromium.stdout.read(1)) != b"\0":
            assert byte, "Chromium has stopped"
            message += byte
        return json.loads(message)

    def value_of(self, expression):
        reply = self.call("Runtime.evaluate", expression=expression, returnByValue=True)
        return reply["result"].get("value")

    def box_of(self, label):
        return self.value_of(f"""[...document.querySelectorAll("button")]
            .find(button => (button.ariaLabel ?? button.textContent) == "{label}")
            ?.getBoundingClientRect().toJSON()""")

    def click(self, label):
        box = self.box_of(label)
        x, y = box["x"] + box["width"] / 2, box["y"] + box["height"] / 2
        for kind in ["mousePressed", "mouseReleased"]:
            self.call("Input.dispatchMouseEvent", type=kind, x=x, y=y, button="left", clickCount=1)

    def seconds_heard(self):
        """How long after the latest click there was still some sound."""
        return self.value_of("secondsHeard()")


class Site(http.server.SimpleHTTPRequestHandler):
    def __init__(self, *arguments):
        super().__init__(*arguments, directory=os.environ["SITE"])

    def log_message(self, *_):
        pass


def becomes_true(condition):
    deadline = time.monotonic() + 20
    while not condition():
        if time.monotonic() > deadline:
            return False
        time.sleep(0.01)
    return True


@contextlib.contextmanager
def open_page():
    server = http.server.ThreadingHTTPServer(("127.0.0.1", 0), Site)
    threading.Thread(target=server.serve_forever, daemon=True).start()
    names = [os.environ.get("CHROME"), os.environ.get("CHROME_PATH")]
    names += ["chromium", "chromium-browser", "google-chrome", "chrome-headless-shell"]
    program = next((name for name in names if name and shutil.which(name)), None)
    assert program, "this test needs Chromium"

    with tempfile.TemporaryDirectory(ignore_cleanup_errors=True) as profile:
        # Chromium takes the protocol on descriptors 3 and 4. Its sandbox can't run as root.
        command = ["sh", "-c", 'exec "$@" 3<&0 4>&1 </dev/null >/dev/null 2>&1', "sh", program]
        command += ["--headless", "--no-sandbox", "--mute-audio", "--remote-debugging-pipe"]
        command += ["--disable-background-networking", "--disable-gpu", f"--user-data-dir={profile}"]
        with subprocess.Popen(command, stdin=subprocess.PIPE, stdout=subprocess.PIPE) as chromium:
            try:
                tab = Tab(chromium)
                tab.call("Page.enable")
                tab.call("Page.addScriptToEvaluateOnNewDocument", source=METER)
                tab.call("Page.navigate", url=f"http://127.0.0.1:{server.server_port}/")
                assert becomes_true(lambda: tab.box_of("Strum")), "the page didn't load"
                yield tab
            finally:
                chromium.terminate()


def give_up(*_):
    raise TimeoutError("Chromium has hung")


signal.signal(signal.SIGALRM, give_up)
signal.alarm(120)

with open_page() as tab:
    tab.click("Stroke")
    assert becomes_true(lambda: tab.seconds_heard() > 0.2), "a purr wasn't heard"
    tab.click("Sound")
    time.sleep(2.5)
    assert tab.seconds_heard() < 0.25, f"a purr outlasted the switch by {tab.seconds_heard():.2f} s"

    tab.click("Strum")
    time.sleep(1.5)
    assert tab.seconds_heard() == 0, "a strum was heard with the sound off"

    # This also shows that the first purr had far longer to run.
    tab.click("Sound")
    tab.click("Stroke")
    assert becomes_true(lambda: tab.seconds_heard() > 1.5), "a whole purr wasn't heard"

with open_page() as tab:
    tab.click("Strum")
    assert becomes_true(lambda: tab.seconds_heard() > 0.5), "a strum wasn't heard"

# A fall takes seven tenths of a second, and nothing is heard until it ends.
with open_page() as tab:
    tab.click("Wedge")
    tab.click("Unwedge")
    assert becomes_true(lambda: tab.seconds_heard() > 0.6), "a pencil's clatter wasn't heard"
