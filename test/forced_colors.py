#!/usr/bin/env python3
"""Reads the built page's pixels in forced colors, which Stet's page tests can't turn on."""
import functools
import http.server
import json
import os
import shutil
import signal
import statistics
import subprocess
import tempfile
import threading
import time

# The luminance of each pixel of a PNG, which the browser decodes.
LUMINANCES = """async png => {
  const image = await createImageBitmap(new Blob([Uint8Array.from(atob(png), c => c.charCodeAt())]))
  const pen = new OffscreenCanvas(image.width, image.height).getContext("2d")
  pen.drawImage(image, 0, 0)
  const linear = Array.from(pen.getImageData(0, 0, image.width, image.height).data, byte =>
    byte <= 10 ? byte / 3294.6 : ((byte / 255 + 0.055) / 1.055) ** 2.4)
  return Array.from({length: linear.length / 4}, (_, i) =>
    0.2126 * linear[4 * i] + 0.7152 * linear[4 * i + 1] + 0.0722 * linear[4 * i + 2])
}"""

# Each matching button's name, its box, and the box of just its first words.
BUTTONS = """selector => [...document.querySelectorAll(selector)].map(button => {
  const range = new Range()
  range.selectNode(document.createTreeWalker(button, NodeFilter.SHOW_TEXT, node =>
    node.data.trim() ? NodeFilter.FILTER_ACCEPT : NodeFilter.FILTER_SKIP).nextNode())
  const [box, words] = [button, range].map(part => part.getBoundingClientRect().toJSON())
  return {name: button.textContent, box, words}
})"""


class Tab:
    """A tab of Chromium, driven by its DevTools protocol."""

    def __init__(self, chromium):
        self.chromium, self.session, self.calls = chromium, {}, 0
        target = self.call("Target.createTarget", url="about:blank")
        self.session = self.call("Target.attachToTarget", flatten=True, **target)

    def call(self, method, **params):
        self.calls += 1
        message = {"id": self.calls, "method": method, "params": params, **self.session}
        self.chromium.stdin.write(json.dumps(message).encode() + b"\0")
        self.chromium.stdin.flush()
        while True:
            reply = json.loads(b"".join(iter(lambda: self.chromium.stdout.read(1) or b"\0", b"\0")))
            if reply.get("id") == self.calls:
                assert "result" in reply and "exceptionDetails" not in reply["result"], reply
                return reply["result"]

    def run(self, function, argument):
        code = f"({function})({json.dumps(argument)})"
        reply = self.call("Runtime.evaluate", expression=code, awaitPromise=True, returnByValue=True)
        return reply["result"].get("value")

    def luminances(self, box):
        # A button fades from one color to the next.
        self.run("() => document.getAnimations().forEach(fade => fade.finish())", None)
        clip = {side: box[side] for side in ["x", "y", "width", "height"]}
        return self.run(LUMINANCES, self.call("Page.captureScreenshot", clip={**clip, "scale": 1})["data"])

    def fill(self, button):
        return statistics.mode(self.luminances(button["box"]))

    def click(self, button):
        for step in ["mouseMoved", "mousePressed", "mouseReleased"]:
            self.call("Input.dispatchMouseEvent", type=step, button="left", clickCount=1,
                      x=button["words"]["x"] + 2, y=button["words"]["y"] + 2)

    def wait_for_buttons(self, selector):
        while not (buttons := self.run(BUTTONS, selector)):
            time.sleep(0.1)
        return buttons


def contrast(luminances):
    return (max(luminances) + 0.05) / (min(luminances) + 0.05)


def unreadable(tab, selector):
    for button in tab.wait_for_buttons(selector):
        if contrast(tab.luminances(button["words"])) < 4.5:
            yield f"{button['name']} can't be read"


def faults_of(tab):
    """Every button can be read, and whichever of a group is chosen stands out from the rest."""
    yield from unreadable(tab, "button:enabled")
    for group in [".grounds button", ".segmented button", ".trail"]:
        for index in range(len(tab.wait_for_buttons(group))):
            tab.click(tab.wait_for_buttons(group)[index])
            yield from unreadable(tab, group)
            tab.call("Input.dispatchMouseEvent", type="mouseMoved", x=0, y=0)
            yield from unreadable(tab, group)

            others = tab.wait_for_buttons(group)
            chosen = others.pop(index)
            if any(contrast([tab.fill(chosen), tab.fill(other)]) < 3 for other in others):
                yield f"{chosen['name']} doesn't stand out when it's chosen"


def check(tab, address):
    tab.call("Emulation.setDeviceMetricsOverride", width=1280, height=1200, deviceScaleFactor=1, mobile=False)
    tab.call("Page.navigate", url=address)

    # This leaves a trail to choose.
    tab.click(next(button for button in tab.wait_for_buttons("button") if button["name"] == "Let go"))
    tab.wait_for_buttons(".trail")

    faults = []
    for theme in ["light", "dark"]:
        media = {"forced-colors": "active", "prefers-color-scheme": theme, "prefers-reduced-motion": "reduce"}
        tab.call("Emulation.setEmulatedMedia", features=[{"name": k, "value": v} for k, v in media.items()])
        faults += [f"In {theme} forced colors, {fault}." for fault in sorted(set(faults_of(tab)))]
    assert not faults, "\n".join(faults)


class QuietHandler(http.server.SimpleHTTPRequestHandler):
    def log_message(self, *_):
        pass


def main():
    signal.alarm(300)  # Chromium ends with this script, since its pipe closes.
    handler = functools.partial(QuietHandler, directory=os.environ["SITE"])
    server = http.server.ThreadingHTTPServer(("127.0.0.1", 0), handler)
    threading.Thread(target=server.serve_forever, daemon=True).start()

    names = [os.environ.get("CHROME"), os.environ.get("CHROME_PATH"), "chromium", "chromium-browser", "google-chrome"]
    program = next(name for name in names if name and shutil.which(name))

    # Root can't have Chromium's sandbox. Stet's page tests go without it only when this is set.
    sandbox = ["--no-sandbox"] if os.environ.get("STET_NO_BROWSER_SANDBOX") == "1" else []
    with tempfile.TemporaryDirectory(ignore_cleanup_errors=True) as profile:
        # Chromium reads the protocol from descriptor 3, and answers on 4.
        command = ["sh", "-c", 'exec "$@" 3<&0 4>&1 >/dev/null 2>&1', "sh", program, "--headless", *sandbox,
                   "--disable-background-networking", "--remote-debugging-pipe", f"--user-data-dir={profile}"]
        with subprocess.Popen(command, stdin=subprocess.PIPE, stdout=subprocess.PIPE) as chromium:
            check(Tab(chromium), f"http://127.0.0.1:{server.server_port}/")


if __name__ == "__main__":
    main()
