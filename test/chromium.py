"""Drives Chromium by its debugging pipe, for what a scene's tabs can't do."""
import fcntl
import json
import os
import shutil
import subprocess
import time

PATH = os.environ.get("CHROME_PATH") or shutil.which("chromium") or shutil.which("google-chrome")


class Browser:
    """Its profile is in the current folder, and `host` leads to this machine."""

    def __init__(self, host):
        (its_input, self.output), (replies, its_output) = os.pipe(), os.pipe()

        def give_pipes():
            ends = [fcntl.fcntl(end, fcntl.F_DUPFD, 10) for end in (its_input, its_output)]
            os.dup2(ends[0], 3)
            os.dup2(ends[1], 4)

        flags = ["--headless", "--no-sandbox", "--no-proxy-server", "--remote-debugging-pipe"]
        flags += ["--user-data-dir=profile", f"--host-resolver-rules=MAP {host} 127.0.0.1"]
        self.process = subprocess.Popen(
            [PATH, *flags], preexec_fn=give_pipes, close_fds=False, stderr=subprocess.DEVNULL
        )
        os.close(its_input)
        os.close(its_output)
        self.replies, self.unread, self.count = replies, b"", 0

    def send(self, method, session=None, **params):
        self.count += 1
        message = {"id": self.count, "method": method, "params": params}
        if session:
            message["sessionId"] = session
        os.write(self.output, json.dumps(message).encode() + b"\0")
        while True:
            while b"\0" not in self.unread:
                more = os.read(self.replies, 1 << 16)
                assert more, "Chromium has gone"
                self.unread += more
            text, self.unread = self.unread.split(b"\0", 1)
            reply = json.loads(text)
            if reply.get("id") == self.count:
                return reply.get("result", {})

    def open(self, address):
        tab = Tab(self, self.send("Target.createTarget", url="about:blank")["targetId"])
        tab.visit(address)
        return tab

    def close(self):
        self.send("Browser.close")
        self.process.wait()


class Tab:
    def __init__(self, browser, target):
        self.browser, self.target = browser, target
        self.session = browser.send("Target.attachToTarget", targetId=target, flatten=True)["sessionId"]

    def send(self, method, **params):
        return self.browser.send(method, self.session, **params)

    def run(self, script):
        reply = self.send("Runtime.evaluate", expression=script, returnByValue=True, userGesture=True)
        return reply.get("result", {}).get("value")

    def until(self, script):
        """Brings the tab to the front, and waits for the script to be true there."""
        self.send("Page.bringToFront")
        for _ in range(300):
            if self.run(f"!!({script})"):
                return
            time.sleep(0.1)
        raise AssertionError(f"Never true: {script}\nThe page shows:\n{self.text()}")

    def text(self):
        return self.run("document.body.innerText")

    def load(self, method, **params):
        self.run("window.isLastPage = true")
        self.send(method, **params)
        self.until("!window.isLastPage && document.readyState == 'complete' && document.querySelector('h1')")

    def visit(self, address):
        self.load("Page.navigate", url=address)

    def reload(self):
        self.load("Page.reload")

    def duplicate(self):
        """The copy starts with this tab's session storage, as it does from the browser's menu."""
        earlier = {it["targetId"] for it in self.browser.send("Target.getTargets")["targetInfos"]}
        self.run("void window.open(location.href)")
        targets = self.browser.send("Target.getTargets")["targetInfos"]
        [copy] = [it for it in targets if it["type"] == "page" and it["targetId"] not in earlier]
        return Tab(self.browser, copy["targetId"])

    def close(self):
        self.browser.send("Target.closeTarget", targetId=self.target)

    def click(self, label):
        control = f"[...document.querySelectorAll('a, button')].find(it => it.innerText.trim() == {json.dumps(label)})"
        self.until(control)
        self.run(f"{control}.click()")

    def type(self, label, text):
        self.until(field(label))
        self.run(f"{field(label)}.focus(); {field(label)}.select()")
        self.send("Input.insertText", text=text)


def field(label):
    """A script for the field that has this label."""
    name = "(it.ariaLabel ?? it.labels[0]?.innerText.trim())"
    return f"[...document.querySelectorAll('input')].find(it => {name} == {json.dumps(label)})"
