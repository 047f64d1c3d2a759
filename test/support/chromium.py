"""Drives Chromium, for what a page test can't do, such as dividing a printout into sheets."""
import base64
import json
import os
import select
import shutil
import subprocess
import sys

from .server import URL, wait_for


class Chromium:
    def __enter__(self):
        program = os.environ.get("CHROME") or os.environ.get("CHROME_PATH") or shutil.which("chromium")
        if not program:
            with open(os.environ["SKIP_FILE"], "w") as reason:
                reason.write("Chromium isn't installed")
            sys.exit()

        # It reads commands from descriptor 3, and answers on 4. As root, it can't use its sandbox.
        flags = ["--headless", "--remote-debugging-pipe", f"--user-data-dir={os.path.abspath('profile')}"]
        flags += ["--no-sandbox"] if os.getuid() == 0 else []
        command = ["sh", "-c", 'exec "$@" 3<&0 4>&1 </dev/null >chromium.log 2>&1', "sh", program, *flags]
        self.process = subprocess.Popen(command, stdin=subprocess.PIPE, stdout=subprocess.PIPE)
        self.session, self.unread, self.last_id = {}, b"", 0
        return self

    def __exit__(self, *_):
        self.process.stdin.close()
        self.process.wait(30)

    def send(self, method, **params):
        self.last_id += 1
        command = dict(id=self.last_id, method=method, params=params) | self.session
        self.process.stdin.write(json.dumps(command).encode() + b"\0")
        self.process.stdin.flush()
        while True:
            while b"\0" not in self.unread:
                assert select.select([self.process.stdout], [], [], 120)[0], f"no answer to {method}"
                more = os.read(self.process.stdout.fileno(), 1 << 20)
                assert more, open("chromium.log").read()
                self.unread += more
            message, self.unread = self.unread.split(b"\0", 1)
            reply = json.loads(message)
            if reply.get("id") == self.last_id:
                # A page that's being replaced gives an error, after which `wait_for` tries again.
                if "error" in reply:
                    raise ConnectionError(reply)
                return reply["result"]

    def run(self, script):
        reply = self.send("Runtime.evaluate", expression=script, returnByValue=True, userGesture=True)
        assert "exceptionDetails" not in reply, reply
        return reply["result"].get("value")

    def wait_until(self, condition):
        """A screen that the server drew has marked buttons and forms, which do nothing until its script starts."""
        is_waking = "document.querySelector('[data-stet-presses], [data-stet-call]')"
        wait_for(lambda: self.run(f"!!({condition}) && !{is_waking}"))

    def wait_to_show(self, text):
        self.wait_until(f"document.body?.innerText.includes({json.dumps(text)})")

    def sign_in(self, name, path):
        """Goes on in a new window, which shares nothing with the last."""
        self.session = {}
        target = self.send("Target.createTarget", url="about:blank", **self.send("Target.createBrowserContext"))
        self.session = self.send("Target.attachToTarget", **target, flatten=True)
        self.send("Emulation.setDeviceMetricsOverride", width=1280, height=900, deviceScaleFactor=1, mobile=False)
        self.send("Page.navigate", url=URL + path)
        self.type("Email", f"{name}@example.com")
        self.type("Password", "a-password")
        self.click("Sign in")

    def type(self, label, text):
        field = f"document.querySelector('[aria-label={json.dumps(label)}]')"
        self.wait_until(field)
        self.run(f"{field}.focus(); {field}.select()")
        self.send("Input.insertText", text=text)

    def click(self, label):
        """Presses the last button or link that shows this label."""
        buttons = "[...document.querySelectorAll('button:enabled, a')]"
        button = f"{buttons}.findLast(it => it.innerText.trim() == {json.dumps(label)})"
        self.wait_until(button)
        self.run(f"{button}.click()")

    def print_on_a4(self, **options):
        """Returns a PDF, without the browser's headers."""
        return base64.b64decode(self.send("Page.printToPDF", paperWidth=8.27, paperHeight=11.69, **options)["data"])
