#!/usr/bin/env python3
"""Takes a tab of Chromium to another site and back, which a page test can't do."""
import fcntl, functools, http.server, json, os, random, shutil, subprocess, sys, tempfile
import threading, time


class Tab:
    """A tab of Chromium, driven through its debugging pipe."""

    def __init__(self, chromium, profile):
        (its_input, commands), (replies, its_output) = os.pipe(), os.pipe()

        # Chromium looks for the pipe at descriptors 3 and 4.
        def connect():
            ends = [fcntl.fcntl(end, fcntl.F_DUPFD, 10) for end in (its_input, its_output)]
            os.dup2(ends[0], 3)
            os.dup2(ends[1], 4)

        flags = ["--headless", "--no-sandbox", "--remote-debugging-pipe", "--window-size=1280,900"]
        self.process = subprocess.Popen(
            [chromium, *flags, f"--user-data-dir={profile}"],
            preexec_fn=connect, close_fds=False, stderr=subprocess.DEVNULL)
        os.close(its_input)
        os.close(its_output)
        self.commands, self.replies, self.unread, self.count = commands, replies, b"", 0
        self.session = {}
        target = self.call("Target.createTarget", url="about:blank")
        self.session = self.call("Target.attachToTarget", flatten=True, **target)

    def call(self, method, **params):
        self.count += 1
        command = {"id": self.count, "method": method, "params": params, **self.session}
        os.write(self.commands, json.dumps(command).encode() + b"\0")
        while True:
            while b"\0" not in self.unread:
                self.unread += os.read(self.replies, 1 << 16) or sys.exit("Chromium has gone")
            message, self.unread = self.unread.split(b"\0", 1)
            reply = json.loads(message)
            if reply.get("id") == self.count:
                return reply.get("result", {})

    def ask(self, script):
        """Gives None while the tab is between pages."""
        reply = self.call("Runtime.evaluate", expression=script, returnByValue=True)
        return reply.get("result", {}).get("value")

    def expect(self, script, wanted=True):
        deadline = time.monotonic() + 40
        while (found := self.ask(script)) != wanted:
            assert time.monotonic() < deadline, f"{script} is {found}, and not {wanted}"
            time.sleep(0.05)

    def leave(self, script):
        """Runs a script that leaves the page, and waits for the next one."""
        self.ask(f"window.left = true; onpageshow = () => window.left = false; {script}")
        self.expect("!window.left && document.readyState == 'complete'")
        time.sleep(0.2)

    def visit(self, address):
        self.leave(f"location.href = '{address}'")

    def go(self, steps):
        """No steps is a reload."""
        self.leave(f"history.go({steps})")

    def press(self, label):
        self.expect(f"{button(label)}.disabled", False)
        self.ask(f"{button(label)}.click()")

    def close(self):
        self.session = {}
        self.call("Browser.close")
        self.process.wait()


def button(label):
    return (f"[...document.querySelectorAll('button')]"
            f".find(it => (it.ariaLabel ?? it.textContent) == '{label}')")


def texts(selector):
    return f"[...document.querySelectorAll('{selector}')].map(it => it.textContent.trim())"


def race_to(tab, nights_from_3_july):
    tab.press("Launch the canoes")
    tab.expect("document.activeElement.id", "wall")
    for _ in range(nights_from_3_july + 1):
        tab.ask("document.activeElement.dispatchEvent("
                "new KeyboardEvent('keydown', { key: 'ArrowRight', bubbles: true }))")
    tab.press("Drop anchors")


def back_keeps_the_buckets(tab, site, elsewhere):
    def expect_kettle_bank():
        tab.expect(texts(".workshop h2, .total b"), ["Kettle Bank Reef 3 of 4", "9", "0"])

    tab.visit(f"{site}/?voyage=7")
    race_to(tab, 110)  # 21 October
    tab.press("Sail on to Plum Shoals")
    tab.visit(elsewhere)
    tab.visit(f"{site}/?voyage=7")
    race_to(tab, 147)  # 27 November
    tab.press("Sail on to Kettle Bank")
    expect_kettle_bank()
    for steps in [-1, -1]:
        tab.go(steps)
    expect_kettle_bank()
    tab.go(0)
    expect_kettle_bank()
    for steps in [1, 1]:
        tab.go(steps)
    expect_kettle_bank()


def another_voyage_stays_as_it_was_left(tab, site, elsewhere):
    tab.visit(f"{site}/?voyage=7")
    race_to(tab, 110)
    tab.expect(texts(".total b"), ["5", "0"])
    for address in [elsewhere, f"{site}/?voyage=8"]:
        tab.visit(address)
    tab.go(-2)
    tab.expect(texts(".total b"), ["5", "0"])

    # It's the tab's kept voyage again, though nothing has been played since.
    for address in [elsewhere, f"{site}/?voyage=7"]:
        tab.visit(address)
    tab.expect(texts(".total b"), ["5", "0"])


def any_walk_finds_the_kept_voyage_as_it_was_played(tab, site, elsewhere):
    paddlers = texts(".score strong")
    addresses = [f"{site}/?voyage=7", f"{site}/?voyage=7", f"{site}/?voyage=8", elsewhere]
    luck = random.Random(1)
    history, place, kept, last_played = [], -1, None, None
    for step in range(50):
        if place < 1 or luck.random() < 0.5:
            address = luck.choice(addresses)
            tab.visit(f"{address}&step={step}")
            history[place + 1:] = [address]
            place += 1
        else:
            steps = luck.randint(max(-place, -3), min(len(history) - 1 - place, 3))
            tab.go(steps)
            place += steps
        if history[place] == elsewhere:
            continue

        tab.expect(f"{paddlers}.length", 2)
        if history[place] == kept:
            tab.expect(paddlers, last_played)
        has_rufus = "Rufus" in tab.ask(paddlers)
        tab.press("Play a friend" if has_rufus else "Play Rufus")
        kept, last_played = history[place], ["Mango", "Taro"] if has_rufus else ["You", "Rufus"]
        tab.expect(paddlers, last_played)


class QuietFiles(http.server.SimpleHTTPRequestHandler):
    def log_message(self, *_):
        pass


def serve(folder):
    files = functools.partial(QuietFiles, directory=folder)
    server = http.server.ThreadingHTTPServer(("127.0.0.1", 0), files)
    threading.Thread(target=server.serve_forever, daemon=True).start()
    return server.server_port


if __name__ == "__main__":
    names = [os.environ.get("CHROME"), os.environ.get("CHROME_PATH"), "chromium", "google-chrome"]
    chromium = next(filter(shutil.which, filter(None, names)), None) or sys.exit("no Chromium")
    for case in [
        back_keeps_the_buckets,
        another_voyage_stays_as_it_was_left,
        any_walk_finds_the_kept_voyage_as_it_was_played,
    ]:
        with tempfile.TemporaryDirectory(ignore_cleanup_errors=True) as folder:
            os.mkdir(f"{folder}/empty")
            site = f"http://127.0.0.1:{serve(os.environ['SITE'])}"
            elsewhere = f"http://localhost:{serve(f'{folder}/empty')}/?elsewhere"
            tab = Tab(chromium, f"{folder}/profile")
            try:
                case(tab, site, elsewhere)
            finally:
                tab.close()
