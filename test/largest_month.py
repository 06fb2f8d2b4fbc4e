#!/usr/bin/env python3
"""Loads a file of nearly the largest size into the built site, corrects it, reloads, loads it
again with new evidence, amends and voids a ticket, frees a paired exit, and turns down a stray."""
import functools
import http.server
import json
import os
import shutil
import subprocess
import tempfile
import threading

TRUCKS = 1000
HEADER = "ticket,date,time,vehicle,hauler,material,loaded_lb,exit_lb,stored_lb,rate"


def month():
    """Each truck comes twice a day. One in ten is a ton heavier than on file, one in ten leaves
    a stray exit, and one in ten has a wrong figure between its first visit and its last."""
    lines = [HEADER]
    for truck in range(TRUCKS):
        empty = 32000 if truck % 10 == 0 else 30000
        for visit in range(60):
            when = f"2026-03-{visit // 2 + 1:02},{8 + visit % 2 * 5:02}:00"
            out = empty if visit == 0 or (truck % 10 == 2 and visit == 59) else ""
            stored = 36000 if truck % 10 == 2 and not out else 30000
            lines.append(f"{len(lines)},{when},T-{truck},Hauler {truck % 40},Trash,44000,{out},{stored},50")
        if truck % 10 == 1:
            lines.append(f"{len(lines)},2026-03-{truck % 29 + 2:02},08:20,T-{truck},,,,{empty},,")
    return "\n".join(lines)


class Browser:
    """Drives Chromium over its debugging pipe, which is file descriptors 3 and 4."""

    def __init__(self, profile):
        chromium = os.environ.get("CHROME_PATH") or shutil.which("chromium")
        flags = ["--headless", "--no-sandbox", "--remote-debugging-pipe", f"--user-data-dir={profile}"]
        self.process = subprocess.Popen(
            ["sh", "-c", 'exec "$@" 3<&0 4>&1 >/dev/null 2>&1', "sh", chromium, *flags],
            stdin=subprocess.PIPE,
            stdout=subprocess.PIPE,
        )
        self.session = {}
        target = self.call("Target.createTarget", url="about:blank")
        self.session = self.call("Target.attachToTarget", flatten=True, **target)

    def call(self, method, **params):
        request = {"id": 1, "method": method, "params": params, **self.session}
        self.process.stdin.write(json.dumps(request).encode() + b"\0")
        self.process.stdin.flush()
        while "id" not in (reply := self.receive()):
            pass
        assert "result" in reply, reply
        return reply["result"]

    def receive(self):
        message = b""
        while (byte := self.process.stdout.read(1)) != b"\0":
            assert byte, "Chromium has quit"
            message += byte
        return json.loads(message)

    def step(self, name, script, selector, text):
        """Runs the script, and waits up to a minute for an element to show the text, or for None to go."""
        reply = self.call("Runtime.evaluate", awaitPromise=True, expression=f"""(async () => {{
            const find = selector => document.querySelector(selector), start = performance.now();
            {script};
            while (find({json.dumps(selector)})?.textContent != {json.dumps(text)}) {{
                if (performance.now() - start > 60000) throw document.body.innerText.slice(0, 500);
                await new Promise(done => setTimeout(done, 10));
            }}
            return Math.round(performance.now() - start);
        }})()""")
        assert "exceptionDetails" not in reply, f"{name}: {reply['result']}"
        print(f"{name}: {reply['result']['value']} ms")


def drop(text):
    return f"""
        const dataTransfer = new DataTransfer();
        dataTransfer.items.add(new File([{json.dumps(text)}], "large.csv"));
        find(".drop-zone").dispatchEvent(new DragEvent("drop", {{dataTransfer, bubbles: true}}))"""


def enter(selector, text):
    return f"""
        find({json.dumps(selector)}).value = {json.dumps(text)};
        find({json.dumps(selector)}).dispatchEvent(new InputEvent("input", {{bubbles: true}}))"""


def check(browser, address):
    screen = "find('.screens [role=tab]:nth-child({})').click()".format

    browser.call("Page.navigate", url=address)
    browser.step("open", "", ".waiting", "10")
    browser.step("choose", "find('.lit').click()", "dialog .primary", "Choose a CSV file")
    browser.step("read", drop(month()), "dialog .primary", "Load 60,000 tickets")
    browser.step("load", "find('dialog .primary').click()", ".waiting", "300")
    browser.step("reprice", "find('aside .primary').click()", ".waiting", "299")
    browser.call("Page.navigate", url="about:blank")
    browser.step("leave", "", "body", "")
    browser.call("Page.navigate", url=address)
    browser.step("return", "", ".waiting", "299")
    browser.step("vehicles", screen(2), "h1", "Every vehicle")
    browser.step("tickets", screen(3), "h1", "Every ticket")
    # The truck's 59 unweighed visits are each credited for a ton, at $50.
    browser.step("corrections", screen(5), ".balance strong", "$2,950.00")

    # T-2's case is next, and the second export adds an exit for one of its tickets.
    browser.step("queue", screen(1), ".who .plate", "T-2")
    browser.step("verdict", "find('aside [role=tab]').click()", "aside .primary", "Accept all 58 tickets")
    browser.step("accept", "find('aside .primary').click()", ".waiting", "298")
    browser.step("choose", "find('.lit').click()", "dialog .primary", "Choose a CSV file")
    fuller = month() + "\nX,2026-03-09,08:20,T-2,,,,30000,,"
    browser.step("reread", drop(fuller), ".lost li", "Accepted 58 tickets")
    browser.step("reload", "find('dialog .primary').click()", ".waiting", "300")

    # T-2's first doubtful ticket is billed 8,000 lb, at $200.
    amend = "find('aside [role=tab]:last-child').click()"
    browser.step("form", amend, "form .note", "Nothing is changed yet. Enter a new weight.")
    browser.step("retype", enter(".weights input", "45000"), ".outcome strong", "Charge $25.00 more")
    browser.step("note", enter("input.why", "Misread"), "form .note", None)
    browser.step("amend", "find('aside .primary').click()", ".slip .why", "Misread")
    browser.step("form", amend, "form .note", "Nothing is changed yet. Enter a new weight.")
    browser.step("tick", "find('form [type=checkbox]').click()", ".outcome strong", "Credit $225.00")
    browser.step("note", enter("input.why", "Entered twice"), "form .note", None)
    browser.step("void", "find('aside .primary').click()", ".slip .why", None)
    browser.step("decisions", screen(4), ".decisions .why", "Entered twice")
    browser.step("take back", "find('.decisions li > button').click()", ".decisions .why", "Misread")

    # The first stray that seems to fit is T-261's. Two other trucks' strays repeat its weighing.
    browser.step("queue", screen(1), ".queue h2 span", "199")
    browser.step("stray", "find('.queue section:nth-child(2) .case').click()", ".who .plate", "T-261")
    browser.step("pair", "find('aside .primary').click()", ".waiting", "297")
    browser.step("decisions", screen(4), ".decisions strong", "Paired ticket 15689 with exit 15747")
    browser.step("ticket", "find('.decisions .link').click()", ".slip h2", "Ticket 15689")
    browser.step("form", amend, "form .note", "Nothing is changed yet. Enter a new weight.")
    frees = "This frees exit 15747, 30,000 lb at 08:20, for other tickets."
    browser.step("tick", "find('form [type=checkbox]').click()", ".frees", frees)
    browser.step("note", enter("input.why", "Entered twice"), "form .note", None)
    browser.step("free", "find('aside .primary').click()", ".waiting", "299")
    browser.step("decisions", screen(4), ".decisions .badge", "Set aside")
    browser.step("take back", "find('.decisions li > button').click()", ".waiting", "297")

    # The next stray is turned down, and stays so through a reload of the page.
    browser.step("queue", screen(1), ".queue h2 span", "199")
    browser.step("stray", "find('.queue section:nth-child(2) .case').click()", "h1", "A stray exit seems to fit")
    browser.step("verdict", "find('aside [role=tab]').click()", "aside .primary", "Accept the ticket")
    browser.step("turn down", "find('aside .primary').click()", ".waiting", "296")
    browser.call("Page.navigate", url="about:blank")
    browser.step("leave", "", "body", "")
    browser.call("Page.navigate", url=address)
    browser.step("return", "", ".waiting", "296")


def main():
    handler = functools.partial(http.server.SimpleHTTPRequestHandler, directory=os.environ["SITE"])
    server = http.server.ThreadingHTTPServer(("127.0.0.1", 0), handler)
    threading.Thread(target=server.serve_forever, daemon=True).start()
    with tempfile.TemporaryDirectory(ignore_cleanup_errors=True) as profile:
        browser = Browser(profile)
        try:
            check(browser, f"http://127.0.0.1:{server.server_port}/")
        finally:
            browser.process.terminate()
            browser.process.wait()


main()
