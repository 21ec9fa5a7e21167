#!/usr/bin/env python3
# Works at the desk in Chromium, for what a scene can't do: a double click that takes time, and a
# line on which everything is slow.
import contextlib, datetime, json, os, shutil, subprocess, time
from built_server import SITE, Client, library, wait_until

CHROMIUM = os.environ.get("CHROME_PATH") or shutil.which("chromium")


# A colleague's call. It has its own connection, since the server may close one that's left idle.
def call(export, **arguments):
    return Client(head.cookie).call(export, **arguments)


def card_with(name, books, kinds=()):
    number = call("desk/issue", name=name)
    expires = str(datetime.date.today() + datetime.timedelta(days=30))
    for kind in kinds:
        call("evidence/record", number=number, brought={"kind_id": kind, "source": "The city", "expires": expires})
    for book in books:
        call("loans/lend", number=number, scanned=book, title="")
    return number


def books_on(number):
    return [loan["barcode"] for loan in call("desk/card", number=number)["report"]["loans"]]


class Tab:
    def __init__(self, cookie):
        # Chromium reads the DevTools protocol from descriptor 3, and writes it to 4.
        flags = "--headless --no-sandbox --disable-background-networking --user-data-dir=profile"
        command = f'exec "$0" {flags} --window-size=1280,900 --remote-debugging-pipe 3<&0 4>&1 >chromium.log 2>&1'
        self.browser = subprocess.Popen(["sh", "-c", command, CHROMIUM], stdin=subprocess.PIPE, stdout=subprocess.PIPE)
        self.session = {}
        target = self.send("Target.createTarget", url="about:blank")
        self.session = self.send("Target.attachToTarget", flatten=True, **target)
        name, value = cookie.split("=", 1)
        self.send("Network.setCookie", url=SITE, name=name, value=value)
        self.send("Page.enable")

    def send(self, method, **params):
        self.browser.stdin.write(json.dumps({"id": 1, "method": method, "params": params} | self.session).encode() + b"\0")
        self.browser.stdin.flush()
        while True:
            message = json.loads(b"".join(iter(lambda: self.browser.stdout.read(1).strip(b"\0"), b"")))

            # Chromium asks before a page is left with a call unanswered, and would wait for ever.
            assert message.get("method") != "Page.javascriptDialogOpening", message
            if "id" in message:
                assert "result" in message, message
                return message["result"]

    def evaluate(self, expression):
        return self.send("Runtime.evaluate", expression=expression, returnByValue=True)["result"].get("value")

    def text(self):
        return self.evaluate("document.body.innerText") or ""

    def wait_for(self, words):
        wait_until(words, lambda: words in self.text())

    def visit(self, address):
        self.set_latency(0)
        self.send("Page.navigate", url=SITE + address)
        wait_until(address, lambda: self.evaluate("document.readyState + location.pathname") == "complete" + address)

        # The server draws the first screen, and its script is running once a key moves the focus.
        # If a key comes too soon, Stet may drop those that follow until a pause of two seconds.
        probe = """document.activeElement.blur();
            document.body.dispatchEvent(new KeyboardEvent("keydown", {key: "x"}));
            document.activeElement.id"""
        wait_until("the page's script", lambda: self.evaluate(probe) == "barcode", pause=2.5)

    def click(self, selector, times=1, gap=0.15):
        box = self.evaluate(f"document.querySelector({json.dumps(selector)}).getBoundingClientRect().toJSON()")
        middle = {"x": box["x"] + box["width"] / 2, "y": box["y"] + box["height"] / 2}
        for count in range(1, times + 1):
            if count > 1:
                time.sleep(gap)
            for kind in ["mousePressed", "mouseReleased"]:
                self.send("Input.dispatchMouseEvent", type=kind, button="left", clickCount=count, **middle)

    def scan(self, barcode):
        for typed in barcode + "\r":
            key = {"key": "Enter" if typed == "\r" else typed, "windowsVirtualKeyCode": ord(typed)}
            self.send("Input.dispatchKeyEvent", type="keyDown", text=typed, **key)
            self.send("Input.dispatchKeyEvent", type="keyUp", **key)

    # This goes by keyboard, since an answer can move the link between finding it and clicking it.
    def follow(self, address):
        self.evaluate(f"document.querySelector(`a[href='{address}']`).focus()")
        self.scan("")

    def set_latency(self, ms):
        self.send("Network.enable")
        self.send("Network.emulateNetworkConditions", offline=False, latency=ms, downloadThroughput=-1, uploadThroughput=-1)

    def close(self):
        self.browser.stdin.close()
        self.browser.wait()


def scan_after_a_double_click(tab):
    thandi = card_with("Thandi", ["A1", "A2"])
    tab.visit(f"/desk/{thandi}")
    tab.click("[aria-label='Return A1']", times=2)
    time.sleep(1)
    tab.scan("C1")
    wait_until("the scan", lambda: books_on(thandi) not in [["A1", "A2"], ["A2"]])
    assert books_on(thandi) == ["A2", "C1"], books_on(thandi)
    tab.wait_for("C1 is lent")


# The second half comes after the first has been answered, and the button has rested.
def renew_by_a_slow_double_click(tab):
    tab.visit(f"/desk/{card_with('Sipho', ['S1'])}")
    tab.click("[aria-label='Renew S1']", times=2, gap=1)
    tab.wait_for("S1 wasn't renewed.")
    time.sleep(1)
    sent = tab.evaluate("performance.getEntriesByType('resource').map(it => it.name)")
    assert sum("/loans/renew" in address for address in sent) == 1, sent


def lend_behind_ten_returns(tab):
    books = [f"K{n}" for n in range(1, 11)]
    gogo, ann = card_with("Gogo", books, ["identity", "bill"]), card_with("Ann", [])
    tab.visit("/desk")
    tab.set_latency(700)
    for book in books:
        time.sleep(0.3)
        tab.scan(book)
    tab.follow(f"/desk/{ann}")
    tab.wait_for("Barcode to lend")
    tab.scan("K10")
    tab.wait_for("K10 is lent")
    assert (books_on(gogo), books_on(ann)) == ([], ["K10"])


def leave_before_the_answers(tab):
    card_with("Nomsa", ["B001"])
    lwazi = card_with("Lwazi", [])
    tab.visit(f"/desk/{lwazi}")
    tab.set_latency(1500)
    for book in ["L1", "B001"]:
        tab.scan(book)
    tab.click("nav a[href='/desk']")
    tab.wait_for("Barcode to return")
    tab.wait_for(f"A scan failed on card {lwazi}.")
    assert books_on(lwazi) == ["L1"] and "B001" not in tab.text() and "out to Nomsa" not in tab.text()


# Each refusal follows its loan, which mustn't hold up the scans behind it.
def pile_up_refusals(tab):
    books = [f"P{n}" for n in range(40)]
    for first in range(4):
        card_with("Pumla", books[first::4], ["identity", "bill"])
    tab.visit(f"/desk/{card_with('Zola', [])}")
    tab.set_latency(300)
    for book in books:
        tab.scan(book)
    tab.wait_for("P39 wasn't lent. It's already out to Pumla")
    for book in books:
        call("loans/return_scanned", scanned=book)
    wait_until("the names to go", lambda: tab.text().count("That loan has ended.") == 40)
    assert "Pumla" not in tab.text()


if not CHROMIUM:
    with open(os.environ["SKIP_FILE"], "w") as skip:
        skip.write("Chromium wasn't found")
    raise SystemExit

with library() as head, contextlib.closing(Tab(head.cookie)) as tab:
    scan_after_a_double_click(tab)
    renew_by_a_slow_double_click(tab)
    lend_behind_ten_returns(tab)
    leave_before_the_answers(tab)
    pile_up_refusals(tab)
