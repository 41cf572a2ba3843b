#!/usr/bin/env python3
"""Times ticking a new piece in 30 languages beside 1,000 others, in Chromium. With the whole list, it
may take at most twice as long as with the others hidden. It needs a quiet machine, so the gate doesn't
run it. After `stet build`, run `PROGRAM=$PWD/tmp/main PORT=8099 slow/ticking_speed.py`."""
import contextlib, itertools, json, pathlib, subprocess, sys, tempfile, time
from concurrent.futures import ThreadPoolExecutor

sys.path.insert(0, str(pathlib.Path(__file__).resolve().parent.parent / "test"))
from support.server import ADMIN, PORT, Person, server

LANGUAGES = [f"Language {n}" for n in range(30)]


class Tab:
    """Drives Chromium by its DevTools protocol."""

    def __init__(self, chromium):
        self.chromium, self.ids, self.session = chromium, itertools.count(), {}
        target = self.send("Target.createTarget", url="about:blank")
        self.session = self.send("Target.attachToTarget", **target, flatten=True)

    def send(self, method, **params):
        id = next(self.ids)
        self.chromium.stdin.write(json.dumps({"id": id, "method": method, "params": params, **self.session}) + "\0")
        self.chromium.stdin.flush()
        while True:
            characters = iter(lambda: self.chromium.stdout.read(1) or sys.exit("Chromium ended"), "\0")
            reply = json.loads("".join(characters))
            if reply.get("id") == id:
                return reply["result"]

    def wait_for(self, expression):
        """Returns its value, once that's true and has been painted."""
        painted = f"new Promise(go => requestAnimationFrame(() => setTimeout(go))).then(() => {expression})"
        deadline = time.monotonic() + 120
        while time.monotonic() < deadline:
            reply = self.send("Runtime.evaluate", expression=painted, awaitPromise=True, returnByValue=True)
            if reply["result"].get("value"):
                return reply["result"]["value"]
        sys.exit(f"never true: {expression}")

    def click(self, element):
        self.wait_for(element + "?.isConnected")
        box = self.wait_for(f"({element}.scrollIntoViewIfNeeded(), {element}.getBoundingClientRect().toJSON())")
        for type in ["mousePressed", "mouseReleased"]:
            self.send("Input.dispatchMouseEvent", type=type, x=box["x"] + 5, y=box["y"] + 5, button="left", clickCount=1)


@contextlib.contextmanager
def open_tab(folder):
    flags = f"--headless --no-sandbox --remote-debugging-pipe --window-size=1280,800 --user-data-dir={folder}"
    with subprocess.Popen(f"exec chromium {flags} 3<&0 4>&1 >/dev/null 2>&1", shell=True, text=True,
                          stdin=subprocess.PIPE, stdout=subprocess.PIPE) as chromium:
        tab = Tab(chromium)
        try:
            yield tab
        finally:
            tab.session = {}
            tab.send("Browser.close")


def labeled(label):
    return f"""document.querySelector('[aria-label="{label}"]')"""


def button(text):
    return f"[...document.querySelectorAll('button')].find(it => it.innerText.trim() == '{text}')"


def fill_lists(artist):
    languages = [artist.call("languages/add", name=name) for name in LANGUAGES]

    def add_piece(n):
        id = artist.call("pieces/add", kind=["opening", "scene", "closing"][n % 3], details={"name": f"Piece {n}"})
        for language in languages[:20]:
            artist.call("pieces/set_made", video={"piece_id": id, "version": {"in_language": language}}, is_made=True)

    with ThreadPoolExecutor(8) as pool:
        list(pool.map(add_piece, range(1_000)))


def time_ticks(tab, artist, name, is_alone):
    """Adds a closing card, and returns how long it takes until all its ticks are shown and saved."""
    tab.click(button("Add closing card"))
    tab.wait_for("document.activeElement.closest('dialog') != null")
    tab.send("Input.insertText", text=name)
    tab.click(button("Add"))
    tab.wait_for(labeled(f"Videos of {name}") + "?.isConnected && !document.querySelector('dialog')")
    if is_alone:
        tab.click(labeled("Find a piece"))
        tab.send("Input.insertText", text=name)
        tab.wait_for("document.querySelectorAll('.ticks').length == 1")

    start = time.monotonic()
    for language in LANGUAGES:
        box = labeled(f"{name} in {language}")
        tab.click(box)
        tab.wait_for(box + ".checked")
    tab.wait_for(box + ".dataset.tip")  # It says who ticked it once the server has.
    taken = time.monotonic() - start
    assert len(artist.call("pieces/list")[-1]["ticks"]) == len(LANGUAGES)
    return taken


with tempfile.TemporaryDirectory() as folder, server({**ADMIN, "DATA": f"{folder}/data"}):
    artist, address = Person("Admin").sign_in(), f"http://127.0.0.1:{PORT}/pieces"
    fill_lists(artist)
    with open_tab(f"{folder}/chromium") as tab:
        for name, _, value in (cookie.partition("=") for cookie in artist.cookies):
            tab.send("Network.setCookie", name=name, value=value, url=address, path="/")
        tab.send("Page.navigate", url=address)
        time.sleep(1)
        among_all, alone = time_ticks(tab, artist, "Seal", False), time_ticks(tab, artist, "Stamp", True)
    print(f"30 ticks took {among_all:.1f} s with the whole list, and {alone:.1f} s with the others hidden.")
    assert among_all <= 2 * alone
