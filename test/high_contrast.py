#!/usr/bin/env python3
"""Looks at the built page in high contrast, light and dark.

Stet's page tests can't turn forced colors on, so this drives Chromium itself.
"""
import contextlib, fcntl, functools, http.server, json, os, shutil, subprocess, sys, tempfile, threading, time


class Site(http.server.SimpleHTTPRequestHandler):
    def log_message(self, *_):
        pass


class Tab:
    """One tab of a Chromium that reads commands on descriptor 3, and replies on 4."""

    def __init__(self, commands, replies, address):
        self.commands, self.replies, self.address = commands, replies, address
        self.unread, self.last_id, self.session = b"", 0, {}
        target = self.call("Target.createTarget", url="about:blank")
        self.session = self.call("Target.attachToTarget", flatten=True, **target)
        self.call("Emulation.setDeviceMetricsOverride", width=1280, height=1800, deviceScaleFactor=1, mobile=False)

    def call(self, method, **params):
        self.last_id += 1
        command = {"id": self.last_id, "method": method, "params": params, **self.session}
        os.write(self.commands, json.dumps(command).encode() + b"\0")
        while True:
            while b"\0" not in self.unread:
                self.unread += os.read(self.replies, 1 << 20) or sys.exit("Chromium has gone")
            message, self.unread = self.unread.split(b"\0", 1)
            reply = json.loads(message)
            if reply.get("id") == self.last_id:
                assert "error" not in reply, reply
                return reply["result"]

    def run(self, function, *arguments):
        expression = f"({function})(...{json.dumps(arguments)})"
        reply = self.call("Runtime.evaluate", expression=expression, returnByValue=True, awaitPromise=True)
        assert "exceptionDetails" not in reply, reply
        return reply["result"].get("value")

    def wait_for(self, selector):
        give_up = time.monotonic() + 60
        while not self.run("selector => !!document.querySelector(selector)", selector):
            assert time.monotonic() < give_up, f"{selector} never appeared"
            time.sleep(0.05)

    def set_colors(self, scheme, is_forced):
        features = {
            "prefers-color-scheme": scheme,
            "forced-colors": "active" if is_forced else "none",
            "prefers-reduced-motion": "reduce",  # So that no color is read halfway through a fade.
        }
        self.call("Emulation.setEmulatedMedia", features=[{"name": n, "value": v} for n, v in features.items()])

    def open_after(self, moves):
        self.call("Page.navigate", url=self.address + "/icon.svg")
        self.wait_for("svg:root")
        saved = {"futures": "100", "season": json.dumps({"seed": 22, "moves": moves})}
        self.run("saved => { Object.assign(localStorage, saved) }", saved)
        self.call("Page.navigate", url=self.address)
        self.wait_for(":is(.range, .judgment .date):not(.stale *)")

    def open_file(self, client):
        self.run("name => [...document.querySelectorAll('.client')].find(it => it.innerText == name).click()", client)
        self.wait_for(f".file[open][aria-label='{client}']")

    def inked(self, selector, y=0.5):
        """For each match, whether the screen differs from the background halfway across it."""
        picture = self.call("Page.captureScreenshot")["data"]
        return self.run(INKED, picture, selector, y)


INKED = """async (picture, selector, y) => {
  const image = await createImageBitmap(new Blob([Uint8Array.from(atob(picture), c => c.charCodeAt(0))]));
  const screen = new OffscreenCanvas(image.width, image.height).getContext("2d");
  screen.drawImage(image, 0, 0);
  const background = matchMedia("(prefers-color-scheme: dark)").matches ? 0 : 255;
  return [...document.querySelectorAll(selector)].map(it => {
    const box = it.getBoundingClientRect();
    const [r, g, b] = screen.getImageData(box.x + box.width / 2, box.y + box.height * y, 1, 1).data;
    return Math.abs((r + g + b) / 3 - background) > 100;
  });
}"""

# A mark is anything that tells by its paint and not by words. This lists every element and ::before, so that two
# lists line up, with the kinds of paint that each has and a description of how it looks.
PAINTS = """() => {
  const elements = [...document.querySelectorAll("body *:not(svg *, input, select, [popover], [popover] *)")];
  const background = matchMedia("(prefers-color-scheme: dark)").matches ? "(0, 0, 0" : "(255, 255, 255";
  return elements.flatMap(it => [null, "::before"].map(part => {
    const style = getComputedStyle(it, part);
    const color = style.backgroundColor;
    const fill = color.includes(background) || /^rgba.*, 0[)]$/.test(color) ? "" : color;
    const paints = Object.entries({
      fill,
      gradient: style.backgroundImage.includes("gradient"),
      stripe: style.boxShadow.includes("inset"),
    }).filter(([_, has]) => has).map(([kind]) => kind);
    const is_wordless = part ? style.content != "none" : !it.textContent && !it.matches("button, svg");
    const is_in_picture = !part && !!it.parentElement.closest("[aria-hidden=true]");
    return {
      name: `${it.parentElement.className} > ${it.localName}.${it.className}${part ?? ""}`,
      group: `${elements.indexOf(it.parentElement)}${part}`,
      is_mark: it.checkVisibility() && (is_wordless || is_in_picture),
      paints,
      look: [fill, style.color, style.backgroundImage, style.boxShadow, style.borderTop].join(),
    };
  }));
}"""


@contextlib.contextmanager
def open_tab(chromium):
    server = http.server.ThreadingHTTPServer(("127.0.0.1", 0), functools.partial(Site, directory=os.environ["SITE"]))
    threading.Thread(target=server.serve_forever, daemon=True).start()
    (its_input, commands), (replies, its_output) = os.pipe(), os.pipe()
    its_ends = [fcntl.fcntl(end, fcntl.F_DUPFD_CLOEXEC, 10) for end in (its_input, its_output)]
    with tempfile.TemporaryDirectory(ignore_cleanup_errors=True) as profile:
        browser = subprocess.Popen(
            [chromium, "--headless", "--no-sandbox", "--remote-debugging-pipe", f"--user-data-dir={profile}"],
            preexec_fn=lambda: (os.dup2(its_ends[0], 3), os.dup2(its_ends[1], 4)),
            close_fds=False,
            stderr=subprocess.DEVNULL,
        )
        for end in [its_input, its_output, *its_ends]:
            os.close(end)
        try:
            yield Tab(commands, replies, f"http://127.0.0.1:{server.server_port}")
        finally:
            browser.terminate()
            browser.wait()


def expect(what, found, wanted):
    assert found == wanted, f"{what}: found {found}, and not {wanted}"


def check_march_22(tab, scheme):
    def dots(within, return_id):
        return "".join("●" if it else "○" for it in tab.inked(f"{within} [data-return='{return_id}'] .dots i"))

    kestrel_print, orchard_realty, alder_mill = 0, 1, 5
    tab.set_colors(scheme, is_forced=True)
    tab.open_after([])
    on_map = [dots("main", it) for it in (kestrel_print, alder_mill, orchard_realty)]
    expect(f"the Map's dots, in {scheme}", on_map, ["●○●", "●●○", "○○○○"])

    tab.open_file("Kestrel Print")
    expect("Orchard Realty's dots in a file", dots(".file", orchard_realty), "○○○○")
    expect("the tallest filing day", set(tab.inked(".days i[style*='100%']")), {True})
    expect("the days with no filing", set(tab.inked(".days i[style*=' 0%']")), {False})
    expect("the bars for 8% and 1%", tab.inked("[aria-label='How it ends up late'] i"), [True, True])

    tab.open_after([])
    tab.open_file("Orchard Realty")
    expect("Kestrel Print's dots in a file", dots(".file", kestrel_print), "●○●")


def check_marks(tab, scheme):
    """Whatever is on the screen, no mark loses its paint, and no two that stand together come to look alike."""
    tab.set_colors(scheme, is_forced=False)
    usual = tab.run(PAINTS)
    tab.set_colors(scheme, is_forced=True)
    faults, first_looks = set(), {}
    for before, after in zip(usual, tab.run(PAINTS), strict=True):
        needed = [it for it in before["paints"] if before["is_mark"] or it == "gradient"]
        faults.update(f"{before['name']} loses its {it}" for it in needed if it not in after["paints"])
        if before["is_mark"] and first_looks.setdefault((after["group"], after["look"]), before["look"]) != before["look"]:
            faults.add(f"{before['name']} looks like its neighbor")
    assert any(it["is_mark"] for it in usual)
    return faults


def check_every_screen(tab, scheme):
    faults = set()
    decisions = [{"decide": {"extend": [2]}}, {"decide": {"rush": 1}}]
    for moves in ([], ["end_day"] * 19 + decisions, decisions + ["end_day"] * 25):
        tab.open_after(moves)
        faults |= check_marks(tab, scheme)
        tab.open_file("Orchard Realty")
        faults |= check_marks(tab, scheme)
    expect(f"the marks that are lost in {scheme}", sorted(faults), [])


def main():
    chromium = os.environ.get("CHROME_PATH") or shutil.which("chromium") or shutil.which("google-chrome")
    if not chromium:
        with open(os.environ["SKIP_FILE"], "w") as reason:
            reason.write("Chromium wasn't found")
        return

    with open_tab(chromium) as tab:
        for scheme in ("light", "dark"):
            check_every_screen(tab, scheme)
            check_march_22(tab, scheme)


main()
