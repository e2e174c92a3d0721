#!/usr/bin/env python3
"""Prints the built page's sample to a PDF, and checks that each side with braille gets one page.

A page test can apply the print styles, but it can't split them into pages, or see the print dialog.
"""
import functools, http.server, json, os, pathlib, re, shutil, subprocess, sys, tempfile, threading

SITE = pathlib.Path(os.environ["SITE"])
NAMES = ["chromium", "chromium-browser", "google-chrome", "chrome-headless-shell"]
CHROMIUM = os.environ.get("CHROME_PATH") or os.environ.get("CHROME")
CHROMIUM = CHROMIUM or next(filter(None, map(shutil.which, NAMES)), None)

# This runs before the page does. It sets the paper and picks Print from the menu. In place of the
# print dialog, it puts the number of drawn sides in the title, which the PDF keeps.
DRIVER = """
localStorage.setItem("settings", decodeURIComponent(location.search.slice(1)));
window.print = () => { document.title = `${document.querySelectorAll(".sheet").length} sides` };
const steps = [
  () => document.querySelector("button[aria-label='My handouts']"),
  () => [...document.querySelectorAll("[role=menuitem]")].find(it => /Print/.test(it.textContent)),
];
setInterval(() => {
  const target = steps[0]?.();
  if (target) { steps.shift(); target.click() }
}, 100);
"""


class Site(http.server.SimpleHTTPRequestHandler):
    def do_GET(self):
        if self.path == "/driver.js":
            self.reply("text/javascript", DRIVER)
        elif self.path.startswith("/?"):
            page = (SITE / "index.html").read_text(encoding="utf-8")
            self.reply("text/html", page.replace("<head>", '<head><script src="/driver.js"></script>'))
        else:
            super().do_GET()

    def reply(self, kind, body):
        self.send_response(200)
        self.send_header("Content-Type", f"{kind}; charset=utf-8")
        self.end_headers()
        self.wfile.write(body.encode())

    def log_message(self, *_):
        pass


def printed(address):
    with tempfile.TemporaryDirectory(ignore_cleanup_errors=True) as folder:
        # It opens only this project's own page, and a build machine may have no sandbox for it.
        options = ["--headless", "--no-sandbox", "--disable-background-networking"]
        options += ["--virtual-time-budget=10000", f"--user-data-dir={folder}"]
        options += [f"--print-to-pdf={folder}/copy.pdf"]
        subprocess.run([CHROMIUM, *options, address], check=True, capture_output=True, timeout=120)
        return pathlib.Path(folder, "copy.pdf").read_bytes()


if not CHROMIUM:
    pathlib.Path(os.environ["SKIP_FILE"]).write_text("Chromium wasn't found.")
    sys.exit()

server = http.server.ThreadingHTTPServer(("127.0.0.1", 0), functools.partial(Site, directory=SITE))
threading.Thread(target=server.serve_forever, daemon=True).start()

# The usual paper, the tallest, and one so short that several of its sheets could share a page. On
# the last, the sample takes both sides of six sheets, apart from the second's empty back.
for width, height, is_two_sided, sides in [
    (40, 25, False, 2),
    (20, 40, False, 2),
    (40, 5, False, 6),
    (20, 6, True, 11),
]:
    settings = json.dumps({"paper": {"width": width, "height": height, "is_two_sided": is_two_sided}})
    pdf = printed(f"http://127.0.0.1:{server.server_port}/?{settings}")
    title = re.search(rb"/Title \((.*?)\)", pdf)[1].decode()
    pages = len(re.findall(rb"/Type\s*/Page\b", pdf))
    if (title, pages) != (f"{sides} sides", sides):
        sys.exit(f"On {width} × {height}, expected {sides} sides, but {title!r} has {pages} pages.")
