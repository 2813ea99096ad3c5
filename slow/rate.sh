#!/bin/sh
# Has the demo fetch 125 benchmarks over real HTTP, by the real clock, and checks when they arrived.
# It takes two and a half minutes. Run it from the package's folder.
set -e

work=$(mktemp -d)
trap 'rm -rf "$work"' EXIT
stet build demo/main.stet -o "$work/demo"

python3 - "$work/demo" <<'END'
import http.server, os, subprocess, sys, threading, time

arrivals = []

class Register(http.server.BaseHTTPRequestHandler):
    def do_GET(self):
        id = self.path.removeprefix("/benchmarks/")
        arrivals.append((id, time.monotonic()))
        line = f"{id} R1 2020-01-01 0 0 0 0\n".encode()
        self.send_response(200)
        self.send_header("Content-Length", str(len(line)))
        self.end_headers()
        self.wfile.write(line)

    def log_message(self, *_):
        pass

server = http.server.HTTPServer(("127.0.0.1", 0), Register)
threading.Thread(target=server.serve_forever, daemon=True).start()

ids = [f"B{n}" for n in range(125)]
url = f"http://127.0.0.1:{server.server_port}"
printed = subprocess.check_output(
    [sys.argv[1], "2027-01-07", *ids * 400], env={**os.environ, "REGISTER_URL": url}, timeout=200
)
assert len(printed.splitlines()) == 50_000
assert [id for id, _ in arrivals] == ids

# These requests arrive at once, so each should come close to 70 seconds after the 60th before it.
gaps = [later - earlier for (_, earlier), (_, later) in zip(arrivals, arrivals[60:])]
print(f"61 requests took between {min(gaps):.3f} and {max(gaps):.3f} seconds")
assert 69 < min(gaps) and max(gaps) < 71
END
