"""A register on the loopback address, for the scripts that choose what happens on the wire."""

import contextlib
import os
import pathlib
import socketserver
import subprocess
import tempfile
import threading

README_IDS = '["HV1041", "PL-7"]'


class Connection(socketserver.StreamRequestHandler):
    timeout = 30

    def handle(self):
        with contextlib.suppress(ConnectionError):  # The client may hang up at any time.
            self.server.serve(self)

    def requests(self):
        """Reads each request until the client hangs up, and yields its id."""
        while request_line := self.rfile.readline():
            while self.rfile.readline().strip():
                pass
            id = request_line.split()[1].decode().removeprefix("/benchmarks/")
            self.server.seen.append(id)
            yield id

    def send(self, data):
        self.wfile.write(data)


def head(status, *headers):
    return "\r\n".join([f"HTTP/1.1 {status} Status", *headers, "", ""]).encode()


def sized(status, body, *headers):
    return head(status, f"Content-Length: {len(body)}", *headers) + body


def record_of(id):
    """The whole answer for a benchmark that stays at one metre."""
    return sized(200, f"{id} R1 2020-01-01 1000000 2000 0 0\n".encode())


def text_of(lines):
    """The control book that has these lines."""
    return "".join(f"{line}\n" for line in ["control-book 1", *sorted(lines), f"end {len(lines)}"])


def work_folder():
    """It's inside the package, so that a program that's written there can import it."""
    os.makedirs("tmp", exist_ok=True)
    return tempfile.TemporaryDirectory(dir="tmp")


def readme_example(number, ids=README_IDS):
    """One of README.md's examples, as a program inside the package's own folder would have it."""
    source = pathlib.Path("README.md").read_text("utf-8").split("```stet\n")[number].split("```")[0]
    assert README_IDS in source
    return source.replace("import survey/benchmarks", "import benchmarks").replace(README_IDS, ids)


def build(source, program):
    subprocess.run(["stet", "build", source, "-o", program], check=True)
    return program


def build_text(source, folder):
    os.mkdir(folder)
    pathlib.Path(folder, "main.stet").write_text(source, "utf-8")
    return build(f"{folder}/main.stet", f"{folder}/main")


def run(command, serve, folder=None):
    """Runs a command against a register that calls `serve` for each connection.

    Returns how the command ended, and the id of each request that the register read.
    """
    with socketserver.ThreadingTCPServer(("127.0.0.1", 0), Connection) as server:
        server.serve, server.seen = serve, []
        threading.Thread(target=server.serve_forever, args=[0.005]).start()
        env = {**os.environ, "REGISTER_URL": f"http://127.0.0.1:{server.server_address[1]}"}
        try:
            ended = subprocess.run(
                command, cwd=folder, env=env, capture_output=True, text=True, timeout=60
            )
        finally:
            server.shutdown()

    return ended, server.seen
