"""A register on the loopback address, for the scripts that choose what happens on the wire."""

import contextlib
import os
import pathlib
import socketserver
import subprocess
import tempfile
import threading

from samples import line_of


class Connection(socketserver.StreamRequestHandler):
    timeout = 30

    def handle(self):
        with contextlib.suppress(ConnectionError):  # The client may hang up at any time.
            self.server.serve(self)

    def requests(self):
        """Reads each request until the client hangs up, and yields its id."""
        while request_line := self.rfile.readline():
            while self.rfile.readline().strip():
                pass
            id = request_line.split()[1].decode().removeprefix("/benchmarks/")
            self.server.seen.append(id)
            yield id

    def send(self, data):
        self.wfile.write(data)


def head(status, *headers):
    return "\r\n".join([f"HTTP/1.1 {status} Status", *headers, "", ""]).encode()


def sized(status, body, *headers):
    return head(status, f"Content-Length: {len(body)}", *headers) + body


def good_answer(id):
    """The whole HTTP answer that has this benchmark's record."""
    return sized(200, f"{line_of(id)}\n".encode())


def register(statuses={}):
    """Serves each benchmark's record, or else the status that's given for its id."""

    def serve(connection):
        for id in connection.requests():
            connection.send(sized(statuses[id], b"") if id in statuses else good_answer(id))

    return serve


def work_folder():
    """It's inside the package, so that a program that's written there can import it."""
    os.makedirs("tmp", exist_ok=True)
    return tempfile.TemporaryDirectory(dir=os.path.abspath("tmp"))


def build_demo(work):
    """Returns the command that runs the demo for 2027-01-07, on any ids that are added to it."""
    subprocess.run(["stet", "build", "demo/main.stet", "-o", f"{work}/demo"], check=True)
    return [f"{work}/demo", "2027-01-07"]


def build_program(source, work):
    """Returns the command that runs the program with this source."""
    folder = tempfile.mkdtemp(prefix="program", dir=work)
    pathlib.Path(folder, "main.stet").write_text(source, "utf-8")
    subprocess.run(["stet", "build", f"{folder}/main.stet", "-o", f"{folder}/main"], check=True)
    return [f"{folder}/main"]


def run(command, serve, folder=None, timeout=60):
    """Runs a command against a register that calls `serve` for each connection.

    Returns how the command ended, and the id of each request that the register read.
    """
    with socketserver.ThreadingTCPServer(("127.0.0.1", 0), Connection) as server:
        server.serve, server.seen = serve, []
        threading.Thread(target=server.serve_forever, args=[0.005]).start()
        env = {**os.environ, "REGISTER_URL": f"http://127.0.0.1:{server.server_address[1]}"}
        try:
            ended = subprocess.run(
                command, cwd=folder, env=env, capture_output=True, text=True, timeout=timeout
            )
        finally:
            server.shutdown()

    return ended, server.seen
