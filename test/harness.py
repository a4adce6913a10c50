"""Starts the built server for the scripts in this folder and in slow/, and calls it as its admin."""
import http.client
import json
import os
import shutil
import subprocess
import time
from concurrent.futures import ThreadPoolExecutor

PASSWORD = "a long password"

# The server's limits. The first two are for a plan or a copy-back.
MAX_RECORDS = 5_000
MAX_PLAN_SIZE = 20_000_000
MAX_RECORD_SIZE = 500_000
OVERHEAD = 100  # what each field, and each item of a list, adds to a size


class Server:
    patience = 60  # seconds

    def __init__(self, folder, **settings):
        self.env = dict(os.environ, DATA=folder, ADMIN_NAME="admin", ADMIN_PASSWORD=PASSWORD) | settings
        self.headers = {"content-type": "application/json"}

    def __enter__(self):
        self.start()
        login = {"name": self.env["ADMIN_NAME"], "password": self.env["ADMIN_PASSWORD"]}
        token = self.call("POST", "/login", login)["token"]
        self.headers["authorization"] = f"Bearer {token}"
        return self

    def __exit__(self, *_):
        self.kill()

    def start(self):
        self.process = subprocess.Popen([os.environ["PROGRAM"]], env=self.env, stdout=subprocess.PIPE)
        assert self.process.stdout.readline(), "the server didn't start"

    def kill(self):
        self.process.kill()
        self.process.wait()

    def restart(self, **settings):
        self.kill()
        self.env |= settings
        self.start()

    def send(self, method, path, body=None):
        """Returns the reply's status and its body."""
        connection = http.client.HTTPConnection("127.0.0.1", int(os.environ["PORT"]), timeout=self.patience)
        connection.request(method, path, None if body is None else json.dumps(body), self.headers)
        reply = connection.getresponse()
        text = reply.read()
        connection.close()
        return reply.status, text

    def call(self, method, path, body=None, status=200):
        replied, text = self.send(method, path, body)
        assert replied == status, f"{method} {path}: {replied} {text[:300]}"
        return json.loads(text) if text else None

    def timed(self, method, path, body=None, status=200):
        began = time.monotonic()
        reply = self.call(method, path, body, status)
        print(f"  {method} {path}: {time.monotonic() - began:.2f} s", flush=True)
        return reply

    def cpu_seconds(self):
        with open(f"/proc/{self.process.pid}/stat") as stat:
            user, system = stat.read().rpartition(")")[2].split()[11:13]
        return (int(user) + int(system)) / os.sysconf("SC_CLK_TCK")

    def stage(self, count, **fields):
        new = {"kind": "page", "fields": fields}
        return in_parallel(lambda _: self.call("POST", "/staging/records", new, 201), range(count))

    def patch(self, environment, edits):
        path = f"/{environment}/records/"
        in_parallel(lambda id: self.call("PATCH", path + id, {"fields": edits[id]}), edits)

    def prepare(self, pages):
        """Returns the new plan's path."""
        plan = self.call("POST", "/plans", {"records": [page["id"] for page in pages]}, 201)
        return f"/plans/{plan['id']}"

    def promote(self, pages):
        path = self.prepare(pages)
        self.call("POST", f"{path}/apply")
        return path

    def promoted(self, count, **fields):
        """Stages and promotes new pages, and returns them."""
        pages = self.stage(count, **fields)
        self.promote(pages)
        return pages

    def live_fields(self, live_id):
        return self.call("GET", f"/production/records/{live_id}")["fields"]

    def listed(self, path, query=""):
        records, cursor = [], ""
        while cursor is not None:
            page = self.call("GET", f"{path}?limit=200&from={cursor}{query}")
            records += page["records"]
            cursor = page.get("next")
        return records

    def production(self):
        return {record["id"]: record["fields"] for record in self.listed("/production/records")}


def run_cases(*cases, **settings):
    """Gives each case a server with new data, which is removed if the case passes."""
    for case in cases:
        print(case.__name__, flush=True)
        with Server(case.__name__, **settings) as server:
            case(server)
        shutil.rmtree(case.__name__)


def in_parallel(work, items):
    with ThreadPoolExecutor(8) as pool:
        return list(pool.map(work, items))
