"""Starts the built server, and sends it requests. The scripts here and in slow/ share this."""
import contextlib, gzip, json, os, shutil, subprocess, tempfile, time, urllib.error, urllib.request
from typing import NamedTuple


class Server:
    def __init__(self, data_folder):
        self.environment = os.environ | {"DATA": data_folder}
        self.start()

    def start(self):
        program = os.environ["PROGRAM"]
        self.process = subprocess.Popen([program], stdout=subprocess.PIPE, env=self.environment)
        assert self.process.stdout.readline(), "the server didn't start"

    def kill(self):
        self.process.kill()
        self.process.wait()


@contextlib.contextmanager
def running_server(older_data=None):
    """Runs the server on an empty folder, or on a copy of one in test/ that an older build wrote."""
    with tempfile.TemporaryDirectory(dir=".") as folder:
        if older_data:
            original = os.path.join(os.path.dirname(__file__), older_data)
            shutil.copytree(original, folder, dirs_exist_ok=True)

        server = Server(folder)
        try:
            yield server
        finally:
            server.kill()


class Refusal(NamedTuple):
    status: int
    error: str
    message: str


class Client:
    """Sends one coordinator's requests, or a guest's if it has no token."""

    def __init__(self, token=None):
        self.auth = {"authorization": f"Bearer {token}"} if token else {}

    def send(self, method, path, data=None, headers={}):
        """Returns the open response, whose body is still to be read."""
        url = os.environ["URL"] + path
        request = urllib.request.Request(url, data, self.auth | headers, method=method)
        return urllib.request.urlopen(request, timeout=120)

    def fetch(self, method, path, body=None):
        """Returns the reply's bytes, and checks that a long one came compressed."""
        data = None if body is None else json.dumps(body).encode()
        headers = {"content-type": "application/json", "accept-encoding": "gzip"}
        with self.send(method, path, data, headers) as reply:
            content = reply.read()
            is_packed = reply.headers["content-encoding"] == "gzip"
        assert is_packed or len(content) < 1024, f"{path} wasn't compressed"
        return gzip.decompress(content) if is_packed else content

    def call(self, method, path, body=None):
        return json.loads(self.fetch(method, path, body))

    def refusal(self, method, path, body=None):
        """Returns None if the request was accepted."""
        try:
            self.fetch(method, path, body)
        except urllib.error.HTTPError as reply:
            reason = json.load(reply)
            return Refusal(reply.code, reason["error"], reason["message"])

    def expect_refused(self, method, path, status, error):
        refusal = self.refusal(method, path)
        assert refusal and (refusal.status, refusal.error) == (status, error), (method, path, refusal)

    def upload(self, plan):
        """Returns the new plan's path."""
        return f"/plans/{self.call('POST', '/plans', plan)['id']}"

    def ask(self, plan_path, max_order, margin_hz, **options):
        """Asks for a report, and returns its path."""
        body = {"max_order": max_order, "margin_hz": margin_hz} | options
        return f"/reports/{self.call('POST', f'{plan_path}/reports', body)['id']}"

    def upload_and_ask(self, plan, max_order, margin_hz, **options):
        return self.ask(self.upload(plan), max_order, margin_hz, **options)

    def finished(self, report_path, seconds=300):
        """Returns a report once it's no longer pending."""
        deadline = time.monotonic() + seconds
        while (report := self.call("GET", report_path))["status"] == "pending":
            assert time.monotonic() < deadline, "the report wasn't finished"
            time.sleep(0.1)
        return report


def sign_up(name):
    return _signed_in("/join", name)


def log_in(name):
    return _signed_in("/login", name)


def _signed_in(path, name):
    return Client(Client().call("POST", path, {"name": name, "password": "a long password"})["token"])


def promptly(action, *arguments):
    """Returns the action's result, which has to come in under two seconds.

    Other scripts share this machine, so it gets three tries.
    """
    for _ in range(3):
        began = time.monotonic()
        result = action(*arguments)
        if time.monotonic() - began < 2:
            return result
    raise AssertionError(f"{action.__name__}{arguments} was slow")
