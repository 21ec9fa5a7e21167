# What the Python tests share: starting the built server, and calling it as the page does. This has
# no #! line, so it isn't run as a test.
import contextlib, http.client, json, os, socket, subprocess, time, uuid

PORT = int(os.environ["PORT"])
SITE = f"http://127.0.0.1:{PORT}"
LOGIN = {"email": "head@example.com", "password": "a-long-enough-password"}
LOG = "server.log"


# It keeps one connection open, so each thread needs its own.
class Client:
    def __init__(self, cookie=""):
        self.connection = http.client.HTTPConnection("127.0.0.1", PORT, timeout=60)
        self.cookie = cookie

    def call(self, export, is_refused=False, **arguments):
        headers = {
            "content-type": "application/json",
            "origin": SITE,
            "idempotency-key": str(uuid.uuid4()),
            "cookie": self.cookie,
        }
        self.connection.request("POST", f"/_calls/{export}", json.dumps(arguments), headers)
        reply = self.connection.getresponse()
        body = reply.read()
        assert reply.status == 400 if is_refused else reply.status < 300, (export, reply.status, body)
        self.cookie = reply.getheader("set-cookie", self.cookie).split(";")[0]
        return json.loads(body or "null")


# Returns what `condition` gave.
def wait_until(what, condition, pause=0.05):
    deadline = time.monotonic() + 60
    while not (result := condition()):
        assert time.monotonic() < deadline, f"waited in vain for {what}"
        time.sleep(pause)
    return result


def is_serving():
    with socket.socket() as probe:
        return probe.connect_ex(("127.0.0.1", PORT)) == 0


# Serves a new library that has the suggested levels, and gives its head librarian's client.
@contextlib.contextmanager
def library(**more_settings):
    settings = {"ADMIN_EMAIL": LOGIN["email"], "ADMIN_PASSWORD": LOGIN["password"]} | more_settings
    with open(LOG, "w") as log:
        server = subprocess.Popen([os.environ["PROGRAM"]], env=os.environ | settings, stdout=log, stderr=log)
        try:
            wait_until("the server", is_serving)
            head = Client()
            head.call("account/sign_in", **LOGIN)
            head.call("levels/start_from_suggestion")
            yield head
        finally:
            server.terminate()
            server.wait()
