"""Starts the built server and calls it, for the scripts beside this file."""
import contextlib, http.client, json, os, pathlib, shutil, subprocess, threading

ADMIN = {"name": "admin", "password": "admin password"}
_local = threading.local()


@contextlib.contextmanager
def server(admin=ADMIN, **settings):
    """Runs the server on the folder data/, and kills it at the end of the block."""
    env = dict(os.environ, DATA="data", ADMIN_NAME=admin["name"], ADMIN_PASSWORD=admin["password"], **settings)
    with open("server.log", "a") as log:
        process = subprocess.Popen([env["PROGRAM"]], env=env, stdout=subprocess.PIPE, stderr=log)
    try:
        assert process.stdout.readline(), "the server didn't start"
        yield
    finally:
        hang_up()
        process.kill()
        process.wait()


def restore(name):
    """Replaces data/ with a copy of the folder of that name beside this file, and returns the original."""
    saved = pathlib.Path(__file__).parent / name
    if os.path.exists("data"):
        shutil.rmtree("data")
    shutil.copytree(saved, "data")
    return saved


def send(token, method, path, body=None):
    """Returns the reply's status and its body, which is parsed if it's JSON. Each thread keeps a connection."""
    if not hasattr(_local, "connection"):
        _local.connection = http.client.HTTPConnection("127.0.0.1", os.environ["PORT"], timeout=60)
    headers = {"content-type": "application/json"}
    if token:
        headers["authorization"] = f"Bearer {token}"
    _local.connection.request(method, path, body and json.dumps(body).encode(), headers)
    reply = _local.connection.getresponse()
    text = reply.read().decode("utf-8-sig")
    return reply.status, json.loads(text) if "json" in reply.getheader("content-type", "") else text


def call(token, method, path, body=None, status=200):
    """Returns the body of a reply that has to have this status."""
    got, reply = send(token, method, path, body)
    assert got == status, (method, path, got, str(reply)[:300])
    return reply


def hang_up():
    """Makes this thread's next request open a new connection."""
    if hasattr(_local, "connection"):
        _local.connection.close()


def log_in(account=ADMIN):
    return call(None, "POST", "/login", account)["token"]
