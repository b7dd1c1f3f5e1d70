#!/usr/bin/env python3
"""Runs the built server with thousands of lots and one very long history, then kills and restarts it."""
import http.client, json, os, subprocess, tempfile, time, uuid
from concurrent.futures import ThreadPoolExecutor

PORT = int(os.environ["PORT"])
PASSWORD = "only-for-this-script"
LOTS, SPELLS = 3000, 400


def start(folder):
    settings = {"DATA": folder, "ADMIN_EMAIL": "admin@example.com", "ADMIN_PASSWORD": PASSWORD}
    server = subprocess.Popen([os.environ["PROGRAM"]], env=os.environ | settings, stderr=subprocess.DEVNULL)
    for _ in range(600):
        try:
            probe = http.client.HTTPConnection("127.0.0.1", PORT)
            probe.request("GET", "/healthz")
            if probe.getresponse().status == 200:
                return server
        except OSError:
            pass
        time.sleep(0.1)
    server.kill()
    raise SystemExit("The server didn't start.")


def post(export, arguments, cookie=""):
    connection = http.client.HTTPConnection("127.0.0.1", PORT, timeout=60)
    headers = {"content-type": "application/json", "cookie": cookie, "idempotency-key": str(uuid.uuid4())}
    connection.request("POST", f"/_calls/{export}", json.dumps(arguments), headers)
    reply = connection.getresponse()
    body = reply.read()
    connection.close()
    assert reply.status < 300, (export, reply.status, body)
    return reply, json.loads(body or "null")


def sign_in(email):
    """Returns a function that calls an export as this person."""
    reply, _ = post("account/sign_in", {"email": email, "password": PASSWORD})
    cookie = reply.getheader("set-cookie").split(";")[0]
    return lambda export, **arguments: post(export, arguments, cookie)[1]


def minute(number):
    return time.strftime("%Y-%m-%dT%H:%M:00Z", time.gmtime(1_700_000_040 + 60 * number))


def add_lot(lead, product_id, code, spell_count):
    leg = {"place": "Bay 1", "since": minute(0)}
    lead("journeys/register", code=code, product_id=product_id, load="", first_leg=leg)
    for i in range(spell_count):
        lead("spells/record", code=code, spell={"from": minute(i), "until": minute(i + 2), "cause": "Doors open"})


def check(lead):
    began = time.monotonic()
    found = lead("register/page", query={"search": "big-", "sort": "-used"})
    assert found["total"] == LOTS

    # Each spell lasts two minutes, and overlaps the one before by one.
    assert [(row["code"], row["used"]) for row in found["rows"][:1]] == [("BIG-0", SPELLS + 1)]
    assert len(lead("sheet/current", code="BIG-0")["entries"]) == SPELLS + 1
    print(f"A search and the longest history took {time.monotonic() - began:.3f} s.")


def fill():
    sign_in("admin@example.com")("sample/load", password=PASSWORD)
    lead = sign_in("ines@depot.example")
    product_id = lead("goods/list")[0]["id"]
    with ThreadPoolExecutor(8) as pool:
        list(pool.map(lambda i: add_lot(lead, product_id, f"BIG-{i}", SPELLS if i == 0 else 1), range(LOTS)))


with tempfile.TemporaryDirectory() as folder:
    for is_first_start in [True, False]:
        server = start(folder)
        try:
            if is_first_start:
                fill()
            check(sign_in("ines@depot.example"))
        finally:
            server.kill()
            server.wait()
