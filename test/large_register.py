#!/usr/bin/env python3
"""Runs the built server with thousands of lots, a very long history, large incidents, their releases and some races, then kills and restarts it."""
import http.client, json, os, subprocess, tempfile, time, uuid
from concurrent.futures import ThreadPoolExecutor

PORT = int(os.environ["PORT"])
PASSWORD = "only-for-this-script"
LOTS, SPELLS, RACES = 3000, 400, 150
IN_ROOM_A = range(1, 301)


def start(folder):
    settings = {"DATA": folder, "ADMIN_EMAIL": "admin@example.com", "ADMIN_PASSWORD": PASSWORD}
    server = subprocess.Popen([os.environ["PROGRAM"]], env=os.environ | settings, stderr=subprocess.DEVNULL)
    for _ in range(600):
        try:
            probe = http.client.HTTPConnection("127.0.0.1", PORT)
            probe.request("GET", "/healthz")
            if probe.getresponse().status == 200:
                return server
        except OSError:
            pass
        time.sleep(0.1)
    server.kill()
    raise SystemExit("The server didn't start.")


def post(export, arguments, cookie="", key=None):
    connection = http.client.HTTPConnection("127.0.0.1", PORT, timeout=60)
    headers = {"content-type": "application/json", "cookie": cookie, "idempotency-key": key or str(uuid.uuid4())}
    connection.request("POST", f"/_calls/{export}", json.dumps(arguments), headers)
    reply = connection.getresponse()
    body = reply.read()
    connection.close()
    assert reply.status < 300, (export, reply.status, body)
    return reply, json.loads(body or "null")


def sign_in(email):
    """Returns a function that calls an export as this person. Calls that share a `key` are repeats."""
    reply, _ = post("account/sign_in", {"email": email, "password": PASSWORD})
    cookie = reply.getheader("set-cookie").split(";")[0]
    return lambda export, key=None, **arguments: post(export, arguments, cookie, key)[1]


def minute(number):
    return time.strftime("%Y-%m-%dT%H:%M:00.000Z", time.gmtime(1_700_000_040 + 60 * number))


def record(person, code, i):
    person("spells/record", code=code, spell={"from": minute(i), "until": minute(i + 2), "cause": "Doors open"})


def add_lot(lead, product_id, code, spell_count, place="Bay 1"):
    leg = {"place": place, "since": minute(0)}
    lead("journeys/register", code=code, product_id=product_id, load="", first_leg=leg)
    for i in range(spell_count):
        record(lead, code, i)


def flood(people, code):
    """Each person sends 150 reports, several at a time, and just 100 of theirs are saved."""

    def is_saved(person, i):
        try:
            record(person, code, i)
            return True
        except AssertionError as refusal:
            assert "Ask a colleague" in str(refusal), refusal
            return False

    with ThreadPoolExecutor(8) as pool:
        for person in people:
            assert sum(pool.map(lambda i: is_saved(person, i), range(150))) == 100


def check(lead):
    began = time.monotonic()
    found = lead("all_lots/page", query={"search": "big-", "sort": "-used"})
    assert found["total"] == LOTS

    # Each spell lasts two minutes, and overlaps the one before by one.
    assert [(row["code"], row["used"]) for row in found["rows"][:1]] == [("BIG-0", SPELLS + 1)]
    assert len(lead("sheet/current", code="BIG-0")["entries"]) == SPELLS + 1
    assert len(lead("sheet/current", code="FLOOD")["entries"]) == 501
    print(f"A search and the longest histories took {time.monotonic() - began:.3f} s.")


def race(lead, dock, product_id):
    """Two releases and a report that spends the allowance arrive together, on several cores."""

    def release(code):
        try:
            lead("decisions/release", seen={"code": code, "entry_count": 1}, note="")
            return 1
        except AssertionError as refusal:
            assert "changed while you were reading" in str(refusal), refusal
            return 0

    def report(code):
        dock("spells/record", code=code, spell={"from": minute(0), "until": minute(900), "cause": "Left out"})
        return 0

    with ThreadPoolExecutor(3) as pool:
        for i in range(RACES):
            code, calls = f"RACE-{i}", [release, release]
            calls.insert(i % 3, report)
            add_lot(lead, product_id, code, 0)
            releases = sum(pool.map(lambda call: call(code), calls))
            shown = lead("sheet/current", code=code)
            outcome = (releases, shown["summary"]["standing"], len(shown["entries"]))
            assert outcome in [(0, "undecided", 2), (1, "back_on_hold", 3)], outcome


def report_incident(person, place, start, length):
    spell = {"from": minute(start), "until": minute(start + length), "cause": "Chiller failed"}
    return person("incidents/report", place=place, spell=spell)


def race_legs(lead, dock, product_id):
    """A lot is registered and moved while an incident is reported, and gets its share in any order."""

    def arrive(code):
        add_lot(lead, product_id, code, 0, place=f"Yard {code}")
        lead("journeys/add_leg", code=code, leg={"place": "Bay 2", "since": minute(20)})

    with ThreadPoolExecutor(2) as pool:
        for code in [f"LEG-{i}" for i in range(30)]:
            calls = [pool.submit(arrive, code), pool.submit(report_incident, dock, f"Yard {code}", 10, 30)]
            for call in calls:
                call.result()
            [spell] = lead("sheet/current", code=code)["summary"]["spells"]
            assert (spell["from"], spell["until"]) == (minute(10), minute(20)), spell


def used_in_room_a(lead):
    """Returns the minutes that each of its lots has used, once it's sure that they all agree."""
    incidents = lead("incident_sheet/page", query={"search": "room chiller"})["total"]
    lots = {card["summary"]["code"]: card["summary"] for card in lead("board/lots")}
    assert {len(lots[f"BIG-{i}"]["spells"]) for i in IN_ROOM_A} == {incidents}
    assert len(lots[f"BIG-{IN_ROOM_A.stop}"]["spells"]) == 1
    [line] = lead("all_lots/page", query={"search": "big-299", "sort": "code", "page_size": 1})["rows"]
    return line["used"]


def warm_room_a(dock):
    """Returns how many seconds the save took."""
    began = time.monotonic()
    incident_id = report_incident(dock, "Room A", 60, 50)
    took = time.monotonic() - began
    print(f"An incident for {len(IN_ROOM_A)} of {LOTS} lots took {took:.3f} s.")
    assert took < 5
    shares = [lot["share"] for lot in dock("incident_sheet/current", id=incident_id)["lots"]]
    assert [[(part["from"], part["until"]) for part in share] for share in shares] == [[(minute(60), minute(110))]] * 300
    assert used_in_room_a(dock) == 50
    return took


def kill_while_saving(server, dock, start, delay):
    """Reports one more minute in Room A, and returns whether that was confirmed."""
    with ThreadPoolExecutor(1) as pool:
        saving = pool.submit(report_incident, dock, "Room A", start, 1)
        time.sleep(delay)
        server.kill()
        server.wait()
        assert not isinstance(saving.exception(), AssertionError), saving.exception()
        return saving.exception() is None


def release_again(lead, place, codes, spent=()):
    """Releases these lots one by one, holds them by a ten-minute incident, and releases them in one go.

    The lots in `spent` are there too, back on hold and over their allowance.
    """

    def entry_count(code):
        return len(lead("sheet/current", code=code)["entries"])

    def release(code):
        count = entry_count(code)
        lead("decisions/release", seen={"code": code, "entry_count": count}, note="")
        return count + 1

    with ThreadPoolExecutor(8) as pool:
        counts = list(pool.map(release, codes))
        incident_id = report_incident(lead, place, 300, 10)
        began = time.monotonic()
        held_count = lead("incident_sheet/current", id=incident_id)["held_count"]
        opened = time.monotonic()
        readings = {lot["summary"]["code"]: lot["entry_count"] for lot in lead("incident_releases/held_lots", id=incident_id)}
        listed = time.monotonic()
        request = {"key": str(uuid.uuid4()), "id": incident_id, "readings": readings, "note": "é" * 500}
        outcome = lead("incident_releases/release", **request)
        saved = time.monotonic()
        print(
            f"For {len(codes)} of {LOTS} lots, the screen took {opened - began:.3f} s,"
            f" the list {listed - opened:.3f} s and the release {saved - listed:.3f} s."
        )
        assert saved - listed < 5
        assert list(readings) == sorted([*codes, *spent]) and held_count == len(readings)
        assert outcome["released"] == sorted(codes) and outcome["decided"] == []
        assert [stay["code"] for stay in outcome["stayed"]] == sorted(spent)

        # The page sends it again if the reply is lost.
        assert lead("incident_releases/release", **request) == outcome
        assert list(pool.map(entry_count, codes)) == [count + 2 for count in counts]
        assert lead("incident_sheet/current", id=incident_id)["held_count"] == len(spent)


def tom_as_driver():
    admin = sign_in("admin@example.com")
    [tom] = [person for person in admin("people/list") if person["email"] == "tom@depot.example"]
    admin("people/set_role", id=tom["id"], role="driver")
    return sign_in(tom["email"])


def release_past_late_spells(lead, dock, driver):
    """Drivers have reported 300 incidents elsewhere, and ten of Room A's 300 held lots get a late spell."""
    for i in range(300):
        report_incident(driver, f"Van {i}", 400, 10)

    codes = sorted(f"BIG-{i}" for i in IN_ROOM_A)
    incident_id = report_incident(dock, "Room A", 400, 10)
    for code in codes[:10]:
        record(dock, code, 402)

    began = time.monotonic()
    lots = [card for card in lead("board/lots") if card["summary"]["code"].startswith("BIG-")]
    opened = time.monotonic()
    assert len(lots) == LOTS and not any(lot["warnings"]["uncounted"] for lot in lots)
    readings = {lot["summary"]["code"]: lot["entry_count"] for lot in lead("incident_releases/held_lots", id=incident_id)}
    outcome = lead("incident_releases/release", id=incident_id, readings=readings, note="")
    saved = time.monotonic()
    print(f"Beside 300 drivers' incidents, the board took {opened - began:.3f} s, and releasing 290 lots {saved - opened:.3f} s.")
    assert opened - began < 5 and saved - opened < 5
    assert outcome["released"] == codes[10:] and [stay["code"] for stay in outcome["stayed"]] == codes[:10]


def warn_of_many(lead, driver):
    """A driver reports 300 incidents where 2,700 lots are, and the control room still opens."""
    for i in range(300):
        report_incident(driver, "Bay 1", 1000 + 3 * i, 2)
    began = time.monotonic()
    lots = {card["summary"]["code"]: card for card in lead("board/lots")}
    print(f"With 300 incidents missing each of 2,700 lots, the board took {time.monotonic() - began:.3f} s.")
    assert {lots[f"BIG-{i}"]["warnings"]["uncounted"] for i in range(IN_ROOM_A.stop, LOTS)} == {600}


def fill():
    admin = sign_in("admin@example.com")
    admin("sample/load", password=PASSWORD)
    lead = sign_in("ines@depot.example")
    product_id = lead("goods/list")[0]["id"]

    def add_big(i):
        if i in IN_ROOM_A:
            add_lot(lead, product_id, f"BIG-{i}", 0, place="Room A")
        else:
            add_lot(lead, product_id, f"BIG-{i}", 0 if i == 0 else 1)

    with ThreadPoolExecutor(8) as pool:
        list(pool.map(add_big, range(LOTS)))

    # It takes several people to make a long history in a day, so the drivers join the dock.
    for person in admin("people/list"):
        if person["role"] == "driver":
            admin("people/set_role", id=person["id"], role="dock")
    dock = [sign_in(f"{name}@depot.example") for name in ["omar", "lena", "dev", "mia", "tom"]]
    for i in range(SPELLS):
        record(dock[i % len(dock)], "BIG-0", i)

    add_lot(lead, product_id, "FLOOD", 0)
    flood(dock, "FLOOD")
    race(lead, dock[0], product_id)
    race_legs(lead, dock[0], product_id)


with tempfile.TemporaryDirectory() as folder:
    server = start(folder)
    try:
        fill()
        lead, dock = sign_in("ines@depot.example"), sign_in("omar@depot.example")
        check(lead)
        took, used = warm_room_a(dock), 50
        for step in range(7):
            is_confirmed = kill_while_saving(server, dock, 200 + step, took * step / 4)
            server = start(folder)
            gained = used_in_room_a(lead) - used
            print(f"Killed after {step}/4 of that time, each lot gained {gained} min.")
            assert gained == 1 or (gained == 0 and not is_confirmed)
            used += gained
        check(sign_in("ines@depot.example"))
        release_again(lead, "Room A", [f"BIG-{i}" for i in IN_ROOM_A])
        held = [card["summary"]["code"] for card in lead("board/lots") if card["summary"]["standing"] == "back_on_hold"]
        raced = [code for code in held if code.startswith("RACE-")]
        release_again(lead, "Bay 1", [f"BIG-{i}" for i in range(IN_ROOM_A.stop, LOTS)], spent=raced)
        driver = tom_as_driver()
        release_past_late_spells(lead, dock, driver)
        warn_of_many(lead, driver)
    finally:
        server.kill()
        server.wait()
