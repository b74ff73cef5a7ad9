#!/usr/bin/env python3
"""Tries two built servers on one database with a rush, the largest plans and a held lock."""
import http.client
import json
import os
import secrets
import subprocess
import time
from concurrent.futures import ThreadPoolExecutor
from contextlib import contextmanager

ADMIN = secrets.token_hex(16)
PORTS = [int(os.environ["PORT"]), int(os.environ["PORT"]) + 1]


def send(token, method, path, body=None, copy=0, key=None):
    connection = http.client.HTTPConnection("127.0.0.1", PORTS[copy % 2], timeout=60)
    try:
        headers = {"authorization": f"Bearer {token}", "content-type": "application/json"}
        if key:
            headers["idempotency-key"] = key
        connection.request(method, path, None if body is None else json.dumps(body), headers)
        reply = connection.getresponse()
        return reply.status, json.loads(reply.read()) if path != "/healthz" else None
    finally:
        connection.close()


def must(*request, **options):
    status, body = send(*request, **options)
    assert status in (200, 201), (request[1:3], status, body)
    return body


def wait_until_up(copy):
    for _ in range(600):
        try:
            return must(ADMIN, "GET", "/healthz", copy=copy)
        except ConnectionError:
            time.sleep(0.1)
    raise TimeoutError("the server didn't start")


def wait_until(holds):
    for _ in range(3000):
        if holds():
            return
        time.sleep(0.01)
    raise TimeoutError("it never happened")


def hire(name, role):
    person = must(ADMIN, "POST", "/people", {"name": name, "role": role})["id"]
    return person, must(ADMIN, "POST", f"/people/{person}/token")["token"]


class Blast:
    def __init__(self, name, zones, steps, **settings):
        _, self.supervisor = hire(name, "supervisor")
        self.blaster_id, self.blaster = hire(name, "blaster")
        self.sentry_id, self.sentry = hire(name, "sentry")
        self.zones, self.steps = range(1, len(zones) + 1), range(1, len(steps) + 1)
        plan = dict(name=name, zones=zones, steps=steps, max_age_seconds=86400)
        plan.update(blaster_id=self.blaster_id, **settings)
        self.id = must(self.supervisor, "POST", "/blasts", plan)["id"]
        self.path = f"/blasts/{self.id}"

    def post(self, token, path, body=None, copy=0):
        return must(token, "POST", self.path + path, body, copy=copy)

    def guard(self):
        for zone in self.zones:
            self.post(self.supervisor, f"/zones/{zone}/assign", {"sentry_id": self.sentry_id})

    def prepare(self, round):
        for step in self.steps:
            self.post(self.supervisor, f"/steps/{step}/complete", {"round": round})
        for zone in self.zones:
            self.post(self.sentry, f"/zones/{zone}/confirm", {"round": round})

    def ask(self, copy=0):
        return send(self.blaster, "POST", self.path + "/authority", copy=copy)

    def kinds(self):
        history = must(self.blaster, "GET", self.path + "/history")["items"]
        return [event["kind"] for event in history]


# Each of these goes a stage further than the one before, on a blast of one zone and one step.
def guarded_blast(name, **settings):
    blast = Blast(name, ["North"], ["Siren"], **settings)
    blast.guard()
    return blast


def prepared_blast(name, **settings):
    blast = guarded_blast(name, **settings)
    blast.prepare(1)
    return blast


def granted_blast(name, **settings):
    blast = prepared_blast(name, **settings)
    assert blast.ask()[0] == 200
    return blast


def fired_blast(name, wait_seconds=2):
    blast = granted_blast(name, wait_seconds=wait_seconds)
    blast.post(blast.blaster, "/fired")
    return blast


def inspected_blast(name):
    blast = fired_blast(name)
    time.sleep(2.1)
    blast.post(blast.blaster, "/inspect", {"round": 2})
    return blast


def withdrawal_wins_a_rush():
    blast = Blast("Rush", ["North", "South"], ["Siren"])
    blast.guard()
    for round in range(1, 16):
        blast.prepare(round)
        assert blast.ask()[0] == 200

        def withdraw():
            event = blast.post(blast.sentry, "/zones/1/withdraw", copy=round)
            assert blast.ask(copy=round + 1)[0] == 409
            return event["number"]

        def confirm(copy):
            path = blast.path + "/zones/2/confirm"
            return send(blast.sentry, "POST", path, {"round": round}, copy)

        with ThreadPoolExecutor(41) as pool:
            asks = [pool.submit(blast.ask, copy) for copy in range(10)]
            confirms = [pool.submit(confirm, copy) for copy in range(10)]
            withdrawn = pool.submit(withdraw)
            asks += [pool.submit(blast.ask, copy) for copy in range(10)]
            confirms += [pool.submit(confirm, copy) for copy in range(10)]

        for status, answer in (ask.result() for ask in asks):
            if status == 200:
                assert answer["event"]["number"] < withdrawn.result()
            else:
                assert status == 409 and answer["holdups"]["zones"][0]["hold"] == "withdrawn"
        for status, event in (each.result() for each in confirms):
            assert status == 409 or (status == 201 and event["number"] < withdrawn.result())


def largest_plans():
    # JSON escapes each of these characters in 12 bytes.
    def wide(size, which=0):
        return chr(0x1F600 + which) * size

    zones, steps = [wide(100, zone) for zone in range(100)], [wide(300)] * 200
    blasts = [Blast(wide(100), zones, steps, wait_seconds=1) for _ in range(50)]
    last = blasts[-1]
    last.guard()
    assert len(last.ask()[1]["holdups"]["zones"]) == 100
    last.prepare(1)
    assert last.ask()[0] == 200
    assert must(last.blaster, "GET", last.path)["steps"] == steps

    history = must(last.blaster, "GET", last.path + "/history")["items"]
    assert [event["number"] for event in history] == list(range(1, 404))

    page = must(last.blaster, "GET", "/holdups")
    assert sum(len(blast["holdups"]["zones"]) for blast in page["items"][1:]) == 4900
    assert must(last.blaster, "GET", f"/holdups?after={page['next']}")["items"][0]["is_clear"]

    last.post(last.blaster, "/fired")
    last.post(last.supervisor, "/waits", {"wait_seconds": 1, "misfire_wait_seconds": 86400})
    time.sleep(1.1)
    last.post(last.blaster, "/inspect", {"round": 2})
    last.post(last.supervisor, "/release", {"round": 2})
    last.post(last.supervisor, "/close")
    assert must(last.blaster, "GET", "/blasts")["items"][0]["phase"] == "released"


@contextmanager
def holding(lock, then="rollback"):
    """Holds the row that `lock` selects. Gives a function that returns once a request waits."""
    command = ["psql", "-XqAt", "-v", "ON_ERROR_STOP=1", os.environ["DATABASE_URL"]]
    pipes = dict(stdin=subprocess.PIPE, stdout=subprocess.PIPE, text=True)
    with subprocess.Popen(command, **pipes) as psql:

        def query(sql):
            print(sql, file=psql.stdin, flush=True)
            return int(psql.stdout.readline())

        def wait_for_request():
            waiting = """select count(*) from pg_locks
                where not granted and pg_backend_pid() = any(pg_blocking_pids(pid));"""
            wait_until(lambda: query(waiting))

        query(f"begin; {lock};")
        yield wait_for_request
        query(f"{then}; select 0;")


def locked(blast):
    return holding(f"select id from blast where id = {blast.id} for update")


def all_clear_goes_stale_in_the_queue():
    blast = prepared_blast("Queue", max_age_seconds=1)
    with ThreadPoolExecutor(1) as pool, locked(blast) as wait_for_request:
        asked = pool.submit(blast.ask)
        wait_for_request()
        time.sleep(1.1)

    status, answer = asked.result()
    assert status == 409 and answer["holdups"]["zones"][0]["hold"] == "stale", answer


def all_clear_ages_in_the_queue():
    blast = prepared_blast("Slow word", max_age_seconds=1)
    with ThreadPoolExecutor(1) as pool, locked(blast) as wait_for_request:
        confirmed = pool.submit(blast.post, blast.sentry, "/zones/1/confirm", {"round": 1})
        wait_for_request()
        time.sleep(1.1)

    at = confirmed.result()["at"]
    status, answer = blast.ask(copy=1)
    assert status == 409, answer
    zone = answer["holdups"]["zones"][0]
    assert (zone["hold"], zone["last_reported_at"]) == ("stale", at), answer


def withdrawal_overtakes_a_waiting_request():
    blast = prepared_blast("Overtaking")
    with ThreadPoolExecutor(2) as pool, locked(blast) as wait_for_request:
        asked = pool.submit(blast.ask)
        wait_for_request()
        withdrawn = pool.submit(blast.post, blast.sentry, "/zones/1/withdraw", copy=1)
        wait_until(lambda: must(blast.blaster, "GET", blast.path)["zones"][0]["hold"] == "withdrawn")

    assert (asked.result()[0], withdrawn.result()["round"]) == (409, 2)
    assert blast.kinds()[-3:] == ["confirmed", "denied", "withdrew"]


def withdrawal_outlasts_its_connection():
    blast = prepared_blast("Hang-up")
    with locked(blast) as wait_for_request:
        connection = http.client.HTTPConnection("127.0.0.1", PORTS[0], timeout=60)
        headers = {"authorization": f"Bearer {blast.sentry}"}
        connection.request("POST", blast.path + "/zones/1/withdraw", headers=headers)
        wait_for_request()
        connection.close()
        time.sleep(0.3)  # So that the server notices.

    wait_until(lambda: must(blast.blaster, "GET", blast.path)["round"] == 2)
    status, answer = blast.ask(copy=1)
    assert status == 409 and answer["holdups"]["zones"][0]["hold"] == "withdrawn", answer


def revocation_is_not_overtaken():
    blast = guarded_blast("Theft")

    # Any write in the sentry's name holds this until it's committed.
    writing = holding(f"select id from person where id = {blast.sentry_id} for key share")
    with ThreadPoolExecutor(2) as pool, writing as wait_for_request:
        revoked = pool.submit(send, ADMIN, "POST", f"/people/{blast.sentry_id}/token")
        wait_for_request()
        path = blast.path + "/zones/1/confirm"
        later = pool.submit(send, blast.sentry, "POST", path, {"round": 1}, copy=1)
        time.sleep(0.5)  # So that it has time to overtake.

    assert (revoked.result()[0], later.result()[0]) == (201, 401), later.result()


def nothing_is_saved_once_a_token_has_ended():
    blast = guarded_blast("Theft in the queue")
    with ThreadPoolExecutor(2) as pool, locked(blast) as wait_for_request:
        path = blast.path + "/zones/1/confirm"
        queued = pool.submit(send, blast.sentry, "POST", path, {"round": 1})
        wait_for_request()
        ended = pool.submit(send, ADMIN, "POST", f"/people/{blast.sentry_id}/token", copy=1)
        time.sleep(0.5)  # So that it has time to be answered.
        ended_first = ended.done()

    assert ended.result()[0] == 201
    assert queued.result()[0] == (401 if ended_first else 201), queued.result()


def inspection_stays_early_in_the_queue():
    blast = granted_blast("Early", wait_seconds=1, misfire_wait_seconds=3)
    path = blast.path + "/inspect"
    blast.post(blast.blaster, "/misfired", copy=1)
    with ThreadPoolExecutor(1) as pool, locked(blast) as wait_for_request:
        inspected = pool.submit(send, blast.blaster, "POST", path, {"round": 2})
        wait_for_request()
        time.sleep(3.1)

    assert inspected.result()[1]["code"] == "too_early", inspected.result()
    blast.post(blast.blaster, "/inspect", {"round": 2})


def grant_and_release_never_both_win():
    blasts = [granted_blast("Race", wait_seconds=1, misfire_wait_seconds=1) for _ in range(10)]
    for blast in blasts:
        blast.post(blast.blaster, "/misfired")
        blast.prepare(2)

    time.sleep(1.1)
    for blast in blasts:
        blast.post(blast.blaster, "/inspect", {"round": 2})
        with ThreadPoolExecutor(2) as pool:
            path = blast.path + "/release"
            released = pool.submit(send, blast.supervisor, "POST", path, {"round": 2}, copy=1)
            asked = pool.submit(blast.ask)

        outcome = (asked.result()[0], released.result()[0], blast.kinds()[-2:])
        assert outcome in [
            (200, 409, ["inspected", "granted"]),
            (409, 201, ["released", "denied"]),
        ], outcome


def raise_races_a_release():
    blasts = [fired_blast("Still air", wait_seconds=1) for _ in range(10)]
    time.sleep(1.1)
    waits = {"wait_seconds": 86400, "misfire_wait_seconds": 86400}
    for blast in blasts:
        blast.post(blast.blaster, "/inspect", {"round": 2})
        before = must(blast.blaster, "GET", blast.path)["wait_until"]
        with ThreadPoolExecutor(2) as pool:
            path = blast.path + "/release"
            released = pool.submit(send, blast.supervisor, "POST", path, {"round": 2}, copy=1)
            pool.submit(blast.post, blast.supervisor, "/waits", waits).result()

        has_moved = must(blast.blaster, "GET", blast.path)["wait_until"] != before
        outcome = (released.result()[0], has_moved, blast.kinds()[-2:])
        assert outcome in [
            (201, False, ["released", "waits_set"]),
            (409, True, ["inspected", "waits_set"]),
        ], outcome


def misfire_overtakes_a_waiting_release():
    blast = inspected_blast("Late find")
    with ThreadPoolExecutor(2) as pool, locked(blast) as wait_for_request:
        path = blast.path + "/release"
        released = pool.submit(send, blast.supervisor, "POST", path, {"round": 2})
        wait_for_request()
        misfired = pool.submit(blast.post, blast.blaster, "/misfired", copy=1)
        wait_until(lambda: must(blast.blaster, "GET", blast.path)["is_stopped"])

    assert (released.result()[1]["code"], misfired.result()["round"]) == ("not_inspected", 3)


def refusal_is_kept_in_a_rush():
    blast = fired_blast("Resent")

    def inspect(copy):
        return send(blast.blaster, "POST", blast.path + "/inspect", {"round": 2}, copy, key="i")

    with ThreadPoolExecutor(10) as pool:
        replies = list(pool.map(inspect, range(10)))
        time.sleep(2.1)
        replies += pool.map(inspect, range(10))

    assert all((status, body["code"]) == (409, "too_early") for status, body in replies), replies


def release_waits_for_a_revocation_that_has_begun():
    blast = inspected_blast("Thief's word")
    revoking = f"update person set token_hash = null where id = {blast.blaster_id} returning id"
    with ThreadPoolExecutor(1) as pool, holding(revoking, then="commit") as wait_for_request:
        path = blast.path + "/release"
        released = pool.submit(send, blast.supervisor, "POST", path, {"round": 2})
        wait_for_request()

    assert released.result()[1]["code"] == "not_inspected", released.result()


servers = []
try:
    for copy, port in enumerate(PORTS):
        settings = {**os.environ, "PORT": str(port), "ADMIN_TOKEN": ADMIN}
        with open(f"server{copy}.log", "w") as log:
            servers.append(subprocess.Popen([os.environ["PROGRAM"]], env=settings, stderr=log))
        wait_until_up(copy)
    withdrawal_wins_a_rush()
    largest_plans()
    all_clear_goes_stale_in_the_queue()
    all_clear_ages_in_the_queue()
    withdrawal_overtakes_a_waiting_request()
    withdrawal_outlasts_its_connection()
    revocation_is_not_overtaken()
    nothing_is_saved_once_a_token_has_ended()
    inspection_stays_early_in_the_queue()
    grant_and_release_never_both_win()
    raise_races_a_release()
    misfire_overtakes_a_waiting_release()
    refusal_is_kept_in_a_rush()
    release_waits_for_a_revocation_that_has_begun()
finally:
    for server in servers:
        server.terminate()
        server.wait()
