#!/usr/bin/env python3
"""Runs the largest cook-off through the built server, and checks its standings with fractions.

Everyone signs up from one address, as they would on an office's network.
"""
import http.client
import json
import os
import queue
import random
import re
import subprocess
import threading
import time
import uuid
from concurrent.futures import ThreadPoolExecutor
from fractions import Fraction

POTS = range(1, 41)
TASTERS = 500
PRIZES = {1: POTS, 2: POTS, 3: POTS, 4: POTS[::2], 5: POTS[:3]}  # the pots entered in each
TAKEN_OUT = {3: 7, 5: 2}  # the pot that leaves each of these prizes after everyone has voted
FULL = dict(kind="invalid", message="This cook-off is full.")
is_ready = threading.Event()
mailed_codes = queue.Queue()

# The log can put other lines between a mail's address and its code, so only one is sent at a time.
mail_turn = threading.Lock()


class Person:
    def __init__(self, number):
        self.cookie = ""
        self.email = f"taster{number}@example.com"
        details = dict(name=f"Taster {number}", email=self.email, password="a-long-password")
        with mail_turn:
            self.call("account/join", **details, code=None)
            code = mailed_codes.get(timeout=60)
        self.call("account/join", **details, code=code)

    def call(self, export, status=200, **arguments):
        headers = {
            "content-type": "application/json",
            "cookie": self.cookie,
            "idempotency-key": str(uuid.uuid4()),
        }
        connection = http.client.HTTPConnection("127.0.0.1", int(os.environ["PORT"]), timeout=60)
        connection.request("POST", f"/_calls/{export}", json.dumps(arguments), headers)
        reply = connection.getresponse()
        body = reply.read()
        connection.close()
        assert status in (None, reply.status), (export, reply.status, body)
        self.cookie = reply.getheader("set-cookie", self.cookie).split(";")[0]
        return json.loads(body or "null")


def check_standings(placings, ballots, pots=POTS):
    scores = {pot: Fraction(0) for pot in pots}
    for tried in ballots:
        scores[tried[0]] += 1
        for pot in tried:
            scores[pot] -= Fraction(1, len(tried))

    assert [it["number"] for it in placings] == sorted(pots, key=lambda pot: -scores[pot])
    for placing in placings:
        score = scores[placing["number"]]
        assert placing["place"] == 1 + sum(other > score for other in scores.values())
        assert abs(Fraction(str(placing["score"])) - score) <= Fraction(1, 200)


def prize_ballot(tried, prize):
    """The entered pots that were tried, with the pick first, or None if there's no pick."""
    entered = [pot for pot in tried if pot in PRIZES[prize]]
    if len(entered) < 2 or (sum(tried) + prize) % 7 == 0:
        return None
    at = prize % len(entered)
    return entered[at:] + entered[:at]


def check_places(host, id, code, cy):
    """The cook-off is full, and only those who haven't been removed have a place."""

    def set_removed(person, is_removed, status=200):
        [listed] = [it for it in host.call("tasters/list", id=id) if it["email"] == person.email]
        arguments = dict(id=id, taster_id=listed["id"], is_removed=is_removed)
        return host.call("tasters/set_removed", status=status, **arguments)

    di = Person(TASTERS)
    assert di.call("cook_offs/join", status=400, code=code) == FULL
    set_removed(cy, True)
    di.call("cook_offs/join", code=code)
    assert set_removed(cy, False, status=400) == FULL
    set_removed(di, False)  # She is in already, so this needs no place.
    set_removed(di, True)

    # Of those who want the last place at the same time, just one gets it.
    rivals = [Person(TASTERS + number) for number in range(1, 8)]
    with ThreadPoolExecutor(8) as pool:
        tries = [pool.submit(set_removed, di, False, None)]
        tries += [pool.submit(it.call, "cook_offs/join", None, code=code) for it in rivals]
    [winner] = [person for person, it in zip([di, *rivals], tries) if it.result() != FULL]
    assert host.call("cook_offs/overview", id=id)["taster_count"] == TASTERS

    set_removed(winner, True)
    set_removed(cy, False)
    assert host.call("cook_offs/overview", id=id)["taster_count"] == TASTERS


def check_cooks(host, id):
    """Names the largest team for a pot, none of whom has joined, and then tries one with a +tag."""
    def name_cooks(cooks, status):
        was = host.call("pots/list", id=id)[0]["entry"]
        edit = dict(was=was, now={**was, "cooks": cooks})
        return host.call("pots/change", status, id=id, number=1, entry=edit)

    team = [f"cook{number}@example.com" for number in range(8)]
    started = time.monotonic()
    name_cooks(team, 200)
    print(f"Naming the cooks took {time.monotonic() - started:.3f} s.")
    assert "+tag" in name_cooks([*team[1:], "taster1+chili@example.com"], 400)["message"]
    assert host.call("pots/list", id=id)[0]["entry"]["cooks"] == team


def run_cook_off():
    host = Person(0)
    id = host.call("cook_offs/host", details=dict(title="All hands", description=""))
    code = host.call("cook_offs/overview", id=id)["code"]
    for pot in POTS:
        host.call("pots/add", id=id, entry=dict(dish=dict(name=f"Pot {pot}")))
    for prize, pots in PRIZES.items():
        host.call("prizes/add", id=id, name=f"Prize {prize}")
        host.call("prizes/set_entered", id=id, number=prize, pots=list(pots), is_entered=True)
    host.call("organizing/open_voting", id=id)

    # There's a ballot of every size. The first pot on each is its favorite.
    chance = random.Random(1)
    sizes = [n if n in POTS[1:] else chance.randint(2, 6) for n in range(TASTERS)]
    ballots = [chance.sample(POTS, size) for size in sizes]

    def vote(taster, tried):
        taster.call("cook_offs/join", code=code)
        for pot in tried:
            taster.call("voting/set_tried", id=id, pot=pot, is_tried=True)
        taster.call("voting/pick_favorite", id=id, pot=tried[0])
        for prize in PRIZES:
            if ballot := prize_ballot(tried, prize):
                taster.call("voting/set_pick", id=id, prize=prize, pot=ballot[0])

    with ThreadPoolExecutor(16) as pool:
        tasters = [host, *pool.map(Person, range(1, TASTERS))]
        list(pool.map(vote, tasters, ballots))

    check_places(host, id, code, tasters[2])
    vote(tasters[2], ballots[2])
    check_cooks(host, id)
    for prize, pot in TAKEN_OUT.items():
        seen = host.call("prizes/list", id=id)[prize - 1]
        host.call("prizes/take_out", id=id, seen=seen, pot=pot)
    counts = host.call("turnout/so_far", id=id)["prizes"]
    host.call("organizing/close_voting", id=id)
    started = time.monotonic()
    results = host.call("results/standings", id=id)
    print(f"The standings took {time.monotonic() - started:.3f} s.")
    assert results["ballots"] == TASTERS
    check_standings(results["placings"], ballots)
    for prize, count, result in zip(PRIZES, counts, results["prizes"], strict=True):
        out = TAKEN_OUT.get(prize)
        kept = [tried for tried in ballots if out not in tried]
        picked = [ballot for tried in kept if (ballot := prize_ballot(tried, prize))]
        assert count["picks"] == result["ballots"] == len(picked)
        check_standings(result["placings"], picked, [pot for pot in PRIZES[prize] if pot != out])


def watch_log(server):
    for line in server.stdout:
        if line.startswith("ready "):
            is_ready.set()
        elif code := re.search(r" mail: +(\w{4}-\w{4}-\w{4})$", line):
            mailed_codes.put(code[1])


with subprocess.Popen(
    [os.environ["PROGRAM"]],
    env={**os.environ, "SMTP": "log"},
    stdout=subprocess.PIPE,
    stderr=subprocess.STDOUT,
    text=True,
) as server:
    reader = threading.Thread(target=watch_log, args=[server])
    reader.start()
    try:
        assert is_ready.wait(60)
        run_cook_off()
    finally:
        server.terminate()
        reader.join()
