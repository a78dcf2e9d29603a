#!/usr/bin/env python3
"""Fills the built server with about two years of a large factory's breakages, kills it, and checks
that it still holds the right bundles, and that an inspector's widest requests are answered."""
import concurrent.futures
import urllib.error

from built_server import add_machine, invite_officer, is_up, start_server, wait_for

BREAKAGES = 20_000
SHORT_EVERY = 100


def nearby(i):
    """A short needle has the most that's allowed, and the rest have a few."""
    return [f"N-{i}-{j}" for j in range(20 if i % SHORT_EVERY == 0 else i % 4)]


def fill_log(officer):
    add_machine(officer)

    def record(i):
        pieces = ["30"] if i % SHORT_EVERY == 0 else ["30", "8"]
        slip = {"machine": "A-07", "bundle": f"B-{i}", "pieces": pieces, "nearby": nearby(i), "note": ""}
        officer.call("desk/record", slip=slip)

    with concurrent.futures.ThreadPoolExecutor(16) as pool:
        list(pool.map(record, range(BREAKAGES)))


def choices(count):
    return ",".join(f"machine:A-{i:02}" for i in range(count))


def is_refused(officer, export, **arguments):
    try:
        officer.call(export, **arguments)
        return False
    except urllib.error.HTTPError as refusal:
        return refusal.code == 400


def check_log(officer):
    held = {hold["bundle"] for hold in officer.timed("holds/board")["holds"]}
    short = range(0, BREAKAGES, SHORT_EVERY)
    assert held == {code for i in short for code in [f"B-{i}", *nearby(i)]}
    assert officer.timed("log/page", period={}, query={})["total"] == BREAKAGES
    assert officer.timed("log/page", period={}, query={"search": "b19999"})["total"] == 1
    assert officer.timed("log/page", period={}, query={"search": "n19900 19"})["total"] == 1
    assert officer.timed("log/page", period={}, query={"search": "ក" * 300_000})["total"] == 0
    widest = {"filter": choices(4_000), "sort": "-missing"}
    assert officer.timed("log/page", period={}, query=widest)["total"] == BREAKAGES
    for part in ["filter", "sort"]:
        assert is_refused(officer, "log/page", period={}, query={part: choices(100_000)})
    rows = sum(1 + len(nearby(i)) for i in range(BREAKAGES))
    assert officer.timed("log/spreadsheet", period={}, query={}).count("\n") == rows + 1
    officer.timed("report/monthly", wanted=None)


def check_longest_forms(officer):
    slip = {"machine": "A-07", "bundle": "C-1", "pieces": ["30"], "note": ""}
    different = [f"C-{i}" for i in range(100_000)]
    assert is_refused(officer, "desk/record", slip={**slip, "nearby": different})
    officer.timed("desk/record", slip={**slip, "nearby": different[:21] * 5_000})
    for code in different[:21]:
        seen = officer.call("bundles/find", typed=code)
        assert seen["is_on_hold"]
        officer.call("searches/sign_off", seen=seen, method="both", note="ក" * 500, found=[])
    assert officer.timed("bundles/find", typed="C-1")["entries"][0]["status"] == "not_found"


def check_largest_sign_off_together(officer):
    """The longest entry that there can be, whose bundles 2,000 whole needles name too."""
    codes = [f"{'D' * 29}-{i:02}" for i in range(21)]
    slip = {"machine": "A-07", "bundle": codes[0], "nearby": codes[1:], "note": "ក" * 500}
    number = officer.call("desk/record", slip={**slip, "pieces": []})

    def entry():
        return officer.call("bundles/find", typed=codes[0])["entries"][0]

    for index in range(30):
        officer.call("pieces/add", seen=entry(), length=1, place="ក" * 200)
        officer.call("pieces/strike_out", seen=entry(), index=index, reason="ក" * 200)
    seen = entry()
    assert seen["number"] == number
    whole = {**slip, "pieces": ["38"], "note": ""}
    with concurrent.futures.ThreadPoolExecutor(16) as pool:
        list(pool.map(lambda _: officer.call("desk/record", slip=whole), range(2_000)))

    assert officer.timed("bundles/held_among", number=number) == codes
    form = {"seen": seen, "method": "both"}
    assert is_refused(officer, "searches/sign_off_together", **form, note="ក" * 501)
    outcome = officer.timed("searches/sign_off_together", **form, note="ក" * 500)
    assert outcome == {"released": codes, "still_held": []}
    assert entry()["status"] == "not_found"
    assert officer.timed("bundles/held_among", number=number) == []


server = start_server()
try:
    wait_for(is_up)
    dara = invite_officer()
    fill_log(dara)
    server.kill()
    server.wait()
    server = start_server()
    wait_for(is_up)
    check_log(dara)
    check_longest_forms(dara)
    check_largest_sign_off_together(dara)
finally:
    server.kill()
    server.wait()
