#!/usr/bin/env python3
"""Uses the desk in several tabs on plain http, where a browser gives a page no locks. A scene's tabs
always have them, so this drives Chromium itself."""
import json
import os
import sys
import time

import chromium
from built_server import PASSWORD, add_machine, invite_officer, is_up, signed_in, start_server, wait_for
from chromium import field

HOST = "nas.lan"
SITE = f"http://{HOST}:{os.environ['PORT']}"
LABELS = ["Machine", "Bundle", "Piece 1", "Nearby bundle 1"]
BLANK = ["", "", "", ""]

# How the second desk is opened, and what Dara then presses there, if anything.
SECOND_DESKS = [
    ("new tab", "Continue here"),
    ("new tab", "Discard"),
    ("duplicate", None),
    ("link in a new tab", None),
    ("reload of an earlier tab", "Continue here"),
    ("link in an earlier tab", None),
]


def form_for(bundle, length="30"):
    return ["A-07", bundle, length, f"{bundle}-N"]


def settle(tab):
    """Nothing says that the page has decided to leave a kept form alone, so this gives it time."""
    tab.until(field("Bundle"))
    time.sleep(0.7)
    return tab


def values(tab):
    return [tab.run(f"{field(label)}.value") for label in LABELS]


def fill_in(tab, form):
    for label, text in zip(LABELS, form):
        tab.type(label, text)
    settle(tab)


def is_offered(tab, bundle):
    return f"{bundle}-N" in tab.text() and "Continue here" in tab.text()


def record(tab, is_short=True):
    tab.click("Record the breakage")
    if is_short:
        tab.click("Record and hold")
    tab.until("location.pathname.startsWith('/bundles/')")


def is_held(code):
    return dara.call("bundles/find", typed=code)["is_on_hold"]


def check_second_tab():
    first = settle(browser.open(f"{SITE}/desk"))
    fill_in(first, form_for("B-1"))
    second = settle(browser.open(f"{SITE}/desk"))
    assert values(second) == BLANK and is_offered(second, "B-1"), second.text()
    fill_in(second, form_for("C-1", "38"))
    record(second, is_short=False)
    second.close()

    assert values(settle(first)) == form_for("B-1")
    first.reload()
    first.click("Continue here")
    record(settle(first))
    assert is_held("B-1") and is_held("B-1-N") and not is_held("C-1")
    first.close()


def open_second_desk(way, first, earlier):
    """`earlier` is a tab whose desk was open before the form was begun."""
    match way:
        case "new tab":
            return browser.open(f"{SITE}/desk")
        case "duplicate":
            return first.duplicate()
        case "link in a new tab":
            tab = browser.open(SITE)
            tab.click("Desk")
            return tab
        case "reload of an earlier tab":
            earlier.reload()
        case "link in an earlier tab":
            earlier.click("Holds")
            earlier.until(field("Bundle's ticket"))
            earlier.click("Desk")
    return earlier


def check_any_second_desk(way, choice, bundle):
    """The form stays in its own tab, until she chooses to continue or discard it in the other."""
    earlier, first = settle(browser.open(f"{SITE}/desk")), settle(browser.open(f"{SITE}/desk"))
    fill_in(first, form_for(bundle))
    second = settle(open_second_desk(way, first, earlier))
    assert values(second) == BLANK and is_offered(second, bundle), way
    assert values(settle(first)) == form_for(bundle), way

    if choice:
        second.click(choice)
        assert values(settle(first)) == BLANK, way
    if choice != "Discard":
        keeper = second if choice else first
        keeper.click("Holds")
        keeper.until(field("Bundle's ticket"))
        keeper.click("Desk")
        assert values(settle(keeper)) == form_for(bundle), way
        record(keeper)
    assert is_held(f"{bundle}-N") == (choice != "Discard"), way
    for tab in {earlier, first, second}:
        tab.close()


def check_left_forms():
    """A closed tab's form is offered, and so is one that an earlier release kept."""
    tab = settle(browser.open(f"{SITE}/desk"))
    assert values(tab) == BLANK and "Continue here" not in tab.text()
    fill_in(tab, form_for("E-1"))
    with open(os.path.join(os.path.dirname(__file__), "second_release", "draft.json")) as file:
        old = file.read()
    key = tab.run("Object.keys(localStorage).find(key => key.includes('stet-draft/'))")
    old_key = f"{key.rpartition('/')[0]}/{json.loads(old)['id']}"
    tab.run(f"localStorage.setItem({json.dumps(old_key)}, {json.dumps(old)})")
    tab.close()

    tab = browser.open(f"{SITE}/desk")
    for _ in range(2):
        assert values(settle(tab)) == BLANK
        tab.click("Continue here")
        record(settle(tab))
        tab.click("Desk")
    assert is_held("E-1-N") and is_held("B-77")


def sign_in():
    tab = browser.open(SITE)
    assert tab.run("isSecureContext") is False
    tab.type("Email", "dara@example.com")
    tab.type("Password", PASSWORD)
    tab.click("Sign in")
    tab.until(field("Bundle's ticket"))
    tab.close()


if not chromium.PATH:
    with open(os.environ["SKIP_FILE"], "w") as reason:
        reason.write("Chromium wasn't found.")
    sys.exit()

# A server for other machines won't print an invitation, so Dara joins first.
server, browser = start_server(), None
try:
    wait_for(is_up)
    add_machine(invite_officer())
    server.terminate()
    server.wait()
    server = start_server(STET_BEHIND_PROXY="none", HOSTS=HOST)
    wait_for(is_up)
    dara, browser = signed_in("dara"), chromium.Browser(HOST)
    sign_in()
    check_second_tab()
    for number, (way, choice) in enumerate(SECOND_DESKS):
        check_any_second_desk(way, choice, f"D-{number}")
    check_left_forms()
finally:
    server.kill()
    server.wait()
    if browser:
        browser.close()
