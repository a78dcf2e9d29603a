#!/usr/bin/env python3
"""Uses the desk in several tabs on plain http, where a browser gives a page no locks. A scene's tabs
always have them, so this drives Chromium itself."""
import json
import os
import sys

import chromium
from built_server import PASSWORD, add_machine, invite_officer, is_up, signed_in, start_server, wait_for
from chromium import field

HOST = "nas.lan"
SITE = f"http://{HOST}:{os.environ['PORT']}"
LABELS = ["Machine", "Bundle", "Piece 1", "Nearby bundle 1"]
BLANK = ["", "", "", ""]

# How the second desk is opened, and what Dara then presses there, if anything.
SECOND_DESKS = [
    ("new tab", "Continue here"),
    ("new tab", "Discard"),
    ("duplicate", None),
    ("link in a new tab", None),
    ("reload of an earlier tab", "Continue here"),
    ("link in an earlier tab", None),
]


def form_for(bundle, length="30"):
    return ["A-07", bundle, length, f"{bundle}-N"]


def expect_form(tab, form):
    tab.until(" && ".join(f"{field(label)}?.value === '{text}'" for label, text in zip(LABELS, form)))


def expect_offer(tab, bundle):
    """The tab's own fields are blank, and it offers that bundle's form."""
    tab.until(f"['{bundle}-N', 'Continue here'].every(it => document.body.innerText.includes(it))")
    expect_form(tab, BLANK)


def fill_in(tab, form):
    for label, text in zip(LABELS, form):
        tab.type(label, text)
    tab.until(f"Object.values(localStorage).some(kept => kept.includes('{form[-1]}'))")


def record(tab, is_short=True):
    tab.click("Record the breakage")
    if is_short:
        tab.click("Record and hold")
    tab.until("location.pathname.startsWith('/bundles/')")


def is_held(code):
    return dara.call("bundles/find", typed=code)["is_on_hold"]


def check_second_tab():
    first = browser.open(f"{SITE}/desk")
    fill_in(first, form_for("B-1"))
    second = browser.open(f"{SITE}/desk")
    expect_offer(second, "B-1")
    fill_in(second, form_for("C-1", "38"))
    record(second, is_short=False)
    second.close()

    expect_form(first, form_for("B-1"))
    first.reload()
    first.click("Continue here")
    expect_form(first, form_for("B-1"))
    record(first)
    assert is_held("B-1") and is_held("B-1-N") and not is_held("C-1")
    first.close()


def open_second_desk(way, first, earlier):
    """`earlier` is a tab whose desk was open before the form was begun."""
    match way:
        case "new tab":
            return browser.open(f"{SITE}/desk")
        case "duplicate":
            return first.duplicate()
        case "link in a new tab":
            tab = browser.open(SITE)
            tab.click("Desk")
            return tab
        case "reload of an earlier tab":
            earlier.reload()
        case "link in an earlier tab":
            earlier.click("Holds")
            earlier.until(field("Bundle's ticket"))
            earlier.click("Desk")
    return earlier


def check_any_second_desk(way, choice, bundle):
    """The form stays in its own tab, until she chooses to continue or discard it in the other."""
    print(way, choice)
    earlier, first = browser.open(f"{SITE}/desk"), browser.open(f"{SITE}/desk")
    fill_in(first, form_for(bundle))
    second = open_second_desk(way, first, earlier)
    expect_offer(second, bundle)
    expect_form(first, form_for(bundle))

    if choice:
        second.click(choice)
        expect_form(first, BLANK)
    if choice != "Discard":
        keeper = second if choice else first
        keeper.click("Holds")
        keeper.until(field("Bundle's ticket"))
        keeper.click("Desk")
        expect_form(keeper, form_for(bundle))
        record(keeper)
    assert is_held(f"{bundle}-N") == (choice != "Discard"), way
    for tab in {earlier, first, second}:
        tab.close()


def check_left_forms():
    """A closed tab's form is offered, and so is one that an earlier release kept."""
    tab = browser.open(f"{SITE}/desk")
    fill_in(tab, form_for("E-1"))
    with open(os.path.join(os.path.dirname(__file__), "second_release", "draft.json")) as file:
        old = file.read()
    key = tab.run("Object.keys(localStorage).find(key => key.includes('stet-draft/'))")
    old_key = f"{key.rpartition('/')[0]}/{json.loads(old)['id']}"
    tab.run(f"localStorage.setItem({json.dumps(old_key)}, {json.dumps(old)})")
    tab.close()

    tab = browser.open(f"{SITE}/desk")
    for _ in range(2):
        tab.until("document.body.innerText.includes('Continue here')")
        expect_form(tab, BLANK)
        tab.click("Continue here")
        tab.until(f"{field('Bundle')}.value")
        record(tab)
        tab.click("Desk")
    assert is_held("E-1-N") and is_held("B-77")


def sign_in():
    tab = browser.open(SITE)
    assert tab.run("isSecureContext") is False
    tab.type("Email", "dara@example.com")
    tab.type("Password", PASSWORD)
    tab.click("Sign in")
    tab.until(field("Bundle's ticket"))
    tab.close()


if not chromium.PATH:
    with open(os.environ["SKIP_FILE"], "w") as reason:
        reason.write("Chromium wasn't found.")
    sys.exit()

# A server for other machines won't print an invitation, so Dara joins first.
server, browser = start_server(), None
try:
    wait_for(is_up)
    add_machine(invite_officer())
    server.terminate()
    server.wait()
    server = start_server(STET_BEHIND_PROXY="none", HOSTS=HOST)
    wait_for(is_up)
    dara, browser = signed_in("dara"), chromium.Browser(HOST)
    sign_in()
    check_second_tab()
    for number, (way, choice) in enumerate(SECOND_DESKS):
        check_any_second_desk(way, choice, f"D-{number}")
    check_left_forms()
finally:
    server.kill()
    server.wait()
    if browser:
        browser.close()
