#!/usr/bin/env python3
"""Opens data that was saved when a count could outvote a definition, and all clerks were equal."""
from older_data import save_or_check
from service import PASSWORD, call, hire_team, import_law, log_in, pairing, publish, review, serving, settle, write_bill

LAWS = [
    ("vessel", "navire", False, [("A vessel pays.", "Un navire paie."), ("A vessel stops.", "Un navire arrête.")]),
    ("vessel", "bâtiment", True, [("A vessel sails.", "Un bâtiment navigue.")]),
    ("officer", "dirigeant", True, [("An officer signs.", "Un dirigeant signe.")]),
]
BILL = [
    ("A vessel docks.", "Un navire accoste."),
    ("A vessel docks.", "Un bâtiment accoste."),
    ("An officer signs.", "Un cadre signe."),
]


def concordance():
    entries = call(None, "GET", "/concordance")["pairings"]
    return [[entry, call(None, "GET", entry["contexts"])] for entry in entries]


def settled_bill():
    bill = write_bill(BILL)
    found = review(bill)["findings"]
    assert [(finding["provision"], finding["term"]) for finding in found] == [("2", "vessel"), ("3", "officer")]
    for finding in found:
        settle(bill, finding)
    return bill


def save():
    with serving():
        hire_team()
        for english, french, defined, texts in LAWS:
            import_law(french, texts, [pairing(english, french, defined)])
        published, draft = settled_bill(), settled_bill()
        publish(published, revision=7)
        replies = {"findings": {bill: review(bill) for bill in (published, draft)}, "concordance": concordance()}

    with serving(clerk="deputy"):
        log_in("deputy")
    return replies


def check_bills(replies):
    log_in("reviser")
    assert concordance() == replies["concordance"]
    (published, kept), (draft, before) = replies["findings"].items()
    assert review(published) == kept

    now = review(draft)
    vessel, officer = now["findings"]
    assert now["revision"] == before["revision"] and officer == before["findings"][1]
    assert officer["status"] == "settled"
    assert (vessel["provision"], vessel["status"], vessel["kind"]) == ("1", "blocking", "rival_counterparts")
    assert (vessel["found"], vessel["expected"]) == (["navire"], ["bâtiment"])


def check_clerks(replies):
    for name in ("clerk", "deputy", "kim"):
        log_in(name)
    for bill in replies["findings"]:
        call("kim", "GET", f"{bill}/draft")
    for name in ("clerk", "deputy", "kim"):
        call(name, "DELETE", "/members/kim", status=403)
    call("clerk", "DELETE", "/members/deputy", status=403)
    for name in ("clerk", "deputy"):
        call("kim", "DELETE", f"/members/{name}", status=204)
        call(name, "GET", "/bills", status=401)
        call(None, "POST", "/login", {"name": name, "password": PASSWORD}, 403)


def check(replies):
    with serving():
        check_bills(replies)
    with serving(clerk="kim"):
        check_clerks(replies)


save_or_check(__file__, save, check)
