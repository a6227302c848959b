#!/usr/bin/env python3
"""Opens data that was saved when a count could outvote a definition, and all clerks were equal.

old_rules.zip has the store and the replies that such a version gave this script's --save.
"""
import json
import sys
from pathlib import Path
from zipfile import ZIP_DEFLATED, ZipFile

from service import PASSWORD, call, hire_team, log_in, run, team

SAVED = Path(__file__).with_suffix(".zip")
TITLE = {"english": "Act", "french": "Loi"}
LAWS = [
    ("vessel", "navire", False, [("A vessel pays.", "Un navire paie."), ("A vessel stops.", "Un navire arrête.")]),
    ("vessel", "bâtiment", True, [("A vessel sails.", "Un bâtiment navigue.")]),
    ("officer", "dirigeant", True, [("An officer signs.", "Un dirigeant signe.")]),
]
BILL = [
    ("A vessel docks.", "Un navire accoste."),
    ("A vessel docks.", "Un bâtiment accoste."),
    ("An officer signs.", "Un cadre signe."),
]


def findings(bill):
    return call("reviser", "GET", f"{bill}/findings")


def concordance():
    pairings = call(None, "GET", "/concordance")["pairings"]
    return [[pairing, call(None, "GET", pairing["contexts"])] for pairing in pairings]


def settled_draft():
    bill = "/bills/" + call("clerk", "POST", "/bills", {"title": TITLE, "team": team}, 201)["id"]
    for number, sides in enumerate(BILL, 1):
        for language, text in zip(("english", "french"), sides):
            call(language, "PUT", f"{bill}/provisions/{number}/{language}", {"text": text})
    found = findings(bill)["findings"]
    assert [(finding["provision"], finding["term"]) for finding in found] == [("2", "vessel"), ("3", "officer")]
    for finding in found:
        call("reviser", "PUT", f"{bill}/settlements/{finding['id']}", {"reason": "Meant."}, 204)
    return bill


def write_bills():
    hire_team()
    for english, french, defined, texts in LAWS:
        provisions = [{"number": str(at), "english": text[0], "french": text[1]} for at, text in enumerate(texts, 1)]
        terms = [{"english": english, "french": french, "defined": defined}]
        call("clerk", "POST", "/laws", {"citation": french, "title": TITLE, "provisions": provisions, "terms": terms}, 201)

    published, draft = settled_draft(), settled_draft()
    call("reviser", "POST", f"{published}/publish", {"revision": 7}, 201)
    replies = {"findings": {bill: findings(bill) for bill in (published, draft)}, "concordance": concordance()}
    Path("replies.json").write_text(json.dumps(replies))


def save():
    run(write_bills)
    run(lambda: log_in("deputy"), clerk="deputy")
    with ZipFile(SAVED, "w", ZIP_DEFLATED) as saved:
        for name in ("replies.json", "data/state.0", "data/state.1"):
            saved.write(name)


def check_bills():
    log_in("reviser")
    replies = json.loads(Path("replies.json").read_text())
    assert concordance() == replies["concordance"]
    (published, kept), (draft, before) = replies["findings"].items()
    assert findings(published) == kept

    now = findings(draft)
    vessel, officer = now["findings"]
    assert now["revision"] == before["revision"] and officer == before["findings"][1]
    assert officer["status"] == "settled"
    assert (vessel["provision"], vessel["status"], vessel["kind"]) == ("1", "blocking", "rival_counterparts")
    assert (vessel["found"], vessel["expected"]) == (["navire"], ["bâtiment"])


def check_clerks():
    for name in ("clerk", "deputy", "kim"):
        log_in(name)
    for bill in json.loads(Path("replies.json").read_text())["findings"]:
        call("kim", "GET", f"{bill}/draft")
    for name in ("clerk", "deputy", "kim"):
        call(name, "DELETE", "/members/kim", status=403)
    call("clerk", "DELETE", "/members/deputy", status=403)
    for name in ("clerk", "deputy"):
        call("kim", "DELETE", f"/members/{name}", status=204)
        call(name, "GET", "/bills", status=401)
        call(None, "POST", "/login", {"name": name, "password": PASSWORD}, 403)


if sys.argv[1:] == ["--save"]:
    save()
else:
    ZipFile(SAVED).extractall()
    run(check_bills)
    run(check_clerks, clerk="kim")
