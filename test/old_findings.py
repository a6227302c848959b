#!/usr/bin/env python3
"""Opens data that was saved when a term was still checked inside a longer one.

old_findings.zip has the store and the replies that such a version gave this script's --save.
"""
import json
import sys
from pathlib import Path
from zipfile import ZIP_DEFLATED, ZipFile

from service import call, hire_team, log_in, run, team

SAVED = Path(__file__).with_suffix(".zip")
TITLE = {"english": "Act", "french": "Loi"}
LAW = [
    ("An officer signs.", "Un dirigeant signe."),
    ("A peace officer enters.", "Un agent de la paix entre."),
    ("The Council meets.", "Le Conseil siège."),
    ("The Treasury Board approves.", "Le Conseil du Trésor approuve."),
]
DEFINED = [
    ("officer", "dirigeant"),
    ("peace officer", "agent de la paix"),
    ("Council", "Conseil"),
    ("Treasury Board", "Conseil du Trésor"),
]
GOOD_DRAFTING = [
    ("A peace officer may enter.", "L'agent de la paix peut entrer."),
    ("The Treasury Board decides.", "Le Conseil du Trésor décide."),
]
SLIP = [("A peace officer may arrest an officer.", "L'agent de la paix peut arrêter un cadre.")]


def findings(bill):
    return call("reviser", "GET", f"{bill}/findings")


def draft(texts, blocked_over):
    bill = "/bills/" + call("clerk", "POST", "/bills", {"title": TITLE, "team": team}, 201)["id"]
    for number, sides in enumerate(texts, 1):
        for language, text in zip(("english", "french"), sides):
            call(language, "PUT", f"{bill}/provisions/{number}/{language}", {"text": text})
    found = [(finding["term"], finding["status"]) for finding in findings(bill)["findings"]]
    assert found == [(term, "blocking") for term in blocked_over]
    return bill


def save():
    hire_team()
    provisions = [
        {"number": str(number), "english": english, "french": french}
        for number, (english, french) in enumerate(LAW, 1)
    ]
    terms = [{"english": english, "french": french, "defined": True} for english, french in DEFINED]
    law = {"citation": "c. P", "title": TITLE, "provisions": provisions, "terms": terms}
    call("clerk", "POST", "/laws", law, 201)

    published, unsettled = (draft(GOOD_DRAFTING, ["officer", "conseil"]) for _ in range(2))
    slip = draft(SLIP, ["officer"])
    for bill in (published, slip):
        for finding in findings(bill)["findings"]:
            call("reviser", "PUT", f"{bill}/settlements/{finding['id']}", {"reason": "Meant."}, 204)
    call("reviser", "POST", f"{published}/publish", {"revision": 5}, 201)

    replies = {bill: findings(bill) for bill in (published, unsettled, slip)}
    with ZipFile(SAVED, "w", ZIP_DEFLATED) as saved:
        saved.writestr("replies.json", json.dumps(replies))
        saved.write("data/state.0")
        saved.write("data/state.1")


def check():
    log_in("reviser")
    replies = json.loads(Path("replies.json").read_text())
    published, unsettled, slip = replies
    assert findings(published) == replies[published]
    assert findings(unsettled) == {"revision": replies[unsettled]["revision"], "findings": []}
    assert findings(slip) == replies[slip]


if sys.argv[1:] == ["--save"]:
    run(save)
else:
    ZipFile(SAVED).extractall()
    run(check)
