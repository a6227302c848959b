#!/usr/bin/env python3
"""Opens data that was saved before ´ was an apostrophe, with the built server.

old_data.zip has the store and the replies that such a version gave this script's --save.
"""
import json
import sys
from pathlib import Path
from zipfile import ZIP_DEFLATED, ZipFile

from service import call, hire_team, log_in, run, team

SAVED = Path(__file__).with_suffix(".zip")
TITLE = {"english": "Act", "french": "Loi"}


def term(english, french, defined=False):
    return {"english": english, "french": french, "defined": defined}


def import_law(citation, texts, terms, status=201):
    provisions = [
        {"number": str(number), "english": english, "french": french}
        for number, (english, french) in enumerate(texts, 1)
    ]
    law = {"citation": citation, "title": TITLE, "provisions": provisions, "terms": terms}
    return call("clerk", "POST", "/laws", law, status)


def settled_bill(english, french, terms):
    bill = "/bills/" + call("clerk", "POST", "/bills", {"title": TITLE, "team": team}, 201)["id"]
    call("english", "PUT", f"{bill}/provisions/1/english", {"text": english})
    call("french", "PUT", f"{bill}/provisions/1/french", {"text": french})
    for listing in terms:
        call("reviser", "PUT", f"{bill}/terms", listing)
    [finding] = call("reviser", "GET", f"{bill}/findings")["findings"]
    call("reviser", "PUT", f"{bill}/settlements/{finding['id']}", {"reason": "Meant."}, 204)
    return bill


def read(bill):
    return {part: call("reviser", "GET", f"{bill}/{part}") for part in ("draft", "findings")}


def save():
    hire_team()
    vessels = [("A vessel pays.", "Le bâtiment paie."), ("A vessel stops.", "Le traversier arrête.")]
    import_law("c. V", vessels, [term("vessel", "bâtiment", True)])
    waters = [("A watercourse.", "Un cours d'eau.")]
    import_law("c. W-1", waters, [term("watercourse", "cours d'eau", True)])
    floods = [("A watercourse floods.", "Un cours d´eau déborde.")]
    import_law("c. W\u22121", floods, [term("watercourse", "cours d´eau")])

    published = settled_bill("A watercourse dries.", "Un cours d´eau sèche.", [])
    call("reviser", "POST", f"{published}/publish", {"revision": 3}, 201)
    pairings = call(None, "GET", "/concordance?english=watercourse")["pairings"]
    assert [pairing["count"] for pairing in pairings] == [1, 2]

    agents = [term("owner's agent", "mandataire"), term("owner´s agent", "mandataire", True)]
    draft = settled_bill("A vessel may dock.", "Le navire peut accoster.", agents)
    replies = {bill: read(bill) for bill in (published, draft)}
    with ZipFile(SAVED, "w", ZIP_DEFLATED) as saved:
        saved.writestr("replies.json", json.dumps(replies))
        saved.write("data/state.0")
        saved.write("data/state.1")


def check():
    [pairing] = call(None, "GET", "/concordance?english=watercourse")["pairings"]
    assert (pairing["french"], pairing["defined"], pairing["count"]) == ("cours d'eau", True, 3)
    assert pairing["forms"] == {"english": [], "french": []}
    contexts = call(None, "GET", pairing["contexts"])["contexts"]
    typed = ["Un cours d'eau.", "Un cours d´eau déborde.", "Un cours d´eau sèche."]
    assert [context["provision"]["french"] for context in contexts] == typed

    log_in("clerk")
    laws = call(None, "GET", "/laws")["laws"]
    assert [law.get("citation") for law in laws] == ["c. V", "c. W-1", "c. W\u22121", None]
    assert import_law("c. W\uff0d1", [("Yes.", "Oui.")], [], 409)["error"] == "already_imported"

    log_in("reviser")
    replies = json.loads(Path("replies.json").read_text())
    (published, was_published), (draft, was_draft) = replies.items()
    was_published["draft"]["forms"] = []
    assert read(published) == was_published
    now = read(draft)
    assert now["draft"]["forms"] == []
    assert now["draft"]["terms"] == [term("owner's agent", "mandataire", True)]
    assert now["draft"]["revision"] == was_draft["draft"]["revision"] + 1
    assert now["findings"]["findings"] == was_draft["findings"]["findings"]


if sys.argv[1:] == ["--save"]:
    run(save)
else:
    ZipFile(SAVED).extractall()
    run(check)
    run(check)  # A further restart changes nothing.
