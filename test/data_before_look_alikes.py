#!/usr/bin/env python3
"""Opens data that was saved before ´ was an apostrophe, with the built server."""
from older_data import save_or_check
from service import call, hire_team, import_law, log_in, pairing, publish, review, serving, settle, write_bill


def settled_bill(english, french, terms):
    bill = write_bill([(english, french)], terms)
    [finding] = review(bill)["findings"]
    settle(bill, finding)
    return bill


def read(bill):
    return {"draft": call("reviser", "GET", f"{bill}/draft"), "findings": review(bill)}


@serving()
def save():
    hire_team()
    vessels = [("A vessel pays.", "Le bâtiment paie."), ("A vessel stops.", "Le traversier arrête.")]
    import_law("c. V", vessels, [pairing("vessel", "bâtiment", True)])
    waters = [("A watercourse.", "Un cours d'eau.")]
    import_law("c. W-1", waters, [pairing("watercourse", "cours d'eau", True)])
    floods = [("A watercourse floods.", "Un cours d´eau déborde.")]
    import_law("c. W\u22121", floods, [pairing("watercourse", "cours d´eau")])

    published = settled_bill("A watercourse dries.", "Un cours d´eau sèche.", [])
    publish(published, revision=3)
    entries = call(None, "GET", "/concordance?english=watercourse")["pairings"]
    assert [entry["count"] for entry in entries] == [1, 2]

    agents = [pairing("owner's agent", "mandataire"), pairing("owner´s agent", "mandataire", True)]
    draft = settled_bill("A vessel may dock.", "Le navire peut accoster.", agents)
    return {bill: read(bill) for bill in (published, draft)}


def check_laws():
    [entry] = call(None, "GET", "/concordance?english=watercourse")["pairings"]
    assert (entry["french"], entry["defined"], entry["count"]) == ("cours d'eau", True, 3)
    assert entry["forms"] == {"english": [], "french": []}
    contexts = call(None, "GET", entry["contexts"])["contexts"]
    typed = ["Un cours d'eau.", "Un cours d´eau déborde.", "Un cours d´eau sèche."]
    assert [context["provision"]["french"] for context in contexts] == typed

    log_in("clerk")
    laws = call(None, "GET", "/laws")["laws"]
    assert [law.get("citation") for law in laws] == ["c. V", "c. W-1", "c. W\u22121", None]
    assert import_law("c. W\uff0d1", [("Yes.", "Oui.")], [], status=409)["error"] == "already_imported"


def check_bills(replies):
    log_in("reviser")
    (published, was_published), (draft, was_draft) = replies.items()
    was_published["draft"]["forms"] = []
    assert read(published) == was_published
    now = read(draft)
    assert now["draft"]["forms"] == []
    assert now["draft"]["terms"] == [pairing("owner's agent", "mandataire", True)]
    assert now["draft"]["revision"] == was_draft["draft"]["revision"] + 1
    assert now["findings"]["findings"] == was_draft["findings"]["findings"]


def check(replies):
    for _ in range(2):  # A further restart changes nothing.
        with serving():
            check_laws()
            check_bills(replies)


save_or_check(__file__, save, check)
