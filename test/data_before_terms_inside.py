#!/usr/bin/env python3
"""Opens data that was saved when a term was still checked inside a longer one."""
from older_data import save_or_check
from service import hire_team, import_law, log_in, pairing, publish, review, serving, settle, write_bill

LAW = [
    ("An officer signs.", "Un dirigeant signe."),
    ("A peace officer enters.", "Un agent de la paix entre."),
    ("The Council meets.", "Le Conseil siège."),
    ("The Treasury Board approves.", "Le Conseil du Trésor approuve."),
]
DEFINED = [
    ("officer", "dirigeant"),
    ("peace officer", "agent de la paix"),
    ("Council", "Conseil"),
    ("Treasury Board", "Conseil du Trésor"),
]
GOOD_DRAFTING = [
    ("A peace officer may enter.", "L'agent de la paix peut entrer."),
    ("The Treasury Board decides.", "Le Conseil du Trésor décide."),
]
SLIP = [("A peace officer may arrest an officer.", "L'agent de la paix peut arrêter un cadre.")]


def blocked_bill(texts, blocked_over):
    bill = write_bill(texts)
    found = [(finding["term"], finding["status"]) for finding in review(bill)["findings"]]
    assert found == [(term, "blocking") for term in blocked_over]
    return bill


@serving()
def save():
    hire_team()
    import_law("c. P", LAW, [pairing(english, french, True) for english, french in DEFINED])
    published, unsettled = (blocked_bill(GOOD_DRAFTING, ["officer", "conseil"]) for _ in range(2))
    slip = blocked_bill(SLIP, ["officer"])
    for bill in (published, slip):
        for finding in review(bill)["findings"]:
            settle(bill, finding)
    publish(published, revision=5)
    return {bill: review(bill) for bill in (published, unsettled, slip)}


@serving()
def check(replies):
    log_in("reviser")
    published, unsettled, slip = replies
    assert review(published) == replies[published]
    assert review(unsettled) == {"revision": replies[unsettled]["revision"], "findings": []}
    assert review(slip) == replies[slip]


save_or_check(__file__, save, check)
