#!/usr/bin/env python3
"""Reviews and publishes the largest bill in the built server, with a counterpart inside another for each term."""
import random

from service import (
    PAIRINGS, PROVISIONS, full_text, hire_team, import_law, pairing, publish, review, serving,
    settle, timed, write_bill,
)

TERMS = PAIRINGS // 2

with serving():
    hire_team()
    rng = random.Random(0)
    shorter = [pairing(f"board e{i}", f"conseil f{i}") for i in range(TERMS)]
    longer = [pairing(f"board e{i}", f"conseil f{i} d'administration", True) for i in range(TERMS)]
    texts = [full_text([longer[at % TERMS]] + rng.sample(longer, 11)) for at in range(PROVISIONS)]
    import_law("c. 1", texts, shorter + longer)

    texts[-1] = ("The board e7.", "Le conseil f7 d'administration ou le conseil f7.")
    bill = write_bill(texts)
    with timed("findings"):
        page = review(bill)
    [finding] = page["findings"]
    assert finding["found"] == ["conseil f7", "conseil f7 d'administration"]
    settle(bill, finding)
    with timed("publish"):
        publish(bill, page["revision"])
