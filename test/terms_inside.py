#!/usr/bin/env python3
"""Reviews the largest bill in the built server, with a dozen terms inside longer ones in each provision.

Set LAWS to import more earlier laws than two.
"""
import os
import random

from service import (
    PAIRINGS, PROVISIONS, call, full_text, hire_team, import_law, pairing, publish, review,
    serving, timed, write_bill,
)

LAWS = int(os.environ.get("LAWS", 2))

with serving():
    hire_team()
    rng = random.Random(0)
    for seed in range(LAWS):
        terms = [pairing(f"officer e{seed}x{i}", f"dirigeant f{seed}x{i}", True) for i in range(PAIRINGS)]
        texts = [full_text([terms[at % PAIRINGS]] + rng.sample(terms, 9)) for at in range(PROVISIONS)]
        import_law(f"c. {seed}", texts, terms)

    # Each of these has a defined term inside it, in one language. The last two aren't listed yet.
    *listed, unused, last = [
        pairing(f"peace officer e0x{i}", f"agent g{i}") if i % 2 else pairing(f"head h{i}", f"dirigeant f0x{i} en chef")
        for i in range(PAIRINGS)
    ]
    texts = [full_text(rng.sample(listed, 12)) for _ in range(PROVISIONS - 1)] + [full_text([last])]
    bill = write_bill(texts, listed)

    with timed("findings"):
        [finding] = review(bill)["findings"]
    assert (finding["term"], finding["status"]) == (f"officer e0x{PAIRINGS - 1}", "blocking")

    for term in (unused, last):
        with timed("refuse a listing"):
            assert call("english", "PUT", f"{bill}/terms", term, 403)["error"] == "not_your_part"
    with timed("list a term that has no guarded one inside"):
        call("english", "PUT", f"{bill}/terms", pairing("clerk", "greffier"))
    with timed("unlist it"):
        call("english", "DELETE", f"{bill}/terms?english=clerk&french=greffier")
    call("reviser", "PUT", f"{bill}/terms", unused)
    revision = call("reviser", "PUT", f"{bill}/terms", last)["revision"]
    assert review(bill)["findings"] == []
    with timed("publish"):
        publish(bill, revision)
