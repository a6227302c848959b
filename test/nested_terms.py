#!/usr/bin/env python3
"""Reviews the largest bill in the built server, with a dozen terms inside longer ones in each provision.

Set LAWS to import more earlier laws than two. Times aren't asserted, since other tests share the
machine.
"""
import os
import random
from concurrent.futures import ThreadPoolExecutor

from service import call, hire_team, run, team, timed

LAWS = int(os.environ.get("LAWS", 2))
PROVISIONS, PAIRINGS, SIDE_BYTES = 5000, 2000, 400
LANGUAGES = ("english", "french")
TITLE = {"english": "Act", "french": "Loi"}


def pairing(english, french, defined=False):
    return {"english": english, "french": french, "defined": defined}


def make_provision(number, terms):
    provision = {"number": str(number)}
    for language in LANGUAGES:
        provision[language] = (", ".join(term[language] for term in terms) + " lorem ipsum" * 40)[:SIDE_BYTES]
    return provision


def scene():
    hire_team()
    rng = random.Random(0)
    for seed in range(LAWS):
        terms = [pairing(f"officer e{seed}x{i}", f"dirigeant f{seed}x{i}", True) for i in range(PAIRINGS)]
        provisions = [make_provision(at + 1, [terms[at % PAIRINGS]] + rng.sample(terms, 9)) for at in range(PROVISIONS)]
        law = {"citation": f"c. {seed}", "title": TITLE, "provisions": provisions, "terms": terms}
        call("clerk", "POST", "/laws", law, 201)

    # Each of these has a defined term inside it, in one language. The last two aren't listed yet.
    *listed, unused, last = [
        pairing(f"peace officer e0x{i}", f"agent g{i}") if i % 2 else pairing(f"head h{i}", f"dirigeant f0x{i} en chef")
        for i in range(PAIRINGS)
    ]
    provisions = [make_provision(at + 1, rng.sample(listed, 12)) for at in range(PROVISIONS - 1)]
    provisions.append(make_provision(PROVISIONS, [last]))
    bill = "/bills/" + call("clerk", "POST", "/bills", {"title": TITLE, "team": team}, 201)["id"]
    requests = [
        (language, "PUT", f"{bill}/provisions/{provision['number']}/{language}", {"text": provision[language]})
        for provision in provisions
        for language in LANGUAGES
    ]
    requests += [("reviser", "PUT", f"{bill}/terms", term) for term in listed]
    with ThreadPoolExecutor(8) as pool:
        list(pool.map(lambda request: call(*request), requests))

    [finding] = timed("findings", "reviser", "GET", f"{bill}/findings")["findings"]
    assert (finding["term"], finding["status"]) == (f"officer e0x{PAIRINGS - 1}", "blocking")

    for term in (unused, last):
        assert timed("refuse a listing", "english", "PUT", f"{bill}/terms", term, 403)["error"] == "not_your_part"
    timed("list a term that hides nothing", "english", "PUT", f"{bill}/terms", pairing("clerk", "greffier"))
    timed("unlist it", "english", "DELETE", f"{bill}/terms?english=clerk&french=greffier")
    call("reviser", "PUT", f"{bill}/terms", unused)
    revision = call("reviser", "PUT", f"{bill}/terms", last)["revision"]
    assert call("reviser", "GET", f"{bill}/findings")["findings"] == []
    timed("publish", "reviser", "POST", f"{bill}/publish", {"revision": revision}, 201)


run(scene)
