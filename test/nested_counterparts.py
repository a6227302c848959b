#!/usr/bin/env python3
"""Reviews and publishes the largest bill in the built server, with a counterpart inside another for each term.

Times aren't asserted, since other tests share the machine.
"""
import random
from concurrent.futures import ThreadPoolExecutor

from service import call, hire_team, run, team, timed

PROVISIONS, TERMS, SIDE_BYTES = 5000, 1000, 400
TITLE = {"english": "Act", "french": "Loi"}


def make_provision(number, terms):
    english = ", ".join(f"board e{i}" for i in terms) + " lorem ipsum" * 40
    french = ", ".join(f"conseil f{i} d'administration" for i in terms) + " lorem ipsum" * 40
    return {"number": str(number), "english": english[:SIDE_BYTES], "french": french[:SIDE_BYTES]}


def scene():
    hire_team()
    rng = random.Random(0)
    provisions = [make_provision(at + 1, [at % TERMS] + rng.sample(range(TERMS), 11)) for at in range(PROVISIONS)]
    terms = [
        {"english": f"board e{i}", "french": f"conseil f{i}{ending}", "defined": ending != ""}
        for i in range(TERMS)
        for ending in ("", " d'administration")
    ]
    call("clerk", "POST", "/laws", {"citation": "c. 1", "title": TITLE, "provisions": provisions, "terms": terms}, 201)

    provisions[-1].update(english="The board e7.", french="Le conseil f7 d'administration ou le conseil f7.")
    bill = "/bills/" + call("clerk", "POST", "/bills", {"title": TITLE, "team": team}, 201)["id"]
    requests = [
        (language, "PUT", f"{bill}/provisions/{provision['number']}/{language}", {"text": provision[language]})
        for provision in provisions
        for language in ("english", "french")
    ]
    with ThreadPoolExecutor(8) as pool:
        list(pool.map(lambda request: call(*request), requests))

    page = timed("findings", "reviser", "GET", f"{bill}/findings")
    [finding] = page["findings"]
    assert finding["found"] == ["conseil f7", "conseil f7 d'administration"]
    call("reviser", "PUT", f"{bill}/settlements/{finding['id']}", {"reason": "Meant."}, 204)
    timed("publish", "reviser", "POST", f"{bill}/publish", {"revision": page["revision"]}, 201)


run(scene)
