#!/usr/bin/env python3
"""Takes the largest bill through the built server, on top of the largest earlier laws.

Set LAWS to import more of those than two.
"""
import os
import random
from concurrent.futures import ThreadPoolExecutor

from service import call, hire_team, start, team, timed

LAWS = int(os.environ.get("LAWS", 2))
PROVISIONS, PAIRINGS, SIDE_BYTES = 5000, 2000, 400


def make_law(seed):
    """Each provision has ten of the law's own pairings, and one that all the laws share."""
    rng = random.Random(seed)
    common = {"english": "the minister", "french": "le ministre", "defined": True}
    own = [
        {"english": f"the permit e{seed}x{i}", "french": f"le permis f{seed}x{i}", "defined": True}
        for i in range(PAIRINGS - 1)
    ]
    provisions = []
    for number in range(1, PROVISIONS + 1):
        used = [common] + rng.sample(own, 10)
        provision = {"number": str(number)}
        for language in ("english", "french"):
            text = ", ".join(term[language] for term in used) + " lorem ipsum" * 40
            provision[language] = text[:SIDE_BYTES]
        provisions.append(provision)
    return provisions, [common] + own


def make_dense_bill():
    """It has half a million advisory findings, nearly all with different lists of counterparts."""
    rng = random.Random(0)
    words = {language: [f"{language[0]}{i}" for i in range(63)] for language in ("english", "french")}
    terms = [
        {"english": english, "french": french, "defined": False}
        for english in words["english"]
        for french in words["french"]
    ]
    provisions = []
    for number in range(1, PROVISIONS + 1):
        sides = {language: " ".join(rng.sample(words[language], 50)) for language in words}
        provisions.append({"number": str(number), **sides})
    return provisions, rng.sample(terms, PAIRINGS)


server = start()
try:
    hire_team()
    title = {"english": "Act", "french": "Loi"}
    for seed in range(LAWS):
        provisions, terms = make_law(seed)
        law = {"citation": f"c. {seed}", "title": title, "provisions": provisions, "terms": terms}
        timed("import", "clerk", "POST", "/laws", law, 201)

    def write(bill, provision):
        for language in ("english", "french"):
            path = f"{bill}/provisions/{provision['number']}/{language}"
            call(language, "PUT", path, {"text": provision[language]})

    def list_term(bill, term):
        is_guarded = term["english"] == "the minister"
        call("reviser" if is_guarded else "french", "PUT", f"{bill}/terms", term)

    def draft(provisions, terms):
        bill = "/bills/" + call("clerk", "POST", "/bills", {"title": title, "team": team}, 201)["id"]
        with ThreadPoolExecutor(8) as pool:
            list(pool.map(lambda provision: write(bill, provision), provisions))
            list(pool.map(lambda term: list_term(bill, term), terms))
        return bill

    def publish(bill, label, status):
        release = {"revision": call("reviser", "GET", bill)["revision"]}
        return timed(label, "reviser", "POST", f"{bill}/publish", release, status)

    provisions, terms = make_law(LAWS)
    provisions[-1]["french"] = provisions[-1]["french"].replace("ministre", "sénateur")[:-1]
    bill = draft(provisions, terms)

    call("english", "PUT", f"{bill}/provisions/1.1/english", {"text": "a"}, 409)
    call("english", "PUT", f"{bill}/terms", {"english": "a", "french": "b", "defined": False}, 409)
    assert timed("draft", "reviser", "GET", f"{bill}/draft")["provisions"] == provisions

    publish(bill, "refusal", 409)
    [finding] = timed("findings", "reviser", "GET", f"{bill}/findings")["findings"]
    timed("settle", "reviser", "PUT", f"{bill}/settlements/{finding['id']}", {"reason": "Meant."}, 204)
    settled = call("reviser", "GET", f"{bill}/findings")
    law_id = publish(bill, "publish", 201)["id"]

    dense = draft(*make_dense_bill())
    last_page = f"{dense}/findings?from={PROVISIONS}"
    advice = call("reviser", "GET", last_page)
    assert len(advice["findings"]) == 100
    publish(dense, "publish a dense bill", 201)

    # The laws, their counts and their findings are really on the disk.
    server.kill()
    server.wait()
    server = start()
    assert timed("kept findings", "reviser", "GET", f"{bill}/findings") == settled
    assert call("reviser", "GET", last_page) == advice
    assert timed("law", None, "GET", f"/laws/{law_id}")["provisions"] == provisions
    [common] = timed("concordance", None, "GET", "/concordance?french=le+ministre")["pairings"]
    assert common["count"] == (LAWS + 1) * PROVISIONS - 1

    [rare] = call(None, "GET", f"/concordance?english=the+permit+e{LAWS}x7")["pairings"]
    assert len(timed("contexts", None, "GET", rare["contexts"])["contexts"]) == rare["count"]

    server.terminate()
    assert server.wait(30) == 0
finally:
    server.kill()
