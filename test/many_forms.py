#!/usr/bin/env python3
"""Changes forms and reviews the largest bill in the built server, on top of 50,000 provisions.

The ticket wants each timed form and review within about a second. That isn't asserted, since
other tests share the machine.
"""
import random
from concurrent.futures import ThreadPoolExecutor

from service import call, hire_team, start, team, timed

LAWS, PROVISIONS, PAIRINGS, SIDE_BYTES = 10, 5000, 2000, 400
LANGUAGES = ("english", "french")
TITLE = {"english": "Act", "french": "Loi"}


def make_terms(seed):
    return [
        {"english": f"the permit e{seed}x{i}", "french": f"le permis f{seed}x{i}", "defined": True}
        for i in range(PAIRINGS)
    ]


def plural(term, language):
    return {"language": language, "term": term[language], "form": term[language] + "s"}


def make_provision(number, singulars, plurals):
    provision = {"number": str(number)}
    for language in LANGUAGES:
        used = [term[language] for term in singulars] + [term[language] + "s" for term in plurals]
        provision[language] = (", ".join(used) + " lorem ipsum" * 40)[:SIDE_BYTES]
    return provision


def common_count():
    [pairing] = call(None, "GET", "/concordance?english=the+permit+e0x0")["pairings"]
    return pairing["count"]


server = start()
try:
    hire_team()

    # Every law has the first one's terms in the plural, and all but the first give 4,000 forms.
    rng, shared = random.Random(0), make_terms(0)
    common = shared[0]
    for seed in range(LAWS):
        terms = make_terms(seed)
        provisions = [
            make_provision(at + 1, [terms[at % PAIRINGS]], [common] + rng.sample(terms, 4) + rng.sample(shared, 5))
            for at in range(PROVISIONS)
        ]
        forms = [plural(term, language) for term in terms for language in LANGUAGES if seed > 0]
        law = {"citation": f"c. {seed}", "title": TITLE, "provisions": provisions, "terms": terms, "forms": forms}
        timed("import", "clerk", "POST", "/laws", law, 201)

    assert common_count() == 3
    for language in LANGUAGES:
        timed("give a public form", "clerk", "PUT", "/forms", plural(common, language), 204)
    assert common_count() == LAWS * PROVISIONS
    query = "language=english&term=the+permit+e0x0&form=the+permit+e0x0s"
    timed("withdraw a public form", "clerk", "DELETE", f"/forms?{query}", status=204)
    assert common_count() == 3

    # Its own forms are in every published provision. It has one slip, in a plural.
    bill = "/bills/" + call("clerk", "POST", "/bills", {"title": TITLE, "team": team}, 201)["id"]
    provisions = [make_provision(at + 1, [], [common] + rng.sample(shared[1:], 10)) for at in range(PROVISIONS)]
    provisions[-1]["french"] = provisions[-1]["french"].replace("f0x0s", "f0x0z")
    requests = [
        (language, "PUT", f"{bill}/provisions/{provision['number']}/{language}", {"text": provision[language]})
        for provision in provisions
        for language in LANGUAGES
    ]
    requests += [("reviser", "PUT", f"{bill}/terms", term) for term in make_terms(LAWS)]
    requests += [("reviser", "PUT", f"{bill}/forms", plural(term, language)) for term in shared for language in LANGUAGES]
    with ThreadPoolExecutor(8) as pool:
        list(pool.map(lambda request: call(*request), requests))

    one_more = {**plural(common, "english"), "form": "permits"}
    assert timed("refuse a bill's form", "reviser", "PUT", f"{bill}/forms", one_more, 409)["error"] == "too_large"
    draft = timed("draft", "reviser", "GET", f"{bill}/draft")
    assert len(draft["forms"]) == 2 * PAIRINGS

    [finding] = timed("findings", "reviser", "GET", f"{bill}/findings")["findings"]
    assert (finding["term"], finding["status"]) == (common["english"], "blocking")
    timed("settle", "reviser", "PUT", f"{bill}/settlements/{finding['id']}", {"reason": "Meant."}, 204)
    assert common_count() == 3
    timed("publish", "reviser", "POST", f"{bill}/publish", {"revision": draft["revision"]}, 201)

    # The forms and their counts are really on the disk.
    server.kill()
    server.wait()
    server = start()
    assert common_count() == (LAWS + 1) * PROVISIONS - 1
    [rare] = call(None, "GET", "/concordance?english=the+permit+e0x7")["pairings"]
    assert rare["forms"] == {"english": ["the permit e0x7s"], "french": ["le permis f0x7s"]}
    assert len(timed("contexts", None, "GET", rare["contexts"] + "&limit=200")["contexts"]) == rare["count"]
finally:
    server.kill()
