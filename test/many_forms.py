#!/usr/bin/env python3
"""Changes forms and reviews the largest bill in the built server, on top of 50,000 provisions.

Each timed form and review should take about a second at most.
"""
import random

from service import (
    LANGUAGES, PAIRINGS, PROVISIONS, call, call_all, full_text, hire_team, import_law, pairing,
    publish, review, serving, settle, timed, write_bill,
)

LAWS = 10


def make_terms(seed):
    return [pairing(f"the permit e{seed}x{i}", f"le permis f{seed}x{i}", True) for i in range(PAIRINGS)]


def plurals(terms):
    return [pairing(term["english"] + "s", term["french"] + "s") for term in terms]


def plural_forms(terms):
    return [
        {"language": language, "term": term[language], "form": term[language] + "s"}
        for term in terms
        for language in LANGUAGES
    ]


def common_count():
    [entry] = call(None, "GET", "/concordance?english=the+permit+e0x0")["pairings"]
    return entry["count"]


with serving():
    hire_team()

    # Every law has the first one's terms in the plural, and all but the first give 4,000 forms.
    rng, shared = random.Random(0), make_terms(0)
    common = shared[0]
    for seed in range(LAWS):
        terms = make_terms(seed)
        texts = [
            full_text([terms[at % PAIRINGS]] + plurals([common] + rng.sample(terms, 4) + rng.sample(shared, 5)))
            for at in range(PROVISIONS)
        ]
        with timed("import"):
            import_law(f"c. {seed}", texts, terms, plural_forms(terms) if seed > 0 else None)

    assert common_count() == 3
    for form in plural_forms([common]):
        with timed("give a public form"):
            call("clerk", "PUT", "/forms", form, 204)
    assert common_count() == LAWS * PROVISIONS
    with timed("withdraw a public form"):
        call("clerk", "DELETE", "/forms?language=english&term=the+permit+e0x0&form=the+permit+e0x0s", status=204)
    assert common_count() == 3

    # Its own forms are in every published provision. It has one slip, in a plural.
    texts = [full_text(plurals([common] + rng.sample(shared[1:], 10))) for _ in range(PROVISIONS)]
    texts[-1][1] = texts[-1][1].replace("f0x0s", "f0x0z")
    bill = write_bill(texts, make_terms(LAWS))
    call_all(("reviser", "PUT", f"{bill}/forms", form) for form in plural_forms(shared))

    one_more = {"language": "english", "term": common["english"], "form": "permits"}
    with timed("refuse a bill's form"):
        assert call("reviser", "PUT", f"{bill}/forms", one_more, 409)["error"] == "too_large"
    with timed("draft"):
        draft = call("reviser", "GET", f"{bill}/draft")
    assert len(draft["forms"]) == 2 * PAIRINGS

    with timed("findings"):
        [finding] = review(bill)["findings"]
    assert (finding["term"], finding["status"]) == (common["english"], "blocking")
    with timed("settle"):
        settle(bill, finding)
    assert common_count() == 3
    with timed("publish"):
        publish(bill, draft["revision"])

# The forms and their counts are really on the disk.
with serving():
    assert common_count() == (LAWS + 1) * PROVISIONS - 1
    [rare] = call(None, "GET", "/concordance?english=the+permit+e0x7")["pairings"]
    assert rare["forms"] == {"english": ["the permit e0x7s"], "french": ["le permis f0x7s"]}
    with timed("contexts"):
        assert len(call(None, "GET", rare["contexts"] + "&limit=200")["contexts"]) == rare["count"]
