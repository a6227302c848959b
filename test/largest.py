#!/usr/bin/env python3
"""Takes the largest bill through the built server, on top of the largest earlier laws.

Set LAWS to import more of those than two.
"""
import os
import random

from service import (
    LANGUAGES, PAIRINGS, PROVISIONS, call, call_all, full_text, hire_team, import_law, numbered,
    pairing, publish, review, serving, settle, timed, write_bill,
)

LAWS = int(os.environ.get("LAWS", 2))
MINISTER = pairing("the minister", "le ministre", True)


def make_law(seed):
    """Each provision has ten of the law's own pairings, and one that all the laws share."""
    rng = random.Random(seed)
    own = [pairing(f"the permit e{seed}x{i}", f"le permis f{seed}x{i}", True) for i in range(PAIRINGS - 1)]
    return [full_text([MINISTER] + rng.sample(own, 10)) for _ in range(PROVISIONS)], [MINISTER] + own


def make_dense_bill():
    """It has half a million advisory findings, nearly all with different lists of counterparts."""
    rng = random.Random(0)
    words = {language: [f"{language[0]}{i}" for i in range(63)] for language in LANGUAGES}
    terms = [pairing(english, french) for english in words["english"] for french in words["french"]]
    texts = [[" ".join(rng.sample(words[language], 50)) for language in LANGUAGES] for _ in range(PROVISIONS)]
    return texts, rng.sample(terms, PAIRINGS)


def draft(texts, terms):
    """A drafter lists every term but the guarded one."""
    bill = write_bill(texts)
    call_all(("reviser" if term == MINISTER else "french", "PUT", f"{bill}/terms", term) for term in terms)
    return bill


with serving():
    hire_team()
    for seed in range(LAWS):
        texts, terms = make_law(seed)
        with timed("import"):
            import_law(f"c. {seed}", texts, terms)

    texts, terms = make_law(LAWS)
    texts[-1][1] = texts[-1][1].replace("ministre", "sénateur")[:-1]
    bill, provisions = draft(texts, terms), numbered(texts)

    call("english", "PUT", f"{bill}/provisions/1.1/english", {"text": "a"}, 409)
    call("english", "PUT", f"{bill}/terms", pairing("a", "b"), 409)
    with timed("draft"):
        assert call("reviser", "GET", f"{bill}/draft")["provisions"] == provisions

    revision = call("reviser", "GET", bill)["revision"]
    with timed("refusal"):
        publish(bill, revision, 409)
    with timed("findings"):
        [finding] = review(bill)["findings"]
    with timed("settle"):
        settle(bill, finding)
    settled = review(bill)
    with timed("publish"):
        law_id = publish(bill, revision)["id"]

    dense = draft(*make_dense_bill())
    last_page = f"{dense}/findings?from={PROVISIONS}"
    advice = call("reviser", "GET", last_page)
    assert len(advice["findings"]) == 100
    with timed("publish a dense bill"):
        publish(dense, advice["revision"])

# The laws, their counts and their findings are really on the disk.
with serving() as server:
    with timed("kept findings"):
        assert review(bill) == settled
    assert call("reviser", "GET", last_page) == advice
    with timed("law"):
        assert call(None, "GET", f"/laws/{law_id}")["provisions"] == provisions
    with timed("concordance"):
        [common] = call(None, "GET", "/concordance?french=le+ministre")["pairings"]
    assert common["count"] == (LAWS + 1) * PROVISIONS - 1

    [rare] = call(None, "GET", f"/concordance?english=the+permit+e{LAWS}x7")["pairings"]
    with timed("contexts"):
        assert len(call(None, "GET", rare["contexts"])["contexts"]) == rare["count"]

    server.terminate()
    assert server.wait(30) == 0
