"""What the scripts share: the built server, its people, and their requests."""
import json
import os
import subprocess
import time
import urllib.error
import urllib.request
from concurrent.futures import ThreadPoolExecutor
from contextlib import contextmanager

PASSWORD = "a long password"
LANGUAGES = ("english", "french")
TEAM = {part: part for part in (*LANGUAGES, "reviser")}
TITLE = {"english": "Act", "french": "Loi"}

# The largest bill or law has this many provisions and pairings, and 4 MB of text.
PROVISIONS, PAIRINGS, SIDE_BYTES = 5000, 2000, 400

tokens = {}


@contextmanager
def serving(clerk="clerk"):
    """Runs the server for one block. It's then killed, so only what's on the disk outlasts it."""
    settings = dict(os.environ, CLERK_NAME=clerk, CLERK_PASSWORD=PASSWORD)
    server = subprocess.Popen([os.environ["PROGRAM"]], env=settings, stdout=subprocess.PIPE)
    try:
        assert server.stdout.readline(), "the server didn't start"
        yield server
    finally:
        server.kill()
        server.wait()


def call(who, method, path, body=None, status=200):
    headers = {"Content-Type": "application/json"}
    if who:
        headers["Authorization"] = f"Bearer {tokens[who]}"
    data = None if body is None else json.dumps(body).encode()
    request = urllib.request.Request(os.environ["URL"] + path, data, headers, method=method)
    try:
        reply = urllib.request.urlopen(request, timeout=60)
    except urllib.error.HTTPError as refusal:
        reply = refusal
    text = reply.read()
    assert reply.status == status, (method, path, reply.status, text[:300])
    return json.loads(text) if text else None


def call_all(requests):
    """Each request is the arguments of a `call`. They're sent several at a time."""
    with ThreadPoolExecutor(8) as pool:
        list(pool.map(lambda request: call(*request), requests))


@contextmanager
def timed(label):
    """Prints how long a block took. Times aren't asserted, since other tests share the machine."""
    began = time.monotonic()
    yield
    print(f"{label}: {time.monotonic() - began:.2f} s")


def log_in(name):
    tokens[name] = call(None, "POST", "/login", {"name": name, "password": PASSWORD})["token"]


def hire_team():
    log_in("clerk")
    for name in TEAM:
        call("clerk", "POST", "/members", {"name": name, "password": PASSWORD}, 201)
        log_in(name)


def pairing(english, french, defined=False):
    return {"english": english, "french": french, "defined": defined}


def numbered(texts):
    """Makes a provision of each English and French text."""
    return [
        {"number": str(number), "english": english, "french": french}
        for number, (english, french) in enumerate(texts, 1)
    ]


def full_text(pairings):
    """The English and French of a provision that has these pairings, and is of the largest bill."""
    return [
        (", ".join(terms[language] for terms in pairings) + " lorem ipsum" * 40)[:SIDE_BYTES]
        for language in LANGUAGES
    ]


def import_law(citation, texts, terms, forms=None, status=201):
    law = {"citation": citation, "title": TITLE, "provisions": numbered(texts), "terms": terms}
    if forms:
        law["forms"] = forms
    return call("clerk", "POST", "/laws", law, status)


def write_bill(texts, terms=()):
    """Opens and writes a bill, whose reviser lists the terms. Returns its path."""
    bill = "/bills/" + call("clerk", "POST", "/bills", {"title": TITLE, "team": TEAM}, 201)["id"]
    call_all(
        (language, "PUT", f"{bill}/provisions/{provision['number']}/{language}", {"text": provision[language]})
        for provision in numbered(texts)
        for language in LANGUAGES
    )
    call_all(("reviser", "PUT", f"{bill}/terms", listing) for listing in terms)
    return bill


def review(bill):
    """The first page of the bill's findings."""
    return call("reviser", "GET", f"{bill}/findings")


def settle(bill, finding):
    call("reviser", "PUT", f"{bill}/settlements/{finding['id']}", {"reason": "Meant."}, 204)


def publish(bill, revision, status=201):
    return call("reviser", "POST", f"{bill}/publish", {"revision": revision}, status)
