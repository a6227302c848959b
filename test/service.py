"""What the scripts share: the built server, its people, and their requests."""
import json
import os
import subprocess
import time
import urllib.error
import urllib.request

PASSWORD = "a long password"
team = {part: part for part in ("english", "french", "reviser")}
tokens = {}


def start(clerk="clerk"):
    settings = dict(os.environ, CLERK_NAME=clerk, CLERK_PASSWORD=PASSWORD)
    process = subprocess.Popen([os.environ["PROGRAM"]], env=settings, stdout=subprocess.PIPE)
    assert process.stdout.readline(), "the server didn't start"
    return process


def run(scene, clerk="clerk"):
    server = start(clerk)
    try:
        scene()
    finally:
        server.kill()
        server.wait()


def call(who, method, path, body=None, status=200):
    headers = {"Content-Type": "application/json"}
    if who:
        headers["Authorization"] = f"Bearer {tokens[who]}"
    data = None if body is None else json.dumps(body).encode()
    request = urllib.request.Request(os.environ["URL"] + path, data, headers, method=method)
    try:
        reply = urllib.request.urlopen(request, timeout=60)
    except urllib.error.HTTPError as refusal:
        reply = refusal
    text = reply.read()
    assert reply.status == status, (method, path, reply.status, text[:300])
    return json.loads(text) if text else None


def timed(label, *args, **options):
    began = time.monotonic()
    reply = call(*args, **options)
    print(f"{label}: {time.monotonic() - began:.2f} s")
    return reply


def log_in(name):
    tokens[name] = call(None, "POST", "/login", {"name": name, "password": PASSWORD})["token"]


def hire_team():
    log_in("clerk")
    for name in team:
        call("clerk", "POST", "/members", {"name": name, "password": PASSWORD}, 201)
        log_in(name)
