#!/usr/bin/env python3
"""Takes 2,000 of the longest points, and then as many records, through the built server."""
import http.client
import json
import os
import re
import subprocess
import sys
import tempfile
import time
import uuid

POINT_COUNT = 2000
MAX_POINTS_EACH = 500
PORT = int(os.environ["PORT"])
WORDING = {"title": "River", "question": "How?"}
ADMIN = {"email": "admin@example.com", "password": "a-long-test-password"}
headers = {"Content-Type": "application/json", "Origin": os.environ["URL"].rstrip("/")}


def call(name, /, **arguments):
    connection = http.client.HTTPConnection("127.0.0.1", PORT, timeout=60)
    started = time.monotonic()
    key = {"Idempotency-Key": str(uuid.uuid4())}
    connection.request("POST", f"/_calls/{name}", json.dumps(arguments), headers | key)
    reply = connection.getresponse()
    body = reply.read()
    connection.close()
    assert reply.status == 200, (name, reply.status, body[:300])
    if cookie := reply.getheader("Set-Cookie"):
        headers["Cookie"] = cookie.split(";")[0]
    if name not in ("points/raise", "recording/record"):
        print(f"{name}: {time.monotonic() - started:.2f} s, {len(body)} bytes")
    return json.loads(body or "null")


def wait_for_server():
    for _ in range(300):
        try:
            return call("consultations/list")
        except ConnectionError:
            time.sleep(0.1)
    raise SystemExit("The server didn't start.")


def mailed_code():
    for _ in range(300):
        if link := re.search(rb"/reset#([\w-]+)\W", log.read()):
            return link[1].decode()
        time.sleep(0.1)
    raise SystemExit("No invitation was mailed.")


def become_contributor(name):
    login = {"email": f"{name}@example.com", "password": ADMIN["password"]}
    call("people/invite", name=name, email=login["email"], role="contributor")
    call("reset/set_password", code=mailed_code(), password=login["password"])
    call("account/sign_in", **login)


def longest_text(number):
    return " ".join(f"kōrero{(number + 1) * i % 997}" for i in range(400))[:3000]


def raise_points(consultation, first):
    become_contributor(f"contributor{first}")
    for number in range(first, first + MAX_POINTS_EACH):
        point = {"text": longest_text(number), "speaks_for": ""}
        call("points/raise", consultation_id=consultation, seen=WORDING, point=point)


def answer_points(consultation):
    points = call("sorting/list", consultation_id=consultation)
    placed = [{"number": point["number"], "place": point["place"]} for point in points]
    theme = call("themes/add", consultation_id=consultation, title="Water")
    reply = "The council has thought about all of this, and will come back to it next year."
    for half, place in [(placed[::2], {"in_theme": theme}), (placed[1::2], {"set_aside": reply})]:
        call("sorting/move", consultation_id=consultation, points=half, to=place)
    was = {"title": "Water", "summary": "", "response": ""}
    edited = {"was": was, "now": was | {"response": reply}}
    call("themes/write", consultation_id=consultation, id=theme, edited=edited)


def run_consultation():
    call("account/sign_in", **ADMIN)
    details = WORDING | {"last_day": "2999-01-01"}
    consultation = call("consultations/open", details=details)
    for first in range(0, POINT_COUNT, MAX_POINTS_EACH):
        raise_points(consultation, first)
        call("account/sign_in", **ADMIN)
    assert len(call("publishing/checklist", id=consultation)["unanswered"]) == POINT_COUNT
    answer_points(consultation)
    # Every point is searched for the longest question that there can be.
    question = " ".join(f"kōrero{i}" for i in reversed(range(500)))[:4000]
    call("consultations/open", details=details | {"question": question})
    call("consultations/close_now", id=consultation)
    version = call("publishing/preview", id=consultation)["version"]
    call("publishing/publish", id=consultation, seen_version=version)
    report = call("report/published", id=consultation)
    assert [entry["number"] for entry in report["register"]] == list(range(1, POINT_COUNT + 1))
    # Staff are told of the four contributors, and the public isn't.
    assert call("themes/list", consultation_id=consultation)[0]["contributor_count"] == 4
    assert report["sections"][0].get("contributor_count") is None


def account_id(name):
    return next(person["id"] for person in call("people/list") if person["name"] == name)


def run_hui():
    consultation = call("consultations/open", details=WORDING | {"last_day": "2999-01-01"})
    call("people/invite", name="invitee", email="invitee@example.com", role="contributor")
    invitee, speaker = account_id("invitee"), account_id("contributor0")
    heard = {"speaker_name": "ā" * 100, "speaks_for": "ā" * 100, "occasion": "ā" * 120}
    started = time.monotonic()
    for number in range(POINT_COUNT):
        record = heard | {"text": longest_text(number), "day": "2020-01-01", "account_id": invitee}
        call("recording/record", consultation_id=consultation, seen=WORDING, heard=record)
    print(f"{POINT_COUNT} records: {time.monotonic() - started:.2f} s")
    assert call("people/record_count", id=invitee) == POINT_COUNT
    call("people/withdraw", id=invitee)
    for number in (1, 2, 3):
        call("recording/link", consultation_id=consultation, number=number, account_id=speaker)

    call("account/sign_in", email="contributor0@example.com", password=ADMIN["password"])
    assert call("approvals/waiting_count") == 3
    call("confirming/confirm", consultation_id=consultation, number=1)
    call("confirming/disown", consultation_id=consultation, number=2)
    was = {"text": longest_text(2), "speaks_for": heard["speaks_for"]}
    edited = {"was": was, "now": was | {"text": longest_text(3)}}
    call("confirming/correct", consultation_id=consultation, number=3, edited=edited)

    call("account/sign_in", **ADMIN)
    points = call("sorting/list", consultation_id=consultation)
    assert len(points) == POINT_COUNT
    assert len(call("publishing/checklist", id=consultation)["unconfirmed"]) == POINT_COUNT - 2
    register = call("publishing/preview", id=consultation)["report"]["register"]
    assert [line["number"] for line in register if line["recorded"] == "confirmed"] == [1, 3]

    theme = call("themes/add", consultation_id=consultation, title="Water")
    placed = [{"number": it["number"], "place": it["place"]} for it in points if it["number"] != 3]
    call("sorting/move", consultation_id=consultation, points=placed, to={"in_theme": theme})
    assert call("themes/one", consultation_id=consultation, id=theme)["contributor_count"] == 1
    section = call("publishing/preview", id=consultation)["report"]["sections"][0]
    assert section["unconfirmed_count"] == POINT_COUNT - 2


settings = {"ADMIN_EMAIL": ADMIN["email"], "ADMIN_PASSWORD": ADMIN["password"], "SMTP": "log"}
output = tempfile.NamedTemporaryFile()  # The invitations are read from the server's log.
log = open(output.name, "rb")
server = subprocess.Popen([os.environ["PROGRAM"]], env=os.environ | settings, stderr=output)
try:
    wait_for_server()
    run_consultation()
    run_hui()
finally:
    server.terminate()
    server.wait()
    sys.stderr.buffer.write(log.read())
