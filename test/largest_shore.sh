#!/bin/sh
# Has the built server save the largest shore there can be, fill it with children and rocks,
# copy it, draw its screen, and change its ground.
DATA=$(mktemp -d) || exit
PORT=$(python3 -c 'import socket; s = socket.socket(); s.bind(("127.0.0.1", 0)); print(s.getsockname()[1])')
export DATA PORT
ADMIN_USERNAME=admin ADMIN_PASSWORD=a-password timeout 100 "$PROGRAM" 2>/dev/null &
server=$!
trap 'kill "$server"; wait "$server"; rm -rf "$DATA"' EXIT

python3 - <<'END'
import json, os, time, urllib.error, urllib.request, uuid

site = f"http://127.0.0.1:{os.environ['PORT']}"

def new_browser():
    return urllib.request.build_opener(urllib.request.ProxyHandler({}), urllib.request.HTTPCookieProcessor())

browser = new_browser()

def call(path, by=browser, **arguments):
    headers = {"Content-Type": "application/json", "Origin": site, "Idempotency-Key": str(uuid.uuid4())}
    request = urllib.request.Request(f"{site}/_calls/{path}", json.dumps(arguments).encode(), headers)
    return json.load(by.open(request))

for _ in range(300):
    try:
        browser.open(f"{site}/healthz")
        break
    except OSError:
        time.sleep(0.1)

call("account/sign_in", username="admin", password="a-password")
fish = {"look": "fish", "dry_hours": 0, "homes_wanted": 8}
shore = call("keeping/create", plan={
    "name": "Great Flats", "ground": "0 " * 48, "tides": "12" + " 0" * 23, "weather": "misty",
    "creatures": [{"id": i, "name": f"Blenny {i}", **fish} for i in range(10)],
    "stretch_count": 8, "rocks_each": 20,
    "needs": [{"creature_id": i, "dry_hours": 0} for i in range(10)],
    "wishes": [{"stretch": i, "creature_id": i, "homes": 1} for i in range(8)],
})

# The first spot has no wall before it, so only A can't have a blenny on all six.
was = call("keeping/plan_of", id=shore)
try:
    call("keeping/create", plan={**was, "wishes": [{**wish, "homes": 6} for wish in was["wishes"]]})
    assert False, "an impossible wish was saved"
except urllib.error.HTTPError as refusal:
    assert json.load(refusal)["message"] == "Stretch A's wish can't be granted. The most homes that it can get is 5."

# All 40 children have the same name, which is as long as it can be.
call("supervising/renew_code", id=shore)
code, name = call("shores/one", id=shore)["code"], "É" * 100
for number in range(40):
    child = new_browser()
    call("account/join", by=child, name=name, username=f"child{number}", password="a-password")
    call("playing/join", by=child, code=code)

names = [player["name"] for player in call("shores/one", id=shore)["players"]]
assert names == [name] + [f"{name} ({number})" for number in range(2, 41)]

# Each stretch has six spots. Five get a full pile, which leaves a pool on the last.
for stretch in range(8):
    call("playing/take_stretch", id=shore, stretch=stretch)
    for rock in range(20):
        call("rocks/move", id=shore, wanted={"from": "bucket", "to": {"spot": stretch * 6 + rock % 5}})
    call("playing/give_up_stretch", id=shore)

assert len(call("shores/one", id=shore)["board"]["rocks"]) == 160

full = call("shores/one", id=shore)
for number in range(2, 102):
    made = call("shores/one", id=call("keeping/make_copy", id=shore))
    assert made["name"] == f"Great Flats ({number})"
    assert made["board"] == {**full["board"], "rocks": []} and made["players"] == made["diary"] == []

assert call("shores/one", id=shore) == full

# A server that's held up for a moment leaves the drawing to the browser, so this may ask again.
screen = urllib.request.Request(f"{site}/shores/{shore}", headers={"Accept": "text/html"})
homes = "Spots 6, 12, 18, 24, 30, 36, 42, 48"
pages = (browser.open(screen).read().decode() for _ in range(3))
assert any(homes in page and "Wishes granted: 8 of 8" in page for page in pages)

edited = {"was": was, "now": {**was, "ground": "1 " + "0 " * 47}}
for agreed in ["no_loss", "diary"]:
    try:
        call("keeping/change", id=shore, agreed=agreed, edited=edited)
        assert False, "rocks went back unasked"
    except urllib.error.HTTPError as refusal:
        assert json.load(refusal)["message"].endswith("it would now put them all back.")

assert call("shores/one", id=shore) == full
call("keeping/change", id=shore, agreed="rocks_and_diary", edited=edited)
cleared = call("shores/one", id=shore)
assert cleared["board"]["rocks"] == cleared["diary"] == [] and len(cleared["players"]) == 40
END
