#!/usr/bin/env python3
# Runs the built server with an office of 200 walkers on 20 teams. They enter their steps at the
# same time, and each is excused for the other 99 days. The server is killed, and after a restart the
# race has to show every point, and a line for each walker who was placed and each who was excused.
# The results file has to have every walker, with just the steps that its reader may see.
import csv, io, json, os, re, subprocess, time, urllib.request
from concurrent.futures import ThreadPoolExecutor
from datetime import date, datetime, timedelta, timezone

WALKERS, TEAMS = 200, 20
REASON = "🤒" * 200
URL = os.environ["URL"]
SETTINGS = {"ADMIN_EMAIL": "admin@example.com", "ADMIN_PASSWORD": "a-password", "SMTP": "log"}


def wait_for_log(pattern):
    for _ in range(1200):
        with open("server.log") as log:
            if found := re.search(pattern, log.read(), re.S):
                return found
        time.sleep(0.05)
    raise TimeoutError(f"the server never logged {pattern}")


def start():
    with open("server.log", "w") as log:
        return subprocess.Popen([os.environ["PROGRAM"]], env=os.environ | SETTINGS, stdout=log, stderr=log)


def new_client():
    opener = urllib.request.build_opener(urllib.request.ProxyHandler({}), urllib.request.HTTPCookieProcessor())

    def call(export, **arguments):
        body, headers = json.dumps(arguments).encode(), {"content-type": "application/json"}
        with opener.open(urllib.request.Request(f"{URL}/_calls/{export}", body, headers), timeout=60) as reply:
            return json.load(reply)

    return call


def declared(index):
    walker = new_client()
    details = {"name": f"Walker {index}", "email": f"w{index}@example.com", "password": "a-password"}
    walker("account/join", **details)
    code = wait_for_log(rf'to "w{index}@example\.com".*?mail:   (\S+)\n')[1]
    walker("account/join", **details, code=code)
    walker("usuals/declare", number=1, steps=usual_day(index))
    return walker


def usual_day(index):
    return 2_000 + 100 * index


def organize(coordinator):
    # It's about noon in this zone, so the date can't change while the script runs.
    now = datetime.now(timezone.utc)
    zone, today = f"Etc/GMT{now.hour - 12:+}", now.date()
    dates = {"first_day": str(today), "last_day": str(today + timedelta(days=99))}
    coordinator("challenges/plan", challenge={"name": "The Long Walk", "zone": zone, **dates}, is_confirmed=True)
    for team in range(TEAMS):
        coordinator("teams/add", number=1, team={"name": f"Team {team}", "mascot": "cat"})
    return str(today)


def final_count(index):
    return usual_day(index) * [109, 110, 125, 150][index % 4] // 100


def enter(index):
    # A count that earns three points is replaced by one that earns 0, 1, 2 or 3.
    for steps in [2 * usual_day(index), final_count(index)]:
        walkers[index]("diaries/enter", number=1, date=today, steps=steps)


def steps_in_file(reader):
    rows = csv.DictReader(io.StringIO(reader("results/sheet", number=1)["text"]))
    return [(row["Walker"], row["Total steps"], row["Best day"]) for row in rows]


def later_days():
    first_day = date.fromisoformat(today)
    return {"first": str(first_day + timedelta(days=1)), "last": str(first_day + timedelta(days=99))}


server = start()
try:
    wait_for_log("ready ")
    coordinator = new_client()
    coordinator("account/sign_in", email="admin@example.com", password="a-password")
    today = organize(coordinator)
    with ThreadPoolExecutor(20) as pool:
        walkers = list(pool.map(declared, range(WALKERS)))
        declarations = [listed["declaration"] for listed in coordinator("roster/current")["walkers"]]
        for declaration in declarations:
            coordinator("roster/approve", seen=declaration)
        coordinator("teams/place_the_rest", number=1, shown_ids=[it["walker_id"] for it in declarations])
        list(pool.map(enter, range(WALKERS)))
        list(pool.map(lambda walker: walker("excuses/ask", number=1, **later_days(), reason=REASON), walkers))
        waiting = [request for listed in coordinator("roster/current")["walkers"] for request in listed["waiting"]]
        list(pool.map(lambda request: coordinator("excuses/approve", seen=request), waiting))

    server.kill()
    server.wait()
    server = start()
    wait_for_log("ready ")
    standings = walkers[0]("race/standings")["standings"]
    assert [team["tally"]["members"] for team in standings] == [WALKERS // TEAMS] * TEAMS
    earned = {racer["name"]: racer["points"] for team in standings for racer in team["racers"]}
    assert earned == {f"Walker {index}": index % 4 for index in range(WALKERS)}
    counts = {f"Walker {index}": str(final_count(index)) for index in range(WALKERS)}
    everyone = [(name, counts[name], counts[name]) for name in earned]
    assert steps_in_file(coordinator) == everyone
    assert steps_in_file(walkers[0]) == [row if row[0] == "Walker 0" else (row[0], "", "") for row in everyone]
    lines = walkers[0]("changes/list")
    for half in [lines[:WALKERS], lines[WALKERS:]]:
        assert sorted(line["walker"] for line in half) == sorted(earned)
    for walker in walkers:
        [listed] = walker("diaries/mine")["requests"]
        assert listed["excused"] == later_days() and listed["request"]["reason"] == REASON
finally:
    server.kill()
    server.wait()
