#!/usr/bin/env python3
"""Fills the built server to its quotas with the longest texts, and uses every route at that size."""
import csv, io, json, os, subprocess, time, urllib.error, urllib.parse, urllib.request
from concurrent.futures import ThreadPoolExecutor

TOKEN = "a token that only this script uses"
SYSTEMS, SITES = 200, 100
LONGEST = "\N{SATELLITE ANTENNA}" * 97 + "\u2019,="


def call(method, path, body=None):
    request = urllib.request.Request(
        os.environ["URL"] + path,
        method=method,
        data=None if body is None else json.dumps(body).encode(),
        headers={"authorization": f"Bearer {TOKEN}", "content-type": "application/json"},
    )
    try:
        with urllib.request.urlopen(request, timeout=60) as reply:
            return reply.status, reply.read()
    except urllib.error.HTTPError as refusal:
        return refusal.code, refusal.read()


def expect(status, method, path, body=None):
    got, reply = call(method, path, body)
    assert got == status, (method, path, got, reply[:300])
    return reply


def site(link_hz):
    texts = dict.fromkeys(["location", "county", "antenna", "link_path"], LONGEST)
    return {**texts, "link_hz": link_hz}


def system(site_count):
    sites = [site(420_000_000 + 25_000 * n) for n in range(site_count)]
    pair = {"output_hz": 146_940_000, "offset_hz": -600_000}
    return {"name": LONGEST, **pair, "tone_hz": 100.0, "sites": sites}


def wait_for_server():
    for _ in range(600):
        try:
            return expect(200, "GET", "/healthz")
        except OSError:
            time.sleep(0.1)
    raise SystemExit("the server didn't start")


def fill():
    assert b"too_many_sites" in expect(409, "POST", "/systems", system(SITES + 1))
    for _ in range(SYSTEMS - 1):
        added = json.loads(expect(201, "POST", "/systems", system(SITES)))

    # Eight trustees race for the last place.
    with ThreadPoolExecutor(8) as pool:
        statuses = pool.map(lambda _: call("POST", "/systems", system(SITES))[0], range(8))
    assert sorted(statuses) == [201] + [409] * 7
    assert b"too_many_systems" in expect(409, "POST", "/systems", system(1))
    return added


def edit(full):
    path = f"/systems/{full['id']}"
    assert b"too_many_sites" in expect(409, "POST", f"{path}/sites", site(430_000_000))
    expect(204, "DELETE", f"{path}/sites/{full['sites'][0]['id']}")
    expect(201, "POST", f"{path}/sites", site(430_000_000))

    # The last link of the 100 stands in a pair's way, until it moves.
    last_id = json.loads(expect(200, "GET", path))["sites"][-1]["id"]
    last = f"{path}/sites/{last_id}"
    pair = {"output_hz": 435_000_000, "offset_hz": -5_000_000}
    assert f"site {last_id} " in json.loads(expect(409, "PATCH", path, pair))["error"]
    assert b"link_in_no_band" in expect(422, "PATCH", last, {"link_hz": 430})
    expect(200, "PATCH", last, {"link_hz": 431_000_000})
    expect(200, "PATCH", path, pair)
    assert b"link_on_repeater_pair" in expect(409, "PATCH", last, {"link_hz": 430_000_000})

    # Every site is disabled at once, while the pair changes.
    ids = [each["id"] for each in json.loads(expect(200, "GET", path))["sites"]]
    with ThreadPoolExecutor(8) as pool:
        results = [pool.submit(call, "PATCH", f"{path}/sites/{n}", {"enabled": False}) for n in ids]
        expect(200, "PATCH", path, {"output_hz": 442_500_000, "offset_hz": 5_000_000})
    statuses = sorted(result.result()[0] for result in results)
    assert statuses == [200] * (SITES - 1) + [409], statuses

    sites = json.loads(expect(200, "GET", path))["sites"]
    assert [each["input_hz"] for each in sites] == [447_500_000] * SITES
    assert sum(each["enabled"] for each in sites) == 1


def plan_all():
    """Gives every system a plan in which each site takes the next one's link."""
    first = json.loads(expect(200, "GET", "/systems"))
    second = json.loads(expect(200, "GET", f"/systems?after={first['next']}"))
    for found in first["items"] + second["items"]:
        path = f"/systems/{found['id']}"
        sites = json.loads(expect(200, "GET", path))["sites"]
        links = [
            {"site_id": each["id"], "link_hz": following["link_hz"]}
            for each, following in zip(sites, sites[1:] + sites[:1])
        ]
        pair = {"output_hz": 1_290_000_000, "offset_hz": -20_000_000}
        expect(200, "PUT", f"{path}/plan", {**pair, "tone_hz": 254.1, "links": links})


def cut_over(full):
    path = f"/systems/{full['id']}"
    before = json.loads(expect(200, "GET", path))
    ids = [each["id"] for each in before["sites"]]
    enabled_id = next(each["id"] for each in before["sites"] if each["enabled"])
    assert f"site {enabled_id} " in json.loads(expect(409, "POST", f"{path}/plan/cutover"))["error"]

    # All but one of the sites are marked at once.
    snowed_in = next(n for n in ids if n != enabled_id)
    marks = [f"{path}/plan/sites/{n}" for n in ids if n != snowed_in]
    with ThreadPoolExecutor(8) as pool:
        list(pool.map(lambda mark: expect(200, "PATCH", mark, {"ready": True}), marks))

    sites = json.loads(expect(200, "POST", f"{path}/plan/cutover"))["sites"]
    links = [each["link_hz"] for each in before["sites"]]
    assert [each["link_hz"] for each in sites] == links[1:] + links[:1]
    assert [each["input_hz"] for each in sites] == [1_270_000_000] * SITES
    assert [each["id"] for each in sites if each["needs_retuning"]] == [snowed_in]

    plan = {"output_hz": 442_500_000, "offset_hz": 5_000_000, "tone_hz": 67.0}
    expect(200, "PUT", f"{path}/plan", plan)
    moved = {"link_hz": 447_500_000}
    assert b"clashes_with_plan" in expect(409, "PATCH", f"{path}/sites/{ids[-1]}", moved)
    expect(204, "DELETE", f"{path}/plan")


def replan(full):
    """Gives each site a new planned link and a mark, all at once, and then unlists each."""
    path = f"/systems/{full['id']}"
    plan = {"output_hz": 442_500_000, "offset_hz": 5_000_000, "tone_hz": 67.0}
    before = json.loads(expect(200, "PUT", f"{path}/plan", plan))
    paths = [f"{path}/plan/sites/{each['id']}" for each in before["sites"]]
    bodies = [{"link_hz": 903_000_000 + 25_000 * n, "ready": True} for n in range(SITES)]
    with ThreadPoolExecutor(8) as pool:
        list(pool.map(lambda target, body: expect(200, "PATCH", target, body), paths, bodies))

    assert b"link_frequency_taken" in expect(409, "PATCH", paths[-1], bodies[-2])
    planned = json.loads(expect(200, "GET", path))["plan"]["sites"]
    assert [{"link_hz": each["link_hz"], "ready": each["ready"]} for each in planned] == bodies

    for target in paths:
        expect(200, "PATCH", target, {"link_hz": None})
    assert json.loads(expect(200, "GET", path)) == before


def reassign(full):
    """Marks every site, and then clears the marks by a new link, a flag and a new tone."""
    path = f"/systems/{full['id']}"
    sites = json.loads(expect(200, "GET", path))["sites"]
    for each in sites:
        expect(200, "PATCH", f"{path}/plan/sites/{each['id']}", {"ready": True})

    def unready():
        planned = json.loads(expect(200, "GET", path))["plan"]["sites"]
        return [each["site_id"] for each in planned if not each["ready"]]

    moved, flagged = [each["id"] for each in sites if not each["enabled"]][-2:]
    expect(200, "PATCH", f"{path}/sites/{moved}", {"link_hz": 432_000_000})
    expect(200, "PATCH", f"{path}/sites/{flagged}", {"needs_retuning": True})
    assert unready() == [moved, flagged]
    expect(200, "PATCH", path, {"tone_hz": 103.5})
    assert len(unready()) == SITES
    assert b"site_not_ready" in expect(409, "POST", f"{path}/plan/cutover")


def search():
    plain = LONGEST.replace("\u2019", "'")
    path = f"/systems?band=2m&county={urllib.parse.quote(plain)}"
    first = json.loads(expect(200, "GET", path))
    second = json.loads(expect(200, "GET", f"{path}&after={first['next']}"))
    assert len({each["id"] for each in first["items"] + second["items"]}) == SYSTEMS - 1


def download():
    text = expect(200, "GET", "/listing.csv").decode("utf-8-sig")
    rows = list(csv.DictReader(io.StringIO(text)))
    assert len({row["site_id"] for row in rows}) == len(rows) == SYSTEMS * SITES
    for row in rows:
        assert int(row["input_hz"]) == int(row["output_hz"]) + int(row["offset_hz"])
        assert row["location"] == LONGEST
        assert row["planned_input_hz"] == "1270000000" and row["ready"] == "no"


def timed(step, *args):
    began = time.monotonic()
    result = step(*args)
    print(f"{step.__name__}: {time.monotonic() - began:.1f} s", flush=True)
    return result


server = subprocess.Popen([os.environ["PROGRAM"]], env={**os.environ, "ADMIN_TOKEN": TOKEN})
try:
    wait_for_server()
    full = timed(fill)
    timed(edit, full)
    timed(plan_all)
    timed(search)
    timed(download)
    timed(cut_over, full)
    timed(replan, full)
    timed(reassign, full)
    expect(204, "DELETE", f"/systems/{full['id']}")
    expect(201, "POST", "/systems", system(1))
finally:
    server.terminate()
    server.wait()
