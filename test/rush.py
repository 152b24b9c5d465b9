#!/usr/bin/env python3
"""Gives the built server a large network, and has 16 threads race to start its jobs.

After each rush, what's running is compared with the brief's rule, worked out here from scratch. Then
faults are reported as jobs start, and each start is judged in the log's order. The threads then race
to replace a trunk that every service uses, and last they make saves that change nothing.
"""
import json
import os
import random
import subprocess
import time
import urllib.error
import urllib.request
from concurrent.futures import ThreadPoolExecutor

LINKS, SERVICES, JOBS, THREADS, RUSHES, FAULTS = 1000, 500, 200, 16, 3, 60
URL = os.environ["URL"].rstrip("/")
browser = urllib.request.build_opener(
    urllib.request.ProxyHandler({}), urllib.request.HTTPCookieProcessor()
)
dice = random.Random(1)


def call(export, **arguments):
    headers = {"Content-Type": "application/json", "Origin": URL}
    request = urllib.request.Request(f"{URL}/_calls/{export}", json.dumps(arguments).encode(), headers)
    with browser.open(request, timeout=60) as reply:
        return json.loads(reply.read() or "null")


def sign_in():
    for _ in range(300):
        try:
            browser.open(f"{URL}/healthz", timeout=60).close()
            break
        except urllib.error.URLError:
            time.sleep(0.1)
    call("account/sign_in", email="lead@example.com", password="a-long-password")


def add_network(trunk):
    """Returns each service's paths. The first of them has the trunk, which no job takes."""
    links = [call("links/add", link={"name": f"L{n}"}) for n in range(LINKS)]
    services = [[dice.sample(links, 6) for _ in range(dice.randint(2, 3))] for _ in range(SERVICES)]
    for n, routes in enumerate(services):
        routes[0].insert(n % 7, trunk)
        paths = [{"id": i, "name": f"P{i}", "links": route} for i, route in enumerate(routes)]
        call("services/add", service={"name": f"S{n}", "paths": paths})
    for n in range(JOBS):
        call("jobs/add", work={"title": f"Job {n}", "links": dice.sample(links, 3)})
    return services


def jobs_that_are(stage):
    return [it["job"] for it in call("board/current")["jobs"] if it["job"]["stage"] == stage]


def try_to_start(job):
    try:
        call("jobs/start", seen=job)
        return True
    except urllib.error.HTTPError as refusal:
        message = json.load(refusal)["message"]
        assert message.startswith(f"J-{job['number']} can't start."), message
        return False


def can_all_run(services, jobs):
    down = {link for job in jobs for link in job["work"]["links"]}
    return all(any(down.isdisjoint(path) for path in paths) for paths in services)


def rush(services):
    already_running = len(jobs_that_are("running"))
    with ThreadPoolExecutor(THREADS) as pool:
        started = sum(pool.map(try_to_start, jobs_that_are("waiting")))

    running, refused = jobs_that_are("running"), jobs_that_are("waiting")
    assert started and refused, "the rush tested nothing"
    assert len(running) == already_running + started, "a reply disagrees with the board"
    assert can_all_run(services, running), "a service has no path"
    for job in refused:
        assert not can_all_run(services, running + [job]), "a safe job was refused"
    for job in running[::2]:
        call("jobs/finish", seen=job)


def is_blocked(services, running, faulty, taken):
    down = running | faulty | taken
    return any(
        all(down.intersection(path) for path in paths)
        and any((taken - faulty).intersection(path) for path in paths)
        for paths in services
    )


def newest_lines(count):
    lines, before = [], None
    while len(lines) < count:
        page = call("history/log", before=before)
        lines, before = lines + page["entries"], page.get("next")
    return lines[:count]


def storm(services):
    waiting = {job["number"]: job for job in jobs_that_are("waiting")}
    running = {link for job in jobs_that_are("running") for link in job["work"]["links"]}
    repairs = dice.sample(list(waiting.values()), FAULTS)
    breaks = [job["work"]["links"][: dice.randint(1, 3)] for job in repairs]
    faults, faulty = {}, set()

    def report(links):
        faults[call("faults/report", fault={"title": "Cut", "links": links})] = links
        return True

    presses = [(try_to_start, job) for job in waiting.values()] + [(report, it) for it in breaks]
    dice.shuffle(presses)
    with ThreadPoolExecutor(THREADS) as pool:
        accepted = sum(pool.map(lambda press: press[0](press[1]), presses))

    assert sorted(faults) == list(range(1, FAULTS + 1)), "a report was lost"
    for line in reversed(newest_lines(accepted)):
        if line["deed"] == "reported":
            faulty.update(faults[line["subject"]["fault"]])
        else:
            taken = set(waiting[line["subject"]["job"]]["work"]["links"])
            assert not is_blocked(services, running, faulty, taken), "a blocked job started"
            running |= taken

    # With every link broken, every service is down, and any job is a repair.
    assert jobs_that_are("waiting"), "the storm tested nothing"
    report(list(call("board/current")["network"]["links"]))
    assert all(try_to_start(job) for job in jobs_that_are("waiting")), "a repair was refused"
    for number, links in faults.items():
        shown = call("history/fault", number=number)
        assert (shown["number"], len(shown["links"])) == (number, len(links)), "another fault was sent"
        call("faults/clear", number=number)
    assert not call("board/current")["faults"], "a fault stayed open"


def swap(services, old, new):
    return json.loads(json.dumps(services).replace(json.dumps(old), json.dumps(new)))


def move_trunk(trunk):
    spares = [call("links/add", link={"name": f"Spare {n}"}) for n in range(THREADS)]
    before = call("board/current")
    services = before["network"]["services"]

    def try_to_replace(spare):
        try:
            call("services/replace_link", old_link=trunk, new_link=spare, seen=list(services))
            return spare
        except urllib.error.HTTPError as refusal:
            message = json.load(refusal)["message"]
            assert message.startswith("A service has begun or ceased to use T0"), message

    with ThreadPoolExecutor(THREADS) as pool:
        winners = [spare for spare in pool.map(try_to_replace, spares) if spare]

    assert len(winners) == 1, "the trunk wasn't replaced just once"
    before["network"]["services"] = swap(services, trunk, winners[0])
    assert call("board/current") == before, "the trunk stayed, or something else changed"
    lines = newest_lines(SERVICES)
    assert {line["subject"]["service"] for line in lines} == set(services), "an edit wasn't logged"
    assert all("T0" in line["was"]["paths"][0]["links"] for line in lines), "a line lacks the trunk"


def save_unchanged():
    links = list(call("board/current")["network"]["links"])
    number = call("jobs/add", work={"title": "Every link", "links": links})
    before = call("board/current"), newest_lines(1)
    work = call("history/job", number=number)["listed"]["job"]["work"]

    def save_both(entry):
        id, service = entry
        shuffled = work | {"links": random.Random(id).sample(links, len(links))}
        assert call("jobs/update", number=number, change={"was": work, "now": shuffled}) == work
        relisted = service | {"paths": [path | {"id": path["id"] + 9} for path in service["paths"]]}
        assert call("services/update", id=id, change={"was": service, "now": relisted}) == service

    with ThreadPoolExecutor(THREADS) as pool:
        list(pool.map(save_both, before[0]["network"]["services"].items()))

    assert (call("board/current"), newest_lines(1)) == before, "a save of nothing changed something"


def main():
    settings = {"ADMIN_EMAIL": "lead@example.com", "ADMIN_PASSWORD": "a-long-password"}
    with open("server.log", "w") as log:
        server = subprocess.Popen([os.environ["PROGRAM"]], env=os.environ | settings, stderr=log)
    try:
        sign_in()
        trunk = call("links/add", link={"name": "T0"})
        services = add_network(trunk)
        for _ in range(RUSHES):
            rush(services)
        storm(services)
        move_trunk(trunk)
        save_unchanged()
    finally:
        server.terminate()
        server.wait()


main()
