#!/usr/bin/env python3
"""Gives the built server a large network, and has 16 threads race to start its jobs.

After each rush, what's running is compared with the brief's rule, worked out here from scratch.
"""
import json
import os
import random
import subprocess
import time
import urllib.error
import urllib.request
from concurrent.futures import ThreadPoolExecutor

LINKS, SERVICES, JOBS, THREADS, RUSHES = 1000, 500, 200, 16, 3
URL = os.environ["URL"].rstrip("/")
browser = urllib.request.build_opener(
    urllib.request.ProxyHandler({}), urllib.request.HTTPCookieProcessor()
)
dice = random.Random(1)


def call(export, **arguments):
    headers = {"Content-Type": "application/json", "Origin": URL}
    request = urllib.request.Request(f"{URL}/_calls/{export}", json.dumps(arguments).encode(), headers)
    with browser.open(request, timeout=60) as reply:
        return json.loads(reply.read() or "null")


def sign_in():
    for _ in range(300):
        try:
            browser.open(f"{URL}/healthz", timeout=60).close()
            break
        except urllib.error.URLError:
            time.sleep(0.1)
    call("account/sign_in", email="lead@example.com", password="a-long-password")


def add_network():
    """Returns each service's paths."""
    links = [call("links/add", link={"name": f"L{n}"}) for n in range(LINKS)]
    services = [[dice.sample(links, 6) for _ in range(dice.randint(2, 3))] for _ in range(SERVICES)]
    for n, routes in enumerate(services):
        paths = [{"id": i, "name": f"P{i}", "links": route} for i, route in enumerate(routes)]
        call("services/add", service={"name": f"S{n}", "paths": paths})
    for n in range(JOBS):
        call("jobs/add", work={"title": f"Job {n}", "links": dice.sample(links, 3)})
    return services


def jobs_that_are(stage):
    return [it["job"] for it in call("board/current")["jobs"] if it["job"]["stage"] == stage]


def try_to_start(job):
    try:
        call("jobs/start", seen=job)
        return True
    except urllib.error.HTTPError as refusal:
        message = json.load(refusal)["message"]
        assert message.startswith(f"J-{job['number']} can't start."), message
        return False


def can_all_run(services, jobs):
    down = {link for job in jobs for link in job["work"]["links"]}
    return all(any(down.isdisjoint(path) for path in paths) for paths in services)


def rush(services):
    already_running = len(jobs_that_are("running"))
    with ThreadPoolExecutor(THREADS) as pool:
        started = sum(pool.map(try_to_start, jobs_that_are("waiting")))

    running, refused = jobs_that_are("running"), jobs_that_are("waiting")
    assert started and refused, "the rush tested nothing"
    assert len(running) == already_running + started, "a reply disagrees with the board"
    assert can_all_run(services, running), "a service has no path"
    for job in refused:
        assert not can_all_run(services, running + [job]), "a safe job was refused"
    for job in running[::2]:
        call("jobs/finish", seen=job)


def main():
    settings = {"ADMIN_EMAIL": "lead@example.com", "ADMIN_PASSWORD": "a-long-password"}
    with open("server.log", "w") as log:
        server = subprocess.Popen([os.environ["PROGRAM"]], env=os.environ | settings, stderr=log)
    try:
        sign_in()
        services = add_network()
        for _ in range(RUSHES):
            rush(services)
    finally:
        server.terminate()
        server.wait()


main()
