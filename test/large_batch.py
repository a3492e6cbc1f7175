#!/usr/bin/env python3
"""Runs a large batch against real sockets, and checks every lookup and every decision.

usage: large_batch.py [APPLICATIONS]
"""
import asyncio
import collections
import json
import os
import random
import sys

COUNT = int(sys.argv[1]) if sys.argv[1:] else 10_000
PORT = int(os.environ["PORT"])
MAX_CONCURRENT = {"business": 64, "property": 48, "residence": 32}
SENSITIVITY = {"business": 1, "property": 1, "residence": 2}
REGISTRY_OF = {f"{registry}{n}": registry for registry in MAX_CONCURRENT for n in range(3)}
BRANCHES = [[f"business{n}", f"property{n}", f"residence{n}"] for n in range(3)]

rng = random.Random(1)
truths = [{fact for fact in REGISTRY_OF if rng.random() < 0.8} for _ in range(COUNT)]
consents = [[registry for registry in MAX_CONCURRENT if rng.random() < 0.9] for _ in range(COUNT)]
running, most_running = collections.Counter(), collections.Counter()
asked = []


def qualifies(facts):
    return sum(all(fact in facts for fact in branch) for branch in BRANCHES) >= 2


def write_input():
    config = {
        "registries": {
            registry: {
                "url": f"http://127.0.0.1:{PORT}/{registry}",
                "sensitivity": SENSITIVITY[registry],
                "max_concurrent": limit,
            }
            for registry, limit in MAX_CONCURRENT.items()
        },
        "facts": {fact: {"registry": at, "document": fact} for fact, at in REGISTRY_OF.items()},
        "permits": {
            "p": {"at_least": [2, [{"all_of": [{"fact": f} for f in facts]} for facts in BRANCHES]]}
        },
    }
    with open("config.json", "w") as file:
        json.dump(config, file)
    with open("batch", "w") as file:
        for n in range(COUNT):
            form = {"id": str(n), "applicant": str(n), "permit": "p", "consents": consents[n]}
            print(json.dumps(form), file=file)


async def serve(reader, writer):
    try:
        while True:
            head = (await reader.readuntil(b"\r\n\r\n")).decode().lower()
            size = int(head.split("content-length:")[1].split()[0])
            question = json.loads(await reader.readexactly(size))
            registry, n, fact = head.split("/")[1], int(question["applicant"]), question["fact"]
            asked.append((registry, n, fact))

            running[registry] += 1
            most_running[registry] = max(most_running[registry], running[registry])
            await asyncio.sleep(0.2 if len(asked) < 200 else 0.005)  # Slow at first, to fill up.
            running[registry] -= 1

            body = json.dumps({"holds": fact in truths[n]})
            writer.write(f"HTTP/1.1 200 OK\r\ncontent-length: {len(body)}\r\n\r\n{body}".encode())
    except (asyncio.IncompleteReadError, asyncio.CancelledError, ConnectionError):
        writer.close()


async def run_batch():
    await asyncio.start_server(serve, "127.0.0.1", PORT, backlog=512)
    process = await asyncio.create_subprocess_exec(
        os.environ["PROGRAM"], "-c", "config.json", "batch", stdout=asyncio.subprocess.PIPE
    )
    output, _ = await asyncio.wait_for(process.communicate(), 300)
    assert process.returncode == 0
    return [json.loads(line) for line in output.splitlines()]


def check_report(report):
    n = int(report["id"])
    hidden = {fact for fact, registry in REGISTRY_OF.items() if registry not in consents[n]}
    if qualifies(truths[n] - hidden):
        assert report["outcome"] == "met", report
    elif qualifies(truths[n] | hidden):
        assert report["outcome"] == "needs_documents", report
    else:
        assert report["outcome"] == "unmet", report

    listed = {found["fact"] for found in report["facts"]}
    assert all(found["holds"] == (found["fact"] in truths[n]) for found in report["facts"]), report
    if report["outcome"] == "unmet":
        assert not qualifies(REGISTRY_OF.keys() - (listed - truths[n])), report
    else:
        assert qualifies(listed & truths[n] | {it["fact"] for it in report["documents"]}), report


write_input()
reports = asyncio.run(run_batch())
assert sorted(int(report["id"]) for report in reports) == list(range(COUNT))
for report in reports:
    check_report(report)

assert all(registry == REGISTRY_OF[fact] and registry in consents[n] for registry, n, fact in asked)
assert len(set(asked)) == len(asked), "a question was asked twice"
assert all(most_running[registry] <= limit for registry, limit in MAX_CONCURRENT.items())
assert most_running["business"] == MAX_CONCURRENT["business"], most_running
