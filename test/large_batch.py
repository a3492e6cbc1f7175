#!/usr/bin/env python3
"""Runs a large batch against real sockets, and checks every lookup and every decision.

usage: large_batch.py [APPLICATIONS]

That many people apply once. A twentieth as many more apply for both permits, and some lack
documents. The batch is run without a record, then with one until it's killed halfway, and then
again from that record.
"""
import asyncio
import collections
import json
import os
import random
import sys

COUNT = int(sys.argv[1]) if sys.argv[1:] else 10_000
PORT = int(os.environ["PORT"])
MAX_CONCURRENT = {"business": 64, "property": 48, "residence": 32}
SENSITIVITY = {"business": 1, "property": 1, "residence": 2}
REGISTRY_OF = {f"{registry}{n}": registry for registry in MAX_CONCURRENT for n in range(3)}
BRANCHES = [[f"business{n}", f"property{n}", f"residence{n}"] for n in range(3)]
BRANCHES_NEEDED = {"p": 2, "q": 1}
PEOPLE = COUNT + COUNT // 20

rng = random.Random(1)
truths = [{fact for fact in REGISTRY_OF if rng.random() < 0.8} for _ in range(PEOPLE)]
forms = {}
consented = collections.defaultdict(set)
running, most_running = collections.Counter(), collections.Counter()
asked = []
connections = set()


def apply(n, permit, consents):
    id = f"A{len(forms)}"
    forms[id] = {"id": id, "applicant": str(n), "permit": permit, "consents": consents}
    if rng.random() < 0.5:
        forms[id]["lacks"] = rng.sample(sorted(REGISTRY_OF), rng.randrange(5))
    consented[n].update(consents)


def make_up_forms():
    for n in range(COUNT):
        apply(n, "p", [registry for registry in MAX_CONCURRENT if rng.random() < 0.9])

    # A person's two applications consent to different registries, so they share no question.
    for n in range(COUNT, PEOPLE):
        permit_of = {registry: rng.choice(["p", "q", None]) for registry in MAX_CONCURRENT}
        for permit in BRANCHES_NEEDED:
            apply(n, permit, [registry for registry, it in permit_of.items() if it == permit])


def qualifies(permit, facts):
    held = sum(all(fact in facts for fact in branch) for branch in BRANCHES)
    return held >= BRANCHES_NEEDED[permit]


def write_input():
    branches = [{"all_of": [{"fact": fact} for fact in facts]} for facts in BRANCHES]
    config = {
        "registries": {
            registry: {
                "url": f"http://127.0.0.1:{PORT}/{registry}",
                "sensitivity": SENSITIVITY[registry],
                "max_concurrent": limit,
            }
            for registry, limit in MAX_CONCURRENT.items()
        },
        "facts": {fact: {"registry": at, "document": fact} for fact, at in REGISTRY_OF.items()},
        "permits": {name: {"at_least": [n, branches]} for name, n in BRANCHES_NEEDED.items()},
    }
    with open("config.json", "w") as file:
        json.dump(config, file)
    with open("batch", "w") as file:
        for form in forms.values():
            print(json.dumps(form), file=file)


async def serve(reader, writer):
    connections.add(writer)
    try:
        while True:
            head = (await reader.readuntil(b"\r\n\r\n")).decode().lower()
            size = int(head.split("content-length:")[1].split()[0])
            question = json.loads(await reader.readexactly(size))
            registry, n, fact = head.split("/")[1], int(question["applicant"]), question["fact"]
            asked.append((registry, n, fact))

            running[registry] += 1
            most_running[registry] = max(most_running[registry], running[registry])
            await asyncio.sleep(0.2 if len(asked) < 200 else 0.005)  # Slow at first, to fill up.
            running[registry] -= 1

            body = json.dumps({"holds": fact in truths[n]})
            writer.write(f"HTTP/1.1 200 OK\r\ncontent-length: {len(body)}\r\n\r\n{body}".encode())
    except (asyncio.IncompleteReadError, asyncio.CancelledError, ConnectionError):
        writer.close()
        connections.remove(writer)


async def run_batch(*options, kill_after=None):
    """Returns the reports. With kill_after, the run is killed once it has printed that many."""
    asked.clear()
    process = await asyncio.create_subprocess_exec(
        os.environ["PROGRAM"], "-c", "config.json", *options, "batch", stdout=asyncio.subprocess.PIPE
    )
    lines = [await process.stdout.readline() for _ in range(kill_after or 0)]
    if kill_after:
        process.kill()
    output, _ = await process.communicate()
    assert process.returncode == (-9 if kill_after else 0)
    return [json.loads(line) for line in lines + output.splitlines()]


def check_report(report):
    form = forms[report["id"]]
    n, permit = int(form["applicant"]), form["permit"]
    hidden = {fact for fact, registry in REGISTRY_OF.items() if registry not in form["consents"]}
    if qualifies(permit, truths[n] - hidden):
        assert report["outcome"] == "met", report
    elif qualifies(permit, truths[n] | hidden):
        assert report["outcome"] == "needs_documents", report
    else:
        assert report["outcome"] == "unmet", report

    listed = {found["fact"] for found in report["facts"]}
    assert not listed & hidden, report
    assert all(found["holds"] == (found["fact"] in truths[n]) for found in report["facts"]), report
    if report["outcome"] == "unmet":
        assert not qualifies(permit, REGISTRY_OF.keys() - (listed - truths[n])), report
    else:
        documents = {it["fact"] for it in report["documents"]}
        assert qualifies(permit, listed & truths[n] | documents), report

        # Each fact's title is its name. A lacked one is only asked for if nothing else would do.
        lacks = set(form.get("lacks", []))
        possible = (truths[n] - hidden) | (hidden - lacks) | documents
        assert not any(qualifies(permit, possible - {title}) for title in documents & lacks), report
        assert not any(it["document"] in lacks for it in report["alternatives"]), report


def check_whole_run(reports):
    assert sorted(report["id"] for report in reports) == sorted(forms)
    for report in reports:
        check_report(report)

    assert all(registry == REGISTRY_OF[fact] and registry in consented[n] for registry, n, fact in asked)
    assert len(set(asked)) == len(asked), "a question was asked twice"
    assert all(most_running[registry] <= limit for registry, limit in MAX_CONCURRENT.items())
    assert most_running["business"] == MAX_CONCURRENT["business"], most_running


def check_record(reports):
    """Returns the questions that the record answers."""
    with open("record") as file:
        entries = [json.loads(line) for line in file if line.endswith("}\n")]

    answers = {(it["id"], it["fact"]): it["holds"] for it in entries}
    assert len(answers) == len(entries), "an answer was recorded twice"
    assert all(it["holds"] == (it["fact"] in truths[int(it["applicant"])]) for it in entries)
    for report in reports:
        assert all(answers[report["id"], it["fact"]] == it["holds"] for it in report["facts"]), report

    return {(it["registry"], int(it["applicant"]), it["fact"]) for it in entries}


async def main():
    await asyncio.start_server(serve, "127.0.0.1", PORT, backlog=512)
    check_whole_run(await run_batch())

    answered = check_record(await run_batch("--record", "record", kill_after=COUNT // 2))
    assert os.stat("record").st_mode & 0o777 == 0o600
    while connections:  # What the killed run sent mustn't count against the next.
        await asyncio.sleep(0.01)

    reports = await run_batch("--record", "record")
    check_whole_run(reports)
    check_record(reports)
    assert not answered & set(asked), "a recorded question was asked again"


make_up_forms()
write_input()
asyncio.run(asyncio.wait_for(main(), 600))
