#!/usr/bin/env python3
"""Settles 100,000 applications from a record of a million lines, with no registry to ask."""
import json
import os
import subprocess
import time

COUNT = 100_000
FACTS = [f"fact{n}" for n in range(10)]
NOW = time.strftime("%Y-%m-%dT%H:%M:%SZ", time.gmtime(time.time() - 60))

with open("config.json", "w") as file:
    json.dump(
        {
            "registries": {"r": {"url": "http://127.0.0.1:1", "sensitivity": 1, "max_concurrent": 1}},
            "facts": {fact: {"registry": "r", "document": fact} for fact in FACTS},
            "permits": {"p": {"all_of": [{"fact": fact} for fact in FACTS]}},
        },
        file,
    )

with open("batch", "w") as file:
    for n in range(COUNT):
        print(json.dumps({"id": f"A{n}", "applicant": str(n), "permit": "p", "consents": ["r"]}), file=file)

# Every seventh applicant lacks the last fact.
with open("record", "w") as file:
    for fact in FACTS:
        for n in range(COUNT):
            holds = "false" if fact == FACTS[-1] and n % 7 == 0 else "true"
            file.write(
                f'{{"id":"A{n}","applicant":"{n}","fact":"{fact}","registry":"r",'
                f'"holds":{holds},"at":"{NOW}"}}\n'
            )

size = os.path.getsize("record")
command = [os.environ["PROGRAM"], "-c", "config.json", "--record", "record", "batch"]
run = subprocess.run(command, capture_output=True, check=True, timeout=60)

outcomes = [(report["id"], report["outcome"]) for report in map(json.loads, run.stdout.splitlines())]
assert outcomes == [(f"A{n}", "met" if n % 7 else "unmet") for n in range(COUNT)]
assert run.stderr == b"r: 0 lookups\n", run.stderr
assert os.path.getsize("record") == size
