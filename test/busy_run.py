#!/usr/bin/env python3
"""Checks that a working registry never counts as failing while a run is busy with its own work.

usage: busy_run.py [full]

Simulated time stands still during a computation, so only the built program can show this. With
`full`, it runs 50 slow applications under the default settings, which takes minutes. It also
tries a timeout that's too tight for a machine that's running other tests.
"""
import asyncio
import contextlib
import json
import os
import ssl
import subprocess
import sys

PORT = int(os.environ["PORT"])
LONG_LIST = 4000
PARKING = [{"permit": "parking", "consents": ["residence"]}] * 200
CARER = {"permit": "housing", "consents": [], "brought": ["carer"]}
TRADER = {"permit": "stall", "consents": ["closed"]}


def fact(name):
    return {"fact": name}


def write_config(months, settings):
    """`housing` is for a carer who lived or worked here in half of the months, or an owner who lived here."""
    lived, worked = ([fact(f"{verb}{n}") for n in range(months)] for verb in ("lived", "worked"))
    either = [{"any_of": pair} for pair in zip(lived, worked)]
    carers = {"all_of": [fact("carer"), {"at_least": [months // 2, either]}]}
    owners = {"all_of": [fact("owner"), {"at_least": [months // 2, lived]}]}
    registry_of = {it["fact"]: "history" for it in lived + worked}
    registry_of.update(carer="status", owner="status", resident="residence", trader="closed", driver="hung")
    long_list = [fact(f"paper{n}") for n in range(LONG_LIST)]
    registry_of.update((it["fact"], "history") for it in long_list)
    config = {
        "registries": {
            name: {"url": f"https://localhost:{PORT}/{name}", "sensitivity": 1, "max_concurrent": 4, **settings}
            for name in sorted(set(registry_of.values()))
        },
        "facts": {name: {"registry": at, "document": name} for name, at in registry_of.items()},
        "permits": {
            "parking": fact("resident"),
            "housing": {"any_of": [carers, owners]},
            "market": {"all_of": long_list},
            "stall": fact("trader"),
            "taxi": fact("driver"),
        },
    }
    with open("config.json", "w") as file:
        json.dump(config, file)


async def serve(reader, writer):
    """Says yes after 50 ms, but for two registries. Most of that goes on each lookup's own handshake,
    which is when a run that has stopped reading is timed out soonest."""
    with contextlib.suppress(asyncio.IncompleteReadError, OSError), contextlib.closing(writer):
        writer.transport.pause_reading()
        await asyncio.sleep(0.04)
        await writer.start_tls(TLS)
        head = (await reader.readuntil(b"\r\n\r\n")).decode().lower()
        await reader.readexactly(int(head.split("content-length:")[1].split()[0]))
        if "/hung/" in head:
            return await reader.read()

        is_closed = "/closed/" in head
        await asyncio.sleep(0.13 if is_closed else 0.01)  # It fails while other lookups are under way.
        status = "503 Closed\r\nretry-after: 86400" if is_closed else "200 OK"
        writer.write(f"HTTP/1.1 {status}\r\nconnection: close\r\ncontent-length: 14\r\n\r\n".encode())
        writer.write(b'{"holds":true}')


def make_certificate():
    def openssl(words):
        subprocess.run(["openssl", *words.split()], check=True, capture_output=True)

    new = "req -x509 -newkey ec -pkeyopt ec_paramgen_curve:prime256v1 -nodes -days 2"
    openssl(f"{new} -subj /CN=authority -keyout authority.key -out authority.pem")
    openssl(
        f"{new} -subj /CN=localhost -keyout site.key -out site.pem -CA authority.pem -CAkey authority.key"
        " -addext subjectAltName=DNS:localhost -addext basicConstraints=CA:FALSE"
    )
    context = ssl.SSLContext(ssl.PROTOCOL_TLS_SERVER)
    context.load_cert_chain("site.pem", "site.key")
    return context


async def check_parking_beside(others, months, **settings):
    """Expects each parking application to be met with one lookup, and the others to need documents."""
    write_config(months, settings)
    with open("batch", "w") as file:
        for n, form in enumerate(others + PARKING):
            print(json.dumps({"id": str(n), "applicant": str(n), **form}), file=file)

    process = await asyncio.create_subprocess_exec(
        os.environ["PROGRAM"], "-c", "config.json", "batch",
        stdout=subprocess.PIPE, stderr=subprocess.PIPE, env={**os.environ, "SSL_CERT_FILE": "authority.pem"},
    )
    output, summary = await process.communicate()
    assert process.returncode == 0 and b"residence: 200 lookups" in summary.splitlines(), summary

    outcomes = sorted((int(it["id"]), it["outcome"]) for it in map(json.loads, output.splitlines()))
    assert outcomes == list(enumerate(["needs_documents"] * len(others) + ["met"] * len(PARKING)))
    return summary.decode().splitlines()


async def main():
    await asyncio.start_server(serve, "127.0.0.1", PORT)
    if sys.argv[1:] == ["full"]:
        await check_parking_beside([TRADER] * 500_000, months=19, timeout_ms=300)
        return await check_parking_beside([CARER] * 50, months=19)

    # Each kind of work that can take a run long.
    for others in [
        [CARER] * 20,  # Decisions on a hard condition.
        [{"permit": "housing", "consents": ["status"]}] * 8,  # The search after each answer.
        [{"permit": "market", "consents": []}] * 4,  # Decisions on a long condition.
        [TRADER] * 200_000,  # Giving up, and many decisions.
    ]:
        await check_parking_beside(others, months=15, timeout_ms=1500)

    # A registry that really hangs is still given up on, after two rounds of timeouts.
    drivers = [{"permit": "taxi", "consents": ["hung"]}] * 20
    summary = await check_parking_beside([CARER] * 8 + drivers, months=15, timeout_ms=1500, give_up_after_ms=1000)
    assert any(line.startswith("hung: ") and line.endswith("given up on") for line in summary), summary


TLS = make_certificate()
asyncio.run(asyncio.wait_for(main(), 1800))
