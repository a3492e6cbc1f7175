# Reviews

## 2027-01-07, at 53ec7fc

### What was tried
All of this ran on the built program, against registries on the loopback address.
- 18,000 random applications with shared titles, `brought`, `lacks` and failing lookups, against a separate model that tries every combination. The outcomes, the lookups and their order, and `alternatives` all matched. Every request was enough, had nothing spare and avoided lacked titles where it could, and bringing it gave `met` with no lookup.
- Odd batches, configs, addresses, replies and times, conditions of 1,000 facts or 200 levels, and 500,000 applications with their registry down.
- Rates, 500 lookups at once, closed connections, a reader that stalls, and a run that's suspended or killed.
- A record that's cut at each byte, damaged at its end, reached through a link, used by two runs, unable to grow, or emptied, replaced or added to during a run.

### Bugs
Both use this batch, as `batch`, and this line of a record, LINE. Its `at` has to be within the last 30 days.

    {"id":"A2","applicant":"bo","permit":"parking","consents":["property"],"brought":["Site plan","Recent utility bill"]}

    {"id":"A2","applicant":"bo","fact":"has_no_driveway","registry":"property","holds":false,"at":"2027-01-07T12:00:00Z"}

    tmp/main --config demo/config.json --record record batch

With LINE alone in `record`, with or without its newline, A2 is rightly `unmet`, since a recorded no outranks a document.

**1. Whole answers at a record's end are deleted without a word, and a refusal becomes `met`.**
- Input: a record with no final newline and a mistake in its last line, as editing it by hand or joining two files can leave. Each of these does it:
  - `printf '%s,' "$LINE" > record`, a stray comma. So does `False` in place of `false`.
  - `printf '%s%s' "$LINE" "$LINE" > record`, two lines joined.
  - `printf '%s\r%s\r' "$LINE" "$LINE" > record`, saved with CR line endings. All of its lines are lost.
- Right: exit 2 with the line's number, and the record left as it was. README.md says that only "half a line that a killed run left" is removed, and that any other line that isn't of the form stops the run. None of these is the start of a line that a run could write. The stray comma does give exit 2 if a newline follows it.
- Seen: exit 0 and no warning. The record is cut to 0 bytes, and A2 is `met` on the site plan. The registry's no is gone for good.

**2. Zeros at a record's end only stop the run if they come straight after a newline.**
- Input: `printf '%s\n{"id":"A\0\0\0\0' "$LINE" > record`, where a power cut's zeros begin inside a line. Or `printf '%s\0\0\0\0' "$LINE" > record`, where they begin at its end.
- Right: exit 2, and the record left as it was. The ticket says "Zeros at a record's end stop the run until someone removes them", and README.md that they "have to be removed by hand".
- Seen: exit 0 and no warning, with the zeros and their line removed. In the second case that's a whole, good answer, and A2 is `met`. The test "however a run ends, its decisions' answers are in the record…" lets such an ending count as half a line.

### For the owner to decide
README.md or NOTES.md allows each of these, but they could hurt someone. The run exits with 0 in all of them.
- **Someone can be asked for a title that they lack, with nothing to mark it.** This is the open question in NOTES.md. With "a and b, or c", no consent and all three titles lacked, the request is for two lacked titles where one would do, and `alternatives` is empty. With "a, and b or c" and only a's title lacked, c's isn't offered, though it would do in place of b's once a's is found.
- **One ordinary `429` with `Retry-After: 60` ends a registry for the batch,** with the default settings. It came at the third lookup, and 48 of 50 people were asked for documents that a minute's wait would have spared them.
- **Stuck records can have a working registry given up on.** With one place and the default times scaled down, five in a row cost only their own applicants, and six sent all 50 for documents. If `timeout_ms` is as long as `give_up_after_ms`, a single one does that. README.md's advice to raise `timeout_ms` doesn't warn of that.
- **Lookups that time out can overload a registry.** One that carried on working had 9 under way, with a `max_concurrent` of 1.
- **A lookup that never reaches its registry can still use an attempt.** That happened to 22 lookups for 300 people when open files ran out, and to 73 when a registry closed its connections without saying so. Retries saved everyone in both runs.
- **One hard condition delays every run, even if nobody applies for that permit.** Random ones with 256 uses of 60 facts took up to 2.4 s. README.md's half a minute wasn't reached.

## 2027-01-07, at df48027

The code is as it was at the review above, so that one's bugs are still open. But on its bug 1, the record's ticket (`git show 1348ebe:TICKET.md`) says that a last line "that lacks its newline, begins with `{` and isn't whole JSON is removed". All three of its inputs fit those words, so a fix changes the owner's rule.

### What was tried
All of this ran on the built program, against registries on the loopback address.
- Conditions with a regular shape that repeat facts, and what the time spent on them does to other people's lookups. Both bugs are here.
- HTTPS, an untrusted certificate, a handshake that hangs, proxy variables, a reply that takes 75 s or comes a byte at a time, and 19 ways to frame or encode a reply.
- Closed or full standard streams, a terminal that stalls, signals, piping the program into itself, and a record that's also the batch, the config or the output.
- Syncs that fail or take a second, and which files and folders are synced.
- Control characters and 3 MB names through the record and back, repeated JSON keys, 300 registries, rates from 1 to 3,000 a second, and a `max_concurrent` of a billion.

### Bugs
Both use the config that this Python writes, which leaves the optional settings at their defaults. It loads in 0.01 s. The registry says yes to everything after 50 ms. It's on HTTPS, with a test authority that's named by `SSL_CERT_FILE`.

    import json
    def fact(name): return {"fact": name}
    lived, worked = ([fact(f"{verb}{i}") for i in range(19)] for verb in ("lived", "worked"))
    either = [{"any_of": pair} for pair in zip(lived, worked)]
    def routes(carers, owners):
        return {"any_of": [{"all_of": [fact("carer"), carers]}, {"all_of": [fact("owner"), owners]}]}
    json.dump({
        "registries": {"r": {"url": "https://localhost:8743", "sensitivity": 1, "max_concurrent": 4}},
        "facts": {f["fact"]: {"registry": "r", "document": f["fact"]}
                  for f in lived + worked + [fact("carer"), fact("owner"), fact("resident")]},
        "permits": {"parking": fact("resident"),
                    "housing": routes({"at_least": [9, either]}, {"at_least": [9, lived]}),
                    "grant": routes({"at_least": [9, lived]}, {"at_least": [9, lived]})},
    }, open("config", "w"))

So `housing` is for a carer who lived or worked here in 9 of 19 months, or an owner who lived here in 9. `grant` is for a carer or an owner who lived here in 9.

**1. The program's own busy time counts as a registry's outage, so a working registry is given up on and everyone is sent for documents.**
- Input: 50 lines like the first of these and then 200 like the second, each with its own id and applicant.

      {"id":"H1","applicant":"h1","permit":"housing","consents":[],"brought":["carer"]}
      {"id":"P1","applicant":"p1","permit":"parking","consents":["r"]}

- Right: all 200 parking applications are `met`, as they are in 3 s without the other 50. The registry is up and answers in 50 ms. README.md warns that a hard condition can stall the batch, but not that it can change other people's decisions.
- Seen, in three runs out of three: all 250 are `needs_documents`, with exit 0, after about 280 s. The registry never got a question. Standard error has "r: 24 lookups, 24 unanswered (the last: not sent, because its timeout … ran out first), and then it was given up on".
- Over plain HTTP on the loopback address, this batch came out right. But false timeouts happen there too. With the same shape as `grant` at 30 of 60, 150 applications and a `max_concurrent` of 150, three lookups used an attempt on "no response in time". Retries saved those.

**2. A batch with no answers takes minutes, if two branches share a rule.** This only costs time.
- Input: 100,000 lines like `{"id":"G1","applicant":"g1","permit":"grant","consents":[]}`. An outage does the same to those who consent: 10,000 took 22 s with a registry that was given up on at once.
- Right: seconds. Nothing is looked up, and README.md says that the search "runs when a permit is loaded and after each answer". With `grant` written as "carer or owner, and 9 of 19", the same batch takes 7 s.
- Seen: 301 s. With 30 of 60 in place of 9 of 19, just 1,000 applications took 82 s.

### For the owner to decide
- **An ordinary condition can stall the batch, and not just a random one as README.md says.** `housing` uses no fact more than twice, and one carer's application takes 4 s. That doubles with each month: at 12 of 24 it took 190 s. The config still loads at once, so nothing warns whoever writes it.
- **A new record that's reached through a link to another folder may not survive a power cut.** `strace` shows the file and the link's folder being synced, but never the folder in which the file was created. Rule 10 makes no such exception. I couldn't cut the power, so I saw no loss.
- **An HTTPS registry that gives no length and just closes the connection never has an answer accepted,** unless it sends TLS's close_notify. All 200 people were sent for documents, after three lookups each. The same reply is accepted over HTTP. Standard error advises `Request.allow_close_delimited`, which an operator can't set.
