# Reviews

## 2027-01-07, at 53ec7fc

### What was tried
All of this ran on the built program, against registries on the loopback address.
- 18,000 random applications with shared titles, `brought`, `lacks` and failing lookups, against a separate model that tries every combination. The outcomes, the lookups and their order, and `alternatives` all matched. Every request was enough, had nothing spare and avoided lacked titles where it could, and bringing it gave `met` with no lookup.
- Odd batches, configs, addresses, replies and times, conditions of 1,000 facts or 200 levels, and 500,000 applications with their registry down.
- Rates, 500 lookups at once, closed connections, a reader that stalls, and a run that's suspended or killed.
- A record that's cut at each byte, damaged at its end, reached through a link, used by two runs, unable to grow, or emptied, replaced or added to during a run.

### Bugs
Both use this batch, as `batch`, and this line of a record, LINE. Its `at` has to be within the last 30 days.

    {"id":"A2","applicant":"bo","permit":"parking","consents":["property"],"brought":["Site plan","Recent utility bill"]}

    {"id":"A2","applicant":"bo","fact":"has_no_driveway","registry":"property","holds":false,"at":"2027-01-07T12:00:00Z"}

    tmp/main --config demo/config.json --record record batch

With LINE alone in `record`, with or without its newline, A2 is rightly `unmet`, since a recorded no outranks a document.

**1. Whole answers at a record's end are deleted without a word, and a refusal becomes `met`.**
- Input: a record with no final newline and a mistake in its last line, as editing it by hand or joining two files can leave. Each of these does it:
  - `printf '%s,' "$LINE" > record`, a stray comma. So does `False` in place of `false`.
  - `printf '%s%s' "$LINE" "$LINE" > record`, two lines joined.
  - `printf '%s\r%s\r' "$LINE" "$LINE" > record`, saved with CR line endings. All of its lines are lost.
- Right: exit 2 with the line's number, and the record left as it was. README.md says that only "half a line that a killed run left" is removed, and that any other line that isn't of the form stops the run. None of these is the start of a line that a run could write. The stray comma does give exit 2 if a newline follows it.
- Seen: exit 0 and no warning. The record is cut to 0 bytes, and A2 is `met` on the site plan. The registry's no is gone for good.

**2. Zeros at a record's end only stop the run if they come straight after a newline.**
- Input: `printf '%s\n{"id":"A\0\0\0\0' "$LINE" > record`, where a power cut's zeros begin inside a line. Or `printf '%s\0\0\0\0' "$LINE" > record`, where they begin at its end.
- Right: exit 2, and the record left as it was. The ticket says "Zeros at a record's end stop the run until someone removes them", and README.md that they "have to be removed by hand".
- Seen: exit 0 and no warning, with the zeros and their line removed. In the second case that's a whole, good answer, and A2 is `met`. The test "however a run ends, its decisions' answers are in the record…" lets such an ending count as half a line.

### For the owner to decide
README.md or NOTES.md allows each of these, but they could hurt someone. The run exits with 0 in all of them.
- **Someone can be asked for a title that they lack, with nothing to mark it.** This is the open question in NOTES.md. With "a and b, or c", no consent and all three titles lacked, the request is for two lacked titles where one would do, and `alternatives` is empty. With "a, and b or c" and only a's title lacked, c's isn't offered, though it would do in place of b's once a's is found.
- **One ordinary `429` with `Retry-After: 60` ends a registry for the batch,** with the default settings. It came at the third lookup, and 48 of 50 people were asked for documents that a minute's wait would have spared them.
- **Stuck records can have a working registry given up on.** With one place and the default times scaled down, five in a row cost only their own applicants, and six sent all 50 for documents. If `timeout_ms` is as long as `give_up_after_ms`, a single one does that. README.md's advice to raise `timeout_ms` doesn't warn of that.
- **Lookups that time out can overload a registry.** One that carried on working had 9 under way, with a `max_concurrent` of 1.
- **A lookup that never reaches its registry can still use an attempt.** That happened to 22 lookups for 300 people when open files ran out, and to 73 when a registry closed its connections without saying so. Retries saved everyone in both runs.
- **One hard condition delays every run, even if nobody applies for that permit.** Random ones with 256 uses of 60 facts took up to 2.4 s. README.md's half a minute wasn't reached.
