# Application Evidence Gatherer

Settles a batch of permit applications by querying slow registries, and asks only for facts that can still change the answer. Each application comes back as `met`, `unmet` or `needs_documents`, with the facts that support that.

## Running it

    stet build
    python3 demo/registries.py tmp/main --config demo/config.json demo/applications.jsonl

demo/registries.py serves three made-up registries while the command after it runs. To see an outage, and then a rerun that carries on from it:

    python3 demo/registries.py --down residence tmp/main --config demo/config.json --record tmp/answers.jsonl demo/applications.jsonl
    python3 demo/registries.py tmp/main --config demo/config.json --record tmp/answers.jsonl demo/applications.jsonl

The first run asks A4 and A5 for a utility bill. The second makes just the two lookups that went unanswered, and both are met.

With no file of applications, it reads standard input. It exits with 0 once every application has its decision, even if a registry was down, with 2 for a mistake in the options, the config, the batch or the record, and with 3 if it couldn't print or write to the record.

**An application** is a line of JSON. `consents` lists the registries that may be asked. Consent and answers belong to one application, so two from the same person share neither.

    {"id": "A3", "applicant": "cai", "permit": "parking", "consents": ["property"]}

It may also have `"brought": ["Title deed"]`, the titles of the documents that a clerk has accepted. That needs no consent and no record. Each *shows* every fact that it stands for, unless the record has a good line for that fact, even a no. A shown fact counts as a yes, is never looked up or recorded, and is listed as `{"fact":"owns_local_property","document":"Title deed","holds":true}`. So give every accepted title in each run, and not just the new ones. A title that the permit doesn't use is ignored, but one that's repeated or that the config doesn't have is a mistake.

It may have `"lacks": ["Title deed"]` too, the titles that the applicant has said they can't supply. That needs no consent, isn't recorded and changes no lookup, and a registry's answer counts as ever. A title is lacked for every fact that it stands for, unless it's also in `brought`. Unused, repeated and unknown titles are treated as they are in `brought`.
- `documents` is chosen in the usual way from the other titles, and `facts` has the answers that go with that set.
- `alternatives` leaves out the lacked titles, and any fact that could only help along with one of them.
- **If the other titles can't meet the condition,** nobody is turned down for that. The decision is still `needs_documents`, `documents` includes each lacked title that can't be done without, and `alternatives` is empty. So a lacked title in `documents` means that only a registry's answer, or finding a lacked document, can complete the application.

**A decision** is a line of JSON too, printed as soon as it's settled. This one is spread out for reading. `facts` and `documents` together are enough to meet the condition, and `alternatives` are the documents for the other facts that could help. A `reason` is `no_consent` or `no_answer`. At the end, standard error gets a line about each registry.

    {"id":"A3","outcome":"needs_documents",
     "facts":[{"fact":"has_no_driveway","registry":"property","holds":true}],
     "documents":[{"document":"Certificate of registration","fact":"runs_local_business","registry":"business","reason":"no_consent"}],
     "alternatives":[{"document":"Recent utility bill","fact":"is_resident","registry":"residence","reason":"no_consent"}]}

Facts whose `document` is exactly the same text are shown by one document, even across registries. There's an entry for each fact, so a title appears in `documents` once for each fact that it has to show, and may be in `alternatives` for another. No title in `documents` is *spare*, which it would be if the answers and the other titles would meet the condition, with each showing every unanswered fact that it stands for.

**The config** names the registries, the facts and the permits (see demo/config.json). Each fact has a registry, and a document that can stand in for it. A permit's condition is `{"fact": NAME}`, `{"all_of": [...]}`, `{"any_of": [...]}` or `{"at_least": [N, [...]]}`, and these nest.

| A registry's setting | Default | Meaning |
|-|-|-|
| `url` | required | Its address |
| `sensitivity` | required | Lower ones are asked first, and equal ones at the same time |
| `max_concurrent` | required | The most lookups under way at once |
| `max_per_second` | no limit | The most lookups that are sent in any second |
| `timeout_ms` | 10000 | How long a lookup may take |
| `attempts` | 3 | The most times that one question is asked |
| `retry_delay_ms` | 500 | How long it's left alone after a failure, unless its Retry-After is longer |
| `give_up_after_ms` | 60000 | How long an outage may last before the rest of the batch does without it |
| `answer_life_days` | 30 | How long its recorded answers are good for, from 1 to 36500 |

**A registry** is an HTTP service that needs no credential. It gets `POST URL/lookups` with `{"applicant":"cai","fact":"has_no_driveway"}`. It answers 200 with `{"holds":true}` or `{"holds":false}`, or `{"holds":null}` if it can't tell. Nothing else counts as a no.

A registry serves the earliest application that's waiting. But in an *outage*, from a failure until it next works, it serves the one whose question has failed least often, and the earliest among equals.

It's *given up on* when an outage has lasted longer than `give_up_after_ms`, but not until a lookup that started during that outage has failed too. So one long timeout isn't enough, and nor are several lookups that fail together. A single pause that's longer than `give_up_after_ms` gives it up at once.

## The record

Without `--record`, nothing is saved. After an interrupted run, the printed decisions stand, and the rest have to be run again.

`--record FILE` keeps the registries' answers. Each yes or no that an undecided application gets is added as a line, and reaches the disk before its decision is printed.

    {"id":"A3","applicant":"cai","fact":"has_no_driveway","registry":"property","holds":true,"at":"2027-01-07T13:59:30Z"}

**The record holds personal data, and is never pruned.** A line stays after it has expired, and after its consent is withdrawn. A missing file is created so that only its owner can read it, and an existing one keeps its permissions. To remove lines, edit or delete it between runs.

An application starts with the last *good* line for each fact, as if the registry had just said so. Other lines are ignored. A line is good if, when the run starts:
- it has the application's `id` and `applicant`, and one of its permit's facts;
- it names that fact's registry in today's config, and the application still consents to that registry;
- it isn't dated in the future, and is younger than the registry's `answer_life_days`.

Blank lines are skipped. A last line without its newline is removed only if it's *unfinished*: the start of a line exactly as a run writes them, cut at any byte. Any other line that isn't of this form gives exit 2 with its number, before any lookup. So does a record that can't be opened, or that another run is using, and the record is left as it was. A power cut can leave zeros at its end. Wherever they begin, they stop the run until they're removed by hand. No printed decision rests on them. If an answer can't be written, no more lookups start, and the run exits with 3.

## Rules and limits

- Enough stuck records in a row, or stuck records with nobody else waiting, look like an outage, and can have a working registry given up on. With one place and the default settings, that takes six timeouts with no reply between them. That could be six stuck records in a row, a retry of an earlier one and then five, or two that use all their attempts while nobody else waits. A larger `give_up_after_ms` allows more, and a larger `timeout_ms` fewer, down to two.
- Set `timeout_ms` above the registry's slowest reply. A lookup that times out gives up its place, so a registry that carries on working on it can be left with more than `max_concurrent`.
- A few short steps still pause the lookups, so leave `timeout_ms` some room. The longest that was measured was 0.1 s, to hand 500,000 settled applications to the printer. A disk that's slow to take a line of the record pauses them too.
- A new record that's reached through a link to another folder never has its own folder synced, so a power cut could lose it.
- Over HTTPS, a reply that gives no length and just drops the connection is a failure.
- Keep the sum of the `max_concurrent` settings under the limit on open files. A lookup that finds no socket uses an attempt, so people can be asked for documents that a registry would have spared them.
- A lookup that has been sent isn't broken off when it becomes pointless, until the batch ends. It keeps its place, and holds up that application's next question to the same registry, but not a decision that's settled.
- A fact that bears on the condition is asked for even if documents will be needed anyway, since it can change which documents would do.
- A condition has no size limit, and the search for the facts that can still matter is exact. So one that repeats facts can be slow, even an ordinary one, and can hold up the batch's decisions (see Size). That doesn't time a lookup out, use an attempt or count as an outage, since lookups that are under way carry on meanwhile.

## What's proved

These hold for any condition, any replies and any order of them. A question is *useful* if the application consents to its registry, its answer can still change whether the condition is met, and neither it nor its registry has been given up on. One can be useful even though the application will need documents either way.

A run has a *scheduler* that decides what may be asked, *workers* that make the lookups, a *recorder* that writes the record, and a *printer* for the decisions.

**An unavailable registry never counts against an applicant.**
- A reply only counts as a yes or a no if it's a 200 that says so, to a request that named that applicant and fact.
- If the application is still open, that's taken as it was given, for that application and fact alone. Any other reply changes nobody's answers.
- A decision only says `unmet` if no answer to the missing facts could meet the condition.

**A decision is supported.**
- Each printed line is JSON with its application's id, and exactly the outcome, facts and documents that were decided.
- Its facts are among the application's answers, counting good lines and shown facts, and support it whatever the other facts are. A fact has `document` in place of `registry` just if it was shown. If it asks for documents, those are enough to meet the condition. It asks for them just when the answers leave the condition open, and never for a fact that was answered.
- The titles that it asks for are enough, and none of them is spare.

**Nobody is sent for a document that they lack while others would do.**
- A decision only asks for a lacked title if the condition couldn't be met without it, even with the rest of the request and every title that isn't lacked.
- No alternative has a lacked title, and each could still change the answer if every unanswered fact with a lacked title were a no. That none is missing is only tested.
- Whatever is lacked, an application starts with the same answers and questions. After the same replies and searches, it has the same questions allowed, and is finished at the same point. That a whole run makes the same lookups, in the same order for each application, is only tested.

**An application is carried on from its own answers.**
- It starts with the last good line for each fact, a yes for each other fact that its documents show, and nothing else. No question is allowed about any of those facts. Reading the lines from the file is only tested, and so is that their age is judged by the time of the run.
- If it comes back with the same answers from the registries, the titles that it had brought and those that it was asked for, it's `met` with nothing to ask. That the record gives the same answers back is only tested.
- Each yes or no for an undecided application goes to the recorder before it counts, with its id, applicant, fact and registry. No other kind of reply does. If the recorder has a file, that's synced after a decision is made and before it's printed. It's only tested that the recorder has the `--record` file, that it writes what it's given, and that no lookup starts while an answer is unwritten.

**A damaged line isn't taken for an unfinished one.** Bytes only count as an unfinished line if a run's line for some answer begins with them. It's only tested that every cut line does count, and that nothing else is removed from the file.

**Just the useful questions are asked, the less sensitive first.**
- An application's pending questions are exactly its useful ones, and it isn't decided while it has any. The exception is between an answer and the search that follows it, when it's neither asked about nor decided.
- The scheduler only allows a useful question, on a branch that's still open, and only if none of the application's useful questions is less sensitive.
- A question is given up on just when its registry declines to answer it, or it has used its attempts. A whole registry is only given up on at one of its own failures, and not at the one that begins an outage, unless that one's pause is longer than `give_up_after_ms`.
- A worker only sends the lookup that the scheduler last allowed it, in at most one HTTP request, and follows no redirect. Nothing else in a run uses the network, except to close a request.
- A request's body, which names the applicant and the fact, is only sent after the scheduler has allowed the question a second time. That this check comes once the connection is open is only tested. That the request's address and headers name nobody isn't proved.

**Applications take their turn.**
- During an outage, a registry doesn't start a question while one that has failed less often is waiting. Among equals, and at all other times, it starts the earliest application's. An application doesn't count as waiting while that registry is being asked about it, or while it awaits a search.
- A registry's outage begins just when one of its lookups fails, and ends just when one gets a reply that isn't a failure.

**Each application gets one decision.**
- At every step, an application is open, finished or handed to the printer, and just one of those. None is handed over twice.
- The printer prints one line for each that it's handed, in order, and only succeeds once it has printed one for every application. Nothing else takes a finished application, or prints to standard output during a run. No two applications share an id.
- An open application is always in some registry's queue, being looked up there, or awaiting a search. That the workers run that search, wake to serve it, and turn it away from a registry that's given up on, and so that the run ends, is only tested.

**Slow applications don't hold up the lookups' thread.** Once the lookups have begun, every search and every decision goes through the two functions that hand long work to another thread. That they do so, and that no lookup is then timed out, is only tested.

**The config is followed.** A run is given the config's own conditions, sensitivities, timeouts, limits and answer lives. The scheduler never has more than `max_concurrent` lookups under way at a registry, counting each until it's told how that lookup ended. Keeping to rates and pauses is only tested.

The proofs are about each step of the scheduler, and about each worker and the printer by itself. None is about a whole run with its tasks together, and none rules out a panic.

## What's checked on every call

- A lookup goes to its own fact's registry.
- An answer is for one of the permit's facts, and one that has no answer yet.

## What's only tested

These are tested against fake registries, a model that tries every combination of facts, simulated faults, slow connections, slow conditions beside a registry on HTTPS, 11,000 applications over real sockets, and a record of a million lines. The tests include people with several applications, and each of a registry's settings.
- Reading the config and the batch, the settings' defaults, and each registry's address.
- That the message for a mistake in the batch or the record names the first line that has one, and no other.
- That a working registry's answer is accepted, and which statuses are retried.
- Which facts a decision has to list in `alternatives`, its registries and reasons, that each title is beside its own fact, and the names in its JSON. That no listed fact is spare or repeated, whether it was answered or needs a document.
- Which spare title is dropped, that none is added, and that a decision with no spare title is left alone.
- That the choice among the titles that aren't lacked is the usual one, which lacked titles stay when some have to, and that one that's also brought changes nothing.
- That a question is still useful when it reaches its registry, that a useful one is only withdrawn during a search, and that the registries see their limits kept.
- Rates, timeouts, pauses, how long an outage lasts before its registry is given up on, and that a lookup which started during it has to fail first. That a few stuck records, a short outage or slow applications cost nobody else their lookup. slow/busy_run.sh tries that last at full size, and the gate doesn't run it.
- The record's file: its lines and their times, its permissions, its lock, unfinished lines and mistakes, and the exit codes. That a printed decision's answers survive a kill, a power cut or a failing disk, and aren't asked for again.
- That a whole run ends, with one decision for each application.

## Size

The batch is held in memory. 110,000 applications with nine facts each took 640,000 lookups, 36 s of CPU and 150 MB, or 43 s with a record. The record's lines that have one of the batch's ids are held too, until the lookups begin: 100,000 applications were settled from a million lines in 2 s and 540 MB. A slow disk slows a run with a record, since no lookup starts while an answer is waiting for a sync to end.

Finding out whether a repeated fact can still matter is a search, which can take exponential time. It runs when a permit is loaded, when an application starts with answers, after each answer, and for each decision that has an answer or a lacked title to allow for. Once the lookups have begun, a long one goes to another thread. Decisions are printed in the order that they were settled, so a slow one holds up those behind it.

**An ordinary condition can be slow,** and still load at once. Under "a carer who lived or worked here in 9 of 19 months, or an owner who lived here in 9", one carer's application has taken from 4 to 13 s, and that doubles with each month.

A rule that several branches share exactly is quicker, and 10,000 applications with no answers took 0.4 s with 9 of 19 in two branches. With answers, an application took 4 ms with "3 of these 12" in two branches, 46 ms with 10 of 20, and 2.5 s with 30 of 60. One search took tens of milliseconds for random conditions with 64 uses of 30 facts, but over half a minute for some with 256 uses of 60.
