# Application Evidence Gatherer

This command settles a batch of permit applications. It's for the people who run a public services portal, and who have to check each application against slow registries, such as those of residence, property and business.

Each permit has a condition, such as "has no driveway, and either lives here or runs a business here". The command asks the registries only for facts that can still change the answer. It asks the less sensitive ones first, and only with the applicant's consent. Each application comes back as `met`, `unmet` or `needs_documents`, with the facts that support that. A registry that's down never counts against anyone: they're asked for a document instead.

## Running it

These commands build the program and settle six made-up applications. The Python script serves three made-up registries while the command after it runs.

    stet build
    python3 demo/registries.py tmp/main --config demo/config.json demo/applications.jsonl

It prints a decision for each application. Each is printed as soon as it's settled, so their order can vary from run to run.

    {"id":"A3","outcome":"needs_documents","facts":[{"fact":"has_no_driveway","registry":"property","holds":true}],"documents":[{"document":"Certificate of registration","fact":"runs_local_business","registry":"business","reason":"no_consent"}],"alternatives":[{"document":"Recent utility bill","fact":"is_resident","registry":"residence","reason":"no_consent"}]}
    {"id":"A1","outcome":"met","facts":[{"fact":"runs_local_business","registry":"business","holds":true},{"fact":"has_no_driveway","registry":"property","holds":true}],"documents":[],"alternatives":[]}
    {"id":"A2","outcome":"unmet","facts":[{"fact":"has_no_driveway","registry":"property","holds":false}],"documents":[],"alternatives":[]}
    {"id":"A4","outcome":"met","facts":[{"fact":"runs_local_business","registry":"business","holds":true},{"fact":"filed_accounts","registry":"business","holds":true},{"fact":"is_resident","registry":"residence","holds":true}],"documents":[],"alternatives":[]}
    {"id":"A6","outcome":"unmet","facts":[{"fact":"runs_local_business","registry":"business","holds":false},{"fact":"owns_local_property","registry":"property","holds":false}],"documents":[],"alternatives":[]}
    {"id":"A5","outcome":"met","facts":[{"fact":"owns_local_property","registry":"property","holds":true},{"fact":"is_resident","registry":"residence","holds":true}],"documents":[],"alternatives":[]}

A1 qualifies for a parking permit, and A2 doesn't, because of a driveway. A3 only consented to the property registry, so they're asked for a certificate of registration, though a utility bill could help too. At the end, standard error gets a line about each registry.

    business: 6 lookups
    property: 6 lookups
    residence: 2 lookups

With `--record`, the registries' answers are kept for the next run. In the first of these two runs the residence registry is down, so A4 and A5 are asked for a utility bill. The second makes just the two lookups that went unanswered, and both are met.

    python3 demo/registries.py --down residence tmp/main --config demo/config.json --record tmp/answers.jsonl demo/applications.jsonl
    python3 demo/registries.py tmp/main --config demo/config.json --record tmp/answers.jsonl demo/applications.jsonl

With no file of applications, the command reads standard input. It exits with 0 once every application has its decision, even if a registry was down. It exits with 2 for a mistake in the options, the config, the batch or the record, and with 3 if it couldn't print or write to the record.

## Input and output

### The config

The config is a JSON file that names the registries, the facts and the permits, as demo/config.json does. Each fact has a registry, and the *title* of a document that can stand in for it. Facts whose titles are exactly the same text are shown by one document, even across registries. A permit's condition is `{"fact": NAME}`, `{"all_of": [...]}`, `{"any_of": [...]}` or `{"at_least": [N, [...]]}`, and these nest.

| A registry's setting | Default | Meaning |
|-|-|-|
| `url` | required | Its address |
| `sensitivity` | required | Lower ones are asked first, and equal ones at the same time |
| `max_concurrent` | required | The most lookups under way at once |
| `max_per_second` | no limit | The most lookups that are sent in any second |
| `timeout_ms` | 10000 | How long a lookup may take |
| `attempts` | 3 | The most times that one question is asked |
| `retry_delay_ms` | 500 | How long it's left alone after a failure, unless its Retry-After is longer |
| `give_up_after_ms` | 60000 | How long an outage may last before the rest of the batch does without it |
| `answer_life_days` | 30 | How long its recorded answers are good for, from 1 to 36500 |

### Applications

A batch has a line of JSON for each application. `consents` lists the registries that may be asked. Consent and answers belong to one application, so two from the same person share neither.

    {"id": "A3", "applicant": "cai", "permit": "parking", "consents": ["property"]}

An application may also have two lists of titles. Neither needs consent, and neither is saved, so give them in full in each run. A title that the permit doesn't use is ignored, but one that's repeated or that the config doesn't have is a mistake.

- `"brought": ["Title deed"]` lists the documents that a clerk has accepted. Each *shows* every fact that it stands for, unless the record has a good line for that fact, even a no. A shown fact counts as a yes, and is never looked up.
- `"lacks": ["Title deed"]` lists the documents that the applicant can't supply. A title is lacked for every fact that it stands for, unless it was also brought. This changes no lookup, and a registry's answer still counts.

### Decisions

A decision is a line of JSON with the application's `id`, its `outcome` and three lists.

- `facts` has the facts that support the outcome. One that a document showed has `document` in place of `registry`.
- `documents` has the documents to bring, which along with `facts` are enough to meet the condition. There's an entry for each fact, so a title appears once for each fact that it has to show. Its `reason` is `no_consent` or `no_answer`. No title is *spare*, which it would be if the answers and the other titles could meet the condition without it.
- `alternatives` has the documents for the other facts that could help, so a title may be in both lists. It leaves out lacked titles, and any fact that could only help along with one.

Nobody is asked for a document that they lack while others would do. If no others would, the outcome is still `needs_documents`, `documents` includes each lacked title that can't be done without, and `alternatives` is empty. Then only a registry's answer, or finding a lacked document, can complete the application.

### Registries

A registry is an HTTP service that needs no credential. It gets `POST URL/lookups` with `{"applicant":"cai","fact":"has_no_driveway"}`. It answers 200 with `{"holds":true}` or `{"holds":false}`, or with `{"holds":null}` if it can't tell. Nothing else counts as a no.

A registry is asked about the earliest application that's waiting. But in an *outage*, which lasts from a failure until it next works, the question that has failed least often goes first, and the earliest among equals.

A registry is *given up on* when an outage has lasted longer than `give_up_after_ms`, but not until a lookup that started during that outage has failed too. So one long timeout isn't enough, and nor are several lookups that fail together. A single pause that's longer than `give_up_after_ms` gives it up at once, whether it comes from Retry-After or from `retry_delay_ms`.

### The record

With `--record FILE`, each yes or no that a registry gives about an undecided application is added to that file, and reaches the disk before its decision is printed. Without it, nothing is saved. Either way, the decisions that an interrupted run has printed stand, and the rest have to be run again.

    {"id":"A3","applicant":"cai","fact":"has_no_driveway","registry":"property","holds":true,"at":"2027-01-07T13:59:30Z"}

**The record holds personal data, and is never pruned.** A line stays after it has expired, and after its consent is withdrawn. To remove lines, edit or delete the file between runs. A missing file is created so that only its owner can read it, and an existing one keeps its permissions.

An application starts with the last *good* line for each fact, as if the registry had just said so, and other lines are ignored. A line is good if all of these are true when the run starts:
- It has the application's `id` and `applicant`, and one of its permit's facts.
- It names that fact's registry in today's config, and the application still consents to that registry.
- It isn't dated in the future, and is younger than the registry's `answer_life_days`.

A killed run can leave an *unfinished* last line, which is the start of a line exactly as a run writes them, with no newline. The next run removes that, and skips blank lines. Any other line that isn't of the form above stops the run before any lookup, with exit code 2 and the record left as it was. So does a record that can't be opened, or that another run is using. If an answer can't be written, no more lookups start, and the run exits with 3.

## Limits

**Registries**
- Questions that always hang can look like an outage, and have a working registry given up on. With a `max_concurrent` of 1 and the default settings, that takes six timeouts with no reply between them, and retries count. So two such questions are enough if nobody else is waiting. A larger `give_up_after_ms` allows more timeouts, and a larger `timeout_ms` fewer, down to two.
- Set `timeout_ms` above the registry's slowest reply. A lookup that times out gives up its place, so a registry that carries on working on it can be left with more than `max_concurrent`. Leave some room too, since a slow write to the record pauses the lookups, and a batch of 500,000 has paused them for 0.1 s.
- Over HTTPS, a reply that gives no length and just drops the connection is a failure. A registry has to give the length, or else close TLS properly.
- Keep the sum of the `max_concurrent` settings under the limit on open files. A lookup that finds no socket uses an attempt, so people can be asked for documents that a registry would have spared them.
- A lookup that has been sent isn't broken off when it becomes pointless, until the batch ends. It keeps its place, and holds up that application's next question to the same registry, but not a decision that's settled.
- A fact that bears on the condition is asked for even if documents will be needed anyway, since it can change which documents would do.

**The record**
- A new record that's reached through a link to another folder never has its own folder synced, so a power cut could lose it.
- A power cut can leave zeros at a record's end. Wherever they begin, they stop the run until they're removed by hand. No printed decision rests on them.
- A slow disk slows the run, since no lookup starts while an answer is waiting for a sync to end.

**Size and speed**
- The batch is held in memory. 110,000 applications with nine facts each took 640,000 lookups, 36 s of CPU and 150 MB, or 43 s with a record. The record's lines for the batch's ids are held too, until the lookups begin. Settling 100,000 applications from a million lines took 2 s and 540 MB.
- A condition has no size limit, but one that repeats facts can be slow. Finding out whether a repeated fact can still matter is an exact *search*, which can take exponential time. It runs when a permit is loaded, when an application starts with answers, after each answer, and for each decision that has an answer or a lacked title to allow for.
- A slow search holds up the decisions behind it. It doesn't time a lookup out, use an attempt or count as an outage, since lookups that are under way carry on meanwhile.
- Even an ordinary condition can be slow, and still load at once. Under "a carer who lived or worked here in 9 of 19 months, or an owner who lived here in 9", one carer's application has taken from 4 to 13 s, and that doubles with each month. Some random conditions with 256 uses of 60 facts took over half a minute for one search.
- A rule that several branches share exactly is quicker. With "9 of these 19" in two branches, 10,000 applications with no answers took 0.4 s. With answers, one application took 4 ms at 3 of 12, and 2.5 s at 30 of 60.

## What's proved and what's only tested

Stet's compiler proves some of the program's rules for every input, and tests try the others on examples. A question is *useful* if the application consents to its registry, its answer can still change whether the condition is met, and neither it nor its registry has been given up on.

### Proved

These hold for any condition, any replies and any order of them. Each proof is about one part of a run: a step of the *scheduler*, which decides what may be asked, a *worker*, which makes the lookups, or the *printer*. None is about a whole run with its parts together, and none rules out a crash.

**Decisions**
- A decision only says `unmet` if no answer to the missing facts could meet the condition. A reply only counts as a yes or a no if it's a 200 that says so, and then only for the application and the fact that were asked about.
- A printed decision's facts are among the application's answers, and support it whatever the other facts are.
- It asks for documents just when the answers leave the condition open. Those are enough, and none is spare. An applicant who brings them too, while the registries' answers are the same, is `met` with nothing to ask.
- It only asks for a lacked title if the rest of the request and every title that isn't lacked wouldn't be enough. No alternative is lacked, and each could help without any that is.
- No application is handed to the printer twice. The printer only succeeds once it has printed a line for each.

**Lookups**
- The scheduler only allows a useful question, and only if none of the application's useful questions is less sensitive. What's lacked makes no difference to that. No application is decided while it has a useful question.
- A worker only sends the lookup that it was just allowed, in at most one request. It only sends the body, which names the applicant and the fact, once the scheduler has allowed the question a second time.
- The scheduler never has more than the config's `max_concurrent` lookups under way at a registry. It takes those who are waiting in the order that's described under Registries.
- A question is only given up on when its registry declines to answer it, it has used its attempts, or its whole registry is given up on. That only happens at one of the registry's own failures, and not at an outage's first unless that one's pause is too long.

**The record**
- Of the lines that were read, an application starts with the last good one for each fact. It has a yes for each other fact that its documents show, and nothing else. No question is allowed about any of those facts.
- Each yes or no for an undecided application is handed to the record's writer before it counts. If the writer has a file, that's synced before a decision is printed.
- Bytes only count as an unfinished line if a run could write a line that begins with them.

Two more rules are checked on every call, and not proved. A lookup goes to its own fact's registry, and an answer is for one of the permit's facts that has no answer yet.

### Only tested

The tests use fake registries, simulated faults and a model that tries every combination of facts. Scripts also run the built program, with 11,000 applications over real sockets and a record of a million lines. These are tested and not proved:
- A whole run ends, with one decision for each application and the right exit code. What's lacked changes none of its lookups.
- The config and the batch are read rightly. The message for a mistake names the first line that has one, and no other.
- A working registry's answer is accepted, and the right failures are retried. A question is still useful when it reaches its registry.
- The registries see their limits kept, including rates, timeouts and pauses, and are given up on when this page says.
- A few hanging questions, a short outage or slow applications cost nobody else their lookup. slow/busy_run.sh tries that last at full size, and has to be run by hand.
- No alternative is missing, and no listed fact is spare. Each entry has the right title, registry and reason. Where several sets of documents would do, the choice is the one that NOTES.md describes.
- The record's file is created, locked, read and written as described, and loses nothing but an unfinished line. A printed decision's answers survive a kill, a power cut or a failing disk, and aren't asked for again.

Nor is it proved that a request's address and headers name nobody.
