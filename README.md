# Application Evidence Gatherer

Settles a batch of permit applications by querying slow registries, and asks only for facts that can still change the answer. Each application comes back as `met`, `unmet` or `needs_documents`, with the facts that support that.

## Running it

    stet build
    python3 demo/registries.py tmp/main --config demo/config.json demo/applications.jsonl

demo/registries.py serves three made-up registries while the command after it runs. To see an outage:

    python3 demo/registries.py --down residence tmp/main --config demo/config.json demo/applications.jsonl

With no file of applications, it reads standard input. It exits with 0 once every application has its decision, even if a registry was down, with 2 for a mistake in the options, the config or the batch, and with 3 if it couldn't print.

**An application** is a line of JSON. `consents` lists the registries that may be asked.

    {"id": "A3", "applicant": "cai", "permit": "parking", "consents": ["property"]}

**A decision** is a line of JSON too, printed as soon as it's settled. This one is spread out for reading. `facts` and `documents` together are enough to meet the condition, and `alternatives` are the other documents that could help. A `reason` is `no_consent` or `no_answer`. At the end, standard error gets a line about each registry.

    {"id":"A3","outcome":"needs_documents",
     "facts":[{"fact":"has_no_driveway","registry":"property","holds":true}],
     "documents":[{"document":"Certificate of registration","fact":"runs_local_business","registry":"business","reason":"no_consent"}],
     "alternatives":[{"document":"Recent utility bill","fact":"is_resident","registry":"residence","reason":"no_consent"}]}

**The config** names the registries, the facts and the permits (see demo/config.json). Each fact has a registry, and a document that can stand in for it. A permit's condition is `{"fact": NAME}`, `{"all_of": [...]}`, `{"any_of": [...]}` or `{"at_least": [N, [...]]}`, and these nest.

| A registry's setting | Default | Meaning |
|-|-|-|
| `url` | required | Its address |
| `sensitivity` | required | Lower ones are asked first, and equal ones at the same time |
| `max_concurrent` | required | The most lookups under way at once |
| `max_per_second` | no limit | The most lookups that start in any second |
| `timeout_ms` | 10000 | How long a lookup may take |
| `attempts` | 3 | The most times that one question is asked |
| `retry_delay_ms` | 500 | How long it's left alone after a failure, unless its Retry-After is longer |
| `give_up_after_ms` | 60000 | How long an outage may last before the rest of the batch does without it |

**A registry** gets `POST URL/lookups` with `{"applicant":"cai","fact":"has_no_driveway"}`. It answers 200 with `{"holds":true}` or `{"holds":false}`, or `{"holds":null}` if it can't tell. Nothing else counts as a no.

## What's proved

For any condition and any answers:
- An application is only unmet if no answer to the missing facts could meet the condition.
- A decision's facts are among the recorded answers, and support it whatever the other facts are. If it asks for documents, those are enough to meet the condition. It asks for them just when the answers leave the condition open, and never for a fact that was answered.
- The scheduler only allows a lookup if the application consents to that registry, some branch that uses the fact is still open, and none of the application's pending questions is less sensitive.
- A worker only sends the lookup that the scheduler last allowed it, and asking makes at most one HTTP request.
- The scheduler's count of a registry's lookups under way never passes `max_concurrent`.

## What's only tested

These are tested against fake registries, a model that tries every combination of facts, simulated faults, and 10,000 applications over real sockets:
- Reading the input and the replies, recording each reply against the right fact (and a failure as no answer), and writing a decision as JSON.
- That the pending questions are exactly those that can change the answer, and that no listed fact or document is spare.
- That nothing happens between allowing a lookup and sending it, and that the registries see their limits kept.
- Rates, retries, giving up on a registry, and that every application gets exactly one decision.

That a lookup goes to its own fact's registry is checked on every call.

## Size

The batch is held in memory. 100,000 applications with nine facts each took about 600,000 lookups, 20 s of CPU and 105 MB. Finding out whether a repeated fact can still matter is a search, which can take exponential time. It took about 20 ms for conditions with 64 uses of 30 facts, but up to half a minute for random ones with 256 uses of 60.
