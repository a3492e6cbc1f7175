# Notes

## Open questions
- The spec doesn't say how a registry is reached. Each is taken to be an HTTP service that answers one yes-or-no question a call, and needs no credential.
- Should a lookup that has already been sent be broken off when it becomes pointless? Here it isn't, until the batch ends: the registry may still be working on it, so it keeps its place under the registry's limit. No decision waits for it.
- Is consent given by a person, or for one application? Here it's for one application, so two applications from the same person share neither consent nor answers.

## Rules that must always hold
1. A registry that's unavailable never counts against me. I'm only turned down if no answer to the missing facts could have helped.
2. No registry is asked about me without my consent for that registry.
3. Nobody asks for a fact about me once every branch that uses it is settled, or if it can't change the answer.
4. A more sensitive registry isn't asked about me while a less sensitive one still has something useful to say.
5. The facts in my decision are what the registries said, and are enough to support it. If it asks for documents, those are enough to complete it.
6. No registry gets more lookups than its limits allow.
7. Every application gets exactly one decision, whatever the registries do.

## Other rules
- A mistake anywhere in the batch stops the run before any lookup. That includes a repeated id, an unknown field or permit, and consent for an unknown registry. Blank lines are skipped.
- An empty `all_of` or `any_of` is refused, and so is an `at_least` of less than one or of more than its parts, since each would pass or fail everyone.
- A registry serves earlier applications first, and gets one question at a time about each, in the condition's order.
- A question that's settled while its connection opens is withdrawn. The registry sees a request that breaks off after its headers, which name neither the applicant nor the fact. That counts toward its rate, but uses no attempt.
- A question that's being retried still holds back the more sensitive ones. A question that has no consent, or has been given up on, doesn't.
- A timeout, a broken connection, an unreadable 200, a 408, a 429 or a 5xx is a failure: it uses an attempt and pauses the whole registry. Any other status, or a 200 with no `holds`, leaves the fact unanswered and isn't retried. An error's status and Retry-After count even if its body breaks off.
- A lookup that times out gives up its place under `max_concurrent`, though the registry may still be working on it.
- An outage is the time spent on failed lookups and their pauses since the registry last worked. A Retry-After that would take it past `give_up_after_ms` gives the registry up at once.
- `max_per_second` counts each lookup while it connects, and for 1.1 s after it's sent, to allow for delays in the network. Limits are kept within one run, so two runs at once can double them.
- Where several sets of facts or documents would do, the decision prefers answers to documents, and then less sensitive facts. None is spare, but the list isn't always the shortest possible.
- Nothing is saved. After an interrupted run, the printed decisions stand, and the rest have to be run again.
