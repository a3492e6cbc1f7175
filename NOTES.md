# Notes

## Open questions
- The spec doesn't say how a registry is reached. Each is taken to be an HTTP service that answers one yes-or-no question a call, and needs no credential.
- Should a lookup that has already been sent be broken off when it becomes pointless? Here it isn't, until the batch ends: the registry may still be working on it, so it keeps its place under the registry's limit. No decision waits for it.
- Is consent given by a person, or for one application? Here it's for one application, so two applications from the same person share neither consent nor answers.

## Rules that must always hold
1. A registry that's unavailable never counts against me. I'm only turned down if no answer to the missing facts could have helped.
2. No registry is asked about me without my consent for that registry.
3. Nobody asks for a fact about me once every branch that uses it is settled, or if it can't change the answer.
4. A more sensitive registry isn't asked about me while a less sensitive one still has something useful to say.
5. The facts in my decision are what the registries said, and are enough to support it. If it asks for documents, those are enough to complete it.
6. No registry gets more lookups than its limits allow.
7. Every application gets exactly one decision, whatever the registries do.
