# Notes

## Open questions
- Rule 9 is at risk in one case that README.md lists as a limit: a new record that's reached through a link to another folder. Should a run sync that folder too? For now it doesn't.

## Rules that must always hold
1. A registry that's unavailable never counts against me. I'm only turned down if no answer to the missing facts could have helped.
2. No registry is asked about me without my consent for that registry.
3. Nobody asks for a fact about me once every branch that uses it is settled, or if it can't change the answer.
4. A more sensitive registry isn't asked about me while a less sensitive one still has something useful to say.
5. The facts in my decision are what the registries said or my documents show, and are enough to support it. Any documents that it asks for are enough to complete it, and the others never make one of them needless. If I bring them while the same recorded answers are good, I'm `met` with no more lookups.
6. No registry gets more lookups than its limits allow.
7. Every application gets exactly one decision, whatever the registries do.
8. During an outage, a registry doesn't start my question while one that has failed less often is waiting.
9. However a run ends, every registry's answer behind a printed decision is in the record. No run removes anything from it, except an unfinished line that a run could have written.
10. A recorded answer only counts for the application that it was given for, while it's fresh and I still consent. No registry is asked for a fact that has such an answer.
11. I'm not sent for a document that I lack while others would do, and what I lack makes no difference to what the registries are asked about me.
12. Other applications being slow to work out never makes my working registry count as failing.
13. When a line of my batch or my record is refused, the message sends me to that line and no other.

## Other rules

### Mistakes
- A mistake anywhere in the batch stops the run before any lookup. That includes a repeated id, an unknown field or permit, and consent for an unknown registry. Blank lines are skipped.
- Only the first mistake in a batch or a record is reported, with its line's number, once. Lines end at LF and are counted from 1, including blank ones. What the message quotes from the input is left as it is, even if it reads like a line's number.
- An empty `all_of` or `any_of` is refused, and so is an `at_least` of less than one or of more than its parts, since each would pass or fail everyone.

### Lookups
- A registry gets one question at a time about each application, in the condition's order.
- A question that's being retried still holds back the more sensitive ones. A question that has no consent, or has been given up on, doesn't.
- While a slow search works out what an answer has made pointless, that application isn't waiting for any registry, and the answer's place stays idle.
- A question that's settled while its connection opens is withdrawn. So is one whose connection opens during such a search, and it's asked afterwards if it's still useful. The registry sees a request that breaks off after its headers, which name neither the applicant nor the fact. That counts toward its rate, but uses no attempt.
- `max_per_second` counts each lookup while it connects, and for 1.1 s after it's sent, to allow for delays in the network. Limits are kept within one run, so two runs at once can double them.

### Failures
- A timeout, a broken connection, an unreadable 200, a 408, a 429 or a 5xx is a failure: it uses an attempt and pauses the whole registry. Any other status, or a 200 with no `holds`, leaves the fact unanswered and isn't retried. An error's status and Retry-After count even if its body breaks off, and a Retry-After counts as a day at most.
- Failures are counted by question, so an application's next question starts from none.
- A registry *works* when it gives any reply that isn't a failure, even a 404, and even to a lookup that was sent before the failure. A withdrawn question neither begins an outage nor ends one.
- An outage's length is the time spent on failed lookups and their pauses since the registry last worked. It's judged at each failure, counting that failure's own pause.

### Choosing facts and documents
- Where several sets of facts or documents would do, the decision prefers answers to documents, and then less sensitive facts. No fact is spare, but the list isn't always the shortest possible. The choice has three stages.
  1. Lacked titles are set aside one at a time, so long as the answers and the remaining titles could still meet the condition. It starts with the one whose first unanswered fact is last, by sensitivity and then the condition's order, so the order of `lacks` doesn't matter. Those that have to stay aren't always the fewest possible.
  2. Facts are chosen without regard to which of them share a title.
  3. Each title that's spare is dropped, starting with the one whose first entry is last, and the facts are chosen again among the answers and what the remaining titles show. So no title is added, and a list with no spare title is left alone, even if some other document would do by itself.

### The record
- The *last* good line is the last in the file, whatever its date. A line's age is judged once, when the run has read its batch and got the record.
- A recorded no that's good again, as when consent is restored, outranks even a document that was asked for in between.
- `at` is written in whole seconds, rounded down. Any RFC 3339 time is read, even with a fraction or an offset. A line with an unknown or repeated field is a mistake.
- A run writes a line's fields in the README's order, with no spaces, only the escapes that JSON needs, an id and an applicant that aren't blank, and a real date in UTC. A cut line that differs in any of those is a mistake. Its names needn't be in today's config or batch.
- A last line that lacks its newline but is whole counts like any other, and is given its newline. If that, or removing an unfinished line, can't be written, the run exits with 3 before any lookup.
- An answer that has become pointless is still recorded, so long as its application is open.
- Once the record can't be written or synced, no more decisions are printed. Moving, replacing or adding to it during a run counts as that.
