// The lines of a record of answers, and which of them an application may start from.
import json { Json }
import time { Timestamp }
import ./applications { Application }
import ./conditions { Answers }
import ./permits { Permit }

// What a registry said about one application, and when.
pub data Entry { id: Text, applicant: Text, fact: Text, registry: Text, holds: Bool, at: Timestamp }

pub Entry is Json { is_saved = true }

pub fn Entry.line(self) -> Text { "{json.encode(self)}\n" }

// A run dates its entries in whole seconds, and never takes a blank id or applicant.
fn Entry.could_be_written(self) -> Bool {
  @at.to_parts().1 == 0 and not @id.is_blank() and not @applicant.is_blank()
}

// Says that these bytes are the start of a line exactly as a run writes them.
pub spec fn starts_a_line(bytes: [u8]) -> Bool {
  any entry: Entry {
    entry.could_be_written() and entry.line().bytes.starts_with(bytes)
  }
}

// Wherever a run's line is cut, some end of one of these finishes it as a line that a run could
// write. A cut is in just one place, so each kind can be checked by itself:
// - In a key or in punctuation, the sample goes on from the same place. One sample finishes `true`,
//   and the other `false`.
// - Between a name's characters, the sample's whole name follows, so the result isn't blank.
// - In an escape, the rest of `\u0000` follows. A run's only escapes that are longer than two bytes
//   are `\u000X` and `\u001X`, and a 0 finishes either.
// - In a character, up to three bytes are missing. The last three of U+40000 are 80 80 80, which
//   can follow any start but two. A lone E0 takes the A0 80 of U+800, and a lone F0 takes the
//   90 80 80 of U+10000.
// - In a year or a time of day, zeros do. Every year has both dates, and every month has a 1st.
// - After a month's or a day's first digit, a 0 takes the 1 of "01-01". Any other takes the 0 of
//   "10-10", which makes 10, 20 or 30, and a month that has a 31st has a 30th too.
const sample_lines: List<Text> = [sample_line(true, "01-01"), sample_line(false, "10-10")]

fn sample_line(holds: Bool, day: Str) -> Text {
  name = "\0\u{800}\u{10000}\u{40000}"
  at = Timestamp.parse("2000-{day}T00:00:00Z") catch _ { panic("it's a date") }
  json.encode(Entry { id: name, applicant: name, fact: name, registry: name, holds, at })
}

// Returns whether a run that was killed while it wrote a line could have left just these bytes.
// They are finished in every way, and compared with what a run would write for the resulting entry.
pub fn is_unfinished_line(bytes: [u8]) -> Bool {
  claim if result { starts_a_line(bytes) }

  // This spares decoding a whole record again and again, if it was saved with CR line endings.
  if bytes.has('\r') { return false }

  var finished = copy bytes
  for sample in sample_lines {
    for cut in 0..sample.size {
      finished.truncate(bytes.size)
      finished.extend(sample.bytes[cut..])
      entry = json.decode_strict<Entry>(finished) catch _ { continue }
      if entry.could_be_written() and entry.line().bytes.starts_with(bytes) { return true }
    }
  }

  false
}

// Each application's entries, in the file's order.
pub type EntriesById = Map<Text, List<Entry>>

pub spec fn Entry.is_good(self, application: Application, permit: Permit, now: Moment) -> Bool {
  @id == application.id
    and @applicant == application.applicant
    and application.consents.has(@registry)
    and any fact in permit.facts {
      fact.name == @fact
        and fact.registry == @registry
        and 0 <= now.micros() - @at.moment().micros() < fact.answer_life_days * 86_400_000_000
    }
}

// Says that `answers` has what the last good entry for each fact says, and nothing else.
pub spec fn are_last_good(
  answers: Answers,
  entries: [Entry],
  application: Application,
  permit: Permit,
  now: Moment,
) -> Bool {
  every name: Text {
    answers.get(name) == last_good(entries, name, application, permit, now)
  }
}

spec fn last_good(
  entries: [Entry],
  name: Text,
  application: Application,
  permit: Permit,
  now: Moment,
) -> Bool? {
  last = try entries.last()
  if last.fact == name and last.is_good(application, permit, now) { return last.holds }
  last_good(entries[..entries.size - 1], name, application, permit, now)
}

// Returns the answers that this application starts from.
pub fn good_answers(
  entries: [Entry],
  application: Application,
  permit: Permit,
  now: Moment,
) -> Answers {
  claim are_last_good(result, entries, application, permit, now)
  claim every name, _ in result { permit.has_fact(name) }

  // Nobody is judged by another's answer, by one that they no longer consent to, or by a stale one.
  claim every name, answer in result {
    any entry in entries {
      entry.fact == name and entry.holds == answer and entry.is_good(application, permit, now)
    }
  }

  var answers = Answers()
  for entry in entries {
    if counts(entry, application, permit, now) { answers[entry.fact] = entry.holds }
  }

  answers
}

fn counts(entry: Entry, application: Application, permit: Permit, now: Moment) -> Bool {
  claim result == entry.is_good(application, permit, now)

  if entry.id != application.id or entry.applicant != application.applicant { return false }
  if not application.consents.has(entry.registry) { return false }

  age = now - entry.at.moment()
  permit.facts.any(fact => {
    fact.name == entry.fact
      and fact.registry == entry.registry
      and 0s <= age < 24h * fact.answer_life_days
  })
}
