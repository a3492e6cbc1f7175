// The applications in a batch, which has one line of JSON for each.
import json { Json }
import ./json_lines { BadLine, decode_line }

pub type Name = Text where not it.is_blank(), "can't be blank"

pub data Application is Json {
  id: Name,
  applicant: Name,  // The registries know the applicant by this.
  permit: Text,
  consents: Set<Text>,         // These registries may be asked.
  brought: Set<Text> = Set(),  // A clerk has accepted the documents with these titles.
  lacks: Set<Text> = Set(),    // The applicant has said that they can't supply these.
}

// Fails at the first line that's malformed, repeats an id, or names something that isn't offered.
pub fn parse(
  input: [u8],
  permits: Set<Text>,
  registries: Set<Text>,
  titles: Set<Text>,
) -> List<Application> {
  // No two applications share an id, so each report names just one.
  claim if succeeds {
    every later in 0..result.size {
      every earlier in 0..later { result[earlier].id != result[later].id }
    }
  }

  var applications = List<Application>(), ids = Set<Text>(), number = 0
  for line in input.split('\n') {
    invariant every application in applications { ids.has(application.id) }

    number += 1
    if line.trim().is_empty() { continue }

    application = decode_line<Application>(line, number)
    if not ids.add(application.id) {
      fail BadLine { number, problem: "the id {json.quote(application.id)} is used twice" }
    }

    if not permits.has(application.permit) {
      fail BadLine { number, problem: "there's no permit {json.quote(application.permit)}" }
    }

    for registry in application.consents {
      if not registries.has(registry) {
        fail BadLine { number, problem: "there's no registry {json.quote(registry)}" }
      }
    }

    for title in application.brought.union(application.lacks) {
      if not titles.has(title) {
        fail BadLine { number, problem: "there's no document {json.quote(title)}" }
      }
    }

    applications.push(application)
  }

  applications
}
