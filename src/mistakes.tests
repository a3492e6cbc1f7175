// Made-up batches and records with a mistake on a known line.
import json
import random
import ./endings

pub type Kind = batch | record

pub data Faulty { contents: List<u8>, first_mistake: Int }

// A message may quote this from the input, though it reads like a line's number.
pub const odd_name = "line 1: "

// A field's name, and its value as JSON.
type Field = (Text, Text)

fn good_fields(kind: Kind, id: Str) -> List<Field> {
  rest: List<Field> = match kind {
    :batch => [("permit", `"parking"`), ("consents", `["business"]`), ("lacks", `["paper a"]`)]
    :record => [
      ("fact", `"a"`),
      ("registry", `"business"`),
      ("holds", "true"),
      ("at", `"2020-03-01T09:00:00Z"`),
    ]
  }

  [("id", json.quote(id)), ("applicant", `"zoë"`)] + rest
}

fn pick(choices: [Text], edit rng: random.Rng) -> Text { choices[rng.below(choices.size)] }

// A CR between two fields is just a space, and doesn't begin a line.
fn spelled(fields: [Field], edit rng: random.Rng) -> List<u8> {
  members = fields.map(((name, value)) => "{json.quote(name)}:{value}")
  concat(["\{", members.join(pick([",", ", ", ",\r"], edit rng)), "\}"])
}

fn bad_line(kind: Kind, id: Str, edit rng: random.Rng) -> List<u8> {
  var fields = good_fields(kind, id)
  at = rng.below(fields.size)
  match rng.below(if kind is :batch { 8 } else { 7 }) {
    0 => fields[at].0.add(pick(["s", " ", "\n"], edit rng))
    1 => fields.insert(at, (pick(["note", "ID", "", odd_name], edit rng), "1"))
    2 => fields.push(fields[at])
    3 => { _ = fields.remove(rng.below(4)) }  // The first four are needed.
    4 => fields[at].1 = pick(["null", "1", "[1]", "NaN", `"\ud800"`], edit rng)
    5 => {
      line = spelled(fields, edit rng)
      return line[..1 + rng.below(line.size - 1)]
    }
    6 => {
      var line = spelled(fields, edit rng)
      line.insert(rng.below(line.size + 1), if rng.below(2) == 0 { 0 } else { 0xff })
      return line
    }
    else => {
      // The config has no permit, registry or title of this name.
      edit value = fields[2 + rng.below(3)].1
      value = if value.starts_with("[") { json.encode([odd_name]) } else { json.quote(odd_name) }
    }
  }

  spelled(fields, edit rng)
}

// Blank and good lines come before the first mistake, and any kind of line after it.
pub fn random_file(kind: Kind, edit rng: random.Rng) -> Faulty {
  first_mistake = 1 + rng.below(12)
  var lines = List<List<u8>>()
  for number in 1..=first_mistake + rng.below(3) {
    lines.push(
      if number == first_mistake or (number > first_mistake and rng.below(2) == 0) {
        bad_line(kind, "A{number}", edit rng)
      } else if rng.below(3) == 0 {
        copy pick(["", " ", "\t"], edit rng).bytes
      } else {
        spelled(good_fields(kind, "A{number}"), edit rng)
      }
    )
  }

  // Without its newline, a record's unfinished line wouldn't be a mistake.
  needs_newline = kind is :record and endings.is_cut_short(lines[lines.size - 1])
  if needs_newline or rng.below(2) == 0 { lines.push([]) }
  Faulty { contents: lines.join(pick(["\n", "\r\n"], edit rng).bytes), first_mistake }
}
