// Made-up last lines for a record, and a plain model of which ones a killed run could have left.
import random
import time { Timestamp }
import ./records { Entry }

// These have every kind of escape, and a character of every size.
const odd_pieces: List<Text> = [
  "a",
  " ",
  "\"",
  "\\",
  "/",
  "\}",
  "\n",
  "\0",
  "\u{1f}",
  "\u{7f}",
  "ë",
  "\u{800}",
  "€",
  "\u{d7ff}",
  "\u{10000}",
  "\u{10ffff}",
]

fn random_name(edit rng: random.Rng) -> Text {
  var pieces = List.filled_by(rng.below(3), _ => odd_pieces[rng.below(odd_pieces.size)])
  pieces.insert(rng.below(pieces.size + 1), "x")
  pieces.join("")
}

// Returns a line that a run could write, without its newline.
pub fn random_line(edit rng: random.Rng) -> List<u8> {
  entry = Entry {
    id: random_name(edit rng),
    applicant: random_name(edit rng),
    fact: random_name(edit rng),
    registry: random_name(edit rng),
    holds: rng.below(2) == 0,
    at: Timestamp.of(Moment.from_seconds(rng.below(5_000_000_000))),
  }

  copy entry.line().trim_end().bytes
}

const stray_text: List<Text> = [
  "",
  ",",
  " ",
  "\r",
  "\0",
  "\0\0\0\0",
  "\"",
  "\\",
  "\\/",
  "\\u0041",
  "\\u001F",
  "F",
  "3",
  "9",
  ".5",
  "+",
  "\{\"id\":",
]

// Changes the line in one place. It's often cut soon after, where the change is hardest to notice.
pub fn damaged(line: [u8], edit rng: random.Rng) -> List<u8> {
  at = if rng.below(4) == 0 { line.size } else { rng.below(line.size) }
  stray: List<u8> = match rng.below(8) {
    0 => [u8(0x80 + rng.below(0x80))]
    1 => random_line(edit rng)
    else => copy stray_text[rng.below(stray_text.size)].bytes
  }

  rest = line[min(at + rng.below(2), line.size)..]
  concat([line[..at], stray, if rng.below(3) == 0 { rest } else { rest.first_items(rng.below(4)) }])
}

// Reading stops where the bytes either end or stray from what a run writes.
type Stop = ended | strayed

// Returns whether the bytes are the start of a line exactly as a run writes them, but not all of
// it.
pub fn is_cut_short(bytes: [u8]) -> Bool {
  var rest = copy bytes
  read_line(edit rest) catch stop { return stop is :ended }
  false
}

fn read_line(edit rest: List<u8>) {
  for key in [`{"id"`, `,"applicant"`, `,"fact"`, `,"registry"`] {
    _ = read_one_of(edit rest, ["{key}:\""])
    name = read_name(edit rest)
    if name.is_blank() and key is `{"id"` | `,"applicant"` { fail Stop.strayed }
  }

  _ = read_one_of(edit rest, [`,"holds":true,"at":"`, `,"holds":false,"at":"`])
  year = read_number(edit rest, 0, 99) * 100 + read_number(edit rest, 0, 99)
  _ = read_one_of(edit rest, ["-"])
  month = read_number(edit rest, 1, 12)
  is_leap = year % 4 == 0 and (year % 100 != 0 or year % 400 == 0)
  days = [31, 28 + Int(is_leap), 31, 30, 31, 30, 31, 31, 30, 31, 30, 31][month - 1]
  for (separator, low, high) in [("-", 1, days), ("T", 0, 23), (":", 0, 59), (":", 0, 59)] {
    _ = read_one_of(edit rest, [separator])
    _ = read_number(edit rest, low, high)
  }

  _ = read_one_of(edit rest, [`Z"}`])
}

// Returns the position of the choice that comes next.
fn read_one_of(edit rest: List<u8>, choices: [Text]) -> Int {
  at = choices.find_where(choice => rest.starts_with(choice)) else {
    fail if choices.any(choice => choice.bytes.starts_with(rest)) {
      Stop.ended
    } else {
      Stop.strayed
    }
  }

  rest.remove_range(0, choices[at].size)
  at
}

fn read_number(edit rest: List<u8>, low: Int, high: Int) -> Int {
  low + read_one_of(edit rest, List.filled_by(high - low + 1, n => (low + n).zero_pad(2)))
}

const short_escapes = Map.of_pairs([(8, `\b`), (9, `\t`), (10, `\n`), (12, `\f`), (13, `\r`)])

const escapes: List<Text> =
  List.filled_by(32, n => "{short_escapes.get(n) else "\\u{n.hex(4)}"}") + [`\"`, `\\`]

// Reads up to the closing quote, and returns the name.
fn read_name(edit rest: List<u8>) -> Text {
  var name = ""
  while not rest.starts_with("\"") {
    if rest.is_empty() or rest[0] == '\\' {
      code = read_one_of(edit rest, escapes)
      name.push(if code < 32 { u8(code) } else { '\\' })
      continue
    }

    (char, size) = rest.decode_char(0) else {
      could_go_on = [0x80, 0x90, 0xa0].any(next => {
        concat([rest, [u8(next), 0x80, 0x80]]).decode_char(0) is not none
      })

      fail if could_go_on { Stop.ended } else { Stop.strayed }
    }

    if Int(char) < 32 { fail Stop.strayed }
    name.push_char(char)
    rest.remove_range(0, size)
  }

  _ = rest.remove(0)
  name
}
