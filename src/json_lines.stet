// One line of a batch or a record, which have a JSON value on each.
import json { Json }

// Lines are counted from 1, including blank ones. `problem` doesn't say which line it's about.
pub data BadLine { number: Int, problem: Text }

pub fn decode_line<T: Json + Owned>(line: [u8], number: Int) -> T {
  json.decode_strict<T>(line) catch e {
    // The decoder only sees one line, and some of its messages begin with its own number for that.
    fail BadLine { number, problem: "{e}".trim_prefix("line 1: ") }
  }
}
