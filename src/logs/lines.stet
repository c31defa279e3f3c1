// The format of one line of a log: a score, an outcome and a weight.
import /src/fit/points { Exact, Outcome, Point, Weight }

internal table Problem | message: LogLine {
  too_long             | "it's longer than 64 KiB"
  not_utf8             | "it isn't UTF-8"
  not_three_fields     | "it isn't a score, an outcome and a weight"
  bad_score            | "the score isn't a finite number"
  bad_outcome          | "the outcome isn't a number from 0 to 1"
  bad_weight           | "the weight isn't a number from 0.000000001 to 1000000000"
}

const byte_order_mark: [u8] = [0xef, 0xbb, 0xbf]

// Returns none for a blank line, a comment or a header. A header and its byte-order mark may come
// anywhere, as they do when exports are joined.
internal fn parse(line: [u8]) -> Point? {
  bytes = (line.strip_prefix(byte_order_mark) else line).trim()
  if bytes.is_empty() or bytes.starts_with("#") { return none }
  text = bytes.utf8() else fail Problem.not_utf8
  (score, outcome, weight) = split_fields(text) else fail Problem.not_three_fields
  if is_header(score, outcome, weight) { return none }

  Point {
    score: points.score_of(score.to_float() else fail Problem.bad_score),
    outcome: parse_outcome(outcome) else fail Problem.bad_outcome,
    weight: parse_weight(weight) else fail Problem.bad_weight,
  }
}

// Fields are separated by commas, or if the line has none, by spaces and tabs.
fn split_fields(line: Str) -> (Str, Str, Str)? {
  (first, some(rest)) = line.cut(',') else {
    [score, outcome, weight] = line.words().list() else return none
    return (score, outcome, weight)
  }

  (second, some(third)) = rest.cut(',') else return none
  if third.has(',') { return none }
  (first.trim(), second.trim(), third.trim())
}

fn is_header(first: Str, second: Str, third: Str) -> Bool {
  first.equals_no_case_ascii("score")
    and second.equals_no_case_ascii("outcome")
    and third.equals_no_case_ascii("weight")
}

fn parse_outcome(field: Str) -> Outcome? { Outcome.of(try parse_rounded(field)) }

fn parse_weight(field: Str) -> Weight? { Weight.of(try parse_rounded(field)) }

// Exporters print a weight of a third with 16 digits, so extra places are rounded and not refused.
fn parse_rounded(field: Str) -> Exact? {
  Exact.read(field) else Exact.from_float(try field.to_float(), :half_even)
}
