// The format of one line of a log: a score, an outcome and a weight, or a header that names them.
import /src/fit/places { Places }
import /src/fit/points { Exact, Outcome, Point, Weight }

internal table Problem | message: LogLine {
  too_long             | "it's longer than 64 KiB"
  not_utf8             | "it isn't UTF-8"
  not_three_fields     | "it isn't a score, an outcome and a weight"
  bad_score            | "the score isn't a finite number"
  bad_outcome          | "the outcome isn't a number from 0 to 1"
  bad_weight           | "the weight isn't a number from 0.000000001 to 1000000000"
}

type Position = Int where 0 <= it < 3

// Which of a line's fields holds each value.
internal data Order { score: Position, outcome: Position, weight: Position }

// The order of the lines before any header.
internal const usual_order = Order { score: 0, outcome: 1, weight: 2 }

// A comment counts as blank.
internal type Line = blank | header(Order) | point(Point)

const byte_order_mark: [u8] = [0xef, 0xbb, 0xbf]

// A header and its byte-order mark may come anywhere, as they do when exports are joined.
internal fn parse(line: [u8], order: Order, score_places: Places?) -> Line {
  bytes = (line.strip_prefix(byte_order_mark) else line).trim()
  if bytes.is_empty() or bytes.starts_with("#") { return :blank }
  text = bytes.utf8() else fail Problem.not_utf8
  fields = split_fields(text) else fail Problem.not_three_fields
  score = fields[order.score].to_float()
    else return :header(parse_header(fields) else fail Problem.bad_score)

  fitted = match score_places {
    some(count) => places.rounded(score, count) else fail Problem.bad_score
    none => score
  }

  :point(Point {
    score: points.score_of(fitted),
    outcome: parse_outcome(fields[order.outcome]) else fail Problem.bad_outcome,
    weight: parse_weight(fields[order.weight]) else fail Problem.bad_weight,
  })
}

// Fields are separated by commas, or if the line has none, by spaces and tabs.
fn split_fields(line: Str) -> [Str; 3]? {
  (first, some(rest)) = line.cut(',') else {
    [first, second, third] = line.words().list() else return none
    return [first, second, third]
  }

  (second, some(third)) = rest.cut(',') else return none
  if third.has(',') { return none }
  [first.trim(), second.trim(), third.trim()]
}

// Three fields that have all three names have each just once.
fn parse_header(fields: [Str; 3]) -> Order? {
  Order {
    score: try fields.find_where(field => is_name(field, "score")),
    outcome: try fields.find_where(field => is_name(field, "outcome")),
    weight: try fields.find_where(field => is_name(field, "weight")),
  }
}

fn is_name(field: Str, name: Str) -> Bool {
  (field.strip_prefix("\"")?.strip_suffix("\"") else field).equals_no_case_ascii(name)
}

fn parse_outcome(field: Str) -> Outcome? { Outcome.of(try parse_rounded(field)) }

fn parse_weight(field: Str) -> Weight? { Weight.of(try parse_rounded(field)) }

// Exporters print a weight of a third with 16 digits, so extra places are rounded and not refused.
fn parse_rounded(field: Str) -> Exact? {
  Exact.read(field) else Exact.from_float(try field.to_float(), :half_even)
}
