fn point(score: F64, outcome: Outcome, weight: Weight) -> Line {
  :point(Point { score: points.score_of(score), outcome, weight })
}

fn parse_usual(line: [u8]) -> Line { parse(line, usual_order, none) }

test "fields are separated by commas, spaces or tabs" {
  line = each("0.25,1,2.5", " 0.25 , 1.0 , 2.5\r", "0.25 1  2.5", "25e-2\t1\t2.5")
  expect parse_usual(line) == point(0.25, 1, 2.5)
}

test "a score is any finite number, and an outcome may be a share" {
  expect parse_usual("-3e200,0.125,1e9") == point(-3e200, 0.125, 1_000_000_000)
}

test "outcomes and weights are rounded to nine places" {
  expect parse_usual("1,0.6666666666666666,0.3333333333333333")
    == point(1.0, 0.666666667, 0.333333333)
}

test "blank lines and comments hold nothing" {
  expect parse_usual(each("", " \r", "# eu, 7 January")) is :blank
}

test "a header says where each value is, whatever the order was" (before: Order) {
  expect parse(each("score,outcome,weight", "Score Outcome Weight"), before, none)
    == :header(usual_order)
  expect parse(`weight, "SCORE" ,outcome`, before, none)
    == :header(Order { score: 1, outcome: 2, weight: 0 })
}

test "only a header's fields may be quoted, and only by one pair of double quotes" {
  first = each(`"1"`, `"score`, `score"`, `""score""`, `'score'`, `" score"`)
  expect parse_usual("{first},outcome,weight") fails :bad_score
}

test "a byte-order mark is skipped" {
  expect parse_usual(concat([byte_order_mark, "1,0,1"])) == point(1.0, 0, 1)
}

test "a malformed line says what's wrong with it" {
  expect parse_usual(concat(["1,0,", [u8(0xff)]])) fails :not_utf8
  expect parse_usual(each("1", "1,0", "1,0,1,", "1 0 1 1", "1,0 1")) fails :not_three_fields
  expect parse_usual(
    each(",0,1", "nan,0,1", "inf,0,1", "1e999,0,1", "label,prediction,weight")
  ) fails :bad_score
  expect parse_usual(each("1,,1", "1,-1,1", "1,1.000000001,1", "1,yes,1")) fails :bad_outcome
  expect parse_usual(
    each("1,0,", "1,0,0", "1,0,-1", "1,0,1e-10", "1,0,1000000001", "1,0,1e300")
  ) fails :bad_weight
}

test "a point that's written out reads back" (score: i32, outcome: Outcome, weight: Weight) {
  value = F64(score) / 7.0
  expect parse_usual("{value},{outcome},{weight}") == point(value, outcome, weight)
}

test "no bytes make the parser panic" (line: List<u8>, order: Order) {
  _ = parse(line, order, none) catch _ { :blank }
}
