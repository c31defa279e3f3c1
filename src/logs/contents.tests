import /src/fit/model { Sample }

fn read_pieces(pieces: [List<u8>]) -> (Contents, List<Malformed>) {
  var contents = Contents.new(none), malformed = List<Malformed>()
  for piece in pieces { contents.add(piece, line => malformed.push(line)) }
  (contents, malformed)
}

test "a file reads the same wherever its appends are cut" {
  file = "score,outcome,weight\r\n0.1,0,1\n\nnonsense\n0.2,1,25\n0.3,1,2".bytes
  for first in 0..=file.size {
    for second in first..=file.size {
      (contents, malformed) =
        read_pieces([copy file[..first], copy file[first..second], copy file[second..]])
      expect contents.points.map(point => "{point.weight}") == ["1.000000000", "25.000000000"]
      expect malformed == [Malformed { line_number: 4, problem: :not_three_fields }]
      expect contents.has_unfinished_line()
      expect contents.size == file.size and contents.checksum() == xxh.xxh64(file)
    }
  }
}

test "a line that's too long is skipped, and the next one counts" {
  longest = "1,1,1".pad_end(max_line_bytes)
  (contents, malformed) =
    read_pieces([concat([longest, "\n", longest]), concat([" "]), concat(["2,1,1\n3,1,1\n"])])
  expect contents.points.map(point => points.value_of(point.score)) == [1.0, 3.0]
  expect malformed == [Malformed { line_number: 2, problem: :too_long }]
  expect not contents.has_unfinished_line()
}

test "the line after a hole is malformed, even if it's a header" {
  line = each("1,1,1", "weight,outcome,score")
  hole = List.filled(each(1, max_line_bytes), u8(0))
  (contents, malformed) = read_pieces([hole, concat([line, "\n2,1,3\n"])])
  expect contents.points.map(point => points.value_of(point.score)) == [2.0]
  expect malformed.map(it => it.line_number) == [1]
}

type Arrangement = Int where 0 <= it < 6
type Spelling = lower | upper | quoted
type NearHeader = other_names | repeated_name | commented | half_quoted | four_fields

type Row =
  | sample(Sample)
  | header(Arrangement, Spelling, Spelling, Spelling)
  | near_header(NearHeader)

// Each says which of the score, the outcome and the weight comes first, second and third.
const arrangements: [[Size; 3]; 6] = [
  [0, 1, 2],
  [0, 2, 1],
  [1, 0, 2],
  [1, 2, 0],
  [2, 0, 1],
  [2, 1, 0],
]

table spelled(name: Str, spelling: Spelling) -> Text {
  _ | :lower  => copy name
  _ | :upper  => name.upper_ascii()
  _ | :quoted => "\"{name}\""
}

table near_header(kind: NearHeader) -> [Text; 3] {
  :other_names   => ["label", "prediction", "weight"]
  :repeated_name => ["weight", "score", "score"]
  :commented     => ["#weight", "score", "outcome"]
  :half_quoted   => ["\"weight", "score", "outcome"]
  :four_fields   => ["weight", "score", "outcome weight"]
}

// Writes each sample in the order of the last header, as an exporter would.
fn export(rows: [Row], separator: Str) -> Text {
  var text = "", arrangement: Arrangement = 0
  for row in rows {
    if row is :header(next, _, _, _) { arrangement = next }
    fields: [Text; 3] = match row {
      :sample(it) => ["{it.score}", "{F64(it.halves) / 2.0}", "{it.weight}"]
      :header(_, a, b, c) => [spelled("score", a), spelled("outcome", b), spelled("weight", c)]
      :near_header(kind) => near_header(kind)
    }

    positions = arrangements[if row is :near_header(_) { 0 } else { arrangement }]
    text.add("{positions.map(at => copy fields[at]).join(separator)}\n")
  }

  text
}

test "whatever headers an export has, its samples read back, however it's cut into appends" (
  rows: List<Row>,
  has_commas: Bool,
  piece_size: u8,
) {
  text = export(rows, if has_commas { "," } else { "\t" })
  (contents, malformed) = read_pieces(text.bytes.chunks(Int(piece_size) + 1).map(it => copy it))
  expect contents.points
    == rows.filter_map(row => if row is :sample(sample) { sample.point() } else { none })
  expect malformed.size == rows.count(row => row is :near_header(kind) and kind is not :commented)
}
