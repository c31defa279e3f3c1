fn read_pieces(pieces: [List<u8>]) -> (Contents, List<Malformed>) {
  var contents = Contents.new(), malformed = List<Malformed>()
  for piece in pieces { contents.add(piece, line => malformed.push(line)) }
  (contents, malformed)
}

test "a file reads the same wherever its appends are cut" {
  file = "score,outcome,weight\r\n0.1,0,1\n\nnonsense\n0.2,1,25\n0.3,1,2".bytes
  for first in 0..=file.size {
    for second in first..=file.size {
      (contents, malformed) =
        read_pieces([copy file[..first], copy file[first..second], copy file[second..]])
      expect contents.points.map(point => "{point.weight}") == ["1.000000000", "25.000000000"]
      expect malformed == [Malformed { line_number: 4, problem: :not_three_fields }]
      expect contents.has_unfinished_line()
      expect contents.size == file.size and contents.checksum() == xxh.xxh64(file)
    }
  }
}

test "a line that's too long is skipped, and the next one counts" {
  longest = "1,1,1".pad_end(max_line_bytes)
  (contents, malformed) =
    read_pieces([concat([longest, "\n", longest]), concat([" "]), concat(["2,1,1\n3,1,1\n"])])
  expect contents.points.map(point => points.value_of(point.score)) == [1.0, 3.0]
  expect malformed == [Malformed { line_number: 2, problem: :too_long }]
  expect not contents.has_unfinished_line()
}
