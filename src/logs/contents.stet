// What has been read of one log so far.
import xxh
import /src/fit/places { Places }
import /src/fit/points { Point }
import ./lines { Line, Order, Problem }

part proofs/contents

// Without a limit, the hole that a writer leaves in a truncated file would be held in memory.
const max_line_bytes = 65_536

internal type Contents {
  // What each score is rounded to as it's read.
  internal readonly score_places: Places?,
  internal readonly points: List<Point> = [],
  internal readonly size: Size = 0,
  internal readonly malformed_count: Size = 0,
  hash: xxh.Xxh64 = xxh.Xxh64.new(),
  line_count: Size = 0,
  order: Order = lines.usual_order,
  // The bytes since the last newline, or none if there have been too many.
  unfinished: List<u8>? = List<u8>(),
  // All that has been read.
  internal readonly bytes: ProofOnly<List<u8>> = proof_only([]),
}
  claim @size == @bytes.size
    and @points == points_in(@bytes, @score_places)
    and @order == order_after(@bytes, @score_places)
  claim holds_line(@unfinished, last_line(@bytes))
  claim has_hashed(@hash, @bytes)

internal data Malformed { line_number: Size, problem: Problem }

// The points of a log that holds `bytes`. A line counts at its newline.
internal spec fn points_in(bytes: [u8], score_places: Places?) -> [Point] {
  last = bytes.last() else return []
  before = bytes[..bytes.size - 1]
  if last == '\n'
      and reading_of(last_line(before), order_after(before, score_places), score_places)
        is :point(point) {
    points_in(before, score_places) + [point]
  } else {
    points_in(before, score_places)
  }
}

// The order that the last finished header in `bytes` gives.
spec fn order_after(bytes: [u8], score_places: Places?) -> Order {
  last = bytes.last() else return lines.usual_order
  before = bytes[..bytes.size - 1]
  if last == '\n'
      and reading_of(last_line(before), order_after(before, score_places), score_places)
        is :header(order) {
    order
  } else {
    order_after(before, score_places)
  }
}

// The bytes after the last newline.
spec fn last_line(bytes: [u8]) -> [u8] {
  last = bytes.last() else return []
  if last == '\n' { [] } else { last_line(bytes[..bytes.size - 1]) + [last] }
}

// A malformed line has no more effect than a blank one.
spec fn reading_of(line: [u8], order: Order, score_places: Places?) -> Line {
  if line.size <= 64 * 1024 and lines.parse(line, order, score_places) returns parsed {
    parsed
  } else {
    :blank
  }
}

spec fn holds_line(unfinished: List<u8>?, line: [u8]) -> Bool {
  if line.size <= 64 * 1024 {
    unfinished is some(held) and held == line
  } else {
    unfinished is none
  }
}

internal spec fn has_hashed(hash: xxh.Xxh64, bytes: [u8]) -> Bool {
  hash.is_after_add(xxh.Xxh64.new(), bytes)
}

internal fn Contents.new(score_places: Places?) -> Contents {
  claim result.bytes.size == 0 and result.score_places == score_places

  Contents { score_places }
}

// Returns the XXH64 hash of the `size` bytes that have been read.
internal fn Contents.checksum(self) -> u64 {
  claim result == xxh.xxh64_spec(@bytes, 0)

  @hash.digest()
}

internal fn Contents.has_unfinished_line(self) -> Bool {
  not (@unfinished is some(bytes) and bytes.is_empty())
}

// Takes the file's next bytes, which may begin and end partway through a line.
internal fn Contents.add(edit self, bytes: [u8], on_malformed: fn(Malformed)) {
  claim @bytes == old @bytes + bytes
  claim (old @points).is_prefix_of(@points)

  @size += bytes.size
  @hash.add(bytes)
  proof xxh.adds_join64(xxh.Xxh64.new(), old @hash, @hash, old @bytes, bytes)
  var rest = bytes
  spec var done = @bytes
  while rest.find('\n') is some(end) {
    invariant done + rest == old @bytes + bytes
    invariant @points == points_in(done, @score_places)
      and @order == order_after(done, @score_places)
    invariant holds_line(@unfinished, last_line(done))

    proof line_ends(done, rest[..end], @score_places)
    extend_line(edit @unfinished, rest[..end])
    @line_count += 1
    line = finish_line(edit @unfinished, @order, @score_places) catch problem {
      @malformed_count += 1
      on_malformed(Malformed { line_number: @line_count, problem })
      :blank
    }

    match line {
      :blank => {}
      :header(order) => @order = order
      :point(point) => @points.push(point)
    }

    spec done = done + rest[..end] + ['\n']
    rest = rest[end + 1..]
  }

  proof line_goes_on(done, rest, @score_places)
  extend_line(edit @unfinished, rest)
  @bytes = proof_only(@bytes + bytes)
}

fn extend_line(edit unfinished: List<u8>?, bytes: [u8]) {
  edit line = unfinished else return
  if line.size + bytes.size <= max_line_bytes { line.extend(bytes) } else { unfinished = none }
}

fn finish_line(edit unfinished: List<u8>?, order: Order, score_places: Places?) -> Line {
  edit line = unfinished else {
    unfinished = List<u8>()
    fail Problem.too_long
  }

  parsed = lines.parse(line, order, score_places) catch problem {
    line.clear()
    fail problem
  }

  line.clear()
  parsed
}
