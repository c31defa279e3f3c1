// What has been read of one log so far.
import xxh
import /src/fit/points { Point }
import ./lines { Problem }

// Without a limit, the hole that a writer leaves in a truncated file would be held in memory.
const max_line_bytes = 65_536

internal type Contents {
  internal readonly points: List<Point> = [],
  internal readonly size: Size = 0,
  hash: xxh.Xxh64 = xxh.Xxh64.new(),
  line_count: Size = 0,
  // The bytes since the last newline, or none if there have been too many.
  unfinished: List<u8>? = List<u8>(),
}

internal data Malformed { line_number: Size, problem: Problem }

internal fn Contents.new() -> Contents { Contents {} }

// Returns the XXH64 hash of the `size` bytes that have been read.
internal fn Contents.checksum(self) -> u64 { @hash.digest() }

internal fn Contents.has_unfinished_line(self) -> Bool {
  not (@unfinished is some(bytes) and bytes.is_empty())
}

// Takes the file's next bytes, which may begin and end partway through a line.
internal fn Contents.add(edit self, bytes: [u8], on_malformed: fn(Malformed)) {
  claim (old @points).is_prefix_of(@points)

  @size += bytes.size
  @hash.add(bytes)
  var rest = bytes
  while rest.find('\n') is some(end) {
    @extend_line(rest[..end])
    @finish_line() catch problem {
      on_malformed(Malformed { line_number: @line_count, problem })
    }

    rest = rest[end + 1..]
  }

  @extend_line(rest)
}

fn Contents.extend_line(edit self, bytes: [u8]) {
  edit line = @unfinished else return
  if line.size + bytes.size <= max_line_bytes { line.extend(bytes) } else { @unfinished = none }
}

fn Contents.finish_line(edit self) {
  @line_count += 1
  edit line = @unfinished else {
    @unfinished = List<u8>()
    fail Problem.too_long
  }

  point = lines.parse(line) catch problem {
    line.clear()
    fail problem
  }

  line.clear()
  if point is some(found) { @points.push(found) }
}
