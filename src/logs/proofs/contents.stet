// Why a log can be read in pieces.
part of contents

proof fn line_goes_on(done: [u8], more: [u8], score_places: Places?) {
  require not more.has('\n')
  claim last_line(done + more) == last_line(done) + more
  claim points_in(done + more, score_places) == points_in(done, score_places)
  claim order_after(done + more, score_places) == order_after(done, score_places)

  if more.size > 0 { line_goes_on(done, more[..more.size - 1], score_places) }
}

proof fn line_ends(done: [u8], more: [u8], score_places: Places?) {
  require not more.has('\n')
  claim last_line(done + more + ['\n']).size == 0

  spec line = reading_of(last_line(done) + more, order_after(done, score_places), score_places)
  claim points_in(done + more + ['\n'], score_places)
    == if line is :point(point) {
      points_in(done, score_places) + [point]
    } else {
      points_in(done, score_places)
    }

  claim order_after(done + more + ['\n'], score_places)
    == if line is :header(order) { order } else { order_after(done, score_places) }

  line_goes_on(done, more, score_places)
}

internal proof fn digest_is_right(hash: xxh.Xxh64, bytes: [u8]) {
  require has_hashed(hash, bytes)
  claim hash.digest() == xxh.xxh64_spec(bytes, 0)

  // Hashing in pieces gives the hash of the whole.
  xxh.adds_concatenate64(xxh.Xxh64.new(), hash, bytes, [])
  xxh.new_matches_spec64(xxh.Xxh64.new(), 0, bytes)  // That's the checksum with a seed of 0.
}
