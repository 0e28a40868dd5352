test "ornaments from above fall onto the parent's next note, and the last leads back to the first" {
  piece = Piece([0, 3, 5, 2], _ => :above)
  expect piece.melody(:gong) == [0, 3, 5, 2]
  expect piece.melody(:kempul) == [0, 4, 3, 6, 5, 3, 2, 1]
  expect piece.melody(:slenthem) == [0, 5, 4, 4, 3, 7, 6, 6, 5, 4, 3, 3, 2, 2, 1, 1]
}

test "the composer is told where each gap is, and what lies on either side of it" {
  last_gap = Gap { ring: :kempul, tick: 448, from: 2, to: 0 }
  piece = Piece([0, 3, 5, 2], gap => if gap == last_gap { :above } else { :below })
  expect piece.melody(:kempul) == [0, 2, 3, 4, 5, 1, 2, 1]
}

test "a ring's note lasts until its next beat" {
  piece = Piece([0, 3, 5, 2], _ => :below)
  expect piece.note_at(:gong, 127) == 0 and piece.note_at(:gong, 128) == 3
  expect piece.note_at(:kempul, 511) == -1
}
