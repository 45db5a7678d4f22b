// Terms for the proof of the copy.
part of pieces

spec fn Source.unread(self) -> [Int] {
  first = @chunks.first() else return []
  range_list(first.start + @used, first.end) + offsets_in(@chunks[1..])
}

spec fn has_used(source: Source, offsets: [Int], count: Int) -> Bool {
  0 <= count <= offsets.size and source.unread() == offsets[count..]
}

// Whether the part puts each of its bytes where `origins` wants it.
spec fn Part.fits(self, origins: [Int]) -> Bool {
  @to + @from.end - @from.start <= origins.size
    and every at in @to..@to + @from.end - @from.start { origins[at] == @from.start + at - @to }
}

spec fn is_filled(parts: [Part], at: Int) -> Bool {
  any part in parts { part.to <= at < part.to + part.from.end - part.from.start }
}

// What will have been written once the piece is flushed.
spec fn Piece.after(self, written: [u8], file: [u8]) -> [u8] { written + bytes_at(file, @origins) }
