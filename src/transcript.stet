// Lets claims say what was read and written, since a claim can't name the calls of a closure. It
// only knows of the calls that go through it. Its fields are only for proofs, so it takes no
// memory.

pub spec data Read { at: Int, bytes: List<u8> }

pub type Transcript {
  pub readonly reads: ProofOnly<List<Read>>,
  pub readonly written: ProofOnly<List<u8>>,
}

pub fn Transcript.new() -> Transcript {
  claim result.reads.is_empty() and result.written.is_empty()

  Transcript { reads: proof_only([]), written: proof_only([]) }
}

// Whether each read gave what this file has at that place.
pub spec fn Transcript.agrees_with(self, file: [u8]) -> Bool {
  every done in @reads { appears_at(file, done.bytes, done.at) }
}

pub fn Transcript.read<E>(
  edit self,
  at: Size,
  edit into: [u8],
  read_at: fn(Size, edit [u8]) fails E,
) {
  claim @written == old @written
  claim every file: List<u8> {
    if succeeds {
      @agrees_with(file) == ((old self).agrees_with(file) and appears_at(file, into, at))
    }
  }

  read_at(at, edit into)
  @reads = proof_only(@reads + [Read { at, bytes: into }])
}

pub fn Transcript.write<E>(edit self, bytes: [u8], write: fn([u8]) fails E) {
  claim @reads == old @reads
  claim if succeeds { @written == old @written + bytes }

  write(bytes)
  @written = proof_only(@written + bytes)
}
