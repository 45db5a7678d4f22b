import sim
import ./generated
import ./in_memory
import ./plain

test "the header is the plain version's, wherever the narrow offsets end" (seed: u32) {
  made = generated.from_seed(seed)
  input = in_memory.open(made.file)

  // Try a reach that's somewhere among the chunks, or just outside them.
  narrow = Plan(input.tracks())
  reach = u32(narrow.data_start - 2 + Sim.below(narrow.data_size() + 4))

  plan = Plan(input.tracks(), reach)
  expected = plain.rearranged(made.tracks, reach)
  expect plan.header() == expected[..plan.data_start]
  expect plan.data_start + plan.data_size() == expected.size
}
