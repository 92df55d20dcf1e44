import ./mailbox { have_own_numbers }
import ./random_programs { random_program }

// The search's proofs take this for granted of every program.
fn finished(seed: u32) -> Code {
  tested claim if succeeds {
    every op in result.ops {
      every case in op.cases() { is_well_formed(case, result) }
    }
  }

  tested claim if succeeds { have_own_numbers(result.ops.flat_map(op => op.cases())) }

  random_program(seed, none).finish().code.value
}

test "the builder gives each case its own number, and its pattern's probe and pins" (seed: u32) {
  expect finished(seed) succeeds
}
