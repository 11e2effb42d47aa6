// Runs test/largest.stet with a branch for each meeting, which takes a few minutes. Start it in an
// empty folder, with the built server's path in PROGRAM, a free port in PORT and its address in
// URL.
import ../test/largest

fn main() { largest.run(branch_count: 10_000) }
