// What the benchmarks share. The tests of cost use `numbered` too.

// `numbered("P", 3)` is P0, P1 and P2.
pub fn numbered(stem: Str, count: Size) -> List<Text> { List.filled_by(count, at => "{stem}{at}") }

// Prints the answer and the time, in the form that test/costs.py reads. Only the work is timed, and
// not putting its answer into words.
pub fn report<T: Owned, E>(work: fn() -> T fails E, describe: fn(T) -> Text) fails E {
  start = Clock.monotonic()
  answer = work()
  taken = Clock.monotonic() - start
  Console.print("{describe(answer)} in {taken.ms()} ms")
}
