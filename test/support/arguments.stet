// Reads the scripts' command line.

// Returns the length of a grid's side, which is the one optional argument. If that's bad, it logs
// why and returns none.
pub fn side() -> Size? {
  args = Env.args()
  wanted = if args.is_empty() { some(1024) } else { args[0].to_int() }
  length = Size.of(wanted else -1)
  if length is none { Log.line("the side has to be a whole number") }
  length
}
