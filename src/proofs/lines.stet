// Why a line that's thinned within one tolerance is within any larger one.

part of lines

pub proof fn thinned_within_larger(
  traced: [Point],
  kept: [Point],
  smaller: Tolerance,
  larger: Tolerance,
) {
  require smaller.is_at_most(larger), is_thinned(traced, kept, smaller)
  claim is_thinned(traced, kept, larger)

  prove every first: Int {
    every last: Int {
      if smaller.spans(traced, first, last) { larger.spans(traced, first, last) }
    }
  } by {
    tolerances.larger_spans(smaller, larger, traced, first, last)
  }
}
