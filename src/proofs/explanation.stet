// The lemmas behind explanation.stet's claims.
part of explanation

// Even after rounding, fewer pieces never carry more of the reduction.
proof fn fewer_pieces_carry_less(lots: [Lot], fewer: Int, more: Int) {
  require fewer <= more

  claim cents_on_newest(lots, fewer) <= cents_on_newest(lots, more)

  if lots.last() is some(oldest) {
    newer = lots[..lots.size - 1]
    fewer_pieces_carry_less(newer, fewer, more)
  }
}

proof fn reduction_is_of_newest(kept: [Lot], all: [Lot], pieces: Int) {
  require appraisal.is_newest_of(kept, all), pieces_in(kept) == min(max(pieces, 0), pieces_in(all))

  claim reduced_cents(kept) == cents_on_newest(all, pieces)

  prove cents_on_newest(kept, pieces_in(kept)) == cents_on_newest(all, pieces_in(kept))
}

proof fn leaving_never_adds(cause: Cause, closed: Appraisal, opening: Int, outflows: [Outflow]) {
  claim released_by(cause, closed, opening, outflows) >= 0

  if outflows.last() is some(latest) {
    earlier = outflows[..outflows.size - 1]
    held = left_after(earlier, opening)
    leaving_never_adds(cause, closed, opening, earlier)
    fewer_pieces_carry_less(closed.lots, held - latest.quantity, held)
  }
}
