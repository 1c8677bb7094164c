// Helpers for the proof that a lane gives up in time.
part of packs

spec fn noted(overflowed: [masks.Lane16], k: masks.Lane16, has_overflowed: Bool) -> [masks.Lane16] {
  if has_overflowed { overflowed + [k] } else { overflowed }
}

proof fn small_counts_fit(count: F32, key: u32, format: Format) {
  require key == u32(count.to_int_clamped(0, 1 << 24)) <<% format.place_bits
  claim holds(key, count, format) or count >= count_in(no_key, format)
}

proof fn no_key_is_sooner(format: Format) { claim count_in(no_key, format) <= far_future }
