// Why taking a frame a word at a time gives the remainders of a plain shift register.

part of firecode

proof fn residue_joins_word(word: u64, before: u64, m: u64) {
  require is_reduced(before, m)
  claim reduced(word ^ residue_of(before, m), m) == shifted(before, 64, m) ^ reduced(word, m)

  algebra.times_sum(1, word, residue_of(before, m), m)
  algebra.already_reduced(residue_of(before, m), m)
}

proof fn tail_joins_word(word: u64, tail: u64, count: Int, m: u64) {
  spec spilled = reduced(word >> (64 - count), m)
  spec joined = (word <<% count) | tail
  spec whole = shifted(reduced(word, m), count, m) ^ reduced(tail, m)

  require m >= 2, 0 < count < 64, tail.bit_width() <= count

  claim shifted(spilled, 64, m) ^ reduced(joined, m) == whole
  claim reduced(joined ^ residue_of(spilled, m), m) == whole

  prove tail >> count == 0 by bits
  prove joined == (word <<% count) ^ tail by bits
  algebra.times_sum(1, word <<% count, tail, m)
  algebra.shift_spills(word, count, m)
  residue_joins_word(joined, spilled, m)
}
