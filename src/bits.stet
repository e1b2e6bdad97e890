// Facts about the bits of a word, for proofs.

// The step of a loop that visits a word's bits from the lowest up.
pub proof fn lowest_bit(word: u64) {
  require word != 0
  claim word.trailing_zeros() < 64 and has_bit(word, word.trailing_zeros())
  claim every k in 0..64 {
    if has_bit(word, k) { k >= word.trailing_zeros() }
  }

  claim every k in 0..64 {
    has_bit(word & (word - 1), k) == (has_bit(word, k) and k != word.trailing_zeros())
  }
}
