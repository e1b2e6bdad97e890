// Facts about the bits of a word, for proofs.

// The step of a loop that visits a word's bits from the lowest up.
pub proof fn lowest_bit(word: u64) {
  require word != 0
  claim word.trailing_zeros() < 64 and has_bit(word, word.trailing_zeros())
  claim every k in 0..64 {
    if has_bit(word, k) { k >= word.trailing_zeros() }
  }

  claim every k in 0..64 {
    has_bit(word & (word - 1), k) == (has_bit(word, k) and k != word.trailing_zeros())
  }
}

pub proof fn lowest_bit32(word: u32) {
  require word != 0
  claim every k in 0..32 {
    has_bit32(word & (word - 1), k) == (has_bit32(word, k) and k != word.trailing_zeros())
  }
}

// How many of a word's bits are set below bit `k`.
pub spec fn rank(word: u64, k: Int) -> Int {
  opaque

  claim 0 <= result <= word.count_ones()

  if k <= 0 {
    0
  } else if k >= 64 {
    word.count_ones()
  } else {
    (word & ((u64(1) << k) - 1)).count_ones()
  }
}

pub proof fn rank_at_ends(word: u64) {
  claim rank(word, 0) == 0 and rank(word, 64) == word.count_ones()
}

pub proof fn rank_step(word: u64, k: Int) {
  require 0 <= k < 64
  claim rank(word, k + 1) == rank(word, k) + Int(has_bit(word, k))
}

pub proof fn rank_skips(word: u64, from: Int, to: Int) {
  require 0 <= from <= to <= 64
  claim rank(word, from) <= rank(word, to)
  claim if every k in from..to { not has_bit(word, k) } { rank(word, from) == rank(word, to) }
  decreases to

  if from < to {
    rank_skips(word, from, to - 1)
    rank_step(word, to - 1)
  }
}

pub proof fn rank_grows(word: u64) {
  claim every j in 0..64 {
    every k in j + 1..65 {
      if has_bit(word, j) { rank(word, j) < rank(word, k) }
    }
  } by {
    rank_step(word, j)
    rank_skips(word, j + 1, k)
  }
}
