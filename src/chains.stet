// Links a page's stems into chains, each of about one size and at most a space apart. Letters make
// chains, but so do grain and rules.
import ./letters { widest_space }
import ./median
import ./stems { Stem }

// Stems that follow each other. `top` and `bottom` are about where the last few are, and `heights`
// and `thicknesses` are sums. `in_line` counts those that start or end level with the one before.
pub data Chain {
  first: Size,
  last: Size,
  left: Int,
  right: Int,
  top: Int,
  bottom: Int,
  count: Int = 0,
  heights: Int = 0,
  thicknesses: Int = 0,
  in_line: Int = 0,
}

pub fn Chain.height(self) -> Int { @heights / @count }

pub fn Chain.width(self) -> Int { @right - @left }

pub fn Chain.thickness(self) -> Int { @thicknesses / @count }

fn Chain.takes(self, stem: Stem) -> Bool {
  height = @height()
  shared_rows = min(@bottom, stem.box.bottom()) - max(@top, stem.box.top())
  height <= 2 * stem.height() <= 6 * height
    and 2 * shared_rows >= min(height, stem.height())
    and stem.box.left() - @right <= widest_space(height)
}

fn Chain.add(edit self, index: Size, stems: [Stem]) {
  (previous, stem) = (stems[@last], stems[index])
  step = min(
    (stem.box.top() - previous.box.top()).abs(),
    (stem.box.bottom() - previous.box.bottom()).abs(),
  )
  if @count > 0 and 8 * step <= min(stem.height(), previous.height()) { @in_line += 1 }
  (@last, @right) = (index, max(@right, stem.box.right()))
  (@top, @bottom) = ((2 * @top + stem.box.top() + 1) / 3, (2 * @bottom + stem.box.bottom() + 1) / 3)
  @count += 1
  @heights += stem.height()
  @thicknesses += stem.thickness
}

// In type, over three quarters of the stems are in line, and in grain about a fifth.
pub fn Chain.is_even(self) -> Bool { 5 * @in_line >= 2 * @count }

pub fn Chain.is_several_letters(self) -> Bool {
  @count >= 3 and @width() >= 2 * @height() and @is_even()
}

// `next` has the place of the stem that follows each one in its chain.
pub type Chains { pub readonly all: List<Chain>, next: List<u32> }

// `stems` are those that were linked.
pub fn Chains.members(self, chain: Chain, stems: [Stem]) -> List<Stem> {
  var members: List<Stem> = [stems[chain.first]], at = chain.first
  while at != chain.last {
    at = @next[at]
    members.push(stems[at])
  }

  members
}

// The stems have to go from the left.
pub fn link(stems: [Stem]) -> Chains {
  var chains = List<Chain>(), next = List<u32>.filled(stems.size, 0)

  // For each size of stem, the last chain to reach each bucket of rows. So neither a speck nor a
  // rule hides a chain of letters.
  var latest = List.filled(34, List<u32?>())
  for index, stem in stems {
    size = size_of(stem)
    var best: Size? = none
    for near in size - 2..=size + 1 {
      for bucket in buckets_of(stem, near) {
        candidate = (latest[near].get(bucket) else break) else continue
        is_longer = best.map(rival => chains[candidate].count > chains[rival].count) else true
        if is_longer and chains[candidate].takes(stem) { best = candidate }
      }
    }

    if best is none {
      (left, right) = (stem.box.left(), stem.box.right())
      (top, bottom) = (stem.box.top(), stem.box.bottom())
      chains.push(Chain { first: index, last: index, left, right, top, bottom })
    }

    chosen = best else (chains.size - 1)
    next[chains[chosen].last] = u32(index)
    chains[chosen].add(index, stems)
    for bucket in buckets_of(stem, size) {
      latest[size].grow_to(bucket + 1, none)
      latest[size][bucket] = u32(chosen)
    }
  }

  Chains { all: chains, next }
}

// Each size is twice as tall as the one before.
fn size_of(stem: Stem) -> Int { u64(stem.height()).bit_width() }

// The buckets that a stem is level with, when they're half as tall as the shortest of a size.
fn buckets_of(stem: Stem, size: Int) -> [Int; 3] {
  (top, height, shift) = (stem.box.top(), stem.height(), max(size - 2, 0))
  [(top + height / 4) >> shift, (top + height / 2) >> shift, (top + 3 * height / 4) >> shift]
}

// The median of all the stems that are in words, if there are any.
pub fn Chains.usual_height(self) -> Int? {
  var words = @all.filter(chain => chain.is_several_letters())

  // In a heavy hand, a joined-up word may be one wide stem.
  if words.is_empty() {
    words = @all.filter(chain => chain.width() >= 2 * chain.height())
  }

  median.of(words.map(chain => (chain.height(), chain.count)))
}
