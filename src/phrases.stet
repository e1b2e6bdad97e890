// Gathers a page's stems into phrases, without knowing its lines or the size of its letters. That's
// enough to tell where the writing is, and so where it isn't.
part growing

import parallel
import ./bounds { Bounds }
import ./letters { min_body_height }
import ./median
import ./page { Page }
import ./shapes
import ./stems { Stem }

// Part of a line that has only ordinary spaces. Its `pieces` cover it from left to right, and are
// short enough to follow a tilt. `height` is that of its small letters. Grain and pictures make
// phrases too, but few that are even.
pub data Phrase { pieces: List<Bounds>, height: Size, is_even: Bool } where pieces.size > 0

// The middles of its left and right sides.
pub fn Phrase.ends(self) -> [(Int, Int); 2] {
  (first, last) = (@pieces[0], @pieces[@pieces.size - 1])
  [(first.left(), first.center().1), (last.right(), last.center().1)]
}

// Of the stems that are in no phrase, `rules` has the tall, straight ones, and `strays` a box
// around each group of the rest. `height` is the small letters' usual one.
pub data Sketch {
  phrases: List<Phrase> = [],
  rules: List<Bounds> = [],
  strays: List<Bounds> = [],
  height: Size = 0,
}

// Stems that follow each other. `top` and `bottom` are about where the last few are, and `heights`
// and `thicknesses` are sums. `in_line` counts those that start or end level with the one before.
data Chain {
  first: Size,
  last: Size,
  left: Int,
  right: Int,
  top: Int,
  bottom: Int,
  count: Int = 0,
  heights: Int = 0,
  thicknesses: Int = 0,
  in_line: Int = 0,
}

fn Chain.height(self) -> Int { @heights / @count }

// An ordinary space is at most a quarter wider than the letters are tall.
pub fn widest_space(height: Int) -> Int { 5 * height / 4 }

fn Chain.takes(self, stem: Stem) -> Bool {
  height = @height()
  shared_rows = min(@bottom, stem.box.bottom()) - max(@top, stem.box.top())
  height <= 2 * stem.height() <= 6 * height
    and 2 * shared_rows >= min(height, stem.height())
    and stem.box.left() - @right <= widest_space(height)
}

fn Chain.add(edit self, index: Size, all: [Stem]) {
  (previous, stem) = (all[@last], all[index])
  step = min(
    (stem.box.top() - previous.box.top()).abs(),
    (stem.box.bottom() - previous.box.bottom()).abs(),
  )
  if @count > 0 and 8 * step <= min(stem.height(), previous.height()) { @in_line += 1 }
  (@last, @right) = (index, max(@right, stem.box.right()))
  (@top, @bottom) = ((2 * @top + stem.box.top() + 1) / 3, (2 * @bottom + stem.box.bottom() + 1) / 3)
  @count += 1
  @heights += stem.height()
  @thicknesses += stem.thickness
}

// In type, over three quarters of the stems are in line, and in grain about a fifth.
fn Chain.is_even(self) -> Bool { 5 * @in_line >= 2 * @count }

fn Chain.is_several_letters(self) -> Bool {
  @count >= 3 and @right - @left >= 2 * @height() and @is_even()
}

// A stroke that's over this many times the usual height is seldom a letter's.
const tallest_letters = 3

// One letter is enough near the usual size. Grain is smaller, and ruled margins are taller and
// far more slender.
fn Chain.is_writing(self, usual_height: Int) -> Bool {
  (width, height, thickness) = (@right - @left, @height(), @thicknesses / @count)
  if 2 * height < usual_height {
    // A patch of grain has so many chains that some are even by chance.
    return @is_several_letters() and @in_line >= 3 and 3 * @in_line >= 2 * @count
  }

  if height > tallest_letters * usual_height {
    return @is_several_letters() and height <= 16 * thickness
  }

  2 * width >= height and 2 * width >= 3 * thickness
}

// The ragged edges of a fold's shadow can pass for a few letters.
fn Chain.is_fringe_of(self, rule: Stem, usual_height: Int) -> Bool {
  rule.box.left() - usual_height <= @left
    and @right <= rule.box.right() + usual_height
    and @right - @left <= 2 * Int(rule.thickness) + usual_height
}

// `next` has the place of the stem that follows each one.
fn Chain.members(self, all: [Stem], next: [u32]) -> List<Stem> {
  var members: List<Stem> = [all[@first]], at = @first
  while at != @last {
    at = next[at]
    members.push(all[at])
  }

  members
}

pub fn find(page: Page) -> Sketch {
  all = stems.find(page)
  ((chains, next), connected) =
    parallel.both_complete(() => chains_of(all), () => shapes.find(page, 1))
  usual = usual_height(chains) else return Sketch {}
  var rules = List<Stem>(), strays = List<Bounds>()
  for chain in chains {
    if chain.is_writing(usual) { continue }
    var stray: Bounds? = none
    for stem in chain.members(all, next) {
      is_straight = 4 * (stem.box.width() - stem.thickness) <= stem.height()
      if is_straight and stem.height() > 2 * usual {
        rules.push(stem)
      } else {
        stray = stem.box.joined_with(stray else stem.box)
      }
    }

    if stray is some(box) and not (chain.count == 1 and is_dash(all[chain.first], all)) {
      strays.push(box)
    }
  }

  var by_band = List.filled(page.height.ceil_div(usual), List<Stem>())
  for rule in rules.filter(rule => rule.height() > tallest_letters * usual) {
    for edit band in by_band[rule.box.top() / usual..rule.box.bottom().ceil_div(usual)] {
      band.push(rule)
    }
  }

  chained = chains.flat_map(chain => {
    if not chain.is_writing(usual) { return List<Phrase>() }
    is_fringe = by_band[chain.top / usual].any(rule => chain.is_fringe_of(rule, usual))
    if is_fringe { [] } else { phrases_in(chain.members(all, next), all, chain.is_even()) }
  })

  (phrases, letters) =
    grown(chained, items_on(page, connected, chained, strays, usual), usual, page.height)
  Sketch { phrases, rules: rules.map(rule => rule.box), strays: strays + letters, height: usual }
}

// Also returns the place of the stem that follows each one in its chain. They go from the left.
fn chains_of(all: [Stem]) -> (List<Chain>, List<u32>) {
  var chains = List<Chain>(), next = List<u32>.filled(all.size, 0)

  // For each size of stem, the last chain to reach each band of rows. So neither a speck nor a rule
  // hides a chain of letters.
  var latest = List.filled(34, List<u32?>())
  for index, stem in all {
    size = size_of(stem)
    var best: Size? = none
    for near in size - 2..=size + 1 {
      for band in bands_of(stem, near) {
        candidate = (latest[near].get(band) else break) else continue
        is_longer = best.map(rival => chains[candidate].count > chains[rival].count) else true
        if is_longer and chains[candidate].takes(stem) { best = candidate }
      }
    }

    if best is none {
      (left, right) = (stem.box.left(), stem.box.right())
      (top, bottom) = (stem.box.top(), stem.box.bottom())
      chains.push(Chain { first: index, last: index, left, right, top, bottom })
    }

    chosen = best else (chains.size - 1)
    next[chains[chosen].last] = u32(index)
    chains[chosen].add(index, all)
    for band in bands_of(stem, size) {
      latest[size].grow_to(band + 1, none)
      latest[size][band] = u32(chosen)
    }
  }

  (chains, next)
}

// Each size is twice as tall as the one before.
fn size_of(stem: Stem) -> Int { u64(stem.height()).bit_width() }

// The bands that a stem is level with, when they're half as tall as the shortest of a size.
fn bands_of(stem: Stem, size: Int) -> [Int; 3] {
  (top, height, shift) = (stem.box.top(), stem.height(), max(size - 2, 0))
  [(top + height / 4) >> shift, (top + height / 2) >> shift, (top + 3 * height / 4) >> shift]
}

// The median of all the stems that are in words, if there are any.
fn usual_height(chains: [Chain]) -> Int? {
  var words = chains.filter(chain => chain.is_several_letters())

  // In a heavy hand, a joined-up word may be one wide stem.
  if words.is_empty() {
    words = chains.filter(chain => chain.right - chain.left >= 2 * chain.height())
  }

  median.of(words.map(chain => (chain.height(), chain.count)))
}

// True if it's thin, and another stem carries it on after a short break, as in a broken rule.
fn is_dash(stem: Stem, all: [Stem]) -> Bool {
  (height, aside) = (stem.height(), 2 + stem.height() / 8)
  if 2 * stem.box.width() >= height { return false }
  for left in stem.box.left() - aside..=stem.box.left() + aside {
    at = all.partition_point(other => (other.box.left(), other.box.top()) < (left, stem.box.top()))
    for other in all[max(at - 1, 0)..min(at + 2, all.size)] {
      gap = max(other.box.top() - stem.box.bottom(), stem.box.top() - other.box.bottom())
      is_in_line = other.box.left() == left and other.box.right() <= stem.box.right() + aside
      if is_in_line and 0 < gap <= 2 * height / 3 { return true }
    }
  }

  false
}

// A dash with a wide space on each side is no letter, and parts its chain.
fn phrases_in(members: [Stem], all: [Stem], is_even: Bool) -> List<Phrase> {
  // Curved letters have short stems too, which would pull a plain median down.
  height =
    median.of(members.map(stem => (stem.height(), stem.height()))) else panic("it has a stem")
  var found = List<Phrase>(), first = 0, word = 0, right = 0
  for at, stem in members {
    right = max(right, stem.box.right())
    if members.get(at + 1) is some(next) and 8 * (next.box.left() - right) < 7 * height { continue }
    if 3 * (right - members[word].box.left()) <= height and is_dash(stem, all) {
      if first < word { found.push(Phrase(members[first..word], height, is_even)) }
      first = at + 1
    }

    word = at + 1
  }

  if first < word { found.push(Phrase(members[first..], height, is_even)) }
  found
}

fn Phrase.new(members: [Stem], height: Size, is_even: Bool) -> Phrase {
  var pieces: List<Bounds> = [members[0].box]
  for stem in members {
    last = pieces[pieces.size - 1]
    if stem.box.left() > last.left() + 3 * height {
      pieces.push(stem.box)
    } else {
      pieces[pieces.size - 1] = last.joined_with(stem.box)
    }
  }

  Phrase { pieces, height, is_even }
}
