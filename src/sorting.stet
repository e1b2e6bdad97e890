// Decides what's writing, on a page whose lines aren't known yet.
//
// There are two tests, since they have different things to go by. `is_writing` judges a chain,
// which has the height and thickness of its stems and how well they stand in line. It decides where
// a phrase starts. `is_letter_sized` judges a shape, which has only a box, and decides what a
// phrase then takes in.
import ./bounds { Bounds }
import ./chains { Chain, Chains }
import ./letters { tallest_letters }
import ./stems { Stem }

// One letter is enough near the usual size. Grain is smaller, and ruled margins are taller and far
// more slender. But so are notes and headings, so at those sizes it takes several letters in line.
fn is_writing(chain: Chain, usual_height: Int) -> Bool {
  (width, height, thickness) = (chain.width(), chain.height(), chain.thickness())
  if 2 * height < usual_height {
    // A patch of grain has so many chains that some are even by chance.
    return chain.is_several_letters()
      and chain.in_line >= 3
      and 3 * chain.in_line >= 2 * chain.count
  }

  if height > tallest_letters * usual_height {
    return chain.is_several_letters() and height <= 16 * thickness
  }

  2 * width >= height and 2 * width >= 3 * thickness
}

// A joined-up word is at most this many times as wide as its letters are tall. Ruling is wider.
pub const longest_word = 16

// One shape can have both a tall stroke and a descender, so it may be taller than any stem.
pub const tallest_shape = tallest_letters + 1

// True if it could be a letter or a word of that height, and not a speck, a rule or a picture.
//
// It's there for the letters that have no stems, and those can be flat, as in Arabic. So it allows
// a third of the height where `is_writing` asks for half, but then the shape has to be wider. A box
// can't show that it's several letters in line, so no other size gets a second chance.
pub fn is_letter_sized(shape: Bounds, height: Int) -> Bool {
  height / 2 <= shape.width() <= longest_word * height
    and height <= 3 * shape.height()
    and shape.height() <= tallest_shape * height
    and 3 * max(shape.width(), shape.height()) >= 2 * height
}

// `writing` has the places of those chains. Of the other chains' stems, `rules` has the tall,
// straight ones, and `strays` a box around the rest of each chain.
pub data Sorted { writing: List<Size> = [], rules: List<Bounds> = [], strays: List<Bounds> = [] }

// A rule's fringe and a broken rule's dash are in none of those.
pub fn sort(linked: Chains, stems: [Stem], usual_height: Int, page_height: Int) -> Sorted {
  var writing = List<Size>(), rules = List<Stem>(), strays = List<Bounds>()
  for at, chain in linked.all {
    if is_writing(chain, usual_height) {
      writing.push(at)
      continue
    }

    var stray: Bounds? = none
    for stem in linked.members(chain, stems) {
      if is_rule(stem, usual_height) {
        rules.push(stem)
      } else {
        stray = stem.box.joined_with(stray else stem.box)
      }
    }

    if stray is some(box)
        and not (chain.count == 1 and is_in_dashed_rule(stems[chain.first], stems)) {
      strays.push(box)
    }
  }

  tall = TallRules(rules, usual_height, page_height)
  writing.retain(at => not tall.have_fringe(linked.all[at]))
  Sorted { writing, rules: rules.map(rule => rule.box), strays }
}

fn is_rule(stem: Stem, usual_height: Int) -> Bool {
  is_straight = 4 * (stem.box.width() - stem.thickness) <= stem.height()
  is_straight and stem.height() > 2 * usual_height
}

// The rules that are taller than any letter, listed in each bucket of `usual_height` rows that they
// run through.
type TallRules { buckets: List<List<Stem>>, usual_height: Int }

fn TallRules.new(rules: [Stem], usual_height: Int, page_height: Int) -> TallRules {
  var buckets = List.filled(page_height.ceil_div(usual_height), List<Stem>())
  for rule in rules.filter(rule => rule.height() > tallest_letters * usual_height) {
    (first, end) = (rule.box.top() / usual_height, rule.box.bottom().ceil_div(usual_height))
    for edit bucket in buckets[first..end] { bucket.push(rule) }
  }

  TallRules { buckets, usual_height }
}

// The ragged edges of a fold's shadow can pass for a few letters.
fn TallRules.have_fringe(self, chain: Chain) -> Bool {
  @buckets[chain.top / @usual_height].any(rule => {
    rule.box.left() - @usual_height <= chain.left
      and chain.right <= rule.box.right() + @usual_height
      and chain.width() <= 2 * Int(rule.thickness) + @usual_height
  })
}

// True if it's thin, and another stem carries it on after a short break, as in a broken rule.
pub fn is_in_dashed_rule(stem: Stem, stems: [Stem]) -> Bool {
  (height, aside) = (stem.height(), 2 + stem.height() / 8)
  if 2 * stem.box.width() >= height { return false }
  for left in stem.box.left() - aside..=stem.box.left() + aside {
    at = stems.partition_point(
      other => (other.box.left(), other.box.top()) < (left, stem.box.top())
    )
    for other in stems[max(at - 1, 0)..min(at + 2, stems.size)] {
      gap = max(other.box.top() - stem.box.bottom(), stem.box.top() - other.box.bottom())
      is_in_line = other.box.left() == left and other.box.right() <= stem.box.right() + aside
      if is_in_line and 0 < gap <= 2 * height / 3 { return true }
    }
  }

  false
}
