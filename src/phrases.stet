// Gathers a page's stems into phrases, without knowing its lines or the size of its letters. That's
// enough to tell where the writing is, and so where it isn't.
//
// The stems are linked into `chains`, and `sorting` decides which of those are writing. Those are
// made into phrases here. Then `growing` carries each one on over its `neighbors`.
part growing

import parallel
import ./bounds { Bounds }
import ./chains
import ./letters { tallest_letters, widest_space }
import ./median
import ./neighbors { Neighbor, Neighbors }
import ./page { Page }
import ./shapes
import ./sorting { Sorted, is_in_dashed_rule, is_letter_sized, longest_word }
import ./stems { Stem }

// Part of a line that has only ordinary spaces. Its `pieces` cover it from left to right, and are
// short enough to follow a tilt. `height` is that of its small letters. Grain and pictures make
// phrases too, but few that are even.
pub data Phrase { pieces: List<Bounds>, height: Size, is_even: Bool } where pieces.size > 0

fn Phrase.left(self) -> Int { @pieces[0].left() }

fn Phrase.right(self) -> Int { @pieces[@pieces.size - 1].right() }

fn Phrase.width(self) -> Int { @right() - @left() }

// It's a letter or two.
fn Phrase.is_short(self) -> Bool { @width() < 2 * @height }

// The middles of its left and right sides.
pub fn Phrase.ends(self) -> [(Int, Int); 2] {
  (first, last) = (@pieces[0], @pieces[@pieces.size - 1])
  [(first.left(), first.center().1), (last.right(), last.center().1)]
}

// Of the stems that are in no phrase, `rules` has the tall, straight ones, and `strays` a box
// around each group of the rest. `height` is the small letters' usual one.
pub data Sketch {
  phrases: List<Phrase> = [],
  rules: List<Bounds> = [],
  strays: List<Bounds> = [],
  height: Size = 0,
}

pub fn find(page: Page) -> Sketch {
  all = stems.find(page)
  (linked, connected) = parallel.both_complete(() => chains.link(all), () => shapes.find(page, 1))
  usual = linked.usual_height() else return Sketch {}
  Sorted { writing, rules, strays } = take sorting.sort(linked, all, usual, page.height)
  chained = writing.flat_map(at => {
    chain = linked.all[at]
    phrases_in(linked.members(chain, all), all, chain.is_even())
  })

  starts = chained.map(phrase => (phrase.pieces[0], Int(phrase.height)))
  near = neighbors.find(page, connected, strays, starts, usual)
  (phrases, lone_letters) = grow_all(chained, near, usual)
  Sketch { phrases, rules, strays: strays + lone_letters, height: usual }
}

// A piece of a dashed rule, with a wide space on each side, is no letter and parts its chain.
fn phrases_in(members: [Stem], all: [Stem], is_even: Bool) -> List<Phrase> {
  // Curved letters have short stems too, which would pull a plain median down.
  height =
    median.of(members.map(stem => (stem.height(), stem.height()))) else panic("it has a stem")
  var found = List<Phrase>(), first = 0, word = 0, right = 0
  for at, stem in members {
    right = max(right, stem.box.right())
    if members.get(at + 1) is some(next) and 8 * (next.box.left() - right) < 7 * height { continue }
    if 3 * (right - members[word].box.left()) <= height and is_in_dashed_rule(stem, all) {
      if first < word { found.push(Phrase(members[first..word], height, is_even)) }
      first = at + 1
    }

    word = at + 1
  }

  if first < word { found.push(Phrase(members[first..], height, is_even)) }
  found
}

fn Phrase.new(members: [Stem], height: Size, is_even: Bool) -> Phrase {
  var pieces: List<Bounds> = [members[0].box]
  for stem in members {
    last = pieces[pieces.size - 1]
    if stem.box.left() > last.left() + 3 * height {
      pieces.push(stem.box)
    } else {
      pieces[pieces.size - 1] = last.joined_with(stem.box)
    }
  }

  Phrase { pieces, height, is_even }
}
