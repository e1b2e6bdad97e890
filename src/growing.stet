// Carries phrases on through the letters that have no stems to speak of. A bold s has none, and nor
// do whole words of Arabic, so by its stems alone a line is full of gaps that aren't there.
part of phrases

// Returns the phrases once each has taken in what's only a space away, and the letters of the usual
// size that are in none.
fn grow_all(
  chained: [Phrase],
  take near: Neighbors,
  usual_height: Int,
) -> (List<Phrase>, List<Bounds>) {
  var phrases = List<Phrase>(), lone_letters = List<Bounds>()
  for at in 0..near.all.size {
    :phrase(index) = near.all[at].kind else continue
    if replace(edit near.all[at].is_taken, true) { continue }
    phrases.push(grow(chained[index], chained, edit near))
  }

  // A word may have no stems at all, so each letter that's left over gets to start a phrase.
  for at in 0..near.all.size {
    Neighbor { box, kind, is_taken } = near.all[at]
    if is_taken or kind is not :shape or not is_letter_sized(box, usual_height) { continue }
    near.all[at].is_taken = true
    word = grow(Phrase { pieces: [box], height: usual_height, is_even: false }, chained, edit near)
    if word.is_short() { lone_letters.extend(word.pieces) } else { phrases.push(word) }
  }

  (phrases, lone_letters)
}

fn grow(start: Phrase, chained: [Phrase], edit near: Neighbors) -> Phrase {
  var growing = GrowingPhrase { pieces: start.pieces, joined: [start] }
  growing.grow_left(edit near)
  growing.grow_right(edit near, chained)
  growing.finished()
}

// `joined` has the phrase that it started as, and those that it has run into since. `letters` are
// the other neighbors that it has taken in, as far as they follow one another.
type GrowingPhrase { pieces: List<Bounds>, joined: List<read Phrase>, letters: List<Bounds> = [] }

fn GrowingPhrase.finished(take self) -> Phrase {
  height = median.of(@joined.map(phrase => (phrase.height, phrase.width())))
    else panic("it started as a phrase")
  is_even = @has_even_stems() or @has_even_letters(height)
  Phrase { pieces: take @pieces, height, is_even }
}

// In Arabic, many of the joined phrases aren't even.
fn GrowingPhrase.has_even_stems(self) -> Bool {
  3 * @joined.sum(phrase => Int(phrase.is_even) * phrase.width())
    >= @joined.sum(phrase => phrase.width())
}

// A joined-up word may be one stem, so it's the words that stand in line.
fn GrowingPhrase.has_even_letters(self, height: Int) -> Bool {
  var in_line = 0
  for at in 1..@letters.size {
    in_line += Int(8 * (@letters[at].bottom() - @letters[at - 1].bottom()).abs() <= height)
  }

  in_line >= 2 and 2 * in_line >= @letters.size
}

fn GrowingPhrase.height(self) -> Int { @joined[@joined.size - 1].height }

fn GrowingPhrase.right(self) -> Int { @pieces[@pieces.size - 1].right() }

fn GrowingPhrase.takes(self, neighbor: Neighbor, beside: Bounds) -> Bool {
  (box, height) = (neighbor.box, @height())
  shared_rows = min(box.bottom(), beside.bottom()) - max(box.top(), beside.top())
  not neighbor.is_taken and 2 * shared_rows >= min(box.height(), height) and match neighbor.kind {
    :shape => is_letter_sized(box, height) or @joined[0].has_dash(box)

    // These may be only part of a letter, so they can be as thin as a stem.
    :stray | :thick_shape => box.height() <= tallest_letters * height
    :phrase(_) => false
  }
}

// A page number of one digit is no line without the dashes beside it.
fn Phrase.has_dash(self, box: Bounds) -> Bool {
  @is_short()
    and 2 * box.height() <= box.width() <= 2 * @height
    and max(box.left() - @right(), @left() - box.right()) <= widest_space(@height)
}

// Any phrase on its left has been grown already, and would have taken this one in.
fn GrowingPhrase.grow_left(edit self, edit near: Neighbors) {
  first = @pieces[0]
  (bucket, end) = near.place_of(first)
  var left = first.left(), right = first.right()
  for at in reverse near.buckets[bucket][..end] {
    edit neighbor = near.all[at]
    limit = left - widest_space(@height())
    if neighbor.box.left() < limit - longest_word * @height() { break }
    if neighbor.box.right() >= limit and @takes(neighbor, first) {
      (left, right, neighbor.is_taken) =
        (neighbor.box.left(), max(right, neighbor.box.right()), true)
    }
  }

  if left < first.left() {
    @pieces.insert(0, Bounds.between(left, first.top(), first.left(), first.bottom()))
  }

  @reach(right)
}

// It goes along its pieces, and the new ones too, so that it follows a tilt.
fn GrowingPhrase.grow_right(edit self, edit near: Neighbors, chained: [Phrase]) {
  from chained

  var place = 0
  while place < @pieces.size {
    piece = copy @pieces[place]
    (bucket, start) = near.place_of(piece)
    for at in near.buckets[bucket][start..] {
      edit neighbor = near.all[at]
      end = @pieces.get(place + 1)?.left() else (@right() + widest_space(@height()) + 1)
      if neighbor.box.left() >= end { break }
      if @takes(neighbor, piece) {
        neighbor.is_taken = true
        if (@letters.last()?.right() else 0) <= neighbor.box.left() { @letters.push(neighbor.box) }
        @reach(neighbor.box.right())
      } else if neighbor.kind is :phrase(index)
          and not neighbor.is_taken
          and @goes_on_with(chained[index], piece) {
        neighbor.is_taken = true
        @join(chained[index], place)
      }
    }

    place += 1
  }
}

// Lengthens it to column `right`, in the rows of its last piece.
fn GrowingPhrase.reach(edit self, right: Int) {
  last = @pieces[@pieces.size - 1]
  if right > last.right() + @height() {
    @pieces.push(Bounds.between(last.right(), last.top(), right, last.bottom()))
  } else if right > last.right() {
    @pieces[@pieces.size - 1] = last.with_right(right)
  }
}

fn GrowingPhrase.goes_on_with(self, phrase: Phrase, piece: Bounds) -> Bool {
  next = phrase.pieces[0]
  2 * (next.center().1 - piece.center().1).abs() < max(next.height(), piece.height())
    and max(@height(), phrase.height) <= tallest_letters * min(@height(), phrase.height)
}

// The other phrase starts no further left than the piece at `place`.
fn GrowingPhrase.join(edit self, phrase: Phrase, place: Size) {
  from phrase

  @joined.push(phrase)
  for next in phrase.pieces {
    at = place + @pieces[place + 1..].partition_point(piece => piece.left() <= next.left())
    if at == @pieces.size - 1 and next.left() > @pieces[at].left() and next.right() > @right() {
      @pieces.push(next)
    } else {
      @pieces[at] = @pieces[at].joined_with(next)
    }
  }
}
