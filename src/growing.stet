// Carries phrases on through the letters that have no stems to speak of. A bold s has none, and nor
// do whole words of Arabic, so by its stems alone a line is full of gaps that aren't there.
part of phrases

// A stroke may be only part of a letter. A phrase is listed by its first piece.
type Kind = shape | stroke | phrase(u32)

data Item { box: Bounds, kind: Kind, is_taken: Bool = false }

// Returns the phrases once each has taken in what's only a space away, and the letters of the usual
// size that are in none.
fn grown(
  found: [Phrase],
  take items: List<Item>,
  usual_height: Int,
  page_height: Int,
) -> (List<Phrase>, List<Bounds>) {
  var shelves = Shelves(items, usual_height, page_height)
  var whole = List<Phrase>()
  for at in 0..shelves.items.size {
    :phrase(index) = shelves.items[at].kind else continue
    if replace(edit shelves.items[at].is_taken, true) { continue }
    whole.push(shelves.grow(found[index], found))
  }

  var lone = List<Bounds>()
  for at in 0..shelves.items.size {
    Item { box, kind, is_taken } = shelves.items[at]
    if is_taken or kind is not :shape or not is_letter_sized(box, usual_height) { continue }
    shelves.items[at].is_taken = true
    word = shelves.grow(Phrase { pieces: [box], height: usual_height, is_even: false }, found)
    if Part(word).is_short() { lone.extend(word.pieces) } else { whole.push(word) }
  }

  (whole, lone)
}

fn Shelves.grow(edit self, start: Phrase, found: [Phrase]) -> Phrase {
  var line = Growth(start)
  line.grow_left(edit self)
  line.grow_right(edit self, found)
  line.phrase()
}

// Returns them from the left.
fn items_on(
  page: Page,
  all: [Bounds],
  found: [Phrase],
  strays: [Bounds],
  usual_height: Int,
) -> List<Item> {
  var items = all.map(box => Item { box, kind: :shape })
  for stray in strays.filter(stray => 3 * stray.height() >= 2 * usual_height) {
    items.push(Item { box: stray, kind: :stroke })
  }

  // Letters that touch the ruling are one shape with it, but are thicker from top to bottom.
  if all.any(box => box.width() > longest_word * usual_height and box.height() >= usual_height) {
    for box in shapes.find(page, max(usual_height / 3 + 1, min_body_height)) {
      items.push(Item { box, kind: :stroke })
    }
  }

  tallest = found.map(phrase => Int(phrase.height)).max() else 0
  items.retain(item => item.box.height() <= tallest_shape * max(tallest, usual_height))
  for index, phrase in found {
    items.push(Item { box: phrase.pieces[0], kind: :phrase(u32(index)) })
  }

  parallel.sort_by_int(edit items, item => item.box.left())
  items
}

// Each band of `rows` rows lists the items that are in it or near it, from the left.
type Shelves { items: List<Item>, rows: Int, bands: List<List<u32>> }

fn Shelves.new(take items: List<Item>, rows: Int, page_height: Int) -> Shelves {
  var bands = List.filled(page_height.ceil_div(rows), List<u32>())
  for at, item in items {
    near = max(item.box.height(), rows) / 2
    (top, bottom) = (max(item.box.top() - near, 0), min(item.box.bottom() + near, page_height))
    for edit band in bands[top / rows..bottom.ceil_div(rows)] { band.push(u32(at)) }
  }

  Shelves { items, rows, bands }
}

// The band that's level with a piece, and how many of its items start further left.
fn Shelves.place_of(self, piece: Bounds) -> (Size, Size) {
  band = piece.center().1 / @rows
  (band, @bands[band].partition_point(at => @items[at].box.left() < piece.left()))
}

// A phrase as it grows. `parts` are the ones that it's made of, and `letters` are the items that it
// has taken in, as far as they follow one another.
type Growth { pieces: List<Bounds>, parts: List<Part>, letters: List<Bounds> = [] }

data Part { left: Int, right: Int, height: Int, is_even: Bool }

fn Part.new(phrase: Phrase) -> Part {
  [start, end] = phrase.ends()
  Part { left: start.0, right: end.0, height: phrase.height, is_even: phrase.is_even }
}

fn Part.width(self) -> Int { @right - @left }

fn Part.is_short(self) -> Bool { @width() < 2 * @height }

fn Growth.new(phrase: Phrase) -> Growth { Growth { pieces: phrase.pieces, parts: [Part(phrase)] } }

fn Growth.phrase(take self) -> Phrase {
  height = median.of(@parts.map(part => (part.height, part.width()))) else panic("it has a part")
  is_even = @has_even_stems() or @has_even_letters(height)
  Phrase { pieces: take @pieces, height, is_even }
}

// In Arabic, many of the parts aren't even.
fn Growth.has_even_stems(self) -> Bool {
  3 * @parts.sum(part => Int(part.is_even) * part.width()) >= @parts.sum(part => part.width())
}

// A joined-up word may be one stem, so it's the words that stand in line.
fn Growth.has_even_letters(self, height: Int) -> Bool {
  var in_line = 0
  for at in 1..@letters.size {
    in_line += Int(8 * (@letters[at].bottom() - @letters[at - 1].bottom()).abs() <= height)
  }

  in_line >= 2 and 2 * in_line >= @letters.size
}

fn Growth.height(self) -> Int { @parts[@parts.size - 1].height }

fn Growth.right(self) -> Int { @pieces[@pieces.size - 1].right() }

fn Growth.takes(self, item: Item, beside: Bounds) -> Bool {
  (box, height) = (item.box, @height())
  shared_rows = min(box.bottom(), beside.bottom()) - max(box.top(), beside.top())
  not item.is_taken and 2 * shared_rows >= min(box.height(), height) and match item.kind {
    :shape => is_letter_sized(box, height) or @parts[0].has_dash(box)
    :stroke => box.height() <= tallest_letters * height
    :phrase(_) => false
  }
}

// A page number of one digit is no line without the dashes beside it.
fn Part.has_dash(self, box: Bounds) -> Bool {
  @is_short()
    and 2 * box.height() <= box.width() <= 2 * @height
    and max(box.left() - @right, @left - box.right()) <= widest_space(@height)
}

// Any phrase on its left has been grown already, and would have taken this one in.
fn Growth.grow_left(edit self, edit shelves: Shelves) {
  first = @pieces[0]
  (band, end) = shelves.place_of(first)
  var left = first.left(), right = first.right()
  for at in reverse shelves.bands[band][..end] {
    edit item = shelves.items[at]
    limit = left - widest_space(@height())
    if item.box.left() < limit - longest_word * @height() { break }
    if item.box.right() >= limit and @takes(item, first) {
      (left, right, item.is_taken) = (item.box.left(), max(right, item.box.right()), true)
    }
  }

  if left < first.left() {
    @pieces.insert(0, Bounds.between(left, first.top(), first.left(), first.bottom()))
  }

  @reach(right)
}

// It goes along its pieces, and the new ones too, so that it follows a tilt.
fn Growth.grow_right(edit self, edit shelves: Shelves, found: [Phrase]) {
  var place = 0
  while place < @pieces.size {
    piece = copy @pieces[place]
    (band, start) = shelves.place_of(piece)
    for at in shelves.bands[band][start..] {
      edit item = shelves.items[at]
      end = @pieces.get(place + 1)?.left() else (@right() + widest_space(@height()) + 1)
      if item.box.left() >= end { break }
      if @takes(item, piece) {
        item.is_taken = true
        if (@letters.last()?.right() else 0) <= item.box.left() { @letters.push(item.box) }
        @reach(item.box.right())
      } else if item.kind is :phrase(index)
          and not item.is_taken
          and @goes_on_with(found[index], piece) {
        item.is_taken = true
        @join(found[index], place)
      }
    }

    place += 1
  }
}

// Lengthens it to column `right`, in the rows of its last piece.
fn Growth.reach(edit self, right: Int) {
  last = @pieces[@pieces.size - 1]
  if right > last.right() + @height() {
    @pieces.push(Bounds.between(last.right(), last.top(), right, last.bottom()))
  } else if right > last.right() {
    @pieces[@pieces.size - 1] = last.with_right(right)
  }
}

fn Growth.goes_on_with(self, phrase: Phrase, piece: Bounds) -> Bool {
  next = phrase.pieces[0]
  2 * (next.center().1 - piece.center().1).abs() < max(next.height(), piece.height())
    and max(@height(), phrase.height) <= tallest_letters * min(@height(), phrase.height)
}

// The other phrase starts no further left than the piece at `place`.
fn Growth.join(edit self, phrase: Phrase, place: Size) {
  @parts.push(Part(phrase))
  for next in phrase.pieces {
    at = place + @pieces[place + 1..].partition_point(piece => piece.left() <= next.left())
    if at == @pieces.size - 1 and next.left() > @pieces[at].left() and next.right() > @right() {
      @pieces.push(next)
    } else {
      @pieces[at] = @pieces[at].joined_with(next)
    }
  }
}
