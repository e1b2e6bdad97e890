// Finds the dark backdrop that a leaf lies on.
//
// Ink and shadows can be just as dark, so a backdrop is known by its shape. It's a solid band that
// runs a long way along the scan's edge from a corner, and it ends sharply at the leaf. A ray goes
// straight in from each of the band's edge pixels, until it meets something lighter than the band.
import cores
import ./bounds { Bounds }
import ./patch { Patch }
import ./pixel_sets { Point }
import ./scan { Side }
import ./source { Source }
import ./survey { Survey, lightest_backdrop, probe_count, tile_height, tile_width }
import ./tiles { Tiles }

// Anything that's lighter than a backdrop's own shade by more than this is on the leaf.
const shade_margin = 12

// A light spot that's smaller than this both ways is grain or lint. The tiles that rays skip are
// chosen for this size too.
const speck_size = 8

// At a leaf's edge, the gray rises by `sharp_rise` within `sharp_width` pixels. A shadow is softer.
const sharp_rise = 16
const sharp_width = 4

// How many pixels the backdrop reaches in from each edge, for each column or row.
pub data Backdrop { top: List<u32>, bottom: List<u32>, left: List<u32>, right: List<u32> }
  where top.size == bottom.size, left.size == right.size

pub spec fn Backdrop.covers(self, p: Point) -> Bool {
  (width, height) = (@top.size, @left.size)
  0 <= p.x < width
    and 0 <= p.y < height
    and not (@top[p.x] <= p.y < height - @bottom[p.x] and @left[p.y] <= p.x < width - @right[p.y])
}

// False if every corner is plainly on the leaf, which takes only a few pixels to see.
pub fn is_possible(scan: Source) -> Bool {
  if min(scan.width, scan.height) < speck_size { return true }
  var grays = [u8(0); speck_size], buffer = List<u8>()
  for depth in 0..speck_size {
    for y in [depth, scan.height - 1 - depth] {
      for left in [0, scan.width - speck_size] {
        scan.read(left, y, edit grays, edit buffer)
        if grays.any(gray => gray <= lightest_backdrop) { return true }
      }
    }
  }

  false
}

pub fn find(scan: Source, survey: Survey) -> Backdrop? {
  by_edge = cores.map(edges_of(scan.width, scan.height), edge => {
    var view = View { scan, survey, edge, tiles: Tiles(scan, survey) }
    view.backdrop_depths()
  })

  found = Backdrop { top: by_edge[0], bottom: by_edge[1], left: by_edge[2], right: by_edge[3] }
  is_bare = found.depths_by_edge().all(depths => depths.max() == 0)
  if is_bare { none } else { found }
}

// Returns a patch that includes `wanted`. There, the `width` pixels of backdrop that are nearest
// the leaf are painted over with the leaf's mirror image, one edge after another. A window that
// reaches past the leaf's edge then still sees only paper and writing.
pub fn Backdrop.painted_over(self, scan: Source, wanted: Bounds, width: Size) -> Patch {
  (edges, depths) = (edges_of(scan.width, scan.height), @depths_by_edge())
  var needed = wanted
  for index, edge in reverse edges { needed = edge.with_originals(needed, depths[index], width) }

  var patch = Patch(scan, needed)
  for index, edge in edges { edge.mirror(depths[index], width, edit patch) }
  patch
}

// Extends a rectangle inward, to take in the pixels whose images are in it.
fn Edge.with_originals(self, bounds: Bounds, depths: [u32], width: Size) -> Bounds {
  RayRange { first_ray, end_ray, near, far } = @range_of(bounds)
  var end = far
  for depth in depths[first_ray..end_ray] {
    first_image = max(@mirror_start(depth, width), near)
    if first_image < min(Int(depth), far) { end = max(end, 2 * Int(depth) - first_image) }
  }

  (a, b) = (@point(first_ray, near), @point(end_ray - 1, end - 1))
  Bounds.between(min(a.0, b.0), min(a.1, b.1), max(a.0, b.0) + 1, max(a.1, b.1) + 1)
}

// Paints the images whose originals are in the patch too.
simd fn Edge.mirror(self, depths: [u32], width: Size, edit patch: Patch) {
  RayRange { first_ray, end_ray, near, far } = @range_of(patch.bounds)
  var ray = first_ray
  while ray < end_ray {
    depth = Int(depths[ray])
    count = min(depth - max(@mirror_start(depth, width), near), far - depth)

    // Upright rays of the same depth are copied together, a row at a time.
    var rays = 1
    while @is_upright and ray + rays < end_ray and depths[ray + rays] == depth { rays += 1 }
    if count > 0 {
      (image, original) = (patch.index(@point(ray, depth - 1)), patch.index(@point(ray, depth)))
      reflect(edit patch.pixels[..], original, original - image, count, rays)
    }

    ray += rays
  }
}

// Copies `count` groups of `size` pixels, which are `inward` apart from `first` on, to the places
// before `first`, in reverse.
inline fn reflect(edit pixels: [u8], first: Int, inward: Int, count: Int, size: Int) {
  var from = first, to = first - inward
  for _ in 0..count {
    if size == 1 { pixels[to] = pixels[from] } else { pixels.copy_items(from, to, size) }
    (from, to) = (from + inward, to - inward)
  }
}

// Where the image begins, on a ray that meets the leaf at `depth`.
fn Edge.mirror_start(self, depth: Int, width: Size) -> Int {
  depth - min(width, min(depth, @span - depth))
}

// A rectangle as it's seen from an edge: the depths `near..far` of the rays `first_ray..end_ray`.
data RayRange { first_ray: Int, end_ray: Int, near: Int, far: Int }

fn Edge.range_of(self, bounds: Bounds) -> RayRange {
  columns = (bounds.left(), bounds.right())
  rows = (bounds.top(), bounds.bottom())
  ((first_ray, end_ray), (start, end)) = if @is_upright { (columns, rows) } else { (rows, columns) }
  near = if @is_far { @span - end } else { start }
  RayRange { first_ray, end_ray, near, far: near + end - start }
}

fn Backdrop.depths_by_edge(self) -> [[u32]; 4] { [@top[..], @bottom[..], @left[..], @right[..]] }

// One of a scan's edges. It has `rays` pixels, and the scan goes on for `span` pixels behind each.
// The top's and the bottom's rays are upright, and the bottom and the right are the far edges.
data Edge { rays: Side, span: Side, is_upright: Bool, is_far: Bool }

// Returns a pixel's column and row.
inline fn Edge.point(self, ray: Int, depth: Int) -> (Size, Size) {
  require 0 <= ray < @rays, 0 <= depth < @span

  inward = if @is_far { @span - 1 - depth } else { depth }
  if @is_upright { (ray, inward) } else { (inward, ray) }
}

// The depth at which a ray leaves the tile that it's in at `depth`.
inline fn Edge.tile_end(self, depth: Size) -> Size {
  last = if @is_upright { tile_height - 1 } else { tile_width - 1 }
  rest = if @is_far { (@span - 1 - depth) & last } else { last - (depth & last) }
  min(depth + rest + 1, @span)
}

// Returns the top, bottom, left and right edges.
fn edges_of(width: Side, height: Side) -> [Edge; 4] {
  top = Edge { rays: width, span: height, is_upright: true, is_far: false }
  left = Edge { rays: height, span: width, is_upright: false, is_far: false }
  [top, Edge { ..top, is_far: true }, left, Edge { ..left, is_far: true }]
}

// The rays that go through the same tiles. Up to the depth `searched`, only the ranges of depths in
// `stops` can have any leaf that's lighter than `limit`.
type Lane { number: Int, limit: u8, searched: Size = 0, stops: List<(Size, Size)> = [] }

// The scan as it's seen from one edge.
type View {
  scan: read Source,
  survey: read Survey,
  edge: Edge,
  tiles: Tiles,
  lane: Lane = Lane { number: -1, limit: 0 },
}

inline fn View.gray(edit self, ray: Int, depth: Int) -> u8 {
  (x, y) = @edge.point(ray, depth)
  @tiles.gray(x, y)
}

fn View.backdrop_depths(edit self) -> List<u32> {
  // The edge is dark from one corner up to `first`, and from `last` to the other.
  rays = @edge.rays
  var first = 0, last = rays
  while first < rays and not @starts_on_leaf(first) { first += 1 }
  while last > first and not @starts_on_leaf(last - 1) { last -= 1 }

  var depths = List<u32>.filled(rays, 0)
  for (start, end) in [(0, first), (last, rays)] {
    band = @measure_band(start, end) else continue
    var reaches = List<Reach>()
    for ray in start..end { reaches.push(@reach(ray, band)) }
    depths[start..end].copy_from(spare_strokes(reaches, @edge.span))
  }

  depths
}

fn View.starts_on_leaf(edit self, ray: Int) -> Bool {
  @tile_may_have_leaf(ray, 0, lightest_backdrop) and @is_leaf(ray, 0, lightest_backdrop)
}

// `limit` is a band's lightest gray, and `blur` is how much further it fades into the leaf.
data DarkBand { limit: u8, blur: Size }

// Returns none if the dark stretch `start..end` of the edge isn't a backdrop.
fn View.measure_band(edit self, start: Size, end: Size) -> DarkBand? {
  if start == end { return none }
  step = (end - start).ceil_div(probe_count)
  probes = List.filled_by((end - start).ceil_div(step), index => start + index * step)
  limit = try @band_limit(probes, step)
  ends = probes
    .map(ray => RayEnd { ray, depth: @dark_depth(ray, limit) })
    .filter(probe => probe.depth < @edge.span)

  // It has to border the leaf for longer than a letter at the scan's edge would.
  bordered = ends.size * step
  is_long = if end - start == @edge.rays {
    passes_both_ends = [start, end - 1].all(ray => @dark_depth(ray, limit) == @edge.span)
    passes_both_ends or 4 * bordered >= @edge.rays
  } else {
    4 * bordered >= max(@edge.rays, @edge.span)
  }

  is_sharp = 2 * ends.count(probe => @is_sharp(probe, limit)) > ends.size
  if is_long and is_sharp { DarkBand { limit, blur: @usual_blur(ends) } } else { none }
}

// If `is_cut`, the last pixel is lighter than the backdrop, and was only taken for part of it.
data Reach { depth: u32, is_cut: Bool }

fn View.reach(edit self, ray: Int, band: DarkBand) -> Reach {
  depth = min(@dark_depth(ray, band.limit) + band.blur, @edge.span)

  // The leaf's edge may cut through the next pixel, which is then partly backdrop.
  is_cut = depth + 1 < @edge.span and Int(@gray(ray, depth)) + sharp_rise <= @gray(ray, depth + 1)
  Reach { depth: u32(depth + Int(is_cut)), is_cut }
}

// Returns the lightest gray that belongs to a dark band, or none if the band isn't solid.
fn View.band_limit(edit self, probes: [Int], step: Side) -> u8? {
  if 10 * probes.count(ray => @gray(ray, 0) > lightest_backdrop) > probes.size { return none }

  // The band's shade is the gray that nine tenths of it are within, up to where the leaf begins.
  thickness = try probes.map(ray => @dark_depth(ray, lightest_backdrop)).min()
  counts = @count_grays(probes, step, thickness)
  var within = 0
  for shade in 0..=lightest_backdrop {
    within += counts[shade]
    if 10 * within >= 9 * probes.size * thickness {
      return min(u8(shade) + shade_margin, lightest_backdrop)
    }
  }

  none
}

// Counts each gray in the first `thickness` pixels of the probes, which are `step` apart.
fn View.count_grays(self, probes: [Int], step: Side, thickness: Size) -> [Int; 256] {
  var counts = [0; 256], buffer = List<u8>()
  nearest = if @edge.is_far { @edge.span - thickness } else { 0 }
  if not @edge.is_upright {
    var grays = List<u8>.filled(thickness, 0)
    for y in probes {
      @scan.read(nearest, y, edit grays, edit buffer)
      for gray in grays { counts[gray] += 1 }
    }

    return counts
  }

  var row = List<u8>.filled((probes.size - 1) * step + 1, 0)
  for y in nearest..nearest + thickness {
    if probes[0] == 0 and @survey.probed(y, step) is some(grays) {
      for gray in grays[..probes.size] { counts[gray] += 1 }
    } else {
      @scan.read(probes[0], y, edit row, edit buffer)
      for x in 0..row.size by step { counts[row[x]] += 1 }
    }
  }

  counts
}

// Rays run on into a stroke that's as dark as the backdrop and touches it. If the leaf's edge is
// plainly level, this stops them at that edge.
fn spare_strokes(reaches: [Reach], span: Side) -> List<u32> {
  var depths = reaches.map(reach => reach.depth)
  ends = depths.filter(depth => depth < span)
  level = ends.min() else return depths

  // An edge that's askew or ragged deepens a pixel at a time.
  at_level = ends.count(depth => depth == level)
  is_level = 3 * at_level >= ends.size and at_level > 2 * ends.count(depth => depth == level + 1)
  if not is_level { return depths }

  var start = 0
  while start < depths.size {
    var end = start
    while end < depths.size and level < depths[end] < span { end += 1 }
    is_inside = start > 0 and depths[start - 1] == level and depths.get(end) == level
    is_sliver = is_inside and reaches[start..end].any(reach => reach.is_cut)
    spare_in_dent(edit depths[start..end], level, is_sliver)
    start = end + 1
  }

  depths
}

// A dent is some neighboring rays that go deeper than the level.
fn spare_in_dent(edit depths: [u32], level: u32, is_sliver: Bool) {
  // A notch is thicker than a stroke.
  is_notch = any at in speck_size..=depths.size {
    depths[at - speck_size..at].all(depth => depth >= level + speck_size)
  }

  if is_notch { return }

  // A long step of one pixel is the leaf lying very slightly askew, unless it's a sliver of ink.
  is_step = depths.map(depth => depth == level + 1 and not is_sliver)
  for at, edit depth in depths {
    if not (is_step[at] and is_in_long_run(at, is_step.size, near => is_step[near])) {
      depth = level
    }
  }
}

// Where a ray meets the leaf.
data RayEnd { ray: Size, depth: Size }

fn View.is_sharp(edit self, end: RayEnd, limit: u8) -> Bool {
  // In a shadow, a ray can pass `limit` before it ends, by taking gaps between strokes for specks.
  behind = min(end.depth, speck_size)
  before = max(limit, @lightest_from(end.ray, end.depth - behind, behind))
  @lightest_from(end.ray, end.depth, sharp_width) >= Int(before) + sharp_rise
}

// A lens blurs the backdrop into the leaf's edge, and that fringe would be marked as ink. Returns
// its width. It's the median, so that writing at the edge isn't taken for it.
fn View.usual_blur(edit self, ends: [RayEnd]) -> Size {
  require not ends.is_empty()

  widths = ends.map(end => {
    var depth = end.depth
    while depth + 1 < @edge.span and @is_fringe(end.ray, depth) { depth += 1 }
    depth - end.depth
  })

  widths.sorted()[widths.size / 2]
}

// True if the gray is still rising, and is an eighth darker than the paper just beyond.
fn View.is_fringe(edit self, ray: Int, depth: Int) -> Bool {
  gray = @gray(ray, depth)
  gray < @gray(ray, depth + 1)
    and 8 * Int(gray) < 7 * Int(@lightest_from(ray, depth, 2 * sharp_width))
}

fn View.lightest_from(edit self, ray: Int, start: Int, count: Int) -> u8 {
  var lightest: u8 = 0
  for depth in start..min(start + count, @edge.span) { lightest = max(lightest, @gray(ray, depth)) }
  lightest
}

// Returns how far a ray goes before it meets the leaf, which may be all the way across.
fn View.dark_depth(edit self, ray: Int, limit: u8) -> Size {
  number = if @edge.is_upright { ray / tile_width } else { ray / tile_height }
  if (@lane.number, @lane.limit) != (number, limit) { @lane = Lane { number, limit } }

  var index = 0
  while index < @lane.stops.size or @add_stop(ray) {
    (start, end) = @lane.stops[index]
    for depth in start..end {
      if @is_leaf(ray, depth, limit) { return depth }
    }

    index += 1
  }

  @edge.span
}

// Finds the next stop in this ray's lane, or returns false if there are no more.
fn View.add_stop(edit self, ray: Int) -> Bool {
  while @lane.searched < @edge.span {
    start = @lane.searched
    @lane.searched = @edge.tile_end(start)
    if @tile_may_have_leaf(ray, start, @lane.limit) {
      @lane.stops.push((start, @lane.searched))
      return true
    }
  }

  false
}

fn View.tile_may_have_leaf(edit self, ray: Int, depth: Int, limit: u8) -> Bool {
  (x, y) = @edge.point(ray, depth)
  (column, course) = (x / tile_width, y / tile_height)
  @survey.may_have_light_run(column, course, limit) and @tiles.has_light_run(column, course, limit)
}

inline fn View.is_leaf(edit self, ray: Int, depth: Int, limit: u8) -> Bool {
  @gray(ray, depth) > limit and not @is_speck(ray, depth, limit)
}

// Grain that's right beside the leaf makes a long run with it. So a pixel that's barely lighter
// than `limit` has to be in long runs both ways.
fn View.is_speck(edit self, ray: Int, depth: Int, limit: u8) -> Bool {
  is_deep = is_in_long_run(depth, @edge.span, near => @gray(ray, near) > limit)
  is_wide = is_in_long_run(ray, @edge.rays, near => @gray(near, depth) > limit)
  if @gray(ray, depth) < Int(limit) + sharp_rise {
    not (is_deep and is_wide)
  } else {
    not (is_deep or is_wide)
  }
}

// True if the pixel `at`, in a line of `size` pixels, is one of `speck_size` like it in a row.
inline fn is_in_long_run<E>(at: Int, size: Int, is_alike: fn(Int) -> Bool fails E) -> Bool {
  var start = at, end = at + 1
  while end - start < speck_size and end < size and is_alike(end) { end += 1 }
  while end - start < speck_size and start > 0 and is_alike(start - 1) { start -= 1 }
  end - start == speck_size
}
