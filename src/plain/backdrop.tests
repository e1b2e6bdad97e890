// The plain version of ../backdrop, which looks at every pixel on its way. Tests compare the two.
import parallel
import ../backdrop { Backdrop }
import ../scan { Scan, Side }

// A backdrop is about gray 48 or darker, and this leaves room for its grain.
const lightest_backdrop: u8 = 64

// Anything that's lighter than a backdrop's own shade by more than this is on the leaf.
const shade_margin = 12

// A light spot that's smaller than this both ways is grain or lint.
const speck_size = 8

// At a leaf's edge, the gray rises by `sharp_rise` within `sharp_width` pixels. A shadow is softer.
const sharp_rise = 16
const sharp_width = 4

// A band is judged by about this many rays, so that a scan with no backdrop costs almost nothing.
const probe_count = 256

pub fn find(scan: Scan) -> Backdrop? {
  [top, bottom, left, right] = edges_of(scan)
  found = Backdrop {
    top: View { scan, edge: top }.backdrop_depths(),
    bottom: View { scan, edge: bottom }.backdrop_depths(),
    left: View { scan, edge: left }.backdrop_depths(),
    right: View { scan, edge: right }.backdrop_depths(),
  }

  is_bare = depths_by_edge(found).all(depths => depths.max() == 0)
  if is_bare { none } else { found }
}

// Paints over the `width` pixels of backdrop that are nearest the leaf, with the leaf's mirror
// image. A window that reaches past the leaf's edge then still sees only paper and writing.
pub fn paint_over(around: Backdrop, edit scan: Scan, width: Size) {
  by_edge = depths_by_edge(around)
  for index, edge in edges_of(scan) {
    for ray, depth in by_edge[index] {
      for step in 0..min(width, min(Int(depth), edge.span - depth)) {
        scan.pixels[edge.index(ray, depth - 1 - step)] = scan.pixels[edge.index(ray, depth + step)]
      }
    }
  }
}

fn depths_by_edge(around: Backdrop) -> [[u32]; 4] {
  [around.top[..], around.bottom[..], around.left[..], around.right[..]]
}

// One of a scan's edges. It has `rays` pixels, and the scan goes on for `span` pixels behind each.
data Edge { rays: Side, span: Side, origin: Size, along: Int, inward: Int }

fn Edge.index(self, ray: Int, depth: Int) -> Size {
  require 0 <= ray < @rays, 0 <= depth < @span

  @origin + ray * @along + depth * @inward
}

// Returns the top, bottom, left and right edges.
fn edges_of(scan: Scan) -> [Edge; 4] {
  top = Edge { rays: scan.width, span: scan.height, origin: 0, along: 1, inward: scan.width }
  left = Edge { rays: scan.height, span: scan.width, origin: 0, along: scan.width, inward: 1 }
  bottom = Edge { ..top, origin: scan.pixels.size - scan.width, inward: -scan.width }
  [top, bottom, left, Edge { ..left, origin: scan.width - 1, inward: -1 }]
}

// The scan as it's seen from one edge.
type View { scan: read Scan, edge: Edge }

fn View.gray(self, ray: Int, depth: Int) -> u8 { @scan.pixels[@edge.index(ray, depth)] }

fn View.backdrop_depths(self) -> List<u32> {
  // The edge is dark from one corner up to `first`, and from `last` to the other.
  rays = @edge.rays
  var first = 0, last = rays
  while first < rays and not @is_leaf(first, 0, lightest_backdrop) { first += 1 }
  while last > first and not @is_leaf(last - 1, 0, lightest_backdrop) { last -= 1 }

  var depths = List<u32>.filled(rays, 0)
  for (start, end) in [(0, first), (last, rays)] {
    band = @measure_band(start, end) else continue
    reaches = List.filled_by(end - start, index => @reach(start + index, band))
    depths[start..end].copy_from(spare_strokes(reaches, @edge.span))
  }

  depths
}

// `limit` is a band's lightest gray, and `blur` is how much further it fades into the leaf.
data Band { limit: u8, blur: Size }

// Returns none if the dark stretch `start..end` of the edge isn't a backdrop.
fn View.measure_band(self, start: Size, end: Size) -> Band? {
  if start == end { return none }
  step = (end - start).ceil_div(probe_count)
  probes = List.filled_by((end - start).ceil_div(step), index => start + index * step)
  limit = try @band_limit(probes)
  ends = parallel
    .map(probes, ray => RayEnd { ray, depth: @dark_depth(ray, limit) })
    .filter(probe => probe.depth < @edge.span)

  // It has to border the leaf for longer than a letter at the scan's edge would.
  bordered = ends.size * step
  is_long = if end - start == @edge.rays {
    passes_both_ends = [start, end - 1].all(ray => @dark_depth(ray, limit) == @edge.span)
    passes_both_ends or 4 * bordered >= @edge.rays
  } else {
    4 * bordered >= max(@edge.rays, @edge.span)
  }

  is_sharp = 2 * ends.count(probe => @is_sharp(probe, limit)) > ends.size
  if is_long and is_sharp { Band { limit, blur: @usual_blur(ends) } } else { none }
}

// If `is_cut`, the last pixel is lighter than the backdrop, and was only taken for part of it.
data Reach { depth: u32, is_cut: Bool }

fn View.reach(self, ray: Int, band: Band) -> Reach {
  depth = min(@dark_depth(ray, band.limit) + band.blur, @edge.span)

  // The leaf's edge may cut through the next pixel, which is then partly backdrop.
  is_cut = depth + 1 < @edge.span and Int(@gray(ray, depth)) + sharp_rise <= @gray(ray, depth + 1)
  Reach { depth: u32(depth + Int(is_cut)), is_cut }
}

// Returns the lightest gray that belongs to a dark band, or none if the band isn't solid.
fn View.band_limit(self, probes: [Int]) -> u8? {
  if 10 * probes.count(ray => @gray(ray, 0) > lightest_backdrop) > probes.size { return none }

  // The band's shade is the gray that nine tenths of it are within, up to where the leaf begins.
  thickness = try parallel.map(probes, ray => @dark_depth(ray, lightest_backdrop)).min()
  var counts = [0; 256]
  for ray in probes {
    for depth in 0..thickness { counts[@gray(ray, depth)] += 1 }
  }

  var within = 0
  for shade in 0..=lightest_backdrop {
    within += counts[shade]
    if 10 * within >= 9 * probes.size * thickness {
      return min(u8(shade) + shade_margin, lightest_backdrop)
    }
  }

  none
}

// Rays run on into a stroke that's as dark as the backdrop and touches it. If the leaf's edge is
// plainly level, this stops them at that edge.
fn spare_strokes(reaches: [Reach], span: Side) -> List<u32> {
  var depths = reaches.map(reach => reach.depth)
  ends = depths.filter(depth => depth < span)
  level = ends.min() else return depths

  // An edge that's askew or ragged deepens a pixel at a time.
  at_level = ends.count(depth => depth == level)
  is_level = 3 * at_level >= ends.size and at_level > 2 * ends.count(depth => depth == level + 1)
  if not is_level { return depths }

  var start = 0
  while start < depths.size {
    var end = start
    while end < depths.size and level < depths[end] < span { end += 1 }
    is_inside = start > 0 and depths[start - 1] == level and depths.get(end) == level
    is_sliver = is_inside and reaches[start..end].any(reach => reach.is_cut)
    spare_in_dent(edit depths[start..end], level, is_sliver)
    start = end + 1
  }

  depths
}

// A dent is some neighboring rays that go deeper than the level.
fn spare_in_dent(edit depths: [u32], level: u32, is_sliver: Bool) {
  // A notch is thicker than a stroke.
  is_notch = any at in speck_size..=depths.size {
    depths[at - speck_size..at].all(depth => depth >= level + speck_size)
  }

  if is_notch { return }

  // A long step of one pixel is the leaf lying very slightly askew, unless it's a sliver of ink.
  is_step = depths.map(depth => depth == level + 1 and not is_sliver)
  for at, edit depth in depths {
    if not (is_step[at] and is_in_long_run(at, is_step.size, near => is_step[near])) {
      depth = level
    }
  }
}

// Where a ray meets the leaf.
data RayEnd { ray: Size, depth: Size }

fn View.is_sharp(self, end: RayEnd, limit: u8) -> Bool {
  // In a shadow, a ray can pass `limit` before it ends, by taking gaps between strokes for specks.
  behind = min(end.depth, speck_size)
  before = max(limit, @lightest_from(end.ray, end.depth - behind, behind))
  @lightest_from(end.ray, end.depth, sharp_width) >= Int(before) + sharp_rise
}

// A lens blurs the backdrop into the leaf's edge, and that fringe would be marked as ink. Returns
// its width. It's the median, so that writing at the edge isn't taken for it.
fn View.usual_blur(self, ends: [RayEnd]) -> Size {
  require not ends.is_empty()

  widths = ends.map(end => {
    var depth = end.depth
    while depth + 1 < @edge.span and @is_fringe(end.ray, depth) { depth += 1 }
    depth - end.depth
  })

  widths.sorted()[widths.size / 2]
}

// True if the gray is still rising, and is an eighth darker than the paper just beyond.
fn View.is_fringe(self, ray: Int, depth: Int) -> Bool {
  gray = @gray(ray, depth)
  gray < @gray(ray, depth + 1)
    and 8 * Int(gray) < 7 * Int(@lightest_from(ray, depth, 2 * sharp_width))
}

fn View.lightest_from(self, ray: Int, start: Int, count: Int) -> u8 {
  var lightest: u8 = 0
  for depth in start..min(start + count, @edge.span) { lightest = max(lightest, @gray(ray, depth)) }
  lightest
}

// Returns how far a ray goes before it meets the leaf, which may be all the way across.
fn View.dark_depth(self, ray: Int, limit: u8) -> Size {
  var depth = 0
  while depth < @edge.span and not @is_leaf(ray, depth, limit) { depth += 1 }
  depth
}

inline fn View.is_leaf(self, ray: Int, depth: Int, limit: u8) -> Bool {
  @gray(ray, depth) > limit and not @is_speck(ray, depth, limit)
}

// Grain that's right beside the leaf makes a long run with it. So a pixel that's barely lighter
// than `limit` has to be in long runs both ways.
fn View.is_speck(self, ray: Int, depth: Int, limit: u8) -> Bool {
  is_deep = is_in_long_run(depth, @edge.span, near => @gray(ray, near) > limit)
  is_wide = is_in_long_run(ray, @edge.rays, near => @gray(near, depth) > limit)
  if @gray(ray, depth) < Int(limit) + sharp_rise {
    not (is_deep and is_wide)
  } else {
    not (is_deep or is_wide)
  }
}

// True if the pixel `at`, in a line of `size` pixels, is one of `speck_size` like it in a row.
fn is_in_long_run(at: Int, size: Int, is_alike: fn(Int) -> Bool) -> Bool {
  var start = at, end = at + 1
  while end - start < speck_size and end < size and is_alike(end) { end += 1 }
  while end - start < speck_size and start > 0 and is_alike(start - 1) { start -= 1 }
  end - start == speck_size
}
