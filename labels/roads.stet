// Chooses the places along a road that a name is tried at.
import ./fonts { Font }
import ./geometry { Point, Rect }
import ./lettering { Name }
import ./outlines { Outline }
import ./shapes { Misfit, Shape }
import ./straights { Straight }
import ./tracks { Track }

const tries_per_road = 128.0  // Places along a very long road are spread out to about this many.
const enough_places = 8       // If fewer of those fit, closer places are tried.
const steps_per_name = 8.0    // Those are this many to a name's width, or a text's height apart.

// Returns the space that any label of this width may take.
pub fn reach(road: [Point], width: Int, height: Int) -> Rect {
  // A letter's center is on the road. Rounding moves its corners by less than 2.
  Rect.around(road).grown((width + height) / 2 + 3)
}

// Whether even the closer places are too far apart to find each straight that has room.
fn is_long(name: Name) -> Bool {
  name.width / steps_per_name > straights.spare_heights * name.height
}

// Whether each letter lies ahead of the one before it, as they're printed.
fn is_in_order(shape: Shape) -> Bool {
  for i in 1..shape.pieces.size {
    if not shape.pieces[i].cell.is_ahead_of(shape.pieces[i - 1].cell) { return false }
  }

  true
}

data Candidate { shape: Shape, cost: F64 }

// The places that fit so far, and the reason to give if none does.
data Search {
  candidates: List<Candidate> = [],
  reason: Misfit? = none,
  is_sparse: Bool = false,  // Few of the places that were spread along the road fit.
}

fn Search.refuse(edit self, misfit: Misfit) {
  if @reason is none or misfit is :off_map { @reason = misfit }
}

// Whether the name has fitted nowhere, not even by leaving the region.
fn Search.blames_road(self) -> Bool { @candidates.is_empty() and @reason is not some(:off_map) }

spec fn fits(shape: Shape, region: Rect) -> Bool {
  shape.has_text_within(region) and is_in_order(shape)
}

spec fn Search.is_sound(self, region: Rect) -> Bool {
  every candidate in @candidates { fits(candidate.shape, region) }
}

// Returns the positions that are on the map, preferring those that are straight and central.
pub fn positions(road: [Point], text: Str, font: Font, region: Rect) -> List<Shape> {
  claim if succeeds {
    every shape in result { is_in_order(shape) }
  }

  name = Name(text, font)
  stretches = tracks.within(road, region)
  if stretches.is_empty() { fail Misfit.off_map }

  var search = sample(stretches, name, region)

  // The map's edge may be to blame, so the road is only at fault if no part of it will do.
  if search.blames_road() and not region.covers(Rect.around(road)) {
    whole = tracks.within(road, Rect.around(road))
    search = sample(whole, name, region)
    if search.blames_road()
        and whole.any(track => not straights.with_room_for(name, track).is_empty()) {
      search.refuse(:off_map)
    }
  }

  search.finish(stretches, name, region)
}

// What's worked out once for a road that's named on many sheets.
pub type Survey { road: Frozen<List<Point>>, outline: Frozen<Outline>, whole: List<Track> }

pub fn Survey.new(take road: Frozen<List<Point>>, take outline: Frozen<Outline>) -> Survey {
  whole = tracks.within(road, outline.bounds)
  Survey { road, outline, whole }
}

// Returns what `positions` does for a sheet, and fails when it does, though maybe for another
// reason. It only sets letters near the sheet.
pub fn Survey.positions(self, text: Str, font: Font, frame: Rect) -> List<Shape> {
  claim if succeeds {
    every shape in result { is_in_order(shape) }
  }

  name = Name(text, font)
  (from, to) = @outline.range_near(frame) else fail Misfit.off_map
  stretches = tracks.within(@road[from..=to], frame)
  if stretches.is_empty() { fail Misfit.off_map }

  var search = sample(stretches, name, frame)
  if search.blames_road() {
    // A place that's tried for a bend starts within 1.5 widths and 4.5 heights of it.
    near = frame.grown(2 * font.measure(text) + 8 * font.height)
    search = sample(@whole, name, frame, near)
  }

  search.finish(stretches, name, frame)
}

// Tries evenly spaced places. With `bends_in`, closer places are only tried around the bends in
// that rectangle.
fn sample(stretches: [Track], name: Name, region: Rect, bends_in: Rect? = none) -> Search {
  claim result.is_sound(region)

  Name { width, height, .. } = name
  var length = 0.0
  for track in stretches { length += track.length() }
  step = max(length / tries_per_road, height)

  var search = Search {}
  for track in stretches {
    search.try_places(track, offsets((track.length() - width) / 2.0, step), name, region)
  }

  // Places that are far apart can miss what straights there are, as on a long mountain road.
  fine_step = max(width / steps_per_name, height)
  search.is_sparse = search.candidates.size < enough_places
  if search.is_sparse and step > fine_step {
    for track in stretches {
      invariant search.is_sound(region)

      bends = if bends_in is some(rect) { track.distances_in(rect) } else { track.distances }
      search.try_places(track, offsets_near_bends(track, bends, width, fine_step), name, region)
    }
  }

  search
}

// Adds the straights that the samples may have missed, and returns the positions, best first. Fails
// with `off_map` if the letters fit somewhere, but only by leaving the region.
fn Search.finish(take self, stretches: [Track], name: Name, region: Rect) -> List<Shape> {
  proved require @is_sound(region)
  claim if succeeds {
    not result.is_empty() and every shape in result { fits(shape, region) }
  }

  // A shorter name is sampled on each straight, but maybe so near a bend that it doesn't fit.
  if @candidates.is_empty() or (@is_sparse and is_long(name)) {
    for track in stretches {
      invariant @is_sound(region)

      @try_straights(track, name, region)
    }
  }

  Search { candidates, reason, .. } = take self
  if candidates.is_empty() { fail reason else Misfit.road_too_short }
  candidates.sorted_by(candidate => candidate.cost).map(candidate => candidate.shape)
}

// Each offset is from the middle of the track to the middle of the name.
fn Search.try_places(edit self, track: Track, offsets: [F64], name: Name, region: Rect) {
  claim if (old self).is_sound(region) { @is_sound(region) }

  for offset in offsets {
    middle = track.length() / 2.0 + offset
    (shape, bend) = lay_out(track, middle, name, region) catch misfit {
      @refuse(misfit)
      continue
    }

    @candidates.push(Candidate { shape, cost: bend + offset.abs() / track.length() })
  }
}

fn Search.try_straights(edit self, track: Track, name: Name, region: Rect) {
  claim if (old self).is_sound(region) { @is_sound(region) }

  for straight in straights.with_room_for(name, track) {
    shape = lay_on_straight(straight, name, region) catch misfit {
      @refuse(misfit)
      continue
    }

    @candidates.push(Candidate { shape, cost: straight.offset / track.length() })
  }
}

// Returns 0, -step, step, -2 * step and so on, as far as the limit.
fn offsets(limit: F64, step: F64) -> List<F64> {
  if limit < 0.0 { return [] }
  var offsets: List<F64> = [0.0], next = step
  while next <= limit {
    offsets.extend([-next, next])
    next += step
  }

  offsets
}

// Returns the multiples of `step` that put the name on a bend or just clear of one. Further from
// the bends, the road is no straighter.
fn offsets_near_bends(track: Track, bends: [F64], width: F64, step: F64) -> List<F64> {
  limit = (track.length() - width) / 2.0
  steps = (width / 2.0 / step).ceil().to_int() else panic("a name is only a few steps wide")
  var offsets = List<F64>()
  for distance in bends {
    nearest = ((distance - track.length() / 2.0) / step).round()
    for i in -(steps + 2)..=(steps + 2) {
      offset = (nearest + F64(i)) * step
      is_new = offsets.last() is not some(last) or offset > last
      if is_new and offset.abs() <= limit { offsets.push(offset) }
    }
  }

  offsets
}

fn check_fit(shape: Shape, region: Rect) {
  claim if succeeds { fits(shape, region) }

  // Headings pass over a small overshoot, but the letters' centers follow it backward.
  if not is_in_order(shape) { fail Misfit.road_too_winding }
  if not region.covers(shape.bounds) { fail Misfit.off_map }
}

fn lay_on_straight(straight: Straight, name: Name, region: Rect) -> Shape {
  claim if succeeds { fits(result, region) }

  shape = straight.set_edge_to_edge(name)
  check_fit(shape, region)
  shape
}

fn lay_out(track: Track, middle: F64, name: Name, region: Rect) -> (Shape, F64) {
  claim if succeeds { fits(result.0, region) }

  (shape, bend) = lettering.follow(track, middle, name)
  check_fit(shape, region)
  (shape, bend)
}
