// Chooses the places along a road that a name is tried at.
import ./fonts { Font }
import ./geometry { Point, Rect }
import ./lettering { Name }
import ./outlines { Outline }
import ./shapes { Misfit, Shape }
import ./straights { Straight }
import ./tracks { Track }

const tries_per_road = 128.0  // Places along a very long road are spread out to about this many.
const enough_places = 8       // If fewer of those fit, closer places are tried.
const steps_per_name = 8.0    // Those are this many to a name's width, or a text's height apart.

// Returns the space that any label of this width may take.
pub fn reach(road: [Point], width: Int, height: Int) -> Rect {
  // A letter's center is on the road. Rounding moves its corners by less than 2.
  Rect.around(road).grown((width + height) / 2 + 3)
}

// Returns the positions that are on the map, preferring those that are straight and central.
pub fn positions(road: [Point], text: Str, font: Font, region: Rect) -> List<Shape> {
  claim if succeeds {
    not result.is_empty() and every shape in result { fits(shape, region) }
  }

  name = Name(text, font)
  stretches = tracks.within(road, region)
  if stretches.is_empty() { fail Misfit.off_map }

  var search = Search { name, region }
  search.make_passes([:spread, :near_bends], stretches)

  // The map's edge may be to blame, so the road is only at fault if no part of it will do.
  if search.blames_road() and not region.covers(Rect.around(road)) {
    whole = tracks.within(road, Rect.around(road))
    search = Search { name, region }
    search.make_passes([:spread, :near_bends], whole)
    if search.blames_road() and whole.any(it => not straights.with_room_for(name, it).is_empty()) {
      search.refuse(:off_map)
    }
  }

  search.make_passes([:on_straights], stretches)
  search.best_first()
}

// What's worked out once for a road that's named on many sheets.
pub type Survey {
  road: Frozen<List<Point>>,
  outline: Frozen<Outline>,
  text: Text,
  font: Frozen<Font>,
  whole: List<Track>,
}

pub fn Survey.new(
  take road: Frozen<List<Point>>,
  take outline: Frozen<Outline>,
  text: Str,
  take font: Frozen<Font>,
) -> Survey {
  whole = tracks.within(road, outline.bounds)
  Survey { road, outline, text, font, whole }
}

// Returns what `positions` does for a sheet, and fails when it does, though maybe for another
// reason. It only sets letters near the sheet.
pub fn Survey.positions(self, frame: Rect) -> List<Shape> {
  claim if succeeds {
    not result.is_empty() and every shape in result { fits(shape, frame) }
  }

  name = Name(@text, @font)
  (from, to) = @outline.range_near(frame) else fail Misfit.off_map
  stretches = tracks.within(@road[from..=to], frame)
  if stretches.is_empty() { fail Misfit.off_map }

  var search = Search { name, region: frame }
  search.make_passes([:spread, :near_bends], stretches)
  if search.blames_road() {
    // A place that's tried for a bend starts within 1.5 widths and 4.5 heights of it.
    near = frame.grown(2 * @font.measure(@text) + 8 * @font.height)
    search = Search { name, region: frame, bends_in: near }
    search.make_passes([:spread, :near_bends], @whole)
  }

  search.make_passes([:on_straights], stretches)
  search.best_first()
}

// A search makes up to three passes, in this order.
type Pass =
  | spread        // Places are evenly spaced along the road.
  | near_bends    // They're closer together, but only around each bend.
  | on_straights  // There's one at each end of each straight that has room to spare.

// An offset is from the middle of the track to the middle of the name.
type Place = along(offset: F64) | on(Straight)

data Candidate { shape: Shape, cost: F64, pass: Pass }

// The places that fit so far, and the reason to give if none does.
type Search {
  name: read Name,
  region: Rect,
  bends_in: Rect? = none,  // If there's a rectangle, only the bends in it are tried.
  candidates: List<Candidate> = [],
  reason: Misfit? = none,
}
  claim every candidate in @candidates { fits(candidate.shape, @region) }

// Says when each pass is made, from what the earlier ones found.
fn Search.needs(self, pass: Pass, stretches: [Track]) -> Bool {
  match pass {
    :spread => true

    // Places that are far apart can miss what straights there are, as on a long mountain road.
    :near_bends => spread_step(stretches, @name) > close_step(@name) and @few_spread_fit()

    // Even the closer places can step over a long name's straight. A shorter name is tried on each
    // one, but maybe so near a bend that it doesn't fit.
    :on_straights => @candidates.is_empty() or (is_long(@name) and @few_spread_fit())
  }
}

fn Search.few_spread_fit(self) -> Bool {
  @candidates.count(candidate => candidate.pass is :spread) < enough_places
}

// Makes those of the passes that are needed.
fn Search.make_passes(edit self, passes: [Pass], stretches: [Track]) {
  claim @region == old @region

  step = spread_step(stretches, @name)
  for pass in passes {
    if not @needs(pass, stretches) { continue }
    for track in stretches {
      match pass {
        :spread => for offset in offsets((track.length() - @name.width) / 2.0, step) {
          @try_place(:along(offset), track, pass)
        }
        :near_bends => {
          bends = if @bends_in is some(rect) { track.distances_in(rect) } else { track.distances }
          for offset in offsets_near_bends(track, bends, @name.width, close_step(@name)) {
            @try_place(:along(offset), track, pass)
          }
        }
        :on_straights => for straight in straights.with_room_for(@name, track) {
          @try_place(:on(straight), track, pass)
        }
      }
    }
  }
}

fn Search.try_place(edit self, place: Place, track: Track, pass: Pass) {
  claim @region == old @region

  (shape, cost) = lay_out(@name, place, track, @region) catch misfit { return @refuse(misfit) }
  @candidates.push(Candidate { shape, cost, pass })
}

fn Search.refuse(edit self, misfit: Misfit) {
  if @reason is none or misfit is :off_map { @reason = misfit }
}

// Whether the name has fitted nowhere, not even by leaving the region.
fn Search.blames_road(self) -> Bool { @candidates.is_empty() and @reason is not some(:off_map) }

// Fails with `off_map` if the letters fit somewhere, but only by leaving the region.
fn Search.best_first(take self) -> List<Shape> {
  claim if succeeds {
    not result.is_empty() and every shape in result { fits(shape, (old self).region) }
  }

  Search { candidates, reason, .. } = take self
  if candidates.is_empty() { fail reason else Misfit.road_too_short }
  candidates.sorted_by(candidate => candidate.cost).map(candidate => candidate.shape)
}

fn spread_step(stretches: [Track], name: Name) -> F64 {
  var length = 0.0
  for track in stretches { length += track.length() }
  max(length / tries_per_road, name.height)
}

fn close_step(name: Name) -> F64 { max(name.width / steps_per_name, name.height) }

fn is_long(name: Name) -> Bool { close_step(name) > straights.spare_heights * name.height }

// Returns 0, -step, step, -2 * step and so on, as far as the limit.
fn offsets(limit: F64, step: F64) -> List<F64> {
  if limit < 0.0 { return [] }
  var offsets: List<F64> = [0.0], next = step
  while next <= limit {
    offsets.extend([-next, next])
    next += step
  }

  offsets
}

// Returns the multiples of `step` that put the name on a bend or just clear of one. Further from
// the bends, the road is no straighter.
fn offsets_near_bends(track: Track, bends: [F64], width: F64, step: F64) -> List<F64> {
  limit = (track.length() - width) / 2.0
  steps = (width / 2.0 / step).ceil().to_int() else panic("a name is only a few steps wide")
  var offsets = List<F64>()
  for distance in bends {
    nearest = ((distance - track.length() / 2.0) / step).round()
    for i in -(steps + 2)..=(steps + 2) {
      offset = (nearest + F64(i)) * step
      is_new = offsets.last() is not some(last) or offset > last
      if is_new and offset.abs() <= limit { offsets.push(offset) }
    }
  }

  offsets
}

// Returns the name's shape at a place, and a cost that's lower the straighter and more central
// that is.
fn lay_out(name: Name, place: Place, track: Track, region: Rect) -> (Shape, F64) {
  claim if succeeds { fits(result.0, region) }

  (shape, bend) = match place {
    :along(offset) => lettering.follow(track, track.length() / 2.0 + offset, name)
    :on(straight) => (straight.set_edge_to_edge(name), 0.0)
  }

  // Headings pass over a small overshoot, but the letters' centers follow it backward.
  if not is_in_order(shape) { fail Misfit.road_too_winding }
  if not region.covers(shape.bounds) { fail Misfit.off_map }
  (shape, bend + place.distance_from_middle() / track.length())
}

fn Place.distance_from_middle(self) -> F64 {
  match self {
    :along(offset) => offset.abs()
    :on(straight) => straight.offset
  }
}

spec fn fits(shape: Shape, region: Rect) -> Bool {
  shape.has_text_within(region) and is_in_order(shape)
}

// Whether each letter lies ahead of the one before it, as they're printed.
fn is_in_order(shape: Shape) -> Bool {
  for i in 1..shape.pieces.size {
    if not shape.pieces[i].cell.is_ahead_of(shape.pieces[i - 1].cell) { return false }
  }

  true
}
