// One name of a feature, with all that its positions depend on.
import ./areas
import ./features { Feature, Site, points_of }
import ./fonts { Font, Unprintable }
import ./geometry { Point, Rect }
import ./outlines { Outline, has_edge }
import ./points
import ./roads
import ./shapes { Misfit, Shape }
import ./standings { Standing }

// A small feature is on at most this many sheets, and there may be too many of those to survey
// each.
const sheets_at_a_corner = 4

pub type Entry {
  pub readonly feature: Frozen<Feature>,
  pub readonly font: Frozen<Font>,
  pub readonly sheet: Rect?,  // A repeat has the frame of its sheet, and a first name has none.
  trace: Trace,
  survey: Survey? = none,
}
  claim identical(@trace, trace_of(@feature.site)) and @trace.is_of(@feature.site)
  claim if @sheet is none { @survey is none } else { @feature.repeat is not none }

// A site in a form that's quick to ask about, since every sheet that it's near will ask.
type Trace =
  | point(at: Point, radius: Int)
  | road(line: Frozen<List<Point>>, outline: Frozen<Outline>)
  | area(Frozen<Outline>)

// What the repeats of a large feature share, so that they needn't each go over all of it. Each
// kind is made for one name, and then gives a sheet's positions, or fails if there are none.
type Survey = road(Frozen<roads.Survey>) | area(Frozen<areas.Survey>)

// Makes the feature's first name.
pub fn Entry.new(take feature: Feature, take font: Frozen<Font>) -> Entry {
  claim identical(result.feature, Frozen.of(old feature)) and identical(result.font, old font)
  claim result.sheet is none

  trace = trace_of(feature.site)
  Entry { feature: Frozen.of(feature), font, sheet: none, trace }
}

pub fn Entry.repeats_on(self, frames: [Rect]) -> List<Entry> {
  require @feature.repeat is not none
  claim result.size == frames.size
  claim every i, repeat in result {
    repeat.sheet == frames[i]
      and identical(repeat.feature, @feature)
      and identical(repeat.font, @font)
  }

  // Text that can't be printed needs no survey, as its repeats are never tried.
  survey = if frames.size > sheets_at_a_corner {
    @surveyed() catch _ { none }
  } else {
    none
  }

  frames.map(frame => Entry { ..self, sheet: frame, survey })
}

fn Entry.surveyed(self) -> Survey? {
  match @trace {
    :point(_, _) => none
    :road(line, outline) => :road(Frozen.of(roads.Survey(line, outline, @feature.name(), @font)))
    :area(outline) => :area(Frozen.of(areas.Survey(outline, @feature.name(), @font)))
  }
}

pub fn Entry.priority(self) -> Int {
  if @sheet is not none and @feature.repeat is some(repeat) and repeat.priority is some(given) {
    given
  } else {
    @feature.priority
  }
}

pub fn Entry.standing(self) -> Standing {
  Standing { priority: @priority(), id: @feature.id, sheet: @sheet }
}

// They're two names of a feature that repeats.
pub spec fn are_kin(a: Entry, b: Entry) -> Bool {
  a.feature.repeat is not none and b.feature.repeat is not none and a.feature.id == b.feature.id
}

// Every name needs the gap, and those of one feature need `apart` too.
pub spec fn least_space(a: Entry, b: Entry, gap: Int) -> Int {
  if are_kin(a, b) and a.feature.repeat is some(repeat) and repeat.apart > gap {
    repeat.apart
  } else {
    gap
  }
}

// Returns the least space between this name and another.
pub fn Entry.gap_to(self, other: Entry, gap: Size) -> Size {
  claim result == least_space(self, other, gap)

  repeat = @feature.repeat else return gap
  is_own = other.feature.repeat is not none and other.feature.id == @feature.id
  if is_own { max(gap, repeat.apart) } else { gap }
}

pub type Positions = found(List<Shape>) | misfit(Misfit)

// Returns a rectangle that covers every position of the name. It's much quicker to work out than
// the positions are.
pub fn Entry.reach(self) -> Rect {
  claim @is_reached_by(result)

  if @sheet is some(frame) { @feature_reach().cut_to(frame) } else { @feature_reach() }
}

// A first name's reach covers its feature, and a repeat's is a part of its sheet.
pub spec fn Entry.is_reached_by(self, reach: Rect) -> Bool {
  frame = @sheet else return @feature.site.is_within(reach)
  frame.covers(reach)
    and if frame.left <= frame.right and frame.top <= frame.bottom { reach.meets(frame) }
}

fn Entry.feature_reach(self) -> Rect {
  claim @feature.site.is_within(result)

  // Text that can't be printed takes no space, and `positions` says why.
  width = @font.measure(@feature.name()) catch _ { 0 }
  match @trace {
    :point(at, radius) => points.reach(at, radius, width, @font.height)
    :road(line, _) => roads.reach(line, width, @font.height)
    :area(outline) => outline.bounds
  }
}

// Returns the label's positions on a map that covers `region`, best first. They mustn't depend on
// which sheet is being made, or on any other feature, or neighboring sheets could disagree.
pub fn Entry.positions(self, region: Rect) -> Positions {
  claim if result is :found(found) {
    not found.is_empty() and every shape in found { shape.has_text_within(region) }
  }

  if @sheet is some(frame) {
    if not region.covers(frame) { panic("a repeat's sheet isn't on the map") }
    return :found(@shapes_on_sheet(frame) catch _ { return :misfit(:no_room_on_sheet) })
  }

  shapes = @shapes(region) catch e {
    return :misfit(match e {
      Unprintable(:no_text) => :no_text
      Unprintable(:unknown_character(char)) => :unknown_character(char)
      Misfit(misfit) => misfit
    })
  }

  :found(shapes)
}

fn Entry.shapes_on_sheet(self, frame: Rect) -> List<Shape> {
  claim if succeeds {
    not result.is_empty() and every shape in result { shape.has_text_within(frame) }
  }

  match @survey {
    some(:road(survey)) => survey.positions(frame)
    some(:area(survey)) => survey.positions(frame)
    none => @shapes(frame)
  }
}

fn Entry.shapes(self, region: Rect) -> List<Shape> {
  match @trace {
    :point(at, radius) => points.positions(at, radius, @feature.name(), @font, region)
    :road(line, _) => roads.positions(line, @feature.name(), @font, region)
    :area(outline) => areas.positions(outline, @feature.name(), @font, region)
  }
}

// Whether any of the feature itself is in the rectangle or on its edge.
pub fn Entry.lies_on(self, rect: Rect) -> Bool {
  claim if @feature.site.shows_in(rect) { result }

  match @trace {
    :point(at, _) => rect.covers(Rect.at(at))
    :road(_, outline) => outline.crosses(rect)
    :area(outline) => outline.meets(rect)
  }
}

fn trace_of(site: Site) -> Trace {
  claim result.is_of(site)

  match site {
    :point(at, radius) => :point(at.point(), radius)
    :road(vertices) => {
      line = points_of(vertices)
      outline = Frozen.of(Outline.along(line))
      :road(Frozen.of(line), outline)
    }
    :area(rings) => :area(Frozen.of(Outline(rings.map(ring => points_of(ring)))))
  }
}

// The trace has all of the site.
spec fn Trace.is_of(self, site: Site) -> Bool {
  match (self, site) {
    (:point(traced, kept), :point(at, radius)) => traced == at.point() and kept == radius
    (:road(line, outline), :road(vertices)) => line.size == vertices.size
      and (every i, vertex in vertices { line[i] == vertex.point() })
      and every i in 1..line.size { has_edge(outline.edges, line[i - 1], line[i]) }
    (:area(outline), :area(rings)) => every ring in rings {
      every i in 0..ring.size {
        outline.bounds.holds(ring[i].point())
          and has_edge(outline.edges, ring[i].point(), ring[(i + 1) % ring.size].point())
      }
    }
    else => false
  }
}
