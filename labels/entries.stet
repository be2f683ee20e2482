// A feature together with its font, which is all that its label's positions depend on.
import ./areas
import ./features { Feature, Rings, points_of }
import ./fonts { Font, Unprintable }
import ./geometry { Rect }
import ./outlines { Outline }
import ./points
import ./roads
import ./shapes { Misfit, Shape }

pub data Entry { feature: Feature, font: Frozen<Font> }

pub type Positions = found(List<Shape>) | misfit(Misfit)

// Returns a rectangle that covers the feature and every position of its label. It's much quicker to
// work out than the positions are.
pub fn Entry.reach(self) -> Rect {
  claim @feature.site.is_within(result)

  // Text that can't be printed takes no space, and `positions` says why.
  width = @font.measure(@feature.label) catch _ { 0 }
  match @feature.site {
    :point(at, radius) => points.reach(at.point(), radius, width, @font.height)
    :road(line) => roads.reach(points_of(line), width, @font.height)
    :area(rings) => outline_of(rings).bounds
  }
}

// Returns the label's positions on a map that covers `region`, best first. They mustn't depend on
// any sheet or any other feature, or neighboring sheets could disagree.
pub fn Entry.positions(self, region: Rect) -> Positions {
  claim if result is :found(found) {
    every shape in found { shape.has_text_within(region) }
  }

  shapes = @shapes(region) catch e {
    return :misfit(match e {
      Unprintable(:no_text) => :no_text
      Unprintable(:unknown_character(char)) => :unknown_character(char)
      Misfit(misfit) => misfit
    })
  }

  :found(shapes)
}

fn Entry.shapes(self, region: Rect) -> List<Shape> {
  match @feature.site {
    :point(at, radius) => points.positions(at.point(), radius, @feature.label, @font, region)
    :road(line) => roads.positions(points_of(line), @feature.label, @font, region)
    :area(rings) => areas.positions(outline_of(rings), @feature.label, @font, region)
  }
}

// Whether any of the feature itself is in the rectangle or on its edge.
pub fn Entry.lies_on(self, rect: Rect) -> Bool {
  claim if @feature.site.shows_in(rect) { result }

  match @feature.site {
    :point(at, _) => rect.covers(Rect.at(at.point()))
    :road(line) => roads.lies_on(points_of(line), rect)
    :area(rings) => outline_of(rings).meets(rect)
  }
}

fn outline_of(rings: Rings) -> Outline { Outline(rings.map(ring => points_of(ring))) }
