// Trucks, pallets, cartons and the space that a carton takes. Lengths are in millimeters, and
// weights are in grams.

import ./rules

// A kilometer. With this bound, the volume of a pallet's load fits in an Int.
export const longest_side = 1_000_000

pub type Span = Int where 1 <= it <= longest_side
pub type Offset = Int where 0 <= it <= longest_side
pub type Position = Int where -longest_side <= it <= longest_side
pub type Grams = Int where it >= 0
pub type Count = Int where it >= 1

// The limits are on the freight, and leave out the pallet's own height and weight.
pub data Pallet {
  length: Span,
  width: Span,
  max_height: Span,
  max_weight: Grams,
  overhang: Offset = 0,  // How far a carton may reach past each of the deck's edges.
} where 20 * overhang <= min(length, width) and max(length, width) + 2 * overhang <= longest_side

// How long and how wide a load may be.
pub fn Pallet.max_length(self) -> Span { @length + 2 * @overhang }
pub fn Pallet.max_width(self) -> Span { @width + 2 * @overhang }

// Like trucks, each with this many places for pallets. The payload includes the empty pallets.
pub data Fleet { trucks: Count, places: Count, payload: Grams, pallet_weight: Grams }
  where pallet_weight <= payload

// These are plain Ints, so that one badly measured carton is left off and the rest still ship.
pub data Carton {
  length: Int,
  width: Int,
  height: Int,
  weight: Int,
  crush_limit: Int,  // The most weight that it can bear.
  stop: Int,         // Lower stops are delivered first.
  must_stay_upright: Bool = false,
}

// A carton's size once it's turned: along the pallet's length, along its width, and upward.
pub data Shape { length: Span, width: Span, height: Span }

// Where a carton goes. x, y and z locate the corner where each is lowest. x runs along the pallet's
// length, y along its width, and z upward. In a plan, they're measured from a corner of the deck.
pub data Space { x: Position, y: Position, z: Offset, shape: Shape }

// One instruction for the packer. `index` is the carton's position in the order.
pub data Step { index: Size, carton: Carton, space: Space, needs_bracing: Bool }
  where needs_bracing == (not space.shape.is_steady())

pub fn Step.new(index: Size, carton: Carton, space: Space) -> Step {
  Step { index, carton, space, needs_bracing: not space.shape.is_steady() }
}

// Why a carton is left off. If several apply, the first is given. The last two need a fleet.
pub type Reason =
  | bad_measurements
  | too_heavy
  | too_large
  | only_fits_tipped
  | too_heavy_for_truck
  | no_room

// A size or a weight of zero is most likely one that nobody entered.
pub fn Carton.is_measured(self) -> Bool {
  @length > 0 and @width > 0 and @height > 0 and @weight > 0 and @crush_limit >= 0
}

// It can't bear even one of its own kind.
pub fn Carton.is_fragile(self) -> Bool { @crush_limit < @weight }

pub fn Carton.volume(self) -> Int {
  // A carton that's too large for any pallet could overflow.
  require 0 < @length <= longest_side, 0 < @width <= longest_side, 0 < @height <= longest_side
  claim result > 0

  @length * @width * @height
}

// Whether the carton may be turned to have this shape.
pub fn Carton.can_take(self, shape: Shape) -> Bool {
  if shape.height == @height and shape.has_base(@length, @width) { return true }
  if @must_stay_upright { return false }

  (shape.height == @width and shape.has_base(@length, @height))
    or (shape.height == @length and shape.has_base(@width, @height))
}

fn Shape.has_base(self, a: Int, b: Int) -> Bool {
  (@length == a and @width == b) or (@length == b and @width == a)
}

pub fn Shape.is_steady(self) -> Bool { @height <= 3 * min(@length, @width) }

// Returns each different shape in which the carton may be placed. Any upright ones come first.
pub fn Pallet.shapes_for(self, carton: Carton) -> List<Shape> {
  claim result.size <= 6
  claim if rules.can_go(self, carton) { result.size > 0 }
  claim every shape: Shape {
    result.has(shape) == rules.may_be_placed(self, carton, shape)
  }

  // If any shape is steady, the lowest is, so an unsteady one is only kept when there's no choice.
  var shapes = @shapes_that_fit(carton)
  lowest = shapes.min_by(shape => shape.height)?.height
  shapes.retain(shape => shape.is_steady() or shape.height == lowest)
  shapes
}

// Whether a shape that fits is steady, or is as near to that as the carton can get.
pub fn Pallet.lets_stand(self, carton: Carton, shape: Shape) -> Bool {
  proved require rules.is_a_way_to_load(self, carton, shape)
  claim result == rules.stands_well(self, carton, shape)

  shape.is_steady() or @shapes_for(carton).has(shape)
}

// Returns each different shape that the carton may take and the pallet has room for.
fn Pallet.shapes_that_fit(self, carton: Carton) -> List<Shape> {
  claim result.size <= 6
  claim if rules.can_go(self, carton) { result.size > 0 }
  claim every shape: Shape {
    result.has(shape) == rules.is_a_way_to_load(self, carton, shape)
  }

  var shapes = List<Shape>()
  @add_turns(edit shapes, carton.length, carton.width, carton.height)
  if not carton.must_stay_upright {
    @add_turns(edit shapes, carton.length, carton.height, carton.width)
    @add_turns(edit shapes, carton.width, carton.height, carton.length)
  }

  shapes
}

// Adds the two ways to set down a base of a by b, if they fit.
fn Pallet.add_turns(self, edit shapes: List<Shape>, a: Int, b: Int, height: Int) {
  if not (0 < height <= @max_height) { return }
  if 0 < a <= @max_length() and 0 < b <= @max_width() {
    shapes.push_unique(Shape { length: a, width: b, height })
  }

  if 0 < b <= @max_length() and 0 < a <= @max_width() {
    shapes.push_unique(Shape { length: b, width: a, height })
  }
}

pub fn Pallet.reason_to_leave_off(self, carton: Carton) -> Reason? {
  claim result == rules.reason_to_leave_off(self, carton)

  if not carton.is_measured() { return :bad_measurements }
  if carton.weight > @max_weight { return :too_heavy }
  if not @shapes_that_fit(carton).is_empty() { return none }

  tipped = @shapes_that_fit(Carton { ..carton, must_stay_upright: false })
  if tipped.is_empty() { :too_large } else { :only_fits_tipped }
}

pub fn Space.end_x(self) -> Int { @x + @shape.length }
pub fn Space.end_y(self) -> Int { @y + @shape.width }
pub fn Space.top(self) -> Int { @z + @shape.height }

// Whether the two overlap when they're seen from above. Touching at an edge doesn't count.
pub fn Space.shares_ground(self, other: Space) -> Bool {
  @x < other.end_x() and other.x < @end_x() and @y < other.end_y() and other.y < @end_y()
}

// Whether this point is inside it, seen from above.
pub fn Space.covers(self, x: Int, y: Int) -> Bool { @x <= x < @end_x() and @y <= y < @end_y() }

pub fn Space.rests_on(self, lower: Space) -> Bool { @z == lower.top() and @shares_ground(lower) }
