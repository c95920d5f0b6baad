// The three directions on a pallet, so that code for one of them can serve for the others.

import ./freight { Offset, Position, Shape, Space, Span }

pub type Axis = along | across | up

// The two that are seen from above.
pub type FlatAxis = Axis where it != :up

pub fn sideways(axis: FlatAxis) -> FlatAxis {
  if axis == :along { :across } else { :along }
}

pub fn Axis.start_of(self, space: Space) -> Position {
  match self {
    :along => space.x
    :across => space.y
    :up => space.z
  }
}

pub fn Axis.end_of(self, space: Space) -> Int { @start_of(space) + @size_of(space.shape) }

pub fn Axis.size_of(self, shape: Shape) -> Span {
  match self {
    :along => shape.length
    :across => shape.width
    :up => shape.height
  }
}

pub fn Axis.resize(self, shape: Shape, size: Span) -> Shape {
  match self {
    :along => Shape { ..shape, length: size }
    :across => Shape { ..shape, width: size }
    :up => Shape { ..shape, height: size }
  }
}

pub fn Axis.move(self, space: Space, start: Offset) -> Space {
  match self {
    :along => Space { ..space, x: start }
    :across => Space { ..space, y: start }
    :up => Space { ..space, z: start }
  }
}
