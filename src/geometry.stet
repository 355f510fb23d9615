// Positions in whole millimeters, and facings in quarter turns. z points up, and a quarter turn is
// counterclockwise when seen from above, so it takes x to y.
import json { Json }
import sql

pub type Turns = Int where 0 <= it <= 3

pub data Point { x: Int = 0, y: Int = 0, z: Int = 0 }
pub Point is Json

pub fn Point.is_within(self, limit: Size) -> Bool {
  -limit <= @x <= limit and -limit <= @y <= limit and -limit <= @z <= limit
}

// A position and a facing. A pose is also a frame that others can be measured from.
pub data Pose { x: Int = 0, y: Int = 0, z: Int = 0, turns: Turns = 0 }
pub Pose is Json
pub Pose is sql.Row

pub fn Pose.position(self) -> Point { Point { x: @x, y: @y, z: @z } }

pub spec data ExactPoint { x: Int, y: Int, z: Int }

// `point_at` for claims. It can't overflow, so it has a value for every offset.
pub spec fn Pose.exact_point_at(self, offset: Point) -> ExactPoint {
  (x, y) = if @turns % 2 == 1 { (-offset.y, offset.x) } else { (offset.x, offset.y) }
  if @turns >= 2 {
    ExactPoint { x: @x - x, y: @y - y, z: @z + offset.z }
  } else {
    ExactPoint { x: @x + x, y: @y + y, z: @z + offset.z }
  }
}

// Returns where a point is, given its offset from this frame.
pub fn Pose.point_at(self, offset: Point) -> Point {
  claim @exact_point_at(offset) == ExactPoint { x: result.x, y: result.y, z: result.z }

  (x, y) = match @turns {
    0 => (offset.x, offset.y)
    1 => (-offset.y, offset.x)
    2 => (-offset.x, -offset.y)
    else => (offset.y, -offset.x)
  }

  Point { x: @x + x, y: @y + y, z: @z + offset.z }
}

// Returns a point's offset from this frame.
pub fn Pose.offset_of(self, point: Point) -> Point {
  claim @point_at(result) == point

  (dx, dy) = (point.x - @x, point.y - @y)
  (x, y) = match @turns {
    0 => (dx, dy)
    1 => (dy, -dx)
    2 => (-dx, -dy)
    else => (-dy, dx)
  }

  Point { x, y, z: point.z - @z }
}

// Returns where a child stands, given its pose relative to this frame.
pub fn Pose.compose(self, local: Pose) -> Pose {
  Point { x, y, z } = @point_at(local.position())
  Pose { x, y, z, turns: (@turns + local.turns) % 4 }
}

// Returns the pose, relative to this frame, that leaves a child standing at `pose`.
pub fn Pose.relative(self, pose: Pose) -> Pose {
  claim @compose(result) == pose

  Point { x, y, z } = @offset_of(pose.position())
  Pose { x, y, z, turns: (pose.turns + 4 - @turns) % 4 }
}

// True if what stood at `was` has kept its place in a frame that went from `from` to `to`.
pub spec fn is_carried(was: Pose, from: Pose, to: Pose, now: Pose) -> Bool {
  opaque

  to.relative(now) == from.relative(was)
}

// Returns where this ends up if it's fixed to a frame that goes from `from` to `to`.
pub fn Pose.carried(self, from: Pose, to: Pose) -> Pose {
  claim is_carried(self, from, to, result)
  claim if self == from { result == to }

  to.compose(from.relative(self))
}

// Nothing is lost in either direction, so poses don't drift however often they're converted.
pub proof fn relative_undoes_compose(frame: Pose, local: Pose) {
  claim frame.relative(frame.compose(local)) == local
}
