// Points and boxes on the packet. As in SVG, y grows downward.
import vectors

pub type Point = vectors.Vec2<F64>

pub fn point(x: F64, y: F64) -> Point { vectors.vec2(x, y) }

pub table Side | sign: F64 {
  left         | -1.0
  right        | 1.0
}

pub fn Side.opposite(self) -> Side {
  if self is :left { :right } else { :left }
}

pub data Area { left: F64, top: F64, right: F64, bottom: F64 }

pub fn Area.around(center: Point, radius: F64) -> Area {
  Area {
    left: center.x - radius,
    top: center.y - radius,
    right: center.x + radius,
    bottom: center.y + radius,
  }
}

pub fn Area.overlaps(self, other: Area) -> Bool {
  @left < other.right and other.left < @right and @top < other.bottom and other.top < @bottom
}

// A tenth of a unit is finer than anything that's drawn.
pub fn number(value: F64) -> Text { value.to_fixed(1).trim_suffix(".0") }

pub fn pair(at: Point) -> Text { "{number(at.x)} {number(at.y)}" }
