// A position or a velocity, with y pointing up from the grass.
pub data Vector { x: F64 = 0.0, y: F64 = 0.0 }
pub Vector is vector

pub fn Vector.dot(self, other: Vector) -> F64 { @x * other.x + @y * other.y }
pub fn Vector.length(self) -> F64 { @dot(self).sqrt() }

// The direction that's this many degrees clockwise from straight up.
pub fn leaning(degrees: Int) -> Vector {
  radians = F64(degrees).to_radians()
  Vector { x: radians.sin(), y: radians.cos() }
}
