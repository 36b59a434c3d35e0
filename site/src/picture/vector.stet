// A point or a direction in space. The planet's axis is y, and its tips lie along x.
pub data Vector { x: F64 = 0.0, y: F64 = 0.0, z: F64 = 0.0 }

// The direction with this latitude and longitude, in radians.
pub fn direction(latitude: F64, longitude: F64) -> Vector {
  Vector { x: latitude.cos(), y: latitude.sin() }.turned(longitude)
}

pub fn Vector.latitude(self) -> F64 { @y.atan2(@x.hypot(@z)) }

pub fn Vector.longitude(self) -> F64 { (-@z).atan2(@x) }

pub fn Vector.plus(self, other: Vector) -> Vector {
  Vector { x: @x + other.x, y: @y + other.y, z: @z + other.z }
}

pub fn Vector.minus(self, other: Vector) -> Vector { @plus(other.times(-1.0)) }

pub fn Vector.times(self, factor: F64) -> Vector {
  Vector { x: @x * factor, y: @y * factor, z: @z * factor }
}

pub fn Vector.dot(self, other: Vector) -> F64 { @x * other.x + @y * other.y + @z * other.z }

pub fn Vector.length(self) -> F64 { @dot(self).sqrt() }

pub fn Vector.unit(self) -> Vector { @times(1.0 / @length()) }

// Turns eastward about the axis.
pub fn Vector.turned(self, angle: F64) -> Vector {
  (sin, cos) = (angle.sin(), angle.cos())
  Vector { x: @x * cos + @z * sin, y: @y, z: @z * cos - @x * sin }
}

// Tips the north toward the viewer, who is far out along z.
pub fn Vector.tilted(self, angle: F64) -> Vector {
  (sin, cos) = (angle.sin(), angle.cos())
  Vector { x: @x, y: @y * cos - @z * sin, z: @z * cos + @y * sin }
}

// The direction that's `reach` radians from this one, along a compass bearing.
pub fn Vector.stepped(self, bearing: F64, reach: F64) -> Vector {
  latitude = @latitude()
  (north, east, up) = (bearing.cos() * reach.sin(), bearing.sin() * reach.sin(), reach.cos())
  x = up * latitude.cos() - north * latitude.sin()
  y = up * latitude.sin() + north * latitude.cos()
  Vector { x, y, z: -east }.turned(@longitude())
}
