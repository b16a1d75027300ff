// The forest floor. On it, x runs to the right and y toward the viewer. A place in the air has a
// height as its z.
import shading { Vec2, Vec3, mix, vec2 }

pub const size: Vec2 = vec2(200, 120)

// The floor is seen at a slant, so in the picture it's this much shallower than it is.
pub const slant: F32 = 0.67

pub fn contains(at: Vec2, margin: F32 = 0) -> Bool {
  margin <= at.x <= size.x - margin and margin <= at.y <= size.y - margin
}

// Things stand taller the nearer they are to the viewer.
pub fn scale_at(at: Vec2) -> F32 { mix(0.7, 1.2, at.y / size.y) }

// In the picture y runs down, and is 0 at the far edge of the floor.
pub fn to_picture(place: Vec3) -> Vec2 { vec2(place.x, place.y * slant - place.z) }

// The spot on the floor that's drawn at this point of the picture.
pub fn from_picture(point: Vec2) -> Vec2 { vec2(point.x, point.y / slant) }
