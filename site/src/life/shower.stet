// A few seconds of water from the viewer's can. It soaks the roots under it, knocks beetles off the
// trunks, and rinses the scent out of the air, so that a crowd loses track of its tree.
import shading { Vec2 }

pub const reach: F32 = 13
pub const duration: F32 = 5

pub data Shower { at: Vec2, age: F32 = 0 }
