// Small helpers for shaders. Each distance is positive inside its shape.
import shading { Rgba, Vec2, saturate }

pub fn inside_stroke(at: Vec2, from: Vec2, to: Vec2, radius: F32) -> F32 {
  along = saturate((at - from).dot(to - from) / max((to - from).length_squared(), 0.000001))
  radius - (at - from.mix(to, along)).length()
}

pub fn inside_oval(at: Vec2, radii: Vec2) -> F32 {
  (1 - (at / radii).length()) * min(radii.x, radii.y)
}

// How much of a pixel a shape covers. The distance and the pixel's size are in the same units.
pub fn coverage(inside: F32, pixel: F32) -> F32 { saturate(inside / pixel + 0.5) }

// Lays one premultiplied color over another.
pub fn over(top: Rgba, bottom: Rgba) -> Rgba { top + bottom * (1 - top.a) }
