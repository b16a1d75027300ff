// Turns the scene's light into what the screen shows.
import graphics { Frame, Texture }
import shading { Rgb, Vec2, direction, exp, gray, sqrt, transparent, vec2 }

const blur_samples = 20

// Turning by this much each time spreads samples evenly around a point.
const golden_angle: F32 = 2.4

// A small, soft copy of the scene.
pub fn blur(edit frame: Frame, scene: Texture) -> Texture {
  reach = vec2(F32(frame.height) / F32(frame.width), 1) * 0.016
  frame.render_to_texture(320, 200, transparent, (edit pass) => pass.fill(pixel => {
    var sum = gray(0)
    for k in 0..blur_samples {
      offset = direction(F32(k) * golden_angle) * sqrt((F32(k) + 0.5) / F32(blur_samples))
      sum += scene.sample(pixel.uv + offset * reach).rgb()
    }

    sum / F32(blur_samples)
  }))
}

// Bright things glow and fade gently to white, and the corners are a little darker.
pub fn develop(sharp: Rgb, soft: Rgb, uv: Vec2) -> Rgb {
  vignette = 1.15 - (uv - vec2(0.5, 0.42)).length_squared() * 0.8
  light = (sharp + soft * soft.min(gray(1)) * 0.3 + soft * 0.06) * vignette
  light.map(amount => (1 - exp(amount * -1.75)).pow(1.3))
}
