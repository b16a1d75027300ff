// The evening light, which everything is colored by. The sun is low, behind and to the left.
import shading { Rgb, Vec2, exp, noise, rgb, smoothstep, vec2 }
import ../life/weather { Weather }
import ./shapes

// `pixel` is the size of one pixel, in the picture's units.
pub data Light { sun: Rgb, sky: Rgb, haze: Rgb, weather: Weather, time: F32, pixel: F32 }

pub fn Light.new(weather: Weather, time: F32, pixel: F32) -> Light {
  Light {
    sun: in_weather(weather, rgb(2.0, 1.4, 0.7), rgb(2.5, 1.3, 0.45), rgb(0.45, 0.55, 0.65)),
    sky: in_weather(weather, rgb(0.3, 0.46, 0.56), rgb(0.38, 0.4, 0.46), rgb(0.24, 0.38, 0.55)),
    haze: in_weather(weather, rgb(0.2, 0.29, 0.3), rgb(0.38, 0.27, 0.19), rgb(0.12, 0.19, 0.26)),
    weather,
    time,
    pixel,
  }
}

pub fn in_weather(weather: Weather, fair: Rgb, drought: Rgb, rain: Rgb) -> Rgb {
  fair.mix(drought, weather.drought).mix(rain, weather.rain)
}

// How a surface looks when `exposure` of the sun reaches it. `foot` is the picture's y where the
// thing stands, which says how much haze is in front of it.
pub fn Light.shade(self, color: Rgb, exposure: F32, foot: F32) -> Rgb {
  (color * (@sky + @sun * exposure)).mix(@haze, 0.6 * exp(-max(foot + 4, 0) / 11))
}

// How much sun gets between the drifting clouds to this point.
pub fn Light.sunshine(self, at: Vec2) -> F32 {
  smoothstep(0.15, 0.8, noise(vec2(at.x * 0.016 - at.y * 0.02 - @time * 0.025, at.y * 0.035)))
}

// How much of a pixel a shape covers, given how far inside the shape's edge the pixel is.
pub fn Light.coverage(self, inside: F32) -> F32 { shapes.coverage(inside, @pixel) }
