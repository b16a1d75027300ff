// The forest and the viewer's window onto it. app.stet calls these methods.
import browser
import graphics { Frame }
import shading { Vec2, black, transparent }
import ./camera { Camera }
import ./life/forest { Forest }
import ./life/ground
import ./life/pace { tick }
import ./paint/film
import ./paint/light { Light }
import ./paint/plumes
import ./paint/scene { Scene }
import ./paint/undergrowth { Plant }
import ./picking { spot_to_water, tree_at }
import ./tools { Tool }

// Places are pixels of the window. A shift is a step of a drag, a pinch or the wheel.
pub type Request = touch(Vec2, Tool) | shift(at: Vec2, by: Vec2, scale: F32)

pub table Refusal | text: Str {
  too_close       | "That's too close to another tree."
  outside         | "A spruce won't take root there."
}

// `unspent` is the time that has passed since the forest's last tick.
pub type World {
  pub readonly forest: Forest,
  pub camera: Camera,
  plants: List<Plant>,
  unspent: F32 = 0,
}

pub fn World.new(seed: u32) -> World {
  World { forest: Forest(seed), camera: Camera(), plants: undergrowth.scatter() }
}

pub fn World.handle(edit self, request: Request) -> Refusal? {
  match request {
    :touch(pixel, tool) => return @touch(@camera.to_picture(pixel), tool)
    :shift(at, by, scale) => @camera.shift(at, by, scale)
  }

  none
}

fn World.touch(edit self, point: Vec2, tool: Tool) -> Refusal? {
  touched = tree_at(@forest.stand, point)
  match tool {
    :look => {}
    :plant => return match @forest.plant(ground.from_picture(point)) {
      :planted => none
      :too_close => Refusal.too_close
      :outside => Refusal.outside
    }
    :water => @forest.water(spot_to_water(@forest.stand, point))
    :fell => if touched is some(id) { @forest.fell(id) }
  }

  none
}

pub fn World.advance(edit self, seconds: F32) {
  @unspent += seconds
  while @unspent >= tick {
    @forest.step()
    @unspent -= tick
  }
}

pub fn World.draw(self, canvas: HTMLCanvasElement) {
  var frame = Frame.new(canvas)
  view = @camera.view()
  light = Light(@forest.weather(), @forest.time() + @unspent, view.size.y / F32(frame.height))
  scene = Scene.of(@forest, @plants, @unspent / tick)
  air = plumes.map(edit frame, @forest.air)
  sharp = frame.render_to_texture(frame.width, frame.height, transparent, (edit pass) => {
    pass.camera = view
    scene.draw(edit pass, air, light)
  })

  soft = film.blur(edit frame, sharp)
  frame.render_to_screen(black, (edit pass) => pass.fill(pixel => {
    film.develop(sharp.sample(pixel.uv).rgb(), soft.sample(pixel.uv).rgb(), pixel.uv)
  }))
}
