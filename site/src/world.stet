// The forest and the viewer's window onto it. app.stet calls these methods.
import shading { Vec2, vec2 }
import ./camera { Camera }
import ./life/forest { Forest }
import ./life/ground
import ./life/pace { tick }
import ./life/tree { log_length }
import ./paint/light { Light }
import ./paint/undergrowth { Plant }
import ./peel { Peel, Plate }
import ./picking { occupant_at, point_on, spot_to_water, tree_at }
import ./record { Record }
import ./tools { Tool }

// Places are pixels of the window. A shift is a step of a drag, a pinch or the wheel.
pub type Request =
  | point(Vec2)
  | touch(Vec2, Tool)
  | shift(at: Vec2, by: Vec2, scale: F32)
  | next_log
  | close_log
  | strip_open_log
  | undo_felling
  | new_forest

pub table Refusal  | text: Str {
  too_close        | "That's too close to another tree."
  outside          | "That's beyond the edge of this forest."
  no_logs          | "There are no logs just now. Fell a tree, or wait for one to fall."
  not_a_log        | "Only a fallen log can be stripped."
  already_stripped | "That log is already stripped."
  nothing_to_undo  | "No felling can be undone now."
}

// `unspent` is the time that has passed since the forest's last tick, and `pointer` is a pixel.
pub type World {
  pub readonly forest: Forest,
  pub readonly record: Record,
  pub camera: Camera,
  pub readonly plants: List<Plant>,
  pub readonly peel: Peel? = none,
  pub readonly unspent: F32 = 0,
  pointer: Vec2? = none,
  seed: u32,
}
  // What's open is always a log that's still in the forest.
  claim if @peel is some(peel) { @forest.stand.has_log(peel.tree) }

pub fn World.new(seed: u32) -> World {
  forest = Forest(seed)
  World { record: Record(forest), forest, camera: Camera(), plants: undergrowth.scatter(), seed }
}

pub fn World.handle(edit self, request: Request) -> Refusal? {
  match request {
    :point(pixel) => @pointer = pixel
    :touch(pixel, tool) => match @plate() {
      some(plate) => if not plate.holds(pixel) { @close_log() }
      none => return @touch(@camera.to_picture(pixel), tool)
    }
    :shift(at, by, scale) => if edit @peel is some(peel) {
      peel.shift(@camera.window, at, by, scale)
    } else {
      @camera.shift(at, by, scale)
    }
    :next_log => return @open_next_log()
    :close_log => @close_log()
    :strip_open_log => if @peel?.tree is some(id) { return @strip(id) }
    :undo_felling => return @undo_felling()
    :new_forest => {
      (@forest, @seed, @peel) = (Forest(@seed +% 1), @seed +% 1, none)
      @record = Record(@forest)
    }
  }

  none
}

// Every tool but Strip peels a log open.
fn World.touch(edit self, point: Vec2, tool: Tool) -> Refusal? {
  proved require @peel is none
  spec under = (old self).tree_at(point)
  spec is_on_log = under is some(id) and old @forest.stand.trees[id].is_log()
  claim @peel?.tree == if is_on_log and tool != :strip { under } else { none }
  claim if is_on_log and tool == :strip and under is some(id) {
    @forest.stand.trees[id].is_stripped()
  }

  touched = @tree_at(point)
  if tool != :strip and touched is some(id) and @forest.stand.trees[id].is_log() {
    @peel = Peel(id)
    return none
  }

  match tool {
    :look => {}
    :plant => return match @forest.plant(ground.from_picture(point)) {
      :planted => none
      :too_close => Refusal.too_close
      :outside => Refusal.outside
    }
    :water => {
      spot = spot_to_water(@forest.stand, point, @light(@camera.window.y))
      if not ground.contains(spot, margin: -5) { return :outside }
      @forest.water(spot)
    }
    :fell => if touched is some(id) { @forest.fell(id) }
    :strip => if touched is some(id) { return @strip(id) }
  }

  none
}

fn World.strip(edit self, id: Int) -> Refusal? {
  claim if old @forest.stand.has_log(id) { @forest.stand.has_stripped(id) }
  claim identical(@peel, old @peel)

  match @forest.strip(id) {
    :stripped => @record.note_stripping(@forest)
    :not_a_log => return :not_a_log
    :already_stripped => return :already_stripped
  }

  none
}

// Only a log can be open, so there's no time to roll this one's bark back.
fn World.undo_felling(edit self) -> Refusal? {
  spec offered = old @forest.undoable()
  claim if offered is some(id) {
    result is none and @forest.stand.trees[id].is_alive()
  } else {
    result == :nothing_to_undo and identical(self, old self)
  }

  claim identical(@record, old @record)
  claim identical(@peel, if old @peel?.tree == offered { none } else { old @peel })

  id = @forest.undo_felling() else return :nothing_to_undo
  if @peel?.tree == id { @peel = none }
  none
}

// Goes round the logs in the order that their trees came up.
fn World.open_next_log(edit self) -> Refusal? {
  logs = @forest.stand.trees.keys().filter(id => @forest.stand.trees[id].is_log())
  next = logs.first_where(id => id > (@peel?.tree else 0)) else logs.first() else return :no_logs
  @peel = Peel(next)
  none
}

fn World.close_log(edit self) {
  if edit @peel is some(peel) { peel.close() }
}

// Where the window shows the log that's being peeled.
pub fn World.plate(self) -> Plate? {
  peel = try @peel
  log = @forest.stand.trees[peel.tree]
  ends = (@camera.to_window(point_on(log, 0)), @camera.to_window(point_on(log, log_length)))
  peel.plate(@camera.window, ends, log.radius() * @camera.window.x / @camera.view().size.x)
}

pub fn World.tree_at(self, point: Vec2) -> Int? {
  tree_at(@forest.stand, point, @light(@camera.window.y))
}

pub fn World.tree_under_pointer(self) -> Int? {
  if @peel is not none { return none }
  @tree_at(@camera.to_picture(try @pointer))
}

pub fn World.occupant_under_pointer(self) -> Size? {
  some(gallery) = @forest.stand.trees[(try @peel).tree].gallery else return none
  occupant_at(gallery.tunnels.cuts, (try @plate()).to_sheet(try @pointer))
}

pub fn World.time(self) -> F32 { @forest.time() + @unspent }

// The light in which the forest is painted now, on a picture that has this many rows of pixels.
pub fn World.light(self, rows: F32) -> Light {
  Light(@forest.weather(), @time(), @camera.view().size.y / rows)
}

// The forest goes at `speed` times the clock, but a log is always peeled at the same pace.
pub fn World.advance(edit self, seconds: F32, speed: F32) {
  if edit @peel is some(peel) { peel.advance(seconds) }
  if @peel?.is_put_back() == true { @peel = none }

  @unspent += seconds * speed
  while @unspent >= tick {
    @forest.step(watched: @peel?.tree)
    @record.note_tick(@forest)
    @unspent -= tick
  }
}
