// What the viewer has chosen, and what they've asked of the world since its last frame.
import shading { Vec2, vec2 }
import extra/gestures { Motion }
import widgets/shortcuts { Command }
import ./late_click { Phase }
import ./tools { Speed, Tool }
import ./world { Request }

pub var tool = Tool.look

pub var speed = if Window.matches_media("(prefers-reduced-motion: reduce)") {
  Speed.paused
} else {
  :normal
}

pub var shows_guide = false
pub var shows_record = false

// The pixel that the keys are aiming at. It stands in for the pointer until that's next used.
pub var sight: Vec2? = none

// This is in pixels.
const sight_step: F32 = 10

var listener = shortcuts.Listener()
var requests: List<Request> = []
var pointers = gestures.Pointers.new()

pub fn choose_tool(chosen: Tool) { @tool = chosen }

pub fn choose_speed(chosen: Speed) { @speed = chosen }

pub type Shortcut =
  | tool(Tool)
  | pause
  | hurry
  | next_log
  | close_log
  | undo_felling
  | record
  | guide
  | aim(Vec2)
  | touch

pub live commands = Tool.all.map(one => Command {
  id: Shortcut.tool(one),
  label: one.label,
  keys: one.key,
})
  + [
    Command { id: Shortcut.undo_felling, label: "Undo felling", keys: "u" },
    Command { id: Shortcut.pause, label: "Pause or play", keys: "p" },
    Command { id: Shortcut.hurry, label: "Fast forward", keys: "f" },
    Command { id: Shortcut.next_log, label: "Peel the next log", keys: "l" },
    Command { id: Shortcut.close_log, label: "Put the log back", keys: "escape" },
    Command { id: Shortcut.record, label: "Forester's record", keys: "r" },
    Command { id: Shortcut.guide, label: "Field guide", keys: "?" },
    Command { id: Shortcut.aim(vec2(-1, 0)), label: "Aim left", keys: "shift+left" },
    Command { id: Shortcut.aim(vec2(1, 0)), label: "Aim right", keys: "shift+right" },
    Command { id: Shortcut.aim(vec2(0, -1)), label: "Aim up", keys: "shift+up" },
    Command { id: Shortcut.aim(vec2(0, 1)), label: "Aim down", keys: "shift+down" },
    Command { id: Shortcut.touch, label: "Touch where you aim", keys: "t" },
  ]

pub fn run(shortcut: Shortcut) {
  match shortcut {
    :tool(chosen) => @tool = chosen
    :pause => @speed = if @speed == :paused { :normal } else { :paused }
    :hurry => @speed = if @speed == :fast { :normal } else { :fast }
    :next_log => ask(:next_log)
    :close_log => ask(:close_log)
    :undo_felling => ask(:undo_felling)
    :record => @shows_record = not @shows_record
    :guide => @shows_guide = not @shows_guide
    :aim(way) => _ = move_sight(way * sight_step)
    :touch => touch_at_sight()
  }
}

// The sight first appears in the middle of the window, and is kept inside it.
fn move_sight(by: Vec2) -> Vec2 {
  (width, height) = Window.size()
  window = vec2(F32(width), F32(height))
  pixel = ((@sight else window / 2) + by).min(window).max(Vec2.zero())
  @sight = pixel
  ask(:point(pixel))
  pixel
}

// Not every touch can be undone, so a sight that wasn't in view is only brought into it.
fn touch_at_sight() {
  before = @sight
  pixel = move_sight(Vec2.zero())
  if before == pixel { ask(:touch(pixel, @tool)) }
}

// The arrows pan, and plus and minus zoom.
pub fn press_key(event: KeyEvent) {
  (width, height) = Window.size()

  // No button has a use for those keys, so they're the page's own wherever the focus is.
  on_page = KeyEvent { ..event, target_is_self: true }
  if @listener.press(event, @commands) is some(shortcut) {
    // A key that's held goes on aiming, but only touches or undoes once, as a mouse's button does.
    if shortcut is not :touch | :undo_felling or not event.repeat { run(shortcut) }
  } else if gestures.key(on_page, F64(width), F64(height)) is some(motion) {
    follow(motion)
  }
}

pub fn ask(request: Request) { @requests.push(request) }

pub fn take_requests() -> List<Request> { replace(edit @requests, []) }

fn pixel_of(event: PointerEvent) -> Vec2 { vec2(F32(event.x), F32(event.y)) }

// A late click neither points nor touches, but it can still drag or pinch.
pub fn use_pointer(phase: Phase, event: PointerEvent) {
  is_late = late_click.catches(phase, event)
  if phase is :press | :move and not is_late {
    @sight = none
    ask(:point(pixel_of(event)))
  }

  match phase {
    :press => if event.button == 0 { @pointers.press(event) }
    :move => if @pointers.move(event) is some(motion) { follow(motion) }
    :lift => if @pointers.lift(event) and not is_late { ask(:touch(pixel_of(event), @tool)) }
    :cancel => @pointers.cancel(event)
  }
}

pub fn turn_wheel(event: PointerEvent) {
  event.prevent_default()
  follow(gestures.wheel(event, always_zooms: true))
}

fn follow(motion: Motion) {
  (at, by) = (vec2(F32(motion.x), F32(motion.y)), vec2(F32(motion.dx), F32(motion.dy)))
  ask(:shift(at, by, F32(motion.scale)))
}
