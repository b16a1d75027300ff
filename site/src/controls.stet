// What the viewer has chosen, and what they've asked of the world since its last frame.
import shading { Vec2, vec2 }
import extra/gestures { Motion }
import widgets/shortcuts { Command }
import ./tools { Speed, Tool }
import ./world { Request }

pub var tool = Tool.look

pub var speed = if Window.matches_media("(prefers-reduced-motion: reduce)") {
  Speed.paused
} else {
  :normal
}

pub var shows_guide = false

var listener = shortcuts.Listener()
var requests: List<Request> = []
var pointers = gestures.Pointers.new()

pub fn choose_tool(chosen: Tool) { @tool = chosen }

pub fn choose_speed(chosen: Speed) { @speed = chosen }

pub type Shortcut = tool(Tool) | pause | hurry | next_log | close_log | guide

pub live commands = Tool.all.map(one => Command {
  id: Shortcut.tool(one),
  label: one.label,
  keys: one.key,
})
  + [
    Command { id: Shortcut.pause, label: "Pause or play", keys: "p" },
    Command { id: Shortcut.hurry, label: "Fast forward", keys: "f" },
    Command { id: Shortcut.next_log, label: "Peel the next log", keys: "l" },
    Command { id: Shortcut.close_log, label: "Put the log back", keys: "escape" },
    Command { id: Shortcut.guide, label: "Field guide", keys: "?" },
  ]

pub fn run(shortcut: Shortcut) {
  match shortcut {
    :tool(chosen) => @tool = chosen
    :pause => @speed = if @speed == :paused { :normal } else { :paused }
    :hurry => @speed = if @speed == :fast { :normal } else { :fast }
    :next_log => ask(:next_log)
    :close_log => ask(:close_log)
    :guide => @shows_guide = not @shows_guide
  }
}

// The arrows pan, and plus and minus zoom.
pub fn press_key(event: KeyEvent) {
  (width, height) = Window.size()

  // No button has a use for those keys, so they're the page's own wherever the focus is.
  on_page = KeyEvent { ..event, target_is_self: true }
  if @listener.press(event, @commands) is some(shortcut) {
    run(shortcut)
  } else if gestures.key(on_page, F64(width), F64(height)) is some(motion) {
    follow(motion)
  }
}

pub fn ask(request: Request) { @requests.push(request) }

pub fn take_requests() -> List<Request> { replace(edit @requests, []) }

fn pixel_of(event: PointerEvent) -> Vec2 { vec2(F32(event.x), F32(event.y)) }

pub fn press(event: PointerEvent) {
  ask(:point(pixel_of(event)))
  if event.button == 0 { @pointers.press(event) }
}

pub fn move(event: PointerEvent) {
  ask(:point(pixel_of(event)))
  if @pointers.move(event) is some(motion) { follow(motion) }
}

pub fn lift(event: PointerEvent) {
  if @pointers.lift(event) { ask(:touch(pixel_of(event), @tool)) }
}

pub fn cancel(event: PointerEvent) { @pointers.cancel(event) }

pub fn turn_wheel(event: PointerEvent) {
  event.prevent_default()
  follow(gestures.wheel(event, always_zooms: true))
}

fn follow(motion: Motion) {
  (at, by) = (vec2(F32(motion.x), F32(motion.y)), vec2(F32(motion.dx), F32(motion.dy)))
  ask(:shift(at, by, F32(motion.scale)))
}
