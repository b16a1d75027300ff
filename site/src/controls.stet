// What the viewer has chosen, and what they've asked of the world since its last frame.
import shading { Vec2, vec2 }
import extra/gestures { Motion }
import ./tools { Speed, Tool }
import ./world { Request }

pub var tool = Tool.look

pub var speed = if Window.matches_media("(prefers-reduced-motion: reduce)") {
  Speed.paused
} else {
  :normal
}

var requests: List<Request> = []
var pointers = gestures.Pointers.new()

pub fn choose_tool(chosen: Tool) { @tool = chosen }

pub fn choose_speed(chosen: Speed) { @speed = chosen }

pub fn ask(request: Request) { @requests.push(request) }

pub fn take_requests() -> List<Request> { replace(edit @requests, []) }

fn pixel_of(event: PointerEvent) -> Vec2 { vec2(F32(event.x), F32(event.y)) }

pub fn press(event: PointerEvent) {
  ask(:point(pixel_of(event)))
  if event.button == 0 { @pointers.press(event) }
}

pub fn move(event: PointerEvent) {
  ask(:point(pixel_of(event)))
  if @pointers.move(event) is some(motion) { follow(motion) }
}

pub fn lift(event: PointerEvent) {
  if @pointers.lift(event) { ask(:touch(pixel_of(event), @tool)) }
}

pub fn cancel(event: PointerEvent) { @pointers.cancel(event) }

pub fn turn_wheel(event: PointerEvent) {
  event.prevent_default()
  follow(gestures.wheel(event, always_zooms: true))
}

pub fn follow(motion: Motion) {
  (at, by) = (vec2(F32(motion.x), F32(motion.y)), vec2(F32(motion.dx), F32(motion.dy)))
  ask(:shift(at, by, F32(motion.scale)))
}
