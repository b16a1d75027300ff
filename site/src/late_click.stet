// The guard against a late click. For one real second after "Undo felling" goes, a click or a tap
// in its place was still meant for it, and mustn't reach the forest behind.
import page { Rect }

pub type Phase = press | move | lift | cancel

var was_offered = false

// Where the button has been in the last second, oldest first. It can come back and go again
// within that time, and not always in the same place.
var vacated: List<Rect> = []

// Whether the pointer was pressed in one of those places, and is still down.
var is_held = false

// Call this on each frame before the page is redrawn. A button that's about to go is still there
// then, so that's the last chance to see where it is.
pub fn watch_button(is_offered: Bool) {
  if @was_offered and not is_offered and page.rect(".undo") is some(place) { vacate(place) }
  @was_offered = is_offered
}

action vacate(place: Rect) {
  overlap if running

  @vacated.push(place)
  await sleep(1s)

  // Every place is kept for just as long, so by now this one is the oldest.
  _ = @vacated.remove(0)
}

// Call this with each of the pointer's events on the forest. A click is late if it begins or ends
// where the button was, and one that began there stays late for as long as it's held.
pub fn catches(phase: Phase, event: PointerEvent) -> Bool {
  match phase {
    :press => {
      @is_held = event.button == 0 and is_on_vacated(event)
      @is_held
    }
    :move => @is_held
    :lift | :cancel => replace(edit @is_held, false) or is_on_vacated(event)
  }
}

fn is_on_vacated(event: PointerEvent) -> Bool {
  @vacated.any(place => {
    place.x <= event.client_x <= place.x + place.width
      and place.y <= event.client_y <= place.y + place.height
  })
}
