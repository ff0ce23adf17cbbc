// A browser makes no click of a tap if another finger was down at any time during it. She's flown
// with a finger held down, so this clicks the button for such a tap.
import browser

// Whether two fingers have been down at once, since the screen was last clear of them or the
// browser last took them over to scroll or zoom.
var is_crowded = false

pub fn hear_every_tap(area: HTMLElement) {
  area.on_touchstart(event => @is_crowded = event.touches.size > 1, passive: true)
  area.on_pointercancel(_ => @is_crowded = false)
  area.on_touchend(event => if @is_crowded { lift(event) })
}

// A finger has tapped a button if it both landed on it and lifted from it.
fn lift(event: TouchEvent) {
  for touch in event.changed_touches {
    start = touch.target.as<Node>()
    end = document.element_from_point(touch.client_x, touch.client_y)
    buttons = document.query_selector_all("button")
    tapped = buttons.find_where(each => each.contains(start) and each.contains(end)) else continue

    // This stops any browser that would have made a click of its own.
    if event.cancelable { event.prevent_default() }
    Window.click_match("button", tapped)
  }
}
