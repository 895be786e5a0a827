// A finger's taps on the buttons, switches and cells. A browser makes no click of a touch that
// overlaps another, so the page makes the click for every tap, in place of the browser's. Its
// `click_count` is 0, as Enter's is.
//
// It goes by touch events, since pointer events stop for all fingers while any of them scrolls.
import browser

// The piano's keys play as a finger lands, and the lists and the volume are left to the browser.
const controls = "button:not(.key), label:has([role=switch])"

// A finger that moves further than this many pixels is sliding.
const most_wobble = 15.0

// A browser may give a control a finger that landed just outside it, and then `began_on` is false.
data Tap { control: Element, x: F64, y: F64, began_on: Bool, is_spoiled: Bool = false }

// The fingers that landed on a control and are still down, by their ids.
var taps = Map<Int, Tap>()

pub fn listen(page: HTMLElement) {
  page.on_touchstart(event => land(event), passive: false)
  page.on_touchmove(event => for touch in event.changed_touches { follow(touch) }, passive: true)
  page.on_touchend(event => lift(event))

  // The browser has taken the fingers over, to scroll or zoom.
  page.on_pointercancel(_ => for _, edit tap in @taps { tap.is_spoiled = true })
}

fn land(event: TouchEvent) {
  for touch in event.changed_touches {
    // An earlier finger with this id may have been interrupted, and never lifted.
    _ = @taps.swap_remove(touch.identifier)

    // A lone touch that can't be canceled is stopping a page that's still gliding from a scroll.
    if event.touches.size == 1 and not event.cancelable { continue }
    control = touch.target.as<Element>()?.closest(controls) else continue
    (x, y) = (touch.client_x, touch.client_y)
    @taps[touch.identifier] = Tap { control, x, y, began_on: is_on(control, touch) }
  }
}

fn follow(touch: Touch) {
  if edit @taps.get(touch.identifier) is some(tap) {
    has_slid = (touch.client_x - tap.x).hypot(touch.client_y - tap.y) > most_wobble
    if has_slid or is_on(tap.control, touch) != tap.began_on { tap.is_spoiled = true }
  }
}

fn lift(event: TouchEvent) {
  for touch in event.changed_touches {
    follow(touch)
    tap = @taps.swap_remove(touch.identifier) else continue

    // Otherwise the browser would click too, if this finger was alone.
    if event.cancelable { event.prevent_default() }
    if not tap.is_spoiled { click(tap.control) }
  }
}

fn is_on(control: Element, touch: Touch) -> Bool {
  box = control.get_bounding_client_rect()
  box.left <= touch.client_x <= box.right and box.top <= touch.client_y <= box.bottom
}

fn click(control: Element) {
  // Another finger's tap may have taken it off the page.
  on_the_page = document.query_selector_all(controls).list()
  index = on_the_page.find_where(other => other.is_same_node(control)) else return
  control.focus(focus_visible: false, prevent_scroll: true)
  Window.click_match(controls, index)
}
