// The circuit symbols inside a device. x is measured from its terminals, at its left edge.
import markup
import ./circuit { Pin, SwitchKind, has_contact }
import ./wiring { Device }

// `heights` has the y of each of the device's terminals.
pub fn draw_symbol(device: Device, heights: Map<Pin, Int>) -> Html {
  var symbol = match device {
    :switch(place) => draw_contacts(place.kind(), heights)
    :fitting(_, _) => draw_between(heights, "bulb", "M-11 -11 L11 11 M-11 11 L11 -11")
    :supply => draw_between(heights, "source", "M3 -10 L-5 1 H5 L-3 10")
  }

  if heights.get(:earth) is some(y) {
    symbol.add("<path class='symbol' d='M0 {y} H26 m0 -7 v14 m4 -11 v8 m4 -6 v4'/>")
  }

  symbol
}

// A circle with a mark in it, wired between the line and neutral terminals.
fn draw_between(heights: Map<Pin, Int>, class: Str, mark: Str) -> Html {
  (top, bottom) = (heights[:line], heights[:neutral])
  """
    <path class="symbol" d="M0 {top} H76 M0 {bottom} H76"/>
    <g transform="translate(76 {(top + bottom) / 2})">
    <circle class="{class}" r="16"/><path class="symbol" d="{mark}"/></g>
    """
}

// How far a terminal's lead reaches. These keep each contact clear of the other terminals' leads.
table reach(kind: SwitchKind, pin: Pin) -> Int {
  :intermediate | :l1 or :l4 => 88
  _             | :common    => 88
  _             | _          => 46
}

// A contact is solid if it's closed as the switch is drawn, and dashed if flipping closes it.
fn draw_contacts(kind: SwitchKind, heights: Map<Pin, Int>) -> Html {
  var drawing: Html = ""
  for from in kind.pins() {
    (x, y) = (reach(kind, from), heights[from])
    drawing.add(
      "<path class='symbol' d='M0 {y} H{x}'/><circle class='stud' cx='{x}' cy='{y}' r='3'/>"
    )
    for to in kind.pins() {
      for is_flipped in [false, true] {
        if not has_contact(kind, is_flipped, from, to) { continue }
        class = if is_flipped { "contact open" } else { "contact" }
        drawing.add("<path class='{class}' d='M{x} {y} L{reach(kind, to)} {heights[to]}'/>")
      }
    }
  }

  drawing
}
