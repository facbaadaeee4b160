// The whole SVG drawing.
import markup
import ./box_drawing { Card, Columns, draw_box }
import ./wiring { Wiring }

const style: Html = embed "style.html"
const margin = 28

fn placed_at(x: Int, y: Int, markup: Html) -> Html {
  "<g transform='translate({x} {y})'>{markup}</g>\n"
}

pub fn draw(wiring: Wiring) -> Text {
  columns = Columns(wiring)
  stride = 2 * columns.edge + margin

  // A box is about twice as wide as it's high, so this many stacks make a roughly square sheet.
  stack_count = min(wiring.boxes.size, max((wiring.boxes.size / 2).isqrt(), 2))
  var bottoms = List.filled(stack_count, margin), cards = List<Html>()
  for id in 0..wiring.boxes.size {
    card = draw_box(wiring, id, columns)
    stack = bottoms.find_min_by(bottom => bottom) else panic("a plan has a box")
    cards.push(placed_at(margin + stack * stride, bottoms[stack], card.markup))
    bottoms[stack] += card.height + margin
  }

  width = margin + stack_count * stride
  height = bottoms.max() else panic("a plan has a box")
  svg: Html = """
    <svg xmlns="http://www.w3.org/2000/svg" width="{width}" height="{height}" viewBox="0 0 {width} {height}">
    {style}<rect class="paper" width="{width}" height="{height}"/>
    {cards}</svg>

    """
  svg.xml()
}
