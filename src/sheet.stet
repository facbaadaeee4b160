// The whole SVG drawing: the list of cables and a key, then any sizes, drops and fuse, and then the
// boxes.
import markup
import unicode
import ./box_drawing { Columns, draw_box, draw_wire, text_width }
import ./colors { Role }
import ./design { has_distinct_return, is_faithful }
import ./tables { Row, Table, cable_table, power_tables }
import ./wiring { Wiring }

const style: Html = embed "style.html"
const margin = 28

fn placed_at(x: Int, y: Int, markup: Html) -> Html {
  "<g transform='translate({x} {y})'>{markup}</g>\n"
}

const line_height = 19

// A title, and lines of text below it.
data Panel { width: Int, height: Int, markup: Html }

fn line_y(line: Int) -> Int { 44 + line * line_height }

fn panel(title: Str, lines: [Html], width: Int) -> Panel {
  Panel {
    width,
    height: line_y(lines.size),
    markup: "<text class='title' y='21'>{title}</text>{lines}",
  }
}

const column_gap = 15

// The x at which each column begins, and then where another would.
fn column_starts(table: Table) -> List<Int> {
  var starts: List<Int> = [0]
  for column in 0..table.alignments.size {
    width =
      table.rows.map(row => text_width(row.cells[column], 12)).max() else panic("a table has a row")
    starts.push(starts[column] + width + column_gap)
  }

  starts
}

// Each cell is a text of its own. In one text, a name that's read from right to left would turn the
// cells after it around.
fn draw_row(row: Row, alignments: [unicode.Align], starts: [Int], y: Int) -> Html {
  class = match row.kind {
    :heading => "note"
    :plain => "row"
    :flagged => "flagged"
  }

  texts = List<Html>.filled_by(row.cells.size, column => {
    (x, anchor) = match alignments[column] {
      :left => (starts[column], "start")
      :right => (starts[column + 1] - column_gap, "end")
    }

    "<text class='{class}' x='{x}' y='{y}' text-anchor='{anchor}'>{row.cells[column]}</text>"
  })

  "{texts}\n"
}

fn table_panel(table: Table) -> Panel {
  starts = column_starts(table)
  var lines = List<Html>()
  for row in table.rows {
    lines.push(draw_row(row, table.alignments, starts, line_y(lines.size)))
  }

  var width = starts[table.alignments.size] - column_gap
  if table.remark is some(remark) {
    lines.push("<text class='note' y='{line_y(lines.size)}'>{remark}</text>\n")
    width = max(width, text_width(remark, 12))
  }

  panel(table.title, lines, width)
}

fn key_panel(wiring: Wiring) -> Panel {
  colors = wiring.plan.colors
  var lines = List<Html>()
  for role in Role.all {
    if role == :protective and not wiring.plan.supply.is_earthed { continue }
    insulation = colors.of_role(role)
    y = line_y(lines.size)
    sample = draw_wire("M0 {y - 4} H49", insulation, false)
    lines.push("{sample}<text x='62' y='{y}'>{role.label}: {insulation.label()}</text>\n")
  }

  y = line_y(lines.size)
  sample = draw_wire("M0 {y - 4} H49", colors.of_role(:feed), true)
  lines.push("{sample}<text x='62' y='{y}'>needs a core that its cable lacks</text>\n")
  lines.push(
    "<text class='note' y='{line_y(lines.size)}'>Switches are drawn with every lamp off.</text>"
  )
  panel("Key", lines, 320)
}

pub fn draw(wiring: Wiring) -> Text {
  proved require is_faithful(wiring), has_distinct_return(wiring.plan)

  columns = Columns(wiring)
  cables = table_panel(cable_table(wiring))
  key = key_panel(wiring)
  stride = 2 * columns.edge + margin
  left = margin + columns.edge - columns.wall
  key_x = left + max(stride, cables.width + margin)
  var panels: List<Html> = [
    placed_at(left, margin, cables.markup),
    placed_at(key_x, margin, key.markup),
  ]

  power_y = margin + max(cables.height, key.height)
  var power_x = left, boxes_y = power_y, right = key_x + key.width
  for table in power_tables(wiring) {
    drawn = table_panel(table)
    panels.push(placed_at(power_x, power_y, drawn.markup))
    boxes_y = max(boxes_y, power_y + drawn.height)
    right = max(right, power_x + drawn.width)
    power_x += drawn.width + 2 * margin
  }

  // A box is about twice as wide as it's high, so this many stacks make a roughly square sheet.
  stack_count = min(wiring.boxes.size, max((wiring.boxes.size / 2).isqrt(), 2))
  var bottoms = List.filled(stack_count, boxes_y)
  var cards = List<Html>()
  for id in 0..wiring.boxes.size {
    card = draw_box(wiring, id, columns)
    stack = bottoms.find_min_by(bottom => bottom) else panic("a plan has a box")
    cards.push(placed_at(margin + stack * stride, bottoms[stack], card.markup))
    bottoms[stack] += card.height + margin
  }

  width = margin + max(stack_count * stride, right)
  height = bottoms.max() else panic("a plan has a box")
  svg: Html = """
    <svg xmlns="http://www.w3.org/2000/svg" width="{width}" height="{height}" viewBox="0 0 {width} {height}">
    {style}<rect class="paper" width="{width}" height="{height}"/>
    {panels}{cards}</svg>

    """
  svg.xml()
}
