// Draws one box with its lid off. x is measured from the middle of the box, and y from the top of
// its inside.
import markup
import unicode
import ./circuit { Net, Pin }
import ./colors { Insulation }
import ./flags { is_missing, is_short, size_flag }
import ./layout { PlacedJoint, PlacedPart, Wire, lay_out, pitch }
import ./names { device_name, net_name }
import ./plan { BoxId }
import ./symbols { draw_symbol }
import ./wiring { Device, End, Joint, Part, Side, Wiring }

// The width of a text in a monospace font of this size, whose letters are 0.6 of that wide.
pub fn text_width(text: Str, font_size: Int) -> Int {
  (unicode.display_width(text) * font_size * 61).ceil_div(100)
}

// The distances from the middle of a box at which a wire stops running level, ends its curve,
// passes its number tag and enters its part, and then where the wall is and where cables end.
// They're the same for all the boxes, so that those line up.
pub data Columns { level: Int, curve: Int, tag: Int, part: Int, wall: Int, edge: Int }

const connector_half_width = 24
const hole_x = 12
const title_height = 32
const wall_padding = 16
const print_pitch = 15

pub fn Columns.new(wiring: Wiring) -> Columns {
  var level = 50, part_width = 130, most_wires = 0, title_width = 0
  for id, box in wiring.boxes {
    title_width = max(title_width, text_width(wiring.plan.boxes[id], 18))
    most_wires = max(most_wires, box.joints.sum(joint => joint.ends.size))
    connectors = box.connector_names()
    for at, joint in box.joints {
      level = max(level, text_width(caption(wiring, joint.net, connectors[at]), 10) / 2 + 8)
    }

    for part in box.left + box.right {
      for line in print_on(wiring, id, part) {
        part_width = max(part_width, text_width(line, 12) + 30)
      }
    }
  }

  curve = level + 70 + 2 * most_wires
  part = curve + 34
  wall = max(part + part_width, title_width / 2)
  Columns { level, curve, tag: curve + 16, part, wall, edge: wall + 14 }
}

fn caption(wiring: Wiring, net: Net, connector: Text?) -> Text {
  name = net_name(wiring.plan, net)
  if connector is some(label) { "{label} {name}" } else { name }
}

// The lines that are printed on a cable or a device.
fn print_on(wiring: Wiring, box: BoxId, part: Part) -> List<Text> {
  plan = wiring.plan
  match part {
    :device(device) => {
      name = device_name(plan, device)
      if device is :switch(place) { [name, place.kind().label] } else { [name] }
    }
    :cable(id) => {
      cable = plan.cables[id]
      needs = wiring.fills[id].needs().label()
      var lines: List<Text> = [
        cable.name,
        "to {plan.boxes[if cable.from == box { cable.to } else { cable.from }]}",
        if cable.cores is some(cores) {
          "needs {needs}, has {cores.label()}"
        } else {
          "needs {needs}"
        },
      ]
      if wiring.sizing is some(sizing) {
        warning = if size_flag(wiring, id) == :not_given { "check: " } else { "" }
        lines.push("{warning}{sizing.gauges[id].label()} mm²")
      }

      lines
    }
  }
}

fn x_at(side: Side, distance: Int) -> Int {
  if side == :left { -distance } else { distance }
}

pub fn draw_wire(path: Str, insulation: Insulation, is_absent: Bool) -> Html {
  var marks: Html = ""
  if insulation.stripe != insulation.base {
    marks.add("<path class='stripe' stroke='{insulation.stripe.rgb}' d='{path}'/>")
  }

  if is_absent { marks.add("<path class='gaps' d='{path}'/>") }
  class = if is_absent { "wire missing" } else { "wire" }
  """
    <g class="{class}"><path class="halo" d="{path}"/><path class="edge" d="{path}"/>
    <path class="insulation" stroke="{insulation.base.rgb}" d="{path}"/>{marks}</g>

    """
}

type Painter { wiring: read Wiring, box: BoxId, columns: Columns }

// The path from a wire's part to where it runs level with its joint, at the height y.
fn Painter.path_in(self, wire: Wire, y: Int) -> Text {
  (part, curve, bend, level) = @stations(wire.side)
  "M{part} {wire.part_y} H{curve} C{bend} {wire.part_y} {bend} {y} {level} {y}"
}

// The same path backward, for a wire that's already level with its joint.
fn Painter.path_out(self, wire: Wire, y: Int) -> Text {
  (part, curve, bend, level) = @stations(wire.side)
  "H{level} C{bend} {y} {bend} {wire.part_y} {curve} {wire.part_y} H{part}"
}

fn Painter.stations(self, side: Side) -> (Int, Int, Int, Int) {
  bend = (@columns.curve + @columns.level) / 2
  (
    x_at(side, @columns.part),
    x_at(side, @columns.curve),
    x_at(side, bend),
    x_at(side, @columns.level),
  )
}

// One wire from end to end, which turns back in the middle if both are on the same side.
fn Painter.direct_wire(self, joint: PlacedJoint, insulation: Insulation) -> Html {
  [from, to] = joint.wires else panic("a joint with no connector has two ends")
  (from_y, to_y) = (joint.y_of(from.row), joint.y_of(to.row))
  radius = pitch / 2
  sweep = Int(from.side == :left)
  turn = if from.side == to.side { "H0 A{radius} {radius} 0 0 {sweep} 0 {to_y} " } else { "" }
  is_absent = joint.wires.any(wire => is_missing(@wiring.plan, wire.end))
  draw_wire("{@path_in(from, from_y)} {turn}{@path_out(to, to_y)}", insulation, is_absent)
}

fn Painter.connector(self, joint: PlacedJoint, insulation: Insulation) -> Html {
  var wires = List<Html>(), screws = List<Html>()
  for wire in joint.wires {
    (x, y) = (x_at(wire.side, hole_x), joint.y_of(wire.row))
    is_absent = is_missing(@wiring.plan, wire.end)
    wires.push(draw_wire("{@path_in(wire, y)} H{x}", insulation, is_absent))
    screws.push("<circle class='screw' cx='{x}' cy='{y}' r='5'/>")
  }

  top = joint.y_of(0) - pitch / 2
  height = joint.rows() * pitch
  half = connector_half_width
  """
    {wires}<rect class="connector" x="{-half}" y="{top}" width="{2 * half}" height="{height}" rx="5"/>
    <rect class="bar" x="{-hole_x}" y="{top + 7}" width="{2 * hole_x}" height="{height - 14}"/>{screws}
    """
}

fn Painter.joint(self, joint: Joint, placed: PlacedJoint, connector: Text?) -> Html {
  insulation = @wiring.plan.colors.of_net(joint.net)
  (wires, caption_y) = if connector is none {
    (@direct_wire(placed, insulation), placed.y_of(0) - 8)
  } else {
    (@connector(placed, insulation), placed.y_of(0) - pitch / 2 - 4)
  }

  """
    <g class="joint">{wires}
    <text class="caption" y="{caption_y}">{caption(@wiring, joint.net, connector)}</text></g>

    """
}

// The label on a wire: its core's number, or its terminal's name.
fn Painter.tag(self, end: End, side: Side, y: Int) -> Html {
  label = match end {
    :core(_, core) => core.label()
    :pin(_, pin) => Text(pin.label)
  }

  class = if is_missing(@wiring.plan, end) { "tag missing" } else { "tag" }
  x = x_at(side, @columns.tag)
  """
    <g class="{class}"><rect x="{x - 11}" y="{y - 8}" width="22" height="16" rx="3"/>
    <text x="{x}" y="{y + 4}">{label}</text></g>

    """
}

// Lines of print, of which the first is a name.
fn draw_print(lines: [Text], x: Int, first_y: Int) -> List<Html> {
  List.filled_by(lines.size, at => {
    class = if at == 0 { "name" } else { "note" }
    "<text class='{class}' x='{x}' y='{first_y + print_pitch * at}'>{lines[at]}</text>"
  })
}

fn Painter.cable(self, id: Size, placed: PlacedPart) -> Html {
  x = if placed.side == :left { -@columns.edge } else { @columns.part }
  width = @columns.edge - @columns.part
  lines = print_on(@wiring, @box, placed.part)
  first_y = placed.top + placed.height() / 2 + 4 - print_pitch * (lines.size - 1) / 2
  print = draw_print(lines, x + 12, first_y)
  class = if is_short(@wiring, id) { "cable short" } else { "cable" }
  """
    <g class="{class}">
    <rect class="sheath" x="{x}" y="{placed.top}" width="{width}" height="{placed.height()}" rx="9"/>
    {print}</g>
    """
}

fn Painter.device(self, device: Device, placed: PlacedPart) -> Html {
  x = @columns.part
  width = @columns.wall - 10 - x
  print = draw_print(print_on(@wiring, @box, placed.part), x + 10, placed.top + 17)
  var heights = Map<Pin, Int>()
  for row, end in placed.rows {
    :pin(_, pin) = end else panic("a device's ends are its terminals")
    heights[pin] = placed.y_of(row)
  }

  screws = List<Html>.filled_by(placed.rows.size, row => {
    "<circle class='screw' cx='{x}' cy='{placed.y_of(row)}' r='5'/>"
  })

  """
    <rect class="body" x="{x}" y="{placed.top}" width="{width}" height="{placed.height()}" rx="7"/>
    {print}<g transform="translate({x} 0)">{draw_symbol(device, heights)}</g>{screws}
    """
}

fn Painter.part(self, placed: PlacedPart) -> Html {
  body = match placed.part {
    :cable(id) => @cable(id, placed)
    :device(device) => @device(device, placed)
  }

  tags =
    List.filled_by(placed.rows.size, row => @tag(placed.rows[row], placed.side, placed.y_of(row)))
  "<g class='part'>{body}\n{tags}</g>\n"
}

// A drawing whose top left corner is at the origin.
pub data Card { height: Int, markup: Html }

pub fn draw_box(wiring: Wiring, id: BoxId, columns: Columns) -> Card {
  box = wiring.boxes[id]
  layout = lay_out(wiring, box)
  painter = Painter { wiring, box: id, columns }
  connectors = box.connector_names()
  joints = List.filled_by(box.joints.size, at => {
    painter.joint(box.joints[at], layout.joints[at], connectors[at])
  })

  parts = layout.parts.map(part => painter.part(part))
  remark: Html = if box.joints.is_empty() {
    "<text class='caption' y='4'>nothing to connect</text>"
  } else {
    ""
  }

  wall = columns.wall
  height = layout.height + 2 * wall_padding
  markup: Html = """
    <g class="box" transform="translate({columns.edge} {title_height + wall_padding})">
    <text class="title" x="{-wall}" y="{-wall_padding - 11}">{wiring.plan.boxes[id]}</text>
    <rect class="wall" x="{-wall}" y="{-wall_padding}" width="{2 * wall}" height="{height}" rx="16"/>
    {joints}{parts}{remark}</g>
    """
  Card { height: title_height + height, markup }
}
