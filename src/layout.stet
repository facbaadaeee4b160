// Gives a height to everything in a sorted box. Distances are in pixels from the top of its inside.
import ./wiring { End, OpenBox, Part, Side, Wiring }

// The distance between neighboring wires.
pub const pitch = 22

// The room above a device's terminals for its name, and above a joint for its caption.
pub const device_heading = 38
pub const joint_heading = 14

// A cable is wide enough for four lines of print.
const min_cable_rows = 3
const part_gap = 18

// `rows` has the part's ends from top to bottom.
pub data PlacedPart { part: Part, side: Side, top: Int, rows: List<End> }

pub fn PlacedPart.height(self) -> Int {
  match @part {
    :cable(_) => max(@rows.size, min_cable_rows) * pitch
    :device(_) => device_heading + @rows.size * pitch + 6
  }
}

pub fn PlacedPart.y_of(self, row: Int) -> Int {
  first = match @part {
    :cable(_) => (@height() - @rows.size * pitch) / 2
    :device(_) => device_heading
  }

  @top + first + row * pitch + pitch / 2
}

// A wire from a part to a joint. `row` is its hole on that side of the joint.
pub data Wire { end: End, side: Side, part_y: Int, row: Int }

pub data PlacedJoint { top: Int, wires: List<Wire> }

pub fn PlacedJoint.rows(self) -> Int {
  on_left = @wires.count(wire => wire.side == :left)
  max(on_left, @wires.size - on_left)
}

pub fn PlacedJoint.height(self) -> Int { joint_heading + @rows() * pitch + 4 }

pub fn PlacedJoint.y_of(self, row: Int) -> Int { @top + joint_heading + row * pitch + pitch / 2 }

// `joints` has an item for each of the box's joints.
pub data Layout { height: Int, parts: List<PlacedPart>, joints: List<PlacedJoint> }

pub fn lay_out(wiring: Wiring, box: OpenBox) -> Layout {
  joint_of = box.joint_of_each_end()
  var left = box.left.map(part => unplaced(wiring, part, :left, joint_of))
  var right = box.right.map(part => unplaced(wiring, part, :right, joint_of))
  joints_height = joints_for(left + right, joint_of, box.joints.size).sum(joint => joint.height())
  height = max(joints_height, max(column_height(left), column_height(right)))
  spread(edit left, height)
  spread(edit right, height)

  // Each joint goes as near as it can to where its wires would be level.
  parts = left + right
  var joints = joints_for(parts, joint_of, box.joints.size)
  wishes = joints.map(joint => {
    joint.wires.sum(wire => wire.part_y - joint.y_of(wire.row)) / joint.wires.size
  })

  tops = settle(wishes, joints.map(joint => joint.height()), height)
  for at, edit joint in joints { joint.top = tops[at] }
  Layout { height, parts, joints }
}

// A cable's cores fan out in the order of their joints.
fn unplaced(wiring: Wiring, part: Part, side: Side, joint_of: Map<End, Int>) -> PlacedPart {
  var rows = wiring.ends_of(part)
  if part is :cable(_) { rows.sort_by(end => joint_of[end]) }
  PlacedPart { part, side, top: 0, rows }
}

fn column_height(parts: [PlacedPart]) -> Int { parts.sum(part => part.height() + part_gap) }

// Gives each part an equal share of the spare room.
fn spread(edit parts: [PlacedPart], height: Int) {
  if parts.is_empty() { return }
  gap = part_gap + (height - column_height(parts)) / parts.size
  var top = gap / 2
  for edit part in parts {
    part.top = top
    top += part.height() + gap
  }
}

// A joint's wires take its holes from the top down, so they never cross each other.
fn joints_for(parts: [PlacedPart], joint_of: Map<End, Int>, count: Size) -> List<PlacedJoint> {
  var joints = List.filled(count, PlacedJoint { top: 0, wires: [] })
  for part in parts {
    for at, end in part.rows {
      edit joint = joints[joint_of[end]]
      row = joint.wires.count(wire => wire.side == part.side)
      joint.wires.push(Wire { end, side: part.side, part_y: part.y_of(at), row })
    }
  }

  joints
}

// Tops for a stack of items, near those wished for, that keep them in order, apart and in the room.
// Pushing them all down would do, and so would pushing them up, and this is halfway between.
fn settle(wishes: [Int], heights: [Int], room: Int) -> List<Int> {
  low = pushed_up(pushed_down(wishes, heights), heights, room)
  high = pushed_down(pushed_up(wishes, heights, room), heights)
  List.filled_by(wishes.size, at => (low[at] + high[at]) / 2)
}

fn pushed_down(take tops: List<Int>, heights: [Int]) -> List<Int> {
  var limit = 0
  for at, edit top in tops {
    top = max(top, limit)
    limit = top + heights[at]
  }

  tops
}

fn pushed_up(take tops: List<Int>, heights: [Int], room: Int) -> List<Int> {
  var limit = room
  for at in reverse 0..tops.size {
    tops[at] = min(tops[at], limit - heights[at])
    limit = tops[at]
  }

  tops
}
