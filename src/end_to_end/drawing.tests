// What the drawing says. test/drawing.py follows its wires.
import server/scenarios { read_file, run_command }
import /src/boats
import /src/main { with_tool }
import ./plans { aboard, hall, tunnel }

// Each piece of text in a drawing, which a viewer lays out by itself.
fn texts_in(drawing: Str) -> List<Text> {
  drawing.split_text("<text").list()[1..].map(rest => {
    (_, some(inside)) = rest.cut('>') else panic("a tag is closed")
    Text(inside.cut('<').0)
  })
}

fn flagged_rows(drawing: Str) -> List<Text> {
  drawing.lines().filter(line => line.contains("'flagged'")).map(line => texts_in(line).join(" "))
}

test "the drawing lists the cables, and has a key to the colors" with scenarios {
  with_tool(() => {
    plan = hall.replace("door cores 3+E", "door cores 2+E") + "\ncolor feed red/white"
    listed = run_command("- --svg hall.svg", input: plan).stdout.lines()
    drawing = read_file("hall.svg") else panic("the drawing was saved")
    drawn = drawing.lines().map(line => Text(texts_in(line).join(" ").trim_prefix("Cables ")))
    expect drawn.filter(line => not line.is_empty())[..5]
      == listed[1..6].map(row => row.words().list().join(" "))
    expect flagged_rows(drawing) == ["B ceiling door 4 3+E 2+E TOO FEW: lacks 1 core"]
    expect drawing.contains(">feed: red/white<")
  })
}

test "the drawing has the sizes, drops and fuse, with their flags in red" with scenarios {
  plan = tunnel(["power 12 fuse 7 drop 3.5"], "size 0.75 cores 2 length 9", watts: "96")
  with_tool(() => {
    expect run_command("- --svg boat.svg", input: plan).exit_code == 1
    drawing = read_file("boat.svg") else panic("the drawing was saved")
    expect flagged_rows(drawing) == [
      "A 0.75 TOO THIN",
      "tunnel bow 3.36 28.00 TOO DIM",
      "Fuse load 8.00 A, fuse 7.00 A: OVERLOADED",
    ]
    expect texts_in(drawing).count(text => text == "0.75 mm²") == 2
  })
}

test "the drawing doesn't show a size that wasn't given as if it were known" with scenarios {
  with_tool(() => {
    expect run_command("- --svg boat.svg", input: aboard()).exit_code == 1
    drawing = read_file("boat.svg") else panic("the drawing was saved")
    expect flagged_rows(drawing) == ["old 4 CHECK: size not given"]
    expect texts_in(drawing).filter(text => text.contains("mm²"))
      == ["check: 4 mm²", "check: 4 mm²"]
  })
}

test "a cable's numbers aren't drawn as part of a Hebrew name" with scenarios {
  with_tool(() => {
    _ = run_command("- --svg hall.svg", input: hall.replace("ceiling", "תקרה"))
    drawing = read_file("hall.svg") else panic("the drawing was saved")
    expect texts_in(drawing).filter(text => text.contains("תקרה") and text.contains("2+E")) == []
  })
}

// A viewer goes on from right to left after such a name, over any numbers and other such names,
// until it meets a Latin letter.
test "a name that's read from right to left moves nothing else in the drawing" (seed: u32)
    with scenarios {
  var boat = boats.random_boat(seed, max_lamps: 2, max_switches: 3)
  if each(false, true) { boat = boats.with_power(boat, seed) }
  for edit box in boat.boxes { box.add("א") }
  for edit cable in boat.cables { cable.name.add("א") }
  for edit lamp in boat.lamps {
    lamp.name.add("א")
    for edit switch in lamp.switches { switch.name.add("א") }
  }

  with_tool(() => {
    _ = run_command("- --svg boat.svg", input: boats.written(boat))
    texts = texts_in(read_file("boat.svg") else panic("the drawing was saved"))
    expect boat.boxes.all(box => texts.has(box))
    for text in texts {
      words = text.words().list()
      for at in 1..words.size {
        if words[at - 1].contains("א") { expect words[at][0].is_letter() and words[at].is_ascii() }
      }
    }
  })
}

test "a name can't add markup to the drawing" with scenarios {
  with_tool(() => {
    expect run_command("- --svg hall.svg", input: hall.replace("door", "<b>&")).exit_code == 0
    drawing = read_file("hall.svg") else panic("the drawing was saved")
    expect drawing.contains("&lt;b&gt;&amp;") and not drawing.contains("<b>")
  })
}
