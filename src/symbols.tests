test "a switch shows which contacts are closed, and which flipping it closes" {
  (kind, closed, open) =
    each((SwitchKind.one_way, 0, 1), (SwitchKind.two_way, 1, 1), (SwitchKind.intermediate, 2, 2))
  drawing = draw_contacts(kind, Map.of(Pin.all, pin => (pin, 20 * Int(pin))))
  expect (drawing.text().count("'contact'"), drawing.text().count("'contact open'"))
    == (closed, open)
}

// The terminals that each line of this class joins, going by the studs at its ends.
fn drawn_contacts(kind: SwitchKind, class: Str) -> List<Text> {
  heights = Map.of(Pin.all, pin => (pin, 20 * Int(pin)))
  drawing = draw_contacts(kind, heights).text()
  paths = drawing.split_text("<path class='{class}' d='M").list()[1..].map(rest => rest.cut('\'').0)
  paths
    .map(path => {
      pins = path.split_text(" L").map(point => {
        (x, some(y)) = point.cut(' ') else panic("a point has two numbers")
        expect drawing.contains("d='M0 {y} H{x}'") and drawing.contains("cx='{x}' cy='{y}'")
        Pin.all.first_where(pin => "{heights[pin]}" == y) else panic("it's level with a terminal")
      })

      pins.map(pin => pin.label).sorted().join("-")
    })
    .sorted()
}

test "each contact joins the terminals that it does in a real switch" {
  expect drawn_contacts(:one_way, "contact") == []
  expect drawn_contacts(:one_way, "contact open") == ["C-L1"]
  expect drawn_contacts(:two_way, "contact") == ["C-L1"]
  expect drawn_contacts(:two_way, "contact open") == ["C-L2"]
  expect drawn_contacts(:intermediate, "contact") == ["L1-L3", "L2-L4"]
  expect drawn_contacts(:intermediate, "contact open") == ["L1-L4", "L2-L3"]
}

const style: Str = embed "style.html"

test "an open contact is dashed, and a closed one isn't" {
  dashed =
    style.lines().filter(rule => rule.contains("dasharray")).map(rule => rule.cut('{').0.trim())
  expect dashed == [".open", ".stripe", ".gaps"]
}
