test "a switch shows which contacts are closed, and which flipping it closes" {
  (kind, closed, open) =
    each((SwitchKind.one_way, 0, 1), (SwitchKind.two_way, 1, 1), (SwitchKind.intermediate, 2, 2))
  drawing = draw_contacts(kind, Map.of(Pin.all, pin => (pin, 20 * Int(pin))))
  expect (drawing.text().count("'contact'"), drawing.text().count("'contact open'"))
    == (closed, open)
}
