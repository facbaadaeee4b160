import ./reader

fn needs(text: Str) -> List<Text> {
  route(reader.read(text)).fills.map(fill => fill.needs().label())
}

const hall = """
  box panel ceiling door bed
  supply in panel
  cable A from panel to ceiling
  cable B from ceiling to door
  cable C from ceiling to bed
  switch entry in door
  """

test "a switch drop takes the feed down and the switched conductor back" {
  routed = route(reader.read("{hall}\nlamp hall in ceiling by entry"))
  expect routed.fills.map(fill => fill.working)
    == [[:feed, :supply_return], [:feed, :switched(0)], []]
  expect routed.fills.map(fill => fill.has_protective) == [true, true, false]
}

test "two-way switching takes a pair of links" {
  expect needs("{hall}\nswitch bedside in bed\nlamp hall in ceiling by entry bedside")
    == ["2+E", "3+E", "3+E"]
}

test "lamps share the feed and the return" {
  expect needs("{hall}\nswitch b in door\nlamp hall in ceiling by entry\nlamp bunk in bed by b")
    == ["2+E", "3+E", "2+E"]
}

test "a lamp's fittings share its switched conductor" {
  expect needs("{hall}\nlamp hall in ceiling bed by entry") == ["2+E", "2+E", "2+E"]
}

test "an unearthed supply has no protective conductors" {
  expect needs("{hall}\nlamp hall in ceiling by entry".replace("in panel", "in panel unearthed"))
    == ["2", "2", "0"]
}

// The direct cable is the short way to the lamp.
fn ring(direct_cores: Str) -> Text {
  """
    box panel middle bow
    supply in panel
    cable direct from panel to bow length 3 {direct_cores}
    cable aft from panel to middle length 2
    cable fore from middle to bow length 2
    switch s in panel
    lamp bow in bow by s
    """
}

test "conductors take the shortest way" { expect needs(ring("")) == ["2+E", "0", "0"] }

test "a conductor goes around a cable that's full" {
  expect needs(ring("cores 1+E")) == ["1+E", "1+E", "1+E"]
}

test "conductors go around a cable that has no protective core" {
  expect needs(ring("cores 4")) == ["0", "2+E", "2+E"]
}
