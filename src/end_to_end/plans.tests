// The plans that tests of several subjects share.

// A lamp with two switches. Cable C is still to be bought, and D isn't needed.
pub const hall = """
  box panel ceiling door bed
  supply in panel
  cable A from panel to ceiling cores 3+E
  cable B from ceiling to door cores 3+E
  cable C from ceiling to bed
  cable D from panel to bed length 50
  switch entry in door
  switch bedside in bed
  lamp hall in ceiling by entry bedside
  """

// One cable from the panel to the bow, with a switch at one end and its lamp at the other. The
// `settings` are the lines from 3 on, and `cable` has the cable's options.
pub fn tunnel(
  settings: [Str],
  cable: Str = "",
  watts: Str? = none,
  is_earthed: Bool = false,
  cable_name: Str = "A",
) -> Text {
  earthing = if is_earthed { "" } else { " unearthed" }
  var plan = "box panel bow\nsupply in panel{earthing}\n"
  for setting in settings { plan.add("{setting}\n") }
  plan.add("cable {cable_name} from panel to bow {cable}\n")
  plan.add("switch s in panel\nlamp tunnel in bow by s\n")
  if watts is some(given) { plan.add("watts tunnel {given}\n") }
  plan
}

// The cable has cores, so it's aboard already, but its size isn't given.
pub fn aboard() -> Text {
  tunnel(["power 12 fuse 20"], "cores 2 length 9", watts: "24", cable_name: "old")
}
