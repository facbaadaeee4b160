// The electrician's color conventions, and the rules that keep them from misleading anyone.
import ./circuit { Net }

pub table Color | label: Str   | rgb: Str {
  black         | "black"      | "#23262b"
  brown         | "brown"      | "#8b4a21"
  gray          | "gray"       | "#9aa0a6"
  white         | "white"      | "#ffffff"
  red           | "red"        | "#e02b27"
  orange        | "orange"     | "#f58a1f"
  yellow        | "yellow"     | "#ffd91a"
  green         | "green"      | "#1f9d48"
  blue          | "blue"       | "#2470e0"
  light_blue    | "light-blue" | "#8fcdf5"
  dark_blue     | "dark-blue"  | "#1a3485"
  turquoise     | "turquoise"  | "#2cc7c0"
  violet        | "violet"     | "#8a45c9"
  pink          | "pink"       | "#f79ac0"
  tan           | "tan"        | "#d2b48c"
}

fn parse_color(word: Str) -> Color? {
  match word {
    "grey" => :gray
    "purple" => :violet
    else => Color.all.first_where(color => color.label == word)
  }
}

// A plain wire has the same color for both.
pub data Insulation { base: Color, stripe: Color }

fn plain(color: Color) -> Insulation { Insulation { base: color, stripe: color } }

const green_yellow = Insulation { base: :green, stripe: :yellow }

// Reads "brown" or "green/yellow".
pub fn Insulation.parse(word: Str) -> Insulation? {
  (base, stripe) = word.cut('/')
  Insulation { base: try parse_color(base), stripe: try parse_color(stripe else base) }
}

pub fn Insulation.label(self) -> Text {
  if @base == @stripe { @base.label } else { "{@base.label}/{@stripe.label}" }
}

// Nobody can tell which of a wire's two colors is the stripe.
pub fn Insulation.looks_like(self, other: Insulation) -> Bool {
  claim result == every color: Color {
    (color == @base or color == @stripe) == (color == other.base or color == other.stripe)
  }

  self == other or (@base == other.stripe and @stripe == other.base)
}

pub table Role  | label: Str {
  feed          | "feed"
  supply_return | "return"
  switched      | "switched"
  link_a        | "link-a"
  link_b        | "link-b"
  protective    | "protective"
}

pub fn role_of(net: Net) -> Role {
  claim (result == :protective) == (net == :protective)

  match net {
    :feed => :feed
    :supply_return => :supply_return
    :switched(_) => :switched
    :link(_, _, :a) => :link_a
    :link(_, _, :b) => :link_b
    :protective => :protective
  }
}

table usual(role: Role) -> Insulation {
  :feed          => plain(:brown)
  :supply_return => plain(:blue)
  :switched      => plain(:orange)
  :link_a        => plain(:black)
  :link_b        => plain(:gray)
  :protective    => green_yellow
}

fn chosen_or_usual(chosen: Map<Role, Insulation>, role: Role) -> Insulation {
  chosen.get(role) else usual(role)
}

// The three ways in which a role's color can mislead. The first two do on any boat, so `Colors.new`
// refuses them. The third depends on the boat's wires, so it's asked once the lamps are known.
pub type Clash = with_protective(Role) | with_earth_colors(Role) | with_return(Role)

fn looks_like_protective(chosen: Map<Role, Insulation>, role: Role) -> Bool {
  role != :protective
    and chosen_or_usual(chosen, role).looks_like(chosen_or_usual(chosen, :protective))
}

// These are kept for the protective conductor even if the plan gives it another color.
fn has_earth_colors(chosen: Map<Role, Insulation>, role: Role) -> Bool {
  color = chosen_or_usual(chosen, role)
  role != :protective and (color == plain(:green) or color.looks_like(green_yellow))
}

fn looks_like_return(chosen: Map<Role, Insulation>, role: Role, has_links: Bool) -> Bool {
  is_live = role is :feed | :switched or (has_links and role is :link_a | :link_b)
  is_live and chosen_or_usual(chosen, role).looks_like(chosen_or_usual(chosen, :supply_return))
}

pub type Colors { chosen: Map<Role, Insulation> }
  // No other wire can be mistaken for a protective one.
  claim every role in Role.all { not looks_like_protective(@chosen, role) }
  claim every role in Role.all { not has_earth_colors(@chosen, role) }

// A role that wasn't chosen has its usual color.
pub fn Colors.new(take chosen: Map<Role, Insulation>) -> Colors {
  // It refuses only colors that clash, and keeps those that it accepts.
  claim fails == any role: Role {
    role != :protective
      and [chosen_or_usual(old chosen, :protective), plain(:green), green_yellow].any(
        reserved => chosen_or_usual(old chosen, role).looks_like(reserved)
      )
  }

  claim if succeeds {
    every role: Role {
      if (old chosen).get(role) is some(color) { result.of_role(role) == color }
    }
  }

  for role in Role.all {
    if looks_like_protective(chosen, role) { fail Clash.with_protective(role) }
  }

  for role in Role.all {
    if has_earth_colors(chosen, role) { fail Clash.with_earth_colors(role) }
  }

  Colors { chosen }
}

pub fn Colors.clash_with_return(self, has_links: Bool) -> Clash? {
  :with_return(try Role.all.first_where(role => looks_like_return(@chosen, role, has_links)))
}

pub fn Colors.of_role(self, role: Role) -> Insulation { chosen_or_usual(@chosen, role) }

pub fn Colors.of_net(self, net: Net) -> Insulation { @of_role(role_of(net)) }

pub proof fn only_protective_wires_look_protective(colors: Colors, net: Net) {
  claim colors.of_net(net).looks_like(colors.of_net(:protective)) == (net == :protective)
}

// Whatever the plan says, anyone takes a wire for an earth if it has green and at most yellow too.
pub proof fn only_protective_wires_look_earthed(colors: Colors, net: Net) {
  spec shown = [colors.of_net(net).base, colors.of_net(net).stripe]
  claim if shown.has(:green) and shown.all(color => color is :green | :yellow) {
    net == :protective
  }
}
