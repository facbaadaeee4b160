// Which files the drawing may be saved to. test/run.sh tries links, pipes and redirections.
import server/scenarios { CommandResult, read_file, run_command, write_file }
import /src/main { refusal, with_files, with_tool }
import ./plans { hall }

test "saves a drawing, even if a cable is flagged" with scenarios {
  with_tool(() => {
    expect run_command("hall --svg hall.svg") == run_command("hall")
    drawing = read_file("hall.svg") else panic("the drawing was saved")
    expect drawing.starts_with("<svg") and not drawing.contains("cable short")

    short = hall.replace("door cores 3+E", "door cores 2+E")
    expect run_command("- --svg hall.svg", input: short).exit_code == 1
    expect read_file("hall.svg")?.count("cable short") == 2
  })
}

test "a drawing that can't be saved exits with 3" with scenarios {
  with_tool(() => {
    ran = run_command("hall --svg nowhere/hall.svg")
    expect ran.exit_code == 3 and ran.stderr.starts_with("houseboat: the drawing wasn't saved")
  })
}

test "the drawing never replaces the plan" with scenarios {
  name = each("hall", "hall.svg")
  with_tool(() => {
    write_file(name, hall)
    expect run_command("{name} --svg ./{name}")
      == refusal("the drawing would overwrite the plan: './{name}'")
    expect read_file(name) == hall
  })
}

const aft = "box stern\nsupply in stern unearthed\nswitch s in stern\nlamp deck in stern by s\n"
const fore = "box bow\nsupply in bow unearthed\nswitch s in bow\nlamp anchor in bow by s\n"

test "the drawing replaces neither another plan nor one that was piped in" with scenarios {
  (plan, input) = each(("aft.plan", ""), ("-", fore))
  expected = """
    Cables
      cable  from  to  conductors  needs  has  verdict

    Lamps
      anchor  feed > s (one-way) > lamp in bow

    Box bow
      direct  feed             brown   supply:L, switch s:C
      direct  anchor switched  orange  switch s:L1, lamp anchor:L
      direct  return           blue    supply:N, lamp anchor:N

    """
  with_tool(() => {
    write_file("aft.plan", aft)
    write_file("fore.plan", fore)
    expect run_command("{plan} --svg fore.plan", input: input)
      == refusal("the drawing would overwrite a file that isn't named .svg: 'fore.plan'")
    expect read_file("fore.plan") == fore
    expect run_command("fore.plan") == CommandResult { stdout: expected }
  })
}

test "the drawing replaces an old .SVG, or an empty file of any name" with scenarios {
  (name, contents) = each(("OLD.SVG", "<svg/>\n"), ("picture", ""))
  expected = """
    Cables
      cable  from  to  conductors  needs  has  verdict

    Lamps
      deck  feed > s (one-way) > lamp in stern

    Box stern
      direct  feed           brown   supply:L, switch s:C
      direct  deck switched  orange  switch s:L1, lamp deck:L
      direct  return         blue    supply:N, lamp deck:N

    """
  with_tool(() => {
    write_file("aft.plan", aft)
    write_file(name, contents)
    expect run_command("aft.plan --svg {name}") == CommandResult { stdout: expected }
    expect read_file(name)?.contains(">stern<") == true
  })
}

test "a file is replaced just if it's empty or named .svg, whatever it holds" with scenarios {
  (name, is_svg) = each(
    ("a.svg", true),
    ("a.plan.sVg", true),
    (".svg", true),
    ("svg", false),
    ("asvg", false),
    ("a.svgz", false),
    ("a.svg.plan", false),
    ("a.svg/plan", false),
    ("a.ſvg", false),
  )
  contents = each("", "\n", "<svg/>", fore)
  with_files([(name, contents)], () => {
    ran = run_command("- --svg {name}", input: aft)
    if is_svg or contents.is_empty() {
      expect ran == run_command("- --svg new", input: aft) and ran.exit_code == 0
      expect read_file(name) == read_file("new")
    } else {
      expect ran == refusal("the drawing would overwrite a file that isn't named .svg: '{name}'")
      expect read_file(name) == contents
    }
  })
}
