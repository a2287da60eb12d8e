// The first farm of README.md, typed as it says.
import ./typing { escape, on_new_farm }

const readme: Str = embed "../README.md"

const first_farm = [
  " LLLL JJJ HHHH KKK {escape}",
  "LL JJJ {escape}",
  "KgHt",
  "elllll\r90\rl\r7.50\r",
  "j\r28\rj\r12\rj\r15\rj\r140\r{escape}",
].join("")

test "README.md shows the screen and the report of its first farm" {
  session = on_new_farm(first_farm)
  screen = session.screen().lines().map(line => "{line.trim_end()}").join("\n")
  expect readme.contains(screen)
  expect readme.contains(session.app.design.report().join("\n"))
}
