// Helpers for the tests that type keys. The cursor starts at 20 m east and 20 m south, and moves
// 10 m at a step.
import extra/term_ui as ui
import extra/tui { Frame }
import ./app { App }
import ./farm { Farm }
import ./geometry { metre }
import ./helpers { box, two_kinds, with_strains }
import ./plan { Plan }
import ./report
import ./saved
import ./shopping { Shopping }
import ./view

// The view, running with no terminal, and the last frame that it drew.
pub type Session { pub readonly app: App, pub readonly frame: Frame, terminal: ui.Session }

pub fn Session.new(farm: Farm, size: (Int, Int) = (80, 24)) -> Session {
  Session { app: App.new(farm), frame: Frame.new((0, 0)), terminal: ui.Session.new(size) }
}

pub fn Session.press(edit self, keys: Str) {
  @terminal.send_keys(keys, uses_alt: false)
  @frame =
    @terminal.render((edit provider) => with ui.View = edit provider { view.show(edit @app) })
}

// Opens the farm, and types the keys.
pub fn on_farm(farm: Farm, keys: Str, size: (Int, Int) = (80, 24)) -> Session {
  var session = Session.new(farm, size)
  session.press(keys)
  session
}

pub fn on_new_farm(keys: Str) -> Session { on_farm(Farm.new(), keys) }

// The kinds are Boundary and Electric.
pub fn on_two_kinds(keys: Str) -> Session { on_farm(two_kinds(), keys) }

// The same, but Boundary's longest strain is 200 m.
pub fn on_strains(keys: Str) -> Session { on_farm(with_strains(), keys) }

// Quits, opens the farm again, and types these keys.
pub fn Session.reopened(self, keys: Str) -> Session {
  on_farm(saved.decode(saved.encode(@farm())), keys)
}

pub fn Session.has_quit(self) -> Bool { @terminal.has_quit() }

pub fn Session.screen(self) -> Text { @frame.text() }

pub fn Session.shows(self, text: Str) -> Bool { @screen().contains(text) }

// What follows "Total" on the screen.
pub fn Session.total(self) -> Text {
  screen = @screen()
  rest = screen.cut_text("Total").1 else return "not shown"
  rest.cut_text("│").0.replace("┃", "").trim()
}

pub fn Session.farm(self) -> read Farm { @app.design.farm }

pub fn Session.plan(self) -> read Plan { @app.design.plan }

pub fn Session.shopping(self) -> read Shopping { @app.design.shopping }

// The areas of the paddocks that are enclosed.
pub fn Session.areas(self) -> List<Text> {
  @plan().paddocks
    .filter(paddock => paddock.is_enclosed)
    .map(paddock => report.area(paddock.square_metres))
}

// Each kind's number, metres of fence, metres of wire, rolls and line posts.
pub fn Session.bought(self) -> List<(Int, Int, Int, Int, Int)> {
  @shopping().by_kind.map(
    part => (part.number, part.new_fence / metre, part.wire_metres, part.rolls, part.line_posts)
  )
}

pub fn Session.braced_posts_and_braces(self) -> (Int, Int) {
  (@shopping().braced_posts, @shopping().braces)
}

// How far east each strainer is, in decimetres.
pub fn Session.strainers(self) -> List<Int> {
  @plan().runs.flat_map(run => run.strainers.map(post => Int(post.x))).sorted()
}

pub const escape = "\x1b"

// The keys that go to a place, in metres, from anywhere up to 1,250 m east and south.
pub fn to(east: Int, south: Int) -> Text {
  "HK".repeat(25)
    + "L".repeat(east / 50)
    + "l".repeat(east % 50 / 10)
    + "J".repeat(south / 50)
    + "j".repeat(south % 50 / 10)
}

// The keys that peg out a line or a patch, and leave the cursor on its last peg.
pub fn pegged(pegs: [(Int, Int)]) -> Text {
  pegs.map(((east, south)) => "{to(east, south)} ").join("") + escape
}

// The keys that type the first kind's longest strain, when the e page is first opened.
pub fn strain_entry(typed: Str) -> Text { "elll\r{typed}\r" }

pub const long_side = pegged([(20, 20), (520, 20)])
pub const rectangle = pegged(box(20, 20, 420, 320))

// The rectangle, divided at this many metres east.
pub fn divided_at(east: Int) -> Text { rectangle + pegged([(east, 320), (east, 20)]) }

// A standing fence round 2.80 ha. Its north side slants across a corner of the cell at 130, 70.
pub const pasture = "s {to(220, 100)} {to(220, 200)} {to(20, 200)} {to(20, 20)} f"

// A boundary of the first kind, with divisions of the second.
pub const eight_paddocks = "1 LLLLLLLL JJJJJJ HHHHHHHH KKKKKK {escape}2"
  + [120, 220, 320].map(east => pegged([(east, 20), (east, 320)])).join("")
  + pegged([(20, 170), (420, 170)])
