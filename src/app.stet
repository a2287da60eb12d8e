// The state of the interface, and what the farmer can do to it. It knows nothing about keys.
import ./cursor { Cursor, PutIn }
import ./design { Design }
import ./farm { Farm, KindInUse, NoFooting }
import ./fences { GatewayInTheWay, Form }
import ./geometry { Area, Point, metre }
import ./kinds { Kind, KindNumber, Refusal, Strands }
import ./lines { Line, squared_distance, vector }
import ./peg { Peg, fence_ends }
import ./report
import ./sheet { Sheet }
import ./spacing { GapLimit }
import ./terrain { square_centre }
import ./viewport { Viewport }

// A trough on a fence waters both sides, so one that jumped there could hide a dry paddock.
const longest_trough_snap = 10 * metre

// A line goes on from each peg to the next, while a patch is a rectangle between two pegs.
pub table Tool   | title: Str       | draws_lines: Bool | draws_fence: Bool {
  new_fence      | "new fence"      | true              | true
  standing_fence | "standing fence" | true              | true
  stream         | "stream"         | true              | false
  rock           | "rock"           | false             | false
  grass          | "grass"          | false             | false
}

pub type Page = map | report | help | kinds

// A line or a patch that's about to be drawn, and the peg that it ends at.
data Stroke { from: Point, to: Peg }

// The state is copied for every key, so its large parts are frozen.
pub type App {
  pub readonly design: Frozen<Design>,
  pub readonly tool: Tool = :new_fence,
  // The kind that new fence is drawn in.
  pub readonly in_hand: KindNumber,
  // Where the line or patch that's being drawn begins.
  pub readonly peg: Peg? = none,
  pub viewport: Viewport = Viewport.new(),
  pub page: Page = :map,
  pub sheet: Sheet = Sheet.new(),
  // A message about the last key.
  pub notice: Text = "",
  // Why the farm isn't saved, if saving it has failed.
  pub save_problem: Text = "",
  // This goes up with each change to the farm.
  pub readonly revision: Int = 0,
  // Those that have been taken back are kept, since an undo may bring them back.
  put_in: List<PutIn> = [],
  next_warning: Size = 0,
  undone: List<Frozen<Farm>> = [],
  earlier: List<Frozen<Farm>> = [],
}
  claim @design.farm.kinds.has(@in_hand)
  // Saving goes by the revision, so no change may leave that as it was.
  claim every method {
    @revision > old @revision or (@revision == old @revision and identical(@design, old @design))
  }

pub fn App.new(take farm: Farm) -> App {
  App { in_hand: farm.kinds.first_number(), design: Frozen.of(Design.of(farm)) }
}

pub fn App.show_whole_farm(edit self) { @viewport.show(@design.farm.bounds() else return) }

// The first time that the map has any room, it shows the whole farm.
pub fn App.resize_map(edit self, columns: Size, rows: Size) {
  is_first = @viewport.columns == 0 or @viewport.rows == 0
  @viewport.resize(columns, rows)
  if is_first { @show_whole_farm() }
}

pub fn App.choose(edit self, tool: Tool) { (@tool, @peg) = (tool, none) }

pub fn App.choose_kind(edit self, number: KindNumber) {
  if not @design.farm.kinds.has(number) { return @notice.add("There's no kind {number}.") }
  @in_hand = number
}

pub fn App.kind_in_hand(self) -> read Kind { @design.farm.kinds.at(@in_hand) }

pub fn App.lift_peg(edit self) { @peg = none }

fn App.cursor(self) -> Cursor { Cursor.of(@design.value, @viewport) }

// The piece under the cursor, if that's new wire.
pub fn App.new_wire_here(self) -> Line? {
  line = try @cursor().piece()
  if @design.farm.fences.pieces[line].is_new_wire() { line } else { none }
}

// A peg at the cursor, as it would be if it began a line.
fn App.peg_here(self) -> Peg {
  if @tool.draws_fence { Peg.snapped(@design.value, @viewport) } else { Peg.unsnapped(@viewport) }
}

// What the next peg would draw. That's none until the cursor has left the last one.
fn App.next_stroke(self) -> Stroke? {
  last = try @peg
  if last.is_at_cursor(@viewport) { return none }
  here = @peg_here()
  if not @tool.draws_fence { return Stroke { from: last.point, to: here } }
  (from, to) = fence_ends(@design.value, last, here)
  Stroke { from, to: Peg { ..here, point: to } }
}

// The point that the cursor stands for.
pub fn App.aim(self) -> Point { (@next_stroke()?.to else @peg_here()).point }

// The line that the next peg would draw.
pub fn App.line_from_peg(self) -> Line? {
  stroke = try @next_stroke()
  Line.between(stroke.from, stroke.to.point)
}

// The cells between the peg and the cursor. From close up a cell is only part of a square of
// ground, so the patch also takes in the centres of the squares that those two are on.
pub fn App.patch(self, peg: Point) -> Area {
  cells = @viewport.area_around(peg).joined(@viewport.cursor_area())
  cells.joined(Area.around(square_centre(peg), square_centre(@viewport.cursor)))
}

// Begins a line or a patch, or draws it as far as the cursor. A second peg in the same place ends
// a line.
pub fn App.place_peg(edit self) {
  last = @peg else {
    @peg = @peg_here()
    return
  }

  stroke = @next_stroke() else Stroke { from: last.point, to: last }
  (from, to) = (stroke.from, stroke.to.point)
  (tool, kind, patch) = (@tool, @in_hand, @patch(from))
  is_drawn = @change(farm => match tool {
    :new_fence | :standing_fence => if Line.between(from, to) is some(line) {
      farm.draw_fence(line, tool is :standing_fence, kind)
    }
    :stream => farm.add_stream(from, to)
    :rock => farm.fill(patch, :rock)
    :grass => farm.fill(patch, :grass)
  })

  if is_drawn {
    @peg = if tool.draws_lines and from != to { stroke.to } else { none }
  }
}

pub fn App.add_gateway(edit self, form: Form, is_standing: Bool) {
  line =
    @cursor().piece_to_change(@put_in) else return @notice.add("Put the cursor on a fence first.")
  (cursor, cell) = (@viewport.cursor, @viewport.cursor_area())
  gateway = @design.farm.fences.gateway_site(line, cursor)
  if @change(farm => farm.add_gateway(line, cursor, form, is_standing)) {
    @put_in.push(PutIn { gateway, cell })
  }
}

pub fn App.erase(edit self) {
  line = @cursor().piece_to_change(@put_in) else return @notice.add("There's no fence here.")
  _ = @change(farm => farm.erase_fence(line))
}

pub fn App.apply_kind(edit self) {
  line = @new_wire_here() else return @notice.add("Put the cursor on new wire to change its kind.")
  kind = @in_hand
  _ = @change(farm => farm.change_kind(line, kind))
}

// A trough snaps as a line's first peg would, unless that's too far.
fn App.trough_spot(self) -> Point {
  point = @peg_here().point
  snap = vector(@viewport.cursor, point)
  is_near = snap.squared_length() <= longest_trough_snap * longest_trough_snap
  if is_near { point } else { @viewport.cursor }
}

// Takes away the troughs that are in the cursor's cell or where it snaps to, or else places one.
pub fn App.toggle_trough(edit self) {
  // No trough is placed more than 10 m from the cursor, where it could water another paddock.
  claim every trough in @design.farm.troughs {
    (old @design).farm.troughs.has(trough)
      or squared_distance(old @viewport.cursor, trough) <= 10 * metre * 10 * metre
  }

  (area, spot) = (@viewport.cursor_area(), @trough_spot())
  snapped = Peg.snapped(@design.value, @viewport).point
  here = @design.farm.troughs.keys().filter(trough => area.holds(trough) or trough == snapped)
  _ = @change(farm => if here.is_empty() {
    farm.add_trough(spot)
  } else {
    farm.remove_troughs(here)
  })

  // Only the one at that spot can be new.
  prove every trough in @design.farm.troughs {
    trough == spot or (old @design).farm.troughs.has(trough)
  }
}

pub fn App.adjust_gap_limit(edit self, by: Int) {
  @adjust_kind(kind => kind.gap_limit = GapLimit.of(kind.gap_limit + by) else fail Refusal.bad_gap)
}

pub fn App.adjust_strands(edit self, by: Int) {
  @adjust_kind(kind => kind.strands = Strands.of(kind.strands + by) else fail Refusal.bad_strands)
}

fn App.adjust_kind(edit self, adjust: fn(edit Kind) fails Refusal) {
  number = @in_hand
  _ = @change(farm => {
    var kind = copy farm.kinds.at(number)
    adjust(edit kind)
    farm.put_kind(number, kind)
  })
}

// The kind is added once it has a name.
pub fn App.begin_new_kind(edit self) {
  if @design.farm.kinds.free_number() is none { return @notice.add(Refusal.too_many_kinds.reason) }
  @sheet.open(:new_kind)
}

pub fn App.remove_selected_kind(edit self) {
  :of_kind(number, _) =
    @sheet.selected(@design.farm) else return @notice.add("Move to a kind first.")
  _ = @change(farm => farm.remove_kind(number))
}

// An entry that's refused stays open, so that it can be mended.
pub fn App.accept_entry(edit self) {
  (slot, typed) = (@sheet.entry else return, copy @sheet.typed)
  free = @design.farm.kinds.free_number()
  if not @change(farm => slot.enter(edit farm, typed)) { return }
  @sheet.entry = none
  if slot is :new_kind and free is some(added) { @sheet.select_kind(@design.farm, added) }
}

// Takes the cursor to each warning in turn.
pub fn App.visit_warning(edit self) {
  warnings = report.warnings(@design.plan)
  if warnings.is_empty() { return @notice.add("There are no warnings.") }
  index = @next_warning % warnings.size
  @viewport.go_to(warnings[index].place)
  @notice = "{index + 1} of {warnings.size}: {warnings[index].text}"
  @next_warning = index + 1
}

// Makes a change that can be undone. If it's refused, this says why and returns false.
fn App.change(
  edit self,
  apply: fn(edit Farm) fails NoFooting | GatewayInTheWay | KindInUse | Refusal,
) -> Bool {
  claim result or identical(@design, old @design)
  claim identical(@design, old @design)
    or (@earlier.last() is some(kept) and identical(kept.value, old @design.farm))

  var changed = @design.farm
  apply(edit changed) catch refusal {
    @notice = "{refusal}"
    return false
  }

  if changed != @design.farm {
    @earlier.push(@switch_to(changed))
    @undone.clear()
  }

  true
}

// Returns the farm that's replaced.
fn App.switch_to(edit self, take farm: Farm) -> Frozen<Farm> {
  claim identical(@design.farm, old farm)

  replaced = Frozen.of(@design.farm)
  if not farm.kinds.has(@in_hand) { @in_hand = farm.kinds.first_number() }
  @design = Frozen.of(Design.of(farm))
  @revision += 1
  replaced
}

pub fn App.undo(edit self) {
  claim if (old @earlier).last() is some(farm) {
    identical(@design.farm, farm.value)
      and @undone.last() is some(kept)
      and identical(kept.value, old @design.farm)
  }

  previous = @earlier.pop() else return @notice.add("There's nothing to undo.")
  @undone.push(@switch_to(previous.value))
  @peg = none
}

pub fn App.redo(edit self) {
  claim if (old @undone).last() is some(farm) {
    identical(@design.farm, farm.value)
      and @earlier.last() is some(kept)
      and identical(kept.value, old @design.farm)
  }

  next = @undone.pop() else return @notice.add("There's nothing to redo.")
  @earlier.push(@switch_to(next.value))
  @peg = none
}
