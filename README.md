# Pasture Fence Planner

Draw fences over a map of your farm, in the terminal. As you draw, it finds the paddocks, places the posts, and lists what to buy beyond what's already standing, with its cost. A farm can have up to nine kinds of fence.

```
╭ Map: 10 m a step ─ Cursor on Electric ───────────╮ In hand: 2 Electric
│· · · · · · · · ~~· · · · · · · · · · · · · · · · │ 2 strands, gaps to 12 m
│· ■═════════════════════■═════════════════════■ · │╭ To buy ──────────────────╮
│· ║ · · · · · · ~~· · · ² · · · · · · · · · · ║ · ││Wire                 834 m│
│· ║ · · · · · · ~~· · · │ · · · · · · · T · · ║ · ││Braced posts            10│
│· ║ · · · · · ~~~~· · · G · · · · · 2 · · · · ║ · ││Braces                  10│
│· ║ · · · · · ~~· · · · ² · · · · · · · · · · ║ · ││Bend posts               0│
│· G · · · · · ~~· · · · │ · · · · · · · · · · ║ · ││Line posts              30│
│· ║ · · · · ~~~~· · · · │ · · · · · ▲▲▲▲▲▲· · ║ · ││Gates                    3│
│· ║ · · · · ~~1 · · · · ■─¹───G────¹─!────────■ · ││Total             1,243.20│
│· ║ · · · · ~~· · · · · │ · · · · · · · · · · ║ · │╰──────────────────────────╯
│· ║ · · · ~~~~· · · · · ² · · · · · · · · · · ║ · │╭ Paddocks ────────────────╮
│· ║ · · · ~~~~· · · · · │ · · · · · · · · · · ║ · ││1 1.76 ha           stream│
│· ║ · · · · ~~· · · · · │ · · · · 3 · · · · · ■ · ││2 0.77 ha           trough│
│· ║ · · · · ~~· · · · · G · · · · · · · · ·⢀⠔⠊· · ││3 0.84 ha         NO WATER│
│· ║ · · · · ~~· · · · · ² · · · · · · · ·⡠⠔⠁· · · ││                          │
│· ║ · · · · ~~· · · · · │ · · · · · · ⢀⡠⠊ · · · · ││                          │
│· ║ · · · ~~~~· · · · · │ · · · · · ⢀⠔⠁ · · · · · ││                          │
│· ■═════════════════════■═════════■⠊⠁ · · · · · · ││                          │
│· · · · ~~~~· · · · · · · · · · · · · · · · · · · ││                          │
│· · · · · · · · · · · · · · · · · · · · · · · · · │╰──────────────────────────╯
╰──────────────────────────────────────────────────╯ 2 warnings: press n
Drawing new fence at 120 m east, 110 m south, on grass
Space peg  g gate  t trough  x erase  u undo  e kinds  p report  ? help  q quit
```

## Running it

    stet build
    cp examples/brook-farm.json tmp/farm.json
    tmp/main tmp/farm.json             # opens the map. A new name starts an empty farm
    tmp/main --report tmp/farm.json    # prints the paddocks, the warnings and the priced list

The farm is saved in its file as you change it. Move with the arrows, and press Space at each corner of a fence. The cursor snaps to a fence that passes through its cell or is drawn under it, so what you draw there joins that fence. Press `?` for all of the keys and marks.

| Key | |
|-|-|
| `f` `s` | draw new fence, or fence that's already standing |
| `w` `r` `c` | draw a stream or rock, or clear the ground |
| Space, Esc | place a peg, end the line |
| `g` `o` | put in a gate or an ungated opening. `G` and `O` mark one that's already there |
| `t` `x` `u` `U` | trough, erase, undo, redo |
| `1` to `9` | choose the kind in hand, which new fence is drawn in |
| `a` | change the piece of new wire at the cursor to the kind in hand |
| `[` `]` `<` `>` | change that kind's longest gap between posts, and its strands of wire |
| `e` | the page of kinds and prices |
| `+` `-` `z` | zoom in, out, and to the whole farm |
| `n` `p` `q` | next warning, report, quit |

If the cursor is on the same piece of fence at both pegs, the line runs along that piece and buys nothing, even where another fence is nearer. The exception is a peg that goes to a joint that isn't on the piece, so that you can close a gap beside it.

While the cursor and the zoom are as they were when you put in a gate or an opening, `g`, `G`, `o`, `O` and `x` act on that one, even at a corner or a junction.

With a fence tool, a trough snaps to a fence or a joint too, but only if that moves it 10 m or less. Otherwise it goes at the cursor. One that's on a fence waters both sides.

## Kinds and prices
Each kind has a name, strands, a longest gap, a longest strain, a roll length, and prices for a roll and a line post. The farm has one price each for a braced post, a brace, a bend post and a gate. On the `e` page, move to a value with the arrows and press Enter to type it. `a` adds a kind, `x` removes one, and `u` undoes any of these.

On the map each kind has its own colour, and if there are several, its number is marked on its wire, as in `─²─`. The map's title names the kind under the cursor. If something to buy has no price, the total says "at least", and the report names it.

examples/eight-paddocks.json has two kinds with prices. A file from before there were kinds, such as examples/brook-farm.json, opens with one kind called "Fence". Once it's changed, it's saved in the new form, which the older program refuses.

## Strainers
Wire can only be pulled tight over so much, and that's a kind's longest strain. Type 20 to 5,000 whole metres on the `e` page, or nothing to unset it. It's unset for a new kind, and in a farm that was saved before there were strainers.

A longer piece of new wire is divided into the fewest equal strains that are no longer than that, and its line posts are spaced evenly within each. At each division there's a strainer, which is a braced post with two braces. The map shows it as `■`, and the report counts it under the new posts. It isn't a joint, so erasing, `a`, gates and openings act on the whole piece. Standing fence gets no strainers.

A strainer that would be on rock or in a stream goes on the edge, and each side is divided by itself. If that leaves a strain too long, there's a warning.

## Limits
- Each piece is divided into strains by itself, so a strain isn't followed round a gentle bend. Two pieces of 150 m that meet at one get no strainer, even if the longest strain is 200 m.
- Where rock or a stream moves a strainer, the piece may get more strainers than placing them by hand would need.
- From far off, a peg can snap to a fence that's well outside its cell. The cursor may then not be on a piece at the very peg that drew it, and a line to there is a new fence. Zoom in to trace that piece.
- Tracing goes by one piece at a time. A line past a junction or a gate is free only if both of its pegs land on that fence, and not on a nearer one.
- The file doesn't remember which joints are your own pegs. Where a branch is erased, a gate is taken back or two kinds become one, a bend of up to 0.2 m is taken for rounding and straightened. That can add up: erasing 50 closely spaced branches in order, from a bend of 1 degree, can move a fence by 5 m.
- Taking back a gate or an opening leaves any greater bend where you pegged it, unless it's so slight that a peg at either post would have given the same gate. That needs a bend of under about 2 degrees. Then the one that fits the fence better is kept. That can move the bend 4 m along the fence, and change the total.
- Where two fences part so slowly that they're under 0.1 m apart at a gate's post, they become one fence as far as that post, and stay so if the gate is taken back.
- The file doesn't remember where the cursor was when a gate or an opening was put in. After reopening, the keys act on one if the cursor is on it, and no other piece is nearer by more than 0.2 m.
- Only the centre of a 5 m square of stream waters a paddock. So a lane 3 m wide can cross a stream and be reported as having no water.
- A file may have a gate of any width, and it's bought as one gate. The keys only make gates of under 5 m.

## What's proved
A *piece* is a straight stretch of wire, a gate or an opening, from one joint to the next. Each proof covers every farm, and none rules out a crash or a hang. Two jobs are only tested throughout:
- Turning a key into a change: where a peg lands, which piece is chosen, and reading what's typed.
- Writing the answers in the report and on the screen, including the amounts and the words "enclosed" and "at least".

The rules:
- **Changes lose no fence.**
  - *Drawing* leaves every gate and opening where it was, and adds none. All wire still runs unbroken, though each cut in it is rounded to 0.1 m. What was standing is still standing. Wire that's rounded onto a gate or an opening gives way to it.
  - *A gate or an opening* replaces one stretch of the chosen piece, and the rest is kept. It remembers the standing fence or the kind of wire that it replaced, unless it's marked as already there.
  - *Erasing* removes just the chosen piece. If that's a new gate or opening, it puts back what was there.
  - *Changing a kind* changes just the chosen piece.
  - Afterwards, pieces of wire may be joined into one, but only if both are standing, or both are new and of one kind. That leaves no other fence hanging, and moves no wire sideways by more than about 0.2 m in one change. It can move a slight bend further than that along the fence.
  - A change that's refused leaves the farm as it was. One that's made keeps the earlier farm for undo.
  - Only tested: that a fair change is accepted, that a new line goes where it was put, a new gate's place and width, that nothing else is added or marked as standing, and that drawing changes no fence's kind.
- **Enclosure.** A paddock with an opening in its fences is never counted as enclosed. One with wire or gates all the way round it, and round the pens inside it, always is. A paddock's fences are found by following them round, and that's proved to come back to its start and to miss no turning. That this finds just the right fences for each piece of ground is only tested.
- **Braced posts.** Both ends of every piece of wire and of every gate have a post, and no joint has two. It's braced unless just two wires meet there, with a bend of 20 degrees or less. Wherever two kinds of wire meet, it's braced. Its role, its braces and whether a standing post will do all follow the rules in NOTES.md.
- **Footing.** No post is on a spot that the map gives as rock or stream. Reading the map at a spot is only tested.
- **One post to a spot.** No two posts of a piece are at the same spot, counting its strainers and its ends. Every spot that the spacing calls for still has one.
- **Gaps.** On new wire, each gap that's over its kind's limit is flagged, and no other. A gap is that long only if there's nowhere in it that a post could stand. It's measured along the fence, and rounding can put two posts up to 0.15 m further apart than that.
- **Strainers.** A piece of new wire is divided into the fewest equal strains that its kind allows, to 0.1 m, unless that would put a strainer on rock or in a stream. A strain is too long only if there's nowhere in it that a post could stand, and then it's flagged. It's measured as a gap is.
  - Each strainer is bought once, as a braced post with two braces.
  - A kind with no longest strain has no strainers, so each of its pieces is one strain. That it costs what it did before there were strainers is only tested.
- **Spacing.** Each strain is divided into the fewest equal gaps that its kind allows, to 0.1 m, unless that would put a line post on rock or in a stream. Even then, the spacing changes only at a post on the edge of one. Such a strain may get more line posts than it needs.
- **Warnings.** Every flagged gap or strain, every opening in a paddock's fence and every paddock that's found to be dry has a warning, and a line in the report. Finding the water is only tested.
- **Shopping.** The plan and the list are always those of the farm as it is now.
  - Each piece of new wire is counted once, under its own kind, with its length rounded up to 0.1 m. A kind's wire is enough for all its strands, with less than a metre over. Its rolls hold that, with less than a roll over.
  - The posts and braces are just those of the plan, and each kind has the line posts of its own pieces.
  - Each joint post, gate and length of wire is either bought or reused, and a farm that's all standing has nothing to buy.
  - A new piece that lies close beside another counts as a fence of its own. So never paying twice also depends on a traced line landing on the fence that's there, which is only tested.
- **Cost.** The total is the exact cost of all that's on the list and has a price. It's marked "at least" whenever something to buy has none. Each line's own cost, and which things are named as unpriced, are only tested.
- **Kinds.** A farm has from one to nine, no two have names that are alike, and the kind in hand is one of them. Changing one's values changes no other kind. The length of a name, and which names count as alike, are only tested.
- **Saving.** Every change marks the farm as due to be saved, and only the code that saves it can write a file. The rest of saving is only tested.
- **The cursor.** A fence counts as passing through a cell of the map however small a corner it cuts.
- **Troughs.** `t` never places one more than 10 m from the cursor. That it does place one, snaps it and takes it away again is only tested.

## What's checked as it runs
The proofs rely on these checks, and show that no change and no file gets past them.
- No two pieces cross or share a stretch. That's checked whenever one is added. A file that breaks it is refused, and if drawing ever did, that key would end in a panic.
- No piece ends on rock or in a stream. That's checked at each change to the fences or the ground, which is refused if it fails.
- New wire has just one kind, which the farm defines, and standing fence has none. A file that breaks this is refused, and so is removing a kind that's in use. If a change to the fences ever broke it, that key would end in a panic.

## What's only tested
- Where the cursor snaps to, at every angle and zoom, which is compared with the map as it's drawn. Pegs, gates, openings, troughs and erasing are tried at those places.
- That the keys act on a gate or an opening from wherever it was put in, among corners and junctions, and that taking it back from there loses no fence.
- That tracing a piece, new or standing, costs nothing, among other fences and at every zoom.
- That tracing over a straight standing fence costs nothing, even with other fences crowded along it, or dozens run across it.
- That a fence stays by its pegs as more are added. The proofs cover one change at a time, and erasing many branches can still move a slight bend, as Limits describes.
- That taking back a gate or an opening leaves a slight bend at its peg, in any direction, but for the cases in Limits.
- That a patch of rock or grass covers the cells that were marked, at every zoom.
- Joining a drawn line to the fences that it meets. Random changes in a crowded yard are measured, to see that each adds what it should, and neither moves nor invents other fence.
- That drawing over a fence leaves its kind, even where fences are crowded. Boxes of several kinds are compared with a model that gives each length the kind that was drawn there first.
- Areas and water, which are compared with a flood fill, and that stock can't walk out of an enclosed paddock among slanting pens.
- That the map shows strainers, and that a kind's mark keeps clear of them.
- The wording of the report, and the screen and its keys, including undo and redo through a whole history.
- That a saved farm reads back the same, that an older file gives the quantities that it did, that a file that can't be read is left alone, and saving with a failing disk or two copies that share a file.
- A farm of 10,000 paddocks that fills the map, in one kind or nine, or with 80,800 strainers, which takes a second or two to report on. With a trough in each, it takes about five.

NOTES.md has the rules that were chosen where SPEC.md is silent.
