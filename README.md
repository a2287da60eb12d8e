# Pasture Fence Planner

Draw fences over a map of your farm, in the terminal. As you draw, it finds the paddocks, places the posts, and lists what to buy beyond what's already standing, with its cost. A farm can have up to nine kinds of fence.

```
╭ Map: 10 m a step ─ Cursor on Electric ───────────╮ In hand: 2 Electric
│· · · · · · · · ~~· · · · · · · · · · · · · · · · │ 2 strands, gaps to 12 m
│· ■═════════════════════■═════════════════════■ · │╭ To buy ──────────────────╮
│· ║ · · · · · · ~~· · · ² · · · · · · · · · · ║ · ││Wire                 834 m│
│· ║ · · · · · · ~~· · · │ · · · · · · · T · · ║ · ││Braced posts            10│
│· ║ · · · · · ~~~~· · · G · · · · · 2 · · · · ║ · ││Braces                  10│
│· ║ · · · · · ~~· · · · ² · · · · · · · · · · ║ · ││Bend posts               0│
│· G · · · · · ~~· · · · │ · · · · · · · · · · ║ · ││Line posts              30│
│· ║ · · · · ~~~~· · · · │ · · · · · ▲▲▲▲▲▲· · ║ · ││Gates                    3│
│· ║ · · · · ~~1 · · · · ■─¹───G────¹─!────────■ · ││Total             1,243.20│
│· ║ · · · · ~~· · · · · │ · · · · · · · · · · ║ · │╰──────────────────────────╯
│· ║ · · · ~~~~· · · · · ² · · · · · · · · · · ║ · │╭ Paddocks ────────────────╮
│· ║ · · · ~~~~· · · · · │ · · · · · · · · · · ║ · ││1 1.76 ha           stream│
│· ║ · · · · ~~· · · · · │ · · · · 3 · · · · · ■ · ││2 0.77 ha           trough│
│· ║ · · · · ~~· · · · · G · · · · · · · · ·⢀⠔⠊· · ││3 0.84 ha         NO WATER│
│· ║ · · · · ~~· · · · · ² · · · · · · · ·⡠⠔⠁· · · ││                          │
│· ║ · · · · ~~· · · · · │ · · · · · · ⢀⡠⠊ · · · · ││                          │
│· ║ · · · ~~~~· · · · · │ · · · · · ⢀⠔⠁ · · · · · ││                          │
│· ■═════════════════════■═════════■⠊⠁ · · · · · · ││                          │
│· · · · ~~~~· · · · · · · · · · · · · · · · · · · ││                          │
│· · · · · · · · · · · · · · · · · · · · · · · · · │╰──────────────────────────╯
╰──────────────────────────────────────────────────╯ 2 warnings: press n
Drawing new fence at 120 m east, 110 m south, on grass
Space peg  g gate  t trough  x erase  u undo  e kinds  p report  ? help  q quit
```

## Running it

    stet build
    cp examples/brook-farm.json tmp/farm.json
    tmp/main tmp/farm.json             # opens the map. A new name starts an empty farm
    tmp/main --report tmp/farm.json    # prints the paddocks, the warnings and the priced list

The farm is saved in its file as you change it. Move with the arrows, and press Space at each corner of a fence. The cursor snaps to a fence that passes through its cell or is drawn under it, so what you draw there joins that fence. Press `?` for all of the keys and marks.

| Key | |
|-|-|
| `f` `s` | draw new fence, or fence that's already standing |
| `w` `r` `c` | draw a stream or rock, or clear the ground |
| Space, Esc | place a peg, end the line |
| `g` `o` | put in a gate or an ungated opening. `G` and `O` mark one that's already there |
| `t` `x` `u` `U` | trough, erase, undo, redo |
| `1` to `9` | choose the kind in hand, which new fence is drawn in |
| `a` | change the piece of new wire at the cursor to the kind in hand |
| `[` `]` `<` `>` | change that kind's longest gap between posts, and its strands of wire |
| `e` | the page of kinds and prices |
| `+` `-` `z` | zoom in, out, and to the whole farm |
| `n` `p` `q` | next warning, report, quit |

## Kinds and prices
Each kind has a name, strands, a longest gap, a longest strain, a roll length, and prices for a roll and a line post. The farm has one price each for a braced post, a brace, a bend post and a gate. On the `e` page, move to a value with the arrows and press Enter to type it. `a` adds a kind, `x` removes one, and `u` undoes any of these.

On the map each kind has its own colour, and if there are several, its number is marked on its wire, as in `─²─`. The map's title names the kind under the cursor. If something to buy has no price, the total says "at least", and the report names it.

examples/eight-paddocks.json has two kinds with prices. A file from before there were kinds, such as examples/brook-farm.json, opens with one kind called "Fence". Once it's changed, it's saved in the new form, which the older program refuses.

## Strainers
Wire can only be pulled tight over so much, and that's a kind's longest strain. Type 20 to 5,000 whole metres on the `e` page, or nothing to unset it. It's unset for a new kind, and in a farm that was saved before there were strainers.

A longer piece of new wire is divided into the fewest equal strains that are no longer than that, and its line posts are spaced evenly within each. At each division there's a strainer, which is a braced post with two braces. The map shows it as `■`, and the report counts it under the new posts. It isn't a joint, so erasing, `a`, gates and openings act on the whole piece. Standing fence gets no strainers.

A strainer that would be on rock or in a stream goes on the edge, and each side is divided by itself. If that leaves a strain too long, there's a warning.

## Limits
- Each piece is divided into strains by itself, so a strain isn't followed round a gentle bend. Two pieces of 150 m that meet at one get no strainer, even if the longest strain is 200 m.
- Where rock or a stream moves a strainer, the piece may get more strainers than placing them by hand would need.
- The file doesn't remember which joints are your own pegs. Where a branch is erased, a gate is taken back or two kinds become one, a bend of up to 0.2 m is taken for rounding and straightened. That can add up: erasing 50 closely spaced branches in order, from a bend of 1 degree, can move a fence by 5 m.
- Only the centre of a 5 m square of stream waters a paddock. So a lane 3 m wide can cross a stream and be reported as having no water.
- A file may have a gate of any width, and it's bought as one gate. The keys only make gates of under 5 m.

## What's proved
Each proof covers every farm, and each says below where it stops. None of them rules out a crash or a hang.

- **Changes lose no fence.** Which change a key makes, and to which piece, is only tested.
  - *Drawing* leaves every gate and opening where it was, and adds none. Every piece of wire still runs unbroken from end to end, though each cut in it is rounded to 0.1 m. What was standing is still standing. Wire that's rounded onto an existing gate or opening gives way to it.
  - *A gate or an opening* takes one stretch of the chosen piece, and everything else survives in the same way. Unless it's marked as already there, what stood in its place is remembered, or else the kind that it was cut from.
  - *Erasing* removes the chosen piece, or takes back the gateway that's planned in it, and no other. A gateway that's taken back from new wire leaves the kind that it remembers.
  - *Changing a kind* gives it to the chosen piece, and to no other.
  - After drawing, erasing or changing a kind, pieces of wire are joined into one only if they're alike: both standing, or both new and of one kind. That moves none of them by more than about 0.2 m in one change, and leaves no other fence hanging.
  - A change that's refused leaves the farm as it was. One that's made keeps the farm before it for undo.
  - That a fair change is accepted, that a new line or gate goes where it was put, that nothing else is added or marked as standing, and that drawing changes no fence's kind, are only tested.
- **Enclosure.** A paddock with an opening in any piece that it's beside is never called enclosed. One with wire or gates all the way round it, and round the pens inside it, always is.
  - Each side of every piece is on exactly one ring. A ring closes on itself, and at each corner it takes the next piece round, so it passes none by.
  - Each clockwise ring is a paddock's outline. Any other, such as the outside of a pen, goes to the paddock that's on the near side of the first fence to its west. Points on the map are placed by the same rule.
  - That these rules pick out just the fences round a piece of ground is geometry that's only tested, and so is telling which way a ring goes.
- **Braced posts.** Both ends of every piece of wire and of every gate have a post in the plan, and no joint has two. It's braced unless just two wires meet there, with a bend of 20 degrees or less. Wherever two kinds of wire meet, it's braced. Its sort, its braces and whether a standing post will do all follow from the pieces that meet there, by the rules in NOTES.md.
- **Footing.** No post in a plan is on a spot that the map gives as rock or stream. Reading the map at a spot is only tested.
- **Gaps.** On new wire, the plan flags each gap that's over the limit for that piece's kind, and no other. The limit is measured along the fence, and rounding can put two posts up to 0.15 m further apart than that. A gap is over the limit only if there's nowhere in it that a post could stand.
- **Spacing.** A piece with no strainer is one strain. Two gaps in a strain differ by at most 0.1 m, unless there's a post on the edge of rock or a stream between them. Where the ground allows it, the whole strain has the fewest equal gaps that the limit does. That no post is wasted beside rock or a stream is only tested.
- **Strainers.** Where the ground allows it, a piece of new wire has the fewest equal strains that its kind's longest strain does, to 0.1 m, with a strainer at each division. A strain is longer only if there's nowhere in it that a post could stand, and then it's flagged. It's measured as a gap is.
  - Each strainer is bought once, as a braced post with two braces, and no other post of its piece is at the same spot.
  - A kind with no longest strain has no strainers, and each of its pieces is spaced as a whole. That this gives the posts and the cost that it did before there were strainers is only tested.
- **Warnings.** Every flagged gap or strain, every opening in a paddock's fence and every paddock that's found to be dry has a warning, and each warning is a line of the report. Finding the water, the wording and the screen are only tested.
- **Shopping.** Each piece of wire that isn't standing is counted once, under its own kind. A kind's wire is enough for all its strands, with less than a metre over, and its rolls hold that, with less than a roll over. Each piece's length is rounded up to 0.1 m. The posts and braces are just those of the plan, and each kind has the line posts of its own pieces. Each joint post, gate and length of wire is either bought or reused, and a farm that's all standing has nothing to buy. The plan and the list are always those of the farm as it is now. Putting the numbers on the page is only tested.
- **Cost.** The total is the exact cost of all that's on the list and has a price. It says "at least" whenever something to buy has none, and the report has that total. Writing out the amount, each line's price and cost, naming what's unpriced and the total on the screen are only tested.
- **Kinds.** A farm has from one to nine, no two have names that are alike, and the kind in hand is one of them. Changing one changes no other, and a change that's refused leaves the farm as it was. Reading what's typed, the length of a name and which names count as alike are only tested.
- **Saving.** Every change marks the farm as due to be saved, and only one function can write a file. The rest of saving is only tested.
- **Corners.** A fence with any spot in a cell counts as passing through it, however small a corner it cuts. Working out the cursor's cell, and the rest of snapping, are only tested.

## What's checked as it runs
The proofs rely on these checks, and show that no change and no file gets past them.
- No two pieces cross or share a stretch. That's checked whenever one is added. A file that breaks it is refused, and if drawing ever did, that key would end in a panic.
- No piece ends on rock or in a stream. That's checked at each change to the fences or the ground, which is refused if it fails.
- New wire has just one kind, which the farm defines, and standing fence has none. A file that breaks this is refused, and so is removing a kind that's in use. If a change to the fences ever broke it, that key would end in a panic.

## What's only tested
- Where the cursor snaps to, at every angle and zoom, which is compared with the map as it's drawn. Pegs, gates, openings, troughs and erasing are tried at those places.
- That tracing over a straight standing fence costs nothing, even with other fences crowded along it, or dozens run across it.
- That a fence stays by its pegs as more are added. The proofs cover one change at a time, and erasing many branches can still move a slight bend, as Limits describes.
- That a patch of rock or grass covers the cells that were marked, at every zoom.
- Joining a drawn line to the fences that it meets. Random changes in a crowded yard are measured, to see that each adds what it should, and neither moves nor invents other fence.
- That drawing over a fence leaves its kind, even where fences are crowded. Boxes of several kinds are compared with a model that gives each length the kind that was drawn there first.
- Areas and water, which are compared with a flood fill, and that stock can't walk out of an enclosed paddock among slanting pens.
- That the map shows strainers, and that a kind's mark keeps clear of them.
- The wording of the report, and the screen and its keys, including undo and redo through a whole history.
- That a saved farm reads back the same, that an older file gives the quantities that it did, that a file that can't be read is left alone, and saving with a failing disk or two copies that share a file.
- A farm of 10,000 paddocks that fills the map, in one kind or nine, or with 80,800 strainers, which takes a second or two to report on. With a trough in each, it takes about five.

NOTES.md has the rules that were chosen where SPEC.md is silent.
