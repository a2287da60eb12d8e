# Pasture Fence Planner

This program tells you what a fence will take to build, and what it will cost. You draw fences over a map of your farm, in the terminal. It finds the paddocks, places the posts and braces, and lists what to buy beyond what's already standing. It warns you of a paddock that's open or has no water, and of posts that rock or a stream forces too far apart.

## Your first farm

Build the program, and open a file that doesn't exist yet. The farm is saved there as you change it.

    stet build
    tmp/main tmp/farm.json

The arrows or `h` `j` `k` `l` move the cursor 10 m, and their capitals move it 50 m. Space places a peg, and a fence runs from each peg to the next until you press Esc. Type these keys, minding the capitals.

1. Fence a field of 200 m by 150 m: Space `LLLL` Space `JJJ` Space `HHHH` Space `KKK` Space Esc.
2. Divide it in two: `LL` Space `JJJ` Space Esc.
3. Put a gate in the dividing fence, and a trough in the west paddock: `Kg` `Ht`.
4. Open the page of prices, and price a roll of wire and a line post: `e` `lllll` Enter `90` Enter `l` Enter `7.50` Enter.
5. Price a braced post, a brace, a bend post and a gate, and go back to the map: `j` Enter `28` Enter `j` Enter `12` Enter `j` Enter `15` Enter `j` Enter `140` Enter Esc.

A terminal of 80 by 24 now shows this.

```
╭ Map: 10 m a step ────────────────────────────────╮ In hand: 1 Fence
│· · · · · · · · · · · · · · · · · · · · · · · · · │ 4 strands, gaps to 6 m
│· · · · · · · · · · · · · · · · · · · · · · · · · │╭ To buy ──────────────────╮
│· · ■───────────────────■───────────────────■ · · ││Wire               3,384 m│
│· · │ · · · · · · · · · │ · · · · · · · · · │ · · ││Braced posts             8│
│· · │ · · · · · · · · · │ · · · · · · · · · │ · · ││Braces                  12│
│· · │ · · · · · · · · · │ · · · · · · · · · │ · · ││Bend posts               0│
│· · │ · · · · · · · · · │ · · · · · · · · · │ · · ││Line posts             135│
│· · │ · · · · · · · · · │ · · · · · · · · · │ · · ││Gates                    1│
│· · │ · · · · · · · · · │ · · · · · · · · · │ · · ││Total             2,150.50│
│· · │ · · · · 1 · · · · │ · · · · 2 · · · · │ · · │╰──────────────────────────╯
│· · │ · · · · · · · · · │ · · · · · · · · · │ · · │╭ Paddocks ────────────────╮
│· · │ · · · · · · · · · │ · · · · · · · · · │ · · ││1 1.50 ha           trough│
│· · │ · · · · T · · · · G · · · · · · · · · │ · · ││2 1.50 ha         NO WATER│
│· · │ · · · · · · · · · │ · · · · · · · · · │ · · ││                          │
│· · │ · · · · · · · · · │ · · · · · · · · · │ · · ││                          │
│· · │ · · · · · · · · · │ · · · · · · · · · │ · · ││                          │
│· · │ · · · · · · · · · │ · · · · · · · · · │ · · ││                          │
│· · ■───────────────────■───────────────────■ · · ││                          │
│· · · · · · · · · · · · · · · · · · · · · · · · · ││                          │
│· · · · · · · · · · · · · · · · · · · · · · · · · │╰──────────────────────────╯
╰──────────────────────────────────────────────────╯ 1 warning: press n
Drawing new fence at 70 m east, 120 m south, on grass
Space peg  g gate  t trough  x erase  u undo  e kinds  p report  ? help  q quit
```

Press `q` to quit, and print the report.

    tmp/main --report tmp/farm.json

```
Paddocks
  1        1.50 ha  enclosed  trough    from 20 m east, 20 m south
  2        1.50 ha  enclosed  NO WATER  from 120 m east, 20 m south

Warnings
  Paddock 2 has no water.

New posts
  End                      0
  Corner                   4
  Junction                 2
  Gate                     2
  Bend                     0
  Change                   0
  Strainer                 0
  Line                   135

To buy for 846 m of new fence
                                         Price             Cost
  Fence (4 strands, posts at most 6 m apart)
    Fence                    846 m
    Wire                   3,384 m
    Rolls of 500 m               7       90.00           630.00
    Line posts                 135        7.50         1,012.50
  Braced posts                   8       28.00           224.00
  Braces                        12       12.00           144.00
  Bend posts                     0
  Gates                          1      140.00           140.00
  Total                                                2,150.50

Standing, and reused
  Fence                  0 m
  Joint posts              0
  Gates                    0
```

## Going further

Press `?` for all of the keys, and the marks on the map. These are the ones that you'll want next.

| Key | What it does |
|-|-|
| `s` `f` | Draw fence that's already standing, which costs nothing, or go back to new fence. |
| `w` `r` `c` | Draw a stream or rock, or clear the ground. |
| `g` `o` | Put in a gate or an ungated opening. `G` and `O` mark one that's already there. |
| `x` `u` `U` | Erase, undo and redo. `x` on a new gate or opening puts the fence back. |
| `1` to `9`, `a` | Choose the kind of fence to draw in, and change the wire at the cursor to that kind. |
| `+` `-` `z` | Zoom in, out, and to the whole farm. |
| `n` `p` | Go to the next warning, or show the report. |

The cursor snaps to a fence that it's on, so what you draw there joins that fence. A *piece* is a straight stretch of wire, a gate or an opening, from one joint to the next, and the keys act on one piece at a time.

A farm starts with one kind of fence, and `a` on the `e` page adds more, up to nine. Each has its own strands, longest gap between posts, rolls and prices. It can also have a longest *strain*, which is as much wire as can be pulled tight. A longer piece then gets braced posts along it, called *strainers*. If something to buy has no price, the total says "at least", and the report names it.

There are two more farms to try in examples/. Open a copy, since changes are saved. NOTES.md has the exact rules.

## Limits
These begin with the ones that you're likeliest to meet.

- A strain isn't followed round a gentle bend. A long fence of short pieces can have no strainer, and no warning.
- Only the centre of a 5 m square of stream waters a paddock. A stream under a shared fence may water just one side, and a 3 m lane across one may be reported as dry.
- `x` on a gate or an opening that was marked as already there leaves a hole. The paddock drops out of the report, with no warning.
- Taking back a gate or an opening leaves the kind that it was cut from. If you've changed the wire on both sides, you then buy 4 m of the old kind, with its own posts.
- A gate fills a piece that's under 5 m, so it can be too narrow to use, with no warning. A file may have a gate of any width, and it's bought as one gate.
- Rock or a stream can cost more strainers or line posts than placing them by hand would.
- On the map, a gap's `!` can hide a strainer. It's still bought.
- Even at 10 m a step, a peg can snap to a fence outside its cell. Repeating that peg may then miss the piece that it drew, and buy a new fence. Zoom in to trace that piece.
- Tracing goes by one piece at a time. A line past a junction or a gate is free only if both pegs land on that fence, and not on a nearer one.
- After reopening a farm, the keys act on a gate or an opening only if the cursor is on it, and may take a nearer piece.
- The file doesn't record which joints are your pegs. Erasing a branch, taking back a gate or making two kinds one straightens a bend of up to 0.2 m there, which can change the total. Erasing 50 close branches from a bend of 1 degree can move a fence by 5 m.
- Taking back a gate or an opening at a bend of under about 2 degrees can move the bend 4 m along the fence, and change the total.
- Two fences that are under 0.1 m apart at a gate's post become one as far as that post, even once the gate is taken back.
- Undo keeps every earlier map. With a stream down the far side of the largest one, 300 more pegs of stream take 1.2 GB of memory.

## What's proved
Each proof covers every farm, but none rules out a crash or a hang.

- **Changes lose no fence.** Drawing keeps every gate and opening and all that's standing. Wire stays unbroken, though its cuts are rounded, unless it's rounded onto a gate or an opening. A new one of those replaces one stretch of the chosen piece, and remembers what was there. Erasing and changing a kind affect just the chosen piece. Pieces that are alike may then be joined, which moves no wire sideways by more than about 0.2 m in one change.
- **Undo.** A change that's refused leaves the farm as it was, and one that's made keeps the earlier farm.
- **Enclosure.** A paddock with an opening in its fences is never counted as enclosed, and one with wire or gates all round always is. The walk round its fences comes back to its start, and misses no turning.
- **Posts.** Both ends of every wire and gate have one post, which is braced unless just two wires meet there at a gentle bend with no change of kind. Its role, its braces and its reuse follow NOTES.md. No post is on a spot that the map gives as rock or stream, and no two posts of a piece share a spot.
- **Spacing.** A piece of new wire has the fewest equal strains, and a strain the fewest equal gaps, that its kind allows, to 0.1 m, unless rock or a stream is in the way. Just those that are over the limit are flagged, and one is that long only if no post could stand in it. Rounding can put two posts up to 0.15 m further apart than is measured.
- **Warnings.** Every flagged gap or strain, every opening in a paddock's fence and every paddock that's found to be dry has a warning in the report.
- **Shopping.** The list is always that of the farm as it is now. Each piece of new wire is counted once, under its own kind, with less than a metre and less than a roll over for each kind. The posts and braces are just those of the plan, with two braces for each strainer. A farm that's all standing has nothing to buy.
- **Cost.** The total is the exact cost of all that's on the list and has a price. It's marked as incomplete whenever something to buy has none.
- **Kinds.** A farm has from one to nine, no two have names that are alike, and the kind in hand is one of them. Changing one's values changes no other kind.
- **Saving.** Every change marks the farm as due to be saved, and only the code that saves it can write a file.
- **The cursor.** A fence counts as passing through a cell however small a corner it cuts. No trough is placed more than 10 m from the cursor.

Three more rules are checked on every change and every file, and the proofs show that nothing gets past those checks. No two pieces cross or share a stretch, no piece ends on rock or in a stream, and new wire has one of the farm's kinds while standing fence has none. A file that breaks one is refused. So is a change, unless the program is at fault, and then that key ends in a panic.

## What's only tested
- **Turning a key into a change.** That covers where a peg or a trough lands, which piece is chosen, which ground a patch covers, and reading what's typed, including which names are too long or alike.
- **What a change adds.** A fair change is accepted, a line or a gate goes where it was put, and nothing else is added, marked as standing or given another kind. A fence stays by its pegs over many changes, but for the limits above.
- **Tracing a fence is free.** A new piece close beside another counts as a fence of its own, so never paying twice depends on this too.
- **Finding things on the map.** That covers the ground at a spot, just the right fences for each paddock, and its area and water.
- **Showing the answers.** That covers the screen and the report's wording and amounts, each line's own cost, and which things are named as unpriced.
- **The rest of saving and undo.** A saved farm reads back the same, an older file gives the quantities that it did, and one that can't be read is left alone. Saving is tried with a failing disk and with two copies that share a file, and undo and redo through a whole history.
- **Size.** A farm of 10,000 paddocks that fills the map takes a second or two to report on.
