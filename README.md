# Pasture Fence Planner

Draw fences over a map of your farm, in the terminal. As you draw, it finds the paddocks, places the posts, and lists what to buy beyond what's already standing.

```
╭ Map: 10 m a step ────────────────────────────────╮╭ To buy ──────────────────╮
│· · · · · · · · ~~· · · · · · · · · · · · · · · · ││4 strands, gaps to 6 m    │
│· ■═════════════════════■═════════════════════■ · ││Wire               1,032 m│
│· ║ · · · · · · ~~· · · │ · · · · · · · · · · ║ · ││Braced posts            10│
│· ║ · · · · · · ~~· · · │ · · · · · · · T · · ║ · ││Braces                  10│
│· ║ · · · · · ~~~~· · · G · · · · · 2 · · · · ║ · ││Bend posts               0│
│· ║ · · · · · ~~· · · · │ · · · · · · · · · · ║ · ││Line posts              36│
│· G · · · · · ~~· · · · │ · · · · · · · · · · ║ · ││Gates                    3│
│· ║ · · · · ~~~~· · · · │ · · · · · ▲▲▲▲▲▲· · ║ · │╰──────────────────────────╯
│· ║ · · · · ~~1 · · · · ■─────G──────!────────■ · │╭ Paddocks ────────────────╮
│· ║ · · · · ~~· · · · · │ · · · · · · · · · · ║ · ││1 1.76 ha           stream│
│· ║ · · · ~~~~· · · · · │ · · · · · · · · · · ║ · ││2 0.77 ha           trough│
│· ║ · · · ~~~~· · · · · │ · · · · · · · · · · ║ · ││3 0.84 ha         NO WATER│
│· ║ · · · · ~~· · · · · │ · · · · 3 · · · · · ■ · ││                          │
│· ║ · · · · ~~· · · · · G · · · · · · · · ·⢀⠔⠊· · ││                          │
│· ║ · · · · ~~· · · · · │ · · · · · · · ·⡠⠔⠁· · · ││                          │
│· ║ · · · · ~~· · · · · │ · · · · · · ⢀⡠⠊ · · · · ││                          │
│· ║ · · · ~~~~· · · · · │ · · · · · ⢀⠔⠁ · · · · · ││                          │
│· ■═════════════════════■═════════■⠊⠁ · · · · · · ││                          │
│· · · · ~~~~· · · · · · · · · · · · · · · · · · · ││                          │
│· · · · · · · · · · · · · · · · · · · · · · · · · │╰──────────────────────────╯
╰──────────────────────────────────────────────────╯ 2 warnings: press n
Drawing new fence at 120 m east, 90 m south, on grass
Space peg  g gate  t trough  x erase  u undo  p report  ? help  q quit
```

## Running it

    stet build
    cp examples/brook-farm.json tmp/farm.json
    tmp/main tmp/farm.json             # opens the map. A new name starts an empty farm
    tmp/main --report tmp/farm.json    # prints the paddocks, the warnings and the shopping list

The farm is saved in its file as you change it. Move with the arrows, and press Space at each corner of a fence. The cursor snaps to a fence that passes through its cell or is drawn under it, so what you draw there joins that fence. Press `?` for all of the keys and marks.

| Key | |
|-|-|
| `f` `s` | draw new fence, or fence that's already standing |
| `w` `r` `c` | draw a stream or rock, or clear the ground |
| Space, Esc | place a peg, end the line |
| `g` `o` | put in a gate or an ungated opening. `G` and `O` mark one that's already there |
| `t` `x` `u` `U` | trough, erase, undo, redo |
| `[` `]` `<` `>` | change the longest gap between posts, and the strands of wire |
| `+` `-` `z` | zoom in, out, and to the whole farm |
| `n` `p` `q` | next warning, report, quit |

## What's proved
- **Wire.** It's enough for every strand of the pieces of fence that aren't standing, counting each once, with less than a metre over. No two pieces share a stretch, which is checked whenever one is added.
- **Footing.** No post in a plan is on a spot that the map gives as rock or stream.
- **Gaps.** On a new fence, the plan flags each gap that's over the limit. A gap is over the limit only if there's nowhere in it that a post could stand.
- **Enclosure.** A paddock is called enclosed exactly when wire or a gate runs from each of its corners to the next, all the way round it and round any pen inside it. Finding those corners is only tested.
- **Braces.** Given the fences that meet at a post, it's braced unless it just carries one wire round a gentle bend, and a new braced post comes with a brace. No post or brace is bought where those fences are all standing unchanged. Gathering those fences and measuring the bend are only tested.
- **Corners.** A fence with any spot in a cell counts as passing through it, however small a corner it cuts. Working out the cursor's cell, and the rest of snapping, are only tested.

## What's only tested
- Where the cursor snaps to, at every angle and zoom, which is compared with the map as it's drawn. Pegs, gates, openings, troughs and erasing are tried at those places.
- That tracing over a straight standing fence costs nothing, even with other fences crowded along it.
- Joining a drawn line to the fences that it meets, measuring lengths, and reading the ground at a spot.
- Areas and the finding of paddocks, which are compared with a flood fill, and their water.
- That posts are evenly spaced, the rest of the shopping list, and the wording of the report.
- The screen and its keys, and saving, including a failing disk and two copies that share a file.
- A farm of 10,000 paddocks that fills the map, which takes about a second to report on.

NOTES.md has the rules that were chosen where SPEC.md is silent.
