# Reviews

## 2027-01-09, after strainers
Places are metres east and south. The kinds and prices are those of examples/eight-paddocks.json, with no fences, and with Boundary's longest strain set to 200 m. Boundary is in hand and a step is 10 m, unless a case says otherwise. Each case was typed into the built program, and read from its saved file and its report.

### Bugs, worst first
**1. Tracing a fence by the very pegs that drew it can buy it again.**
- *Input:* With `s`, draw (510, 470) to (100, 520). Draw a second standing line through (380, 330), (220, 500) and (260, 340), whose middle peg joins the first. Then with `f`, draw (380, 330) to (220, 500).
- *Right answer:* Nothing to buy, and 0.00. The standing piece passes through the cursor's cell at both pegs, and rules 2 and 9 of NOTES.md say that tracing it is free.
- *What it did:* It bought 232.5 m of new fence for 809.00, all of it within 3 m of the standing piece. It also reported a new dry paddock of 285 m² between the two.
- *With new fence:* Draw the same two lines with `f`, for 2,821.00, and then repeat the second line's three pegs. Rule 1 says that the total stays. It became 3,630.00.
- *With just two fences, at 50 m a step:* Draw Electric from (700, 450) to (150, 500), and standing fence from (550, 350) to (450, 500), which joins it. The total is 355.00. Repeat those last two pegs with `f` and Boundary. It bought 180.4 m, for a total of 1,043.80, and the second peg no longer joined any fence.
- It's rare. Repeating the last line of a random farm bought more than three steps of fence in 7 of 4,000 tries.

**2. From close up, `x` after `g` at a corner erases a whole side, and leaves the gate.**
- *Input:* Draw round the rectangle from (20, 20) to (420, 320), for 4,616.00. With the cursor on (20, 20), type `++gx`.
- *Right answer:* The rectangle again, and 4,616.00. The cursor hasn't moved, and is on the new gate's post. The help says that `x` takes back a new gate, "or else" erases fence. It does so at 5 m a step.
- *What it did:* The gate stayed, from (20, 20) to (24, 20), and all 300 m of the west side was erased, with no message. The paddock was gone, and the total was 3,805.00. `u` brings it back.
- It's the same at all four corners, at 2 m and 1 m a step. `++gg` buys two gates there. `++og` adds a gate to the other side, and leaves the opening open.

**3. Taking back a gate at a slight bend moves the bend by 4 m, and changes the cost.**
- *Input:* Draw through (20, 30), (410, 20) and (610, 20). That has one strainer, and costs 1,954.50. With the cursor on (410, 20), type `gx`.
- *Right answer:* The fence as it was pegged, and 1,954.50, as in the ticket's case 3. README.md allows a bend of up to 0.2 m to be straightened, but this one is 3.4 m off the straight line.
- *What it did:* The bend's post moved to (406, 20.1). The 200 m piece became 204 m, and got a strainer of its own. The total was 2,014.00.

### For the owner to decide
These follow README.md or NOTES.md, but could hurt.
- **Gentle bends can leave a very long strain, with no warning.** Peg a fence from (20, 20) to (1,350, 30), with a peg every 190 m that's at 20 and 30 m south by turns. It's 1,332 m of wire with six unbraced bend posts, no strainer and no warning. The ticket accepts that a strain isn't followed round a bend. Should there be a warning?
- **Rock or a stream can cost a post that isn't needed.** With a longest strain of 220 m, draw (20, 20) to (620, 20) over rock from (400, 10) to (420, 30). It buys three strainers, though two would do, at 225 and 430 m east. Electric from (20, 20) to (120, 20), over a stream at 110 m east, buys nine line posts where eight would do.
- **A strainer on the bank of a stream can be hidden.** Draw (100, 20) to (440, 20) over a stream at 270 m east, and press `z`. The one strainer is bought, but the gap's `!` covers it on the map.
- **A stream under a shared fence waters only one side.** Divide a paddock at 120 m east, and draw a stream along part of that fence. The east paddock has half of the stream's width, and is reported as having no water. So is a 3 m lane that crosses a stream.
- **Erasing branches can move a fence.** README.md's case of 50 branches on a bend of 1 degree ended as one straight piece, over 4 m from the bend.
- **A file may have a gate of any width.** One of 900 m cost 220.00 with its posts, and had no warning.

### What else was tried, and was right
- The ticket's cases 1 to 4 and 6 to 8, in part. Erasing a piece and changing a strain, and then undoing and redoing both.
- 600 random farms, typed at six zooms, with rock, streams, gates, two kinds and standing fence. None panicked. The numbers of long gaps and long strains matched a separate model, and so did the strainers and line posts where the fences were all on grass.
- Odd entries for a strain and a roll, such as `200mm`, `2,00`, `1,000` and `2e2`.
- Files that are cut short, empty, doubled, nested, misspelt, out of range or of another version, which were all refused.
- Saving through a link and a dangling link, into a missing folder, and with the file replaced or removed while it's open. Five ways to be stopped just after a change, by a signal or a closed terminal, and Ctrl-C. No work was lost.
- 10,000 paddocks with 80,800 strainers and 0.5 m gaps, and 1,010 km of fence over stripes of rock. Each report took under 4 s, and a line right across the map took about 2 s.
