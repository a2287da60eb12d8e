# Reviews

## 2027-01-09, after strainers
Places are metres east and south. The kinds and prices are those of examples/eight-paddocks.json, with no fences, and with Boundary's longest strain set to 200 m. Boundary is in hand and a step is 10 m, unless a case says otherwise. Each case was typed into the built program, and read from its saved file and its report.

### Bugs, worst first
**1. Tracing a fence by the very pegs that drew it can buy it again.**
- *Input:* With `s`, draw (510, 470) to (100, 520). Draw a second standing line through (380, 330), (220, 500) and (260, 340), whose middle peg joins the first. Then with `f`, draw (380, 330) to (220, 500).
- *Right answer:* Nothing to buy, and 0.00. The standing piece passes through the cursor's cell at both pegs, and rules 2 and 9 of NOTES.md say that tracing it is free.
- *What it did:* It bought 232.5 m of new fence for 809.00, all of it within 3 m of the standing piece. It also reported a new dry paddock of 285 m² between the two.
- *With new fence:* Draw the same two lines with `f`, for 2,821.00, and then repeat the second line's three pegs. Rule 1 says that the total stays. It became 3,630.00.
- *With just two fences, at 50 m a step:* Draw Electric from (700, 450) to (150, 500), and standing fence from (550, 350) to (450, 500), which joins it. The total is 355.00. Repeat those last two pegs with `f` and Boundary. It bought 180.4 m, for a total of 1,043.80, and the second peg no longer joined any fence.
- It's rare. Repeating the last line of a random farm bought more than three steps of fence in 7 of 4,000 tries.

**2. From close up, `x` after `g` at a corner erases a whole side, and leaves the gate.**
- *Input:* Draw round the rectangle from (20, 20) to (420, 320), for 4,616.00. With the cursor on (20, 20), type `++gx`.
- *Right answer:* The rectangle again, and 4,616.00. The cursor hasn't moved, and is on the new gate's post. The help says that `x` takes back a new gate, "or else" erases fence. It does so at 5 m a step.
- *What it did:* The gate stayed, from (20, 20) to (24, 20), and all 300 m of the west side was erased, with no message. The paddock was gone, and the total was 3,805.00. `u` brings it back.
- It's the same at all four corners, at 2 m and 1 m a step. `++gg` buys two gates there. `++og` adds a gate to the other side, and leaves the opening open.

**3. Taking back a gate at a slight bend moves the bend by 4 m, and changes the cost.**
- *Input:* Draw through (20, 30), (410, 20) and (610, 20). That has one strainer, and costs 1,954.50. With the cursor on (410, 20), type `gx`.
- *Right answer:* The fence as it was pegged, and 1,954.50, as in the ticket's case 3. README.md allows a bend of up to 0.2 m to be straightened, but this one is 3.4 m off the straight line.
- *What it did:* The bend's post moved to (406, 20.1). The 200 m piece became 204 m, and got a strainer of its own. The total was 2,014.00.

### For the owner to decide
These follow README.md or NOTES.md, but could hurt.
- **Gentle bends can leave a very long strain, with no warning.** Peg a fence from (20, 20) to (1,350, 30), with a peg every 190 m that's at 20 and 30 m south by turns. It's 1,332 m of wire with six unbraced bend posts, no strainer and no warning. The ticket accepts that a strain isn't followed round a bend. Should there be a warning?
- **Rock or a stream can cost a post that isn't needed.** With a longest strain of 220 m, draw (20, 20) to (620, 20) over rock from (400, 10) to (420, 30). It buys three strainers, though two would do, at 225 and 430 m east. Electric from (20, 20) to (120, 20), over a stream at 110 m east, buys nine line posts where eight would do.
- **A strainer on the bank of a stream can be hidden.** Draw (100, 20) to (440, 20) over a stream at 270 m east, and press `z`. The one strainer is bought, but the gap's `!` covers it on the map.
- **A stream under a shared fence waters only one side.** Divide a paddock at 120 m east, and draw a stream along part of that fence. The east paddock has half of the stream's width, and is reported as having no water. So is a 3 m lane that crosses a stream.
- **Erasing branches can move a fence.** README.md's case of 50 branches on a bend of 1 degree ended as one straight piece, over 4 m from the bend.
- **A file may have a gate of any width.** One of 900 m cost 220.00 with its posts, and had no warning.

### What else was tried, and was right
- The ticket's cases 1 to 4 and 6 to 8, in part. Erasing a piece and changing a strain, and then undoing and redoing both.
- 600 random farms, typed at six zooms, with rock, streams, gates, two kinds and standing fence. None panicked. The numbers of long gaps and long strains matched a separate model, and so did the strainers and line posts where the fences were all on grass.
- Odd entries for a strain and a roll, such as `200mm`, `2,00`, `1,000` and `2e2`.
- Files that are cut short, empty, doubled, nested, misspelt, out of range or of another version, which were all refused.
- Saving through a link and a dangling link, into a missing folder, and with the file replaced or removed while it's open. Five ways to be stopped just after a change, by a signal or a closed terminal, and Ctrl-C. No work was lost.
- 10,000 paddocks with 80,800 strainers and 0.5 m gaps, and 1,010 km of fence over stripes of rock. Each report took under 4 s, and a line right across the map took about 2 s.

## 2027-01-09, a second look at the same code
The kinds, prices and starting point are as above. Each case was typed into the built program. The code hasn't changed, so the three bugs above still stand.

### Bugs, worst first
**1. `x` after `g` at a corner also erases a whole side at ordinary zooms, including the one that a farm opens at.** This widens bug 2 above, which was only seen from close up, so a cure for that one should be tried here too.
- *Input:* Draw round the rectangle from (20, 20) to (410, 320), for 4,586.00. Quit, and reopen it at 80 by 24, where it's shown at 20 m a step. Type `LLKKj` to reach the north-east corner, and then `gx`. Without reopening, `-gx` at (410, 20) does the same.
- *Right answer:* The rectangle again, and 4,586.00. After `g`, the map shows the `G` at that corner, and the help says that `x` takes back a new gate. It does so there at 10 m a step.
- *What it did:* The gate stayed, from (406, 20) to (410, 20), and all 300 m of the east side was erased, with no message. The paddock was gone, and the total was 3,775.00. `u` brings it back.
- `-gg` buys two gates there. `-og` buys a gate in the east side, and leaves the paddock open.
- It happens at 10 m a step too, if the east side was drawn at 415 m from closer up. On 81 rectangles drawn at 10 m a step, it happened at 54 of the 324 corners at 20 m, at none at 50 m, and at 18 at 100 m.

**2. Two line posts can be bought for the same spot.**
- *Input:* With `w`, draw a stream from (120, 140) to (150, 120). With `f`, draw (130, 150) to (180, 60) across it.
- *Right answer:* One post in each spot, which is 23 line posts and 432.50. Leaving out the second of the pair lengthens no gap.
- *What it did:* It bought 24 line posts, for 440.00. Two of them are at (142.5, 127.5). The report gives only the count, so the places were traced from the plan in a test that isn't committed.
- Likewise, (110, 80) to (70, 120) over a stream from (110, 90) to (70, 110) buys 12 posts for 11 spots. Two are at (87.5, 102.5).
- It's rare, and cost one post in each case. A separate model of the spacing, which agreed on both, found it in 60 of 143,327 random pairs of a fence and a stream. Another 192 had two posts within 0.2 m.

### For the owner to decide
These follow README.md or NOTES.md, but could hurt.
- **From far off, a trough can hide a dry paddock.** Draw round (20, 20) to (420, 320), and divide it at 220 m east. `t` at (200, 150) waters only the west paddock. At 50 m a step, the same key at the same place snaps the trough 20 m onto the fence. Both paddocks then have a trough, and there's no warning.
- **Taking back a gate can leave 4 m of a kind that's used nowhere else.** Draw (20, 20) to (520, 20), put a gate at (270, 20), change both sides to Electric, and take the gate back. That buys a roll of Boundary and two more braced posts, for 467.50. All Electric is 276.70.
- **`x` on a gate that was marked by `G` leaves a hole with no warning.** On the undivided rectangle above, type `Gx` or `Ox` at (200, 20). The paddock drops out of the report, which has no warnings, and the 4 m hole isn't listed as an opening.
- **A gate can be too narrow to use.** It fills a short piece, however short. Where branches met a fence at 220 and 221 m east, `g` bought a 1 m gate. In a crowded random farm it bought one of 0.9 m at 10 m a step. Neither had a warning.
- **Undo can take a lot of memory on the largest map.** After one stream down the whole map at 9 km east, 300 more pegs of stream took the program to 1.2 GB.

### What else was tried, and was right
- 1,000 random crowded farms, at five zooms, with up to 45 changes each. None panicked, and all read back. The areas and openings of their 65,749 paddocks matched a separate model. So did their water, which wasn't compared in farms with a trough 0.4 to 0.6 m from a fence. On 200 of them, undoing and redoing everything gave the same report.
- 5,000 random farms, each compared before and after one more step, such as a line, a gate or a trough. No new line took more than 1 m from any kind or from the standing fence, and no line added much more than its own length. The only faults were a second key at a gate taking another piece, as in bug 1, and narrow gates.
- The screens in a real terminal, resized from 1 by 1 up to 200 columns. Typing ahead and pasting on the `e` page, and names with quotes, emoji, wide letters and two spellings of `é`.
- Ctrl-Z and `fg`, Ctrl-C with an entry open, and redirected input and output. Saving kept the file's permissions.
- Hand-edited files with a repeated or unknown key, no version, too many decimal places or huge numbers, which were all refused. A byte order mark is accepted.
- Moving, `n` and scrolling the report on 10,000 paddocks, at about 40 ms a key or less.
