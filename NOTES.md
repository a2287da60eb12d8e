# Notes

## Rules that must always hold
1. I never pay twice for a fence, or at all for one that's standing. That's so however many paddocks share it, and however often I draw over it or trace a piece from one place on it to another.
2. Every metre of new fence is bought as exactly one kind. Each kind's rolls cover its wire, with less than one roll over.
3. A total that leaves something out never passes for the whole cost.
4. No post is placed on rock or in a stream. A line post or a strainer goes on the edge instead, and each side is spaced evenly by itself. A change that would put any other post there is refused.
5. Every gap between new posts that's longer than its own kind's limit is flagged.
6. A piece of new wire is divided into the fewest equal strains, to 0.1 m, that are within its kind's longest strain, if it has one. Each division has a strainer, which is bought as a braced post with two braces, and line posts are spaced within each strain. Only rock or a stream can make the strains unequal, or leave one too long, and that one has a warning of its own.
7. No two posts of a piece are bought for the same spot, counting its strainers.
8. Every end, gate and sharp bend has a braced post, and so has every place where two kinds of wire meet.
9. A paddock with an ungated opening is never reported as enclosed.
10. If the cursor is on a fence, what I draw from or to there joins that fence. If it's on several, it joins one of them.
11. What I drew isn't lost, even if I put in a new gate or opening and take it back without moving. A file that can't be read isn't overwritten.

## Other rules
### The map and the cursor
- The map is 10 km each way, measured east and south from its north-west corner. Fences are placed to 0.1 m, and the ground is mapped in 5 m squares.
- A patch of rock or grass takes every square that has its centre in the patch, and the squares that its two pegs are on.
- The cursor is on a fence that passes through its cell, even across a corner, or whose dots or posts are drawn in the character under it. A cell includes its north and west edges, and not the other two.
- With a fence tool, the cursor stands for a joint in its cell, or else for the nearest point of the nearest fence that it's on, which may be outside the cell. Anywhere else it stays where it is.
- Gates, openings, erasing and `a` take the nearest piece that the cursor is on, with any tool, and the map's title names its kind. A gate or an opening comes first if its middle is in the cell, or if the cursor is past the end of the wire beside it.
- For `g`, `G`, `o`, `O` and `x` alone, a gate or an opening that was put in from this very cursor and zoom comes before all of those, even if I've been elsewhere since. One that was in the file comes before wire that's no more than 0.2 m nearer.
- `t` takes away the troughs that are in the cursor's cell or at the point that it snaps to, however far that is. If there are none it places one, which snaps as a peg would if that moves it 10 m or less.

### Drawing and erasing
- If the cursor is on the same piece at both pegs, the line runs along that piece, and a peg that snapped to another fence moves to the point of it that's nearest its cursor. Of several such pieces, it takes the one that moves the pegs least. But a peg stays at a joint that was in the cursor's cell before the peg was placed, so that I can close a gap beside the piece.
- The next line goes on from where the last one ended. A second peg in the same cell ends the line, wherever the cursor now snaps to.
- A line that passes within 0.5 m of a joint is led through it, unless it's following a fence that goes past that joint. A line that adds nothing leaves the farm as it was.
- Joining other fences to a straight one can bow it, since it's led through their joints and each cut is rounded. So a line also follows a fence that strays from it and comes back, if that's by 20 degrees or less, and only at junctions, gateways, changes of kind and changes from new to standing. It may stray by 1 m, and by 0.05 m more for each of those.
- Drawing over a fence never changes its kind. Where a cut rounds two fences that were there already into one, that stretch has the kind of one of them.
- A stretch that's drawn both as new and as standing is standing, and so is one where a new fence and a standing one are rounded together. Standing fence has no kind, and erasing it means that it was never there.
- A joint at which a fence of one kind carries straight on is removed, so that its posts are spaced over the whole run. A peg counts as straight if each of its two pieces, carried on, would come within 0.2 m of the other's far end. Otherwise it's a bend, with its own post.
- A cut that's no longer needed, as where a branch is erased or two kinds become one, need only be within 0.2 m of the straight line. Of several, the one that's nearest its straight line goes first. A peg or a cut stays if removing it would take the fence more than 0.2 m from a joint that the same change has removed.
- A gate or an opening is 4 m wide, or fills a piece of fence that's under 5 m. A fence can't cross one, even where a file plans wire in place of one that stands. Drawing over one leaves it there.
- When a gate or an opening at a bend is taken back, its post at the bend isn't counted as a cut, if a peg at its other post wouldn't have given the same gateway. That holds even if the other post has to stay. If either post could have been the peg, the one that fits the fence better is kept.

### Paddocks
- An opening makes the paddocks on both sides of it open, even if they're the same paddock. A loop of fence that isn't closed makes no paddock, and two paddocks become one if a piece between them is erased.
- A paddock is still enclosed where a gap between posts is too long. The gap is flagged by itself.
- A paddock's area includes its rock and streams, but not the pens inside it.
- A paddock is reported as having a trough, as having only a stream, or as having no water, and only the last is a warning. A trough within 0.5 m of a fence waters both sides.

### Posts and the list
- A gap is measured along the wire, and the width of a gate or an opening isn't one.
- A bend is sharp if the fence turns by more than 20 degrees. A gentler one has a stout post with no brace, unless two kinds meet there, and then it's a braced "Change" post. Every junction is braced.
- A braced post has a brace for each wire that no other wire balances, and at least one. Wires of different kinds never balance each other, and standing wire balances any kind.
- A strainer isn't a joint, so it doesn't divide the piece for erasing, `a`, gates or openings, and the cursor doesn't snap to it.
- Standing fence is taken to be sound, and braced as a new one would be. It gets no strainers, and its gaps aren't flagged, since its line posts aren't known. A gate, an opening or a junction in the middle of it takes new braced posts.
- Wire is the length of the strands, with nothing added for tying off. Wire that's cut out for a gate isn't reused. Each kind's wire is rounded up to a metre, and then to whole rolls, once for the whole farm.
- The total says "at least" only if something that's to be bought has no price. A price of 0.00 is a price.

### Kinds
- A kind has a name of 1 to 12 characters, 1 to 50 strands, a longest gap of 0.5 m to 100 m, and rolls of 1 to 5,000 whole metres. Its longest strain is 20 to 5,000 whole metres, or is unset. A price is from 0.00 to 99,999.99, or is unset.
- A new kind has 4 strands, 6 m gaps, 500 m rolls, no longest strain and no prices.
- No two names may be alike, which is to differ only in capitals, or in spaces at either end. A name can't be blank or have a control character.
- A kind keeps its number, and so its key and its colour, when another is removed. A new one takes the lowest that's free. If there are several kinds, each piece of new wire is marked with its number.
- The last kind can't be removed, nor can one that's in use, even if only a new gate or opening was cut from it. One that's marked as already there has no kind.
- The kind in hand isn't saved. It's the first kind at the start, and whenever the one in hand is removed or undone. Choosing one changes neither the tool nor the peg.
- On the `e` page, a refused entry stays open to be mended, and an empty one unsets a price or a longest strain. A comma may only separate thousands, so 7,50 is refused.

### The file
- A file is refused if it breaks a limit, uses a kind that it doesn't define, leaves new fence without a kind or gives one to standing fence.
- A file from before there were kinds opens with one, called "Fence", with the file's own strands and gap. It's written in the new form only once the farm is changed, and the older program then refuses it.
- If another program changes the file, this one stops saving and says so. A farm that can't be saved by the end is printed, and the exit code is 1.
