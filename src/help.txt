Moving
  arrows or h j k l   move one step, or five with Shift
  + -                 zoom in and out, from 1 m to 1 km a step
  z                   show the whole farm
  n                   go to the next warning

Drawing
  f  new fence         s  fence that's already standing
  w  stream            r  rock          c  clear back to grass
  Space or Enter      place a peg. Fences and streams go from peg to peg,
                      and rock and grass fill the patch between two
  Esc                 stop the line. So does a second peg in one place

At the cursor
  g  new gate          G  gate that's already there
  o  new opening       O  opening that's already there
  t  place or remove a trough
  x  take back a new gate or opening, or else erase the piece of fence

Kinds of fence
  1 to 9  choose the kind in hand, which new fence is drawn in
  a       change the piece of new wire at the cursor to that kind
  [ ]     its longest gap between posts     < >  its strands of wire
  e       add and remove kinds, and type their values and the prices

Other keys
  u  undo      U  redo      p  report      q  quit

On the map
  ───  new fence, coloured by kind  ═══  standing fence, in white
  ─²─  the kind's number, if the farm has more than one
  ●    braced end post              ■    strainer or other braced post
  ◆    post at a gentle bend        •    line post, from close up
  G    gate                         O    opening with no gate
  ~~   stream                       ▲▲   rock
  T    trough                       !    posts or strainers too far apart
  A paddock is red if it's open, brown if it's dry, and otherwise green.
