# Octopus in a Frame

A page for designing a bookplate or a tattoo. Choose a frame, type a name and a motto, and an octopus
grows its eight arms to fill the frame, hold the letters and pick up the objects that you give it.

    stet run --watch    # serves it at http://127.0.0.1:8080, and needs Node 22.15 or later
    stet test           # runs the tests, some of them in Chromium
    stet prove          # proves the claims
    stet release        # writes the site to site/dist

It's written in Stet, whose pages are experimental. It has only been tried in Chromium.

## Using it

- **Type a name,** which takes one or two lines of up to 12 places. It's set in the page's own capitals,
  and a note under it says what's drawn more plainly, left out or cut off (see "How a name is spelled").
- **Type a motto** of up to 24 places, or press Ex Libris, and choose Top or Foot for its ribbon. It's
  spelled as a name is, on one line, and has its own note. With nothing to draw, there's no ribbon.
- **Choose up to five objects.** Drag them, or the head, or move them with the arrow keys. Whatever
  lands on something else, or outside the frame, slides to the nearest clear water. The head can always
  go back to its first place.
  - **Moving, turning, adding or removing one object** never moves or turns another, flipped or not.
  - **An object never ends a drag farther from where it's dropped** than the spot that it came from is.
    If nothing nearer is clear, it stays. A tight place (see "Making room") counts only for an object
    that's in one already. Neither a drag nor an arrow key turns it.
  - **A turn button turns its object 20° to 110°** its own way. One that doesn't fit at 20° turns farther
    or slides, which may take it across the frame. If it fits nowhere, nothing changes.
- **Curl, Taper and Tangle** shape the arms, and **Regrow** gives another answer to the same design.
- **Flip** mirrors the octopus and its objects, for a matching pair (see "Flipping").
- **Choose an ink and a water.** Black has only black and white, so on Deep water its name is white.
- **Guides** shows the arms' numbers, how far they reach, and the protected parts of the letters.
- **Download** a PNG of 3000 pixels or an SVG, or copy a link that opens the same picture. A download
  is the finished art, so it doesn't mark an object that's out of reach. That tag is only on the page.
- **The design is kept in the browser,** and there's Undo. Each tab keeps its own through a reload, and
  a new tab opens with the one that changed last. A design that a link or another tab takes the place
  of is set aside. Each time that the page is opened, Undo leads back through the last 50 of those.
  - **A change that's made and undone never counts among the 50,** even if another tab set it aside
    meanwhile. The browser keeps 200 more behind them, which move up as such changes are undone.
  - **If Undo goes back past the design that the page opened with,** that one is set aside.
  - **Varying a design in a second tab** is an ordinary change, so the earlier version needn't be kept.

## How a name is spelled

- **The page draws** A to Z, Æ, Ø, Ł, the digits and . ' ’ ! - + &. Đ and Ð are a D with a bar through
  its stem, and ß is SS.
- **Its marks** are the grave, acute, double acute, circumflex, caron, breve, tilde, macron, ring,
  diaeresis, dot above, hook above, horn, dot below, comma below, cedilla and ogonek. That covers every
  Vietnamese name.
- **A mark belongs to the letter before it,** whether they were typed as one character or apart.
- **A letter carries two marks at most,** the first two that the page can draw. They're counted in
  Unicode's order, so that text which looks the same is drawn the same: a cedilla or an ogonek, a horn,
  the other marks below, and then those above. Marks of one such group count as they were typed.
- **Two marks that would meet are stacked,** away from the letter. A short name in which a letter has
  two marks is set smaller to make room.
- **A letter is drawn without a mark** that the page lacks, or that's one too many. Œ is drawn as OE,
  Þ as TH, and Ħ, Ŧ, Ɓ, Ɗ, Ƙ, Ƴ and Ŀ as H, T, B, D, K, Y and L, with any marks on the last letter. That
  list ends there. In each case the note says what was typed and what was drawn, unless that letter is
  cut off.
- **The limits count what's drawn.** A space takes one place, OE takes two and a mark takes none. A line
  is cut after its last place, even if that's the O of an OE.
- **Anything else is left out and named,** such as Cyrillic, ♥, or a mark with no letter before it. A
  digit or a punctuation mark isn't a letter. Look-alikes, such as the dash of 1950–2020, are left out
  and named too.
- **A space is narrower in a name of one line** than in two lines or a motto, and keeps that width.

## A long name takes two lines

A name of up to 12 places stays on one line. A longer one may break at a space, which is dropped, or
after a hyphen, which stays. The first of these that applies is used:

1. Break at a space that leaves both lines within 12. Of several, take the one whose longer line has the
   fewest places, and the later on a tie.
2. Break after a hyphen, chosen in the same way.
3. Take the last break of either kind that leaves the first line within 12, and cut the second after 12.
4. Keep one line, cut after 12.

Both lines are centered, follow the frame's curve, and have letters of one height. They're as far apart
as their marks need. A file is named for the letters that are drawn on both, and never for the motto.
It has them all, without their marks, and with Đ and Ð as d, Ł as l, Ø as o and Æ as ae.

## Making room

- **The name's lines and the ribbon never overlap** one another, the head or an object, marks included.
  The name stays inside the frame. The ribbon may lie across the rope, and stays on the sheet.
  - **The one exception** is a design that isn't flipped and has one line and no motto. It keeps its
    picture, since someone may be working from an old link. There an object may brush the name, and in
    the heart the rim of a tall accent may touch the web. In 41 of 1,000 such designs, with objects
    dropped at random, one touches the name's widest rim, and in 6 of 3,000 it touches a letter. The same
    design keeps clear when it's flipped.
- **The ribbon is placed first.** It's as long as its words need, and grows wider, toward the middle of
  the sheet, for their marks. If it's in the way, the head's first place sinks, and the name with it.
  The name then shrinks until it's clear, and the head and the objects slide off both.
- **Typing never changes the spots that were chosen,** so clearing the motto brings the earlier picture
  back. Moving, turning, adding or removing something fixes the objects where they're shown.
- **Clear water has 60 units round an object's grip,** for an arm to coil in. An object that finds none
  makes do with a tight place, which has 20. Once it's fixed there, it stays for as long as it fits,
  even if more room opens up elsewhere.
- **An object that fits nowhere is left off the picture,** and listed as out of reach for want
  of room. It keeps its spot and comes back when there's room. It goes to the end of the list when
  anything is rearranged, so that it pushes no other aside then.
- **The arms grow round the ribbon,** pass behind it or curl over its edges and ends, and don't waste a
  coil under it. The motto's letters are protected as the name's are.
- **A design with no motto keeps its picture,** unless its name was cut short or lost a letter that's
  now drawn. Old links and saved designs open with no motto.

## Flipping

- **Flip mirrors the octopus and its objects** about the middle of the sheet. The arms keep their curls,
  their objects and their numbers, which then run from the right.
- **The name, the ribbon, the frame and the water stay as they are,** so the lettering reads forward.
- **Flipping twice gives back exactly the same picture,** and a design that isn't flipped keeps its own.
- **Every other rule holds of a flipped design too.** Where the mirror image would break one, since the
  lettering isn't mirrored with it, the pose gives way there. With no lettering, the image is exact.
  - **An arm that would cover a protected part** passes behind the letters instead. That may take it under
    another arm, but the same one stays on top at about 98 crossings in 100.
  - **An object that would touch the lettering, or all but,** keeps its mirrored angle and slides 120
    units at most. It turns or goes farther only if no place that near will take it, even a tight one. It
    pushes no other aside, though a neighbor of a tight place may slide to make room for its own coil.
    Its arm follows it. It changes arms, or goes out of reach or into it, only if the slide makes it.
  - **The head may slide too.** In the heart, it rises a few units if its web would touch a tall accent.
  - **If the name would lose its hook, or a coil would be lost under the ribbon,** one arm shifts. It
    tries a small shift first, and a larger one only if that fails.
  - **An object that's left off** for want of room is left off the mirror image too.
- **What's arranged while it's flipped stays where it's put.** It's then the unflipped picture in which
  something may have to slide.
- **Drags, arrow keys and the turn buttons go the way that they look,** and no other change unflips.
- **Flip is part of the design,** and one step of Undo. A flipped design's file has -flipped before the
  dot. Old links and saved designs open unflipped.

Of 4,000 random designs with a name, every arm was the exact mirror image in 62 in 100. In 23 more no arm
strayed over 25 units from that, in 12 no more than 100, and in 3 an arm strayed farther. All but 9 of
the 4,000 kept the same arm on each object. A flipped picture takes a fifth more work than an unflipped
one, and up to four times as much where arms have to shift.

## The rules

A search proposes the arms, and nothing about it is proved. Proved code, in holds.stet and weave.stet,
then decides which arm holds what and which is on top, for every octopus that's drawn, flipped or not.

The proofs are about simple shapes. An arm is a string of overlapping discs, an object and the ribbon
are clusters of discs, and a protected part is a box. That those shapes match the ink is only tested,
and so are the page and the downloads. Nor is it proved that growing an octopus ends without a panic.
Distances are in units, of which the sheet is 1000 wide.

| Rule | What's proved | What's only tested |
|-|-|-|
| There are always exactly eight arms. | No octopus can be made with another number. Where the compiler can't tell that there are eight, that's checked at run time. | That all eight are painted, once each from root to tip, and show on the canvas. |
| Each object is assigned to an arm that can reach it, or is marked out of reach. | Each chosen object is either left off the picture or gets one true verdict, as set out below. | That objects do get held: one is left off only for want of room, as many as possible get an arm, and those arms get round them. That the list shows each verdict, and that an object which isn't held is tagged. That one which is left off is listed, and isn't painted. |
| Every crossing has one clear upper arm. | The arms are cut into stretches, which have one painting order, and each part of an arm is in just one. No cut is within 5 units of another arm, or of the same arm where it has looped back. So the upper arm can't change partway through a crossing. | That the drawing follows that order, with one arm's skin on top all through each crossing. That the later pass is on top where one stretch loops over itself. |
| No arm covers a letter's middle, or a part that tells it from another. | An arm that's in front of the letters keeps over 5 units from each protected box, on either line and on the ribbon. An arm may pass behind one. | That the boxes are round the parts listed below, and that those are enough to tell each character from the rest. That no ink of an arm or of the head lies on a box, grown or growing. |
| A long name breaks by the four rules. | A name is broken just when it has over 12 places and some space or hyphen leaves the first line within 12, and the break is at one of those. If some break leaves both lines within 12, so does the one that's taken. | Which of several breaks is taken. Counting the places, and cutting and setting the lines, so that the right letters are drawn. |
| The name's lines and the ribbon overlap nothing, with the exception under "Making room". | Only that each object in the picture is over 8 units from the ribbon. | All the rest: that the lines and the ribbon keep off one another and the head, and the lines off the objects and the frame. That the name fits at some size. |
| Flip never moves the lettering, and flipping twice gives back the same picture. | A design and its flip are laid out with just the same letters and ribbon. A second flip gives back the very same design. | That the same design always gives the same picture. That the octopus and its objects are mirrored, and keep their pose. That a design which isn't flipped keeps its picture. |
| A drag never turns an object, or ends farther from the drop than it began. | If a new place is found for a dragged object, it's nearer the drop than the old one, and at the same angle. | That the object is saved and shown at that place, and stays if there's none. That a place is found when there is one. |

What's proved of each verdict is measured from the spot where the object is gripped:

- **"Held":** the arm's root is within 450 units. It passes within 64 on all four sides, ends within 64,
  and holds no other object. Its coil may still be behind the object, or under another arm.
- **"Too far from the head":** no arm's root is within 450.
- **"No free arm can get round it":** some root is within 450, but no free arm within reach is coiled
  there. That's about the arms as they grew, and isn't a proof that none could have been.

For the proof about crossings, an arm has looped back if the way along it between two discs is over 1.6
times the sum of their radii and those 5 units. Each disc on the way counts as 4 units.

These are only tested too:

- How a name is spelled. No letter from A to Z is lost to any mark in Unicode.
- Two marks on a letter keep apart. The dot below, the hook and the horn differ from the other marks,
  and keep clear of the next letter, the head and the frame.
- A saved design keeps its picture, unless its name was cut short, or had lost a letter or a mark that's
  now drawn, or a flip had turned one of its objects or slid it over 120 units.
- The ribbon stays on the sheet, carries its letters and their marks, and reads clearly in every ink.
- No more than a quarter of an arm's last 160 units is behind the ribbon. That held in all of 1,000
  random designs with two lines, and in 998 of 1,000 with one. None had half of it hidden. It held in all
  of 1,000 flipped designs with two lines too.
- The arms are smooth, stay in the frame and fill it, the dials do what they say, and suckers show on
  the inside of a bend.
- An arm changes from behind the name, the ribbon and the objects to in front of them only where it's off their ink.
- No design is lost to a link, to another tab or to changes that are undone.
- Moving, turning, adding or removing one object moves and turns no other.
- An object turns 20° to 110° the way that it's asked to, and an arrow key moves it wherever a drag that
  way would. A turn tries 20°, 65° and 110°, and no angle between them.
- A flip turns an object, or slides it over 120 units, only if no whole spot that near will take it.
- A file's name has every letter that's drawn in the name.
- The downloads and the link are of the design on the page. For the PNG, a test compares over 3,000
  pixels of one design with a plain painter.
- The head and the objects slide to clear water. A head that fits nowhere goes back to its first
  place, which is tested in a made-up frame. It took a search to find a design that leaves an object
  off, and laying that one out does some fifty times the usual work. The search goes out in rings 12
  units apart, so a drag of over 30 can miss a pocket of water that's narrower than that.

When objects outnumber the arms that can reach them, one is marked "no free arm can get round it".
That came up in 1 of 3,000 random designs with three objects or more.

A grip needn't show, and an arm may hide an object or another arm's end. Regrow is the remedy.

Tangle is a preference and not a limit, so a crowded design may have crossings even at "tidy".

An arm should hook over the name in at least nine random designs in ten, over all the frames together.
That's measured, and not proved. **One did in 979 of 1000** with a name from a list of forty, and in 948
of 1000 with a random jumble of letters, digits, accents and punctuation. A hook counts if the spine of
an arm, and not just its edge, lies over the name's ink. In the rest the arms only cradle the name,
mostly when they're stout and the letters are small. A name that's all punctuation needn't be hooked,
and & and + count as punctuation.

Two lines have smaller letters, so if no arm hooks over them, or over a name with a motto, the arms are
grown again up to twice. **An arm hooked one line or the other in 961 of 1000** designs with a full name,
and in 946 of 1000 with a motto as well. About half of the misses are in the heart, which has the least
room and is hooked in about 85 of 100. **Flipped, those four kinds were hooked in 973, 934, 942 and
927 of 1000.** A plain mirror image would be in only about two of three. To measure again, run this, and
then the same with `with_a_jumble`, `with_two_lines` and `with_two_lines_and_a_motto`. For the flipped
figures, put `.flipped()` before the last bracket:

    stet eval site/src/legibility.tests --for 9m 'is_hooked(with_a_name(each(0..1000)))'

### What's protected

| Part | Of | Without it |
|-|-|-|
| The middle, a level band that's 44% of the height | every character | |
| The foot, clear of the corner where it starts | E, L, Z, Æ, Ł, 2 | E reads as F, L as I, and Z as 7 |
| The tail | Q | it reads as O |
| The hook | J | it reads as I |
| The leg, or the lower bowl | R, B | R reads as P, and B as R |
| The bottom of the curve | U | it reads as II |
| The top bar | T, 5, 7, and Z clear of its corner | T reads as I, 5 as 3, 7 as 1, and Z as L |
| The flag | 1 | it reads as I |
| The top of the curve | C, D, Đ, Ð, G, O, Q, S, 0 | C reads as L, S as 5, and the others as U |
| The bar | Đ, Ð | it reads as D |
| The whole mark | every mark on a letter, and . ' ’ ! - + & | it's lost |

The protected middle stays a level box when its letter tilts. It's centered on the letter and as wide
as it, so a band that tilted with the letter would stick out at two corners, by about 14 units for
WWW in the round frame. Those corners aren't protected. Of 1,200 designs in the round, oval and heart
frames, with names such as WWW, Wim and Emma, an arm's discs lay on such a corner in 59. The deepest
was 5% of the letter's height. A motto's letters tilt much farther, so there the box takes in the whole
tilted band.

The tail, the marks, the bar and the feet of E, L and Z were asked for. The rest were found by eye, or
by a test that tries each character against every other with all its unprotected ink hidden.

## The code

It's all in site/src, and a design passes through it in this order.

| Step | Files |
|-|-|
| What a person chooses | design, edits, frames, inks, objects |
| Placing the ribbon, the name, the head and the objects | alphabet, line_breaks, lettering, ribbon, body, layout |
| Growing the arms, as Wasm in a worker | jobs, spiral, field, judge, growth |
| Deciding who holds what, and what's on top | arm, holds, plait, weave, octopus |
| Mirroring that, for a flipped design | flip |
| Turning that into marks of ink | skin, draw_*, marks, picture |
| Painting the marks | canvas, svg, guides |
| The page | studio, keeping, app, stage, handles, controls, object_list, toolbar, links, downloads |

The page uses Stet's look, icons, toasts, tooltips, shortcuts and extra/undo. It leaves out
extra/zoomable, since a drag there pans the picture, and here it moves an object.
