# Octopus in a Frame

This is a web page for designing a bookplate or a tattoo. You choose a frame, and type a name and a
motto. An octopus then grows its eight arms to fill the frame, hold the letters and pick up the objects
that you give it.

## Make a bookplate

The page is written in Stet, whose pages are experimental, and it has only been tried in Chromium. You
need `stet`, and Node 22.15 or later. Run this in the project's folder:

    stet run

1. Open http://127.0.0.1:8080. An octopus holds the name Nemo, a key and an anchor.
2. Type Margaret Thompson as the name, and press Ex Libris, Shield and the Indigo swatch.
3. Press PNG. The browser saves octopus-margaretthompson.png, which is 3000 pixels square.

This address opens the same bookplate:

    http://127.0.0.1:8080/?design={"scene":{"frame":"shield","name":"Margaret Thompson","motto":"Ex Libris"},"ink":"indigo"}

From there, you can change the rest:

- **Choose up to five objects.** Drag them or the head, move them with the arrow keys, or turn an object
  with the buttons beside its name.
- **Curl, Taper and Tangle** shape the arms, and **Regrow** gives another answer to the same design.
- **Top and Foot** say where the motto's ribbon goes.
- **Choose an ink and a water.** Black has only black and white, so on Deep water its name is white.
- **Flip** makes the other half of a matching pair.
- **Guides** shows the arms' numbers, how far they reach, and the protected parts of the letters.
- **SVG** saves the picture as lines, and **Copy link** copies an address that opens it.

## What's proved, and what's only tested

A search proposes the arms, and nothing about it is proved. Proved code then decides which arm holds
what and which is on top, for every octopus that's drawn, flipped or not.

The proofs are about simple shapes. An arm is a string of overlapping discs, an object and the ribbon
are clusters of discs, and a protected part is a box. That those shapes match the ink is only tested.
Nor is it proved that growing an octopus ends without a panic. Distances are in units, of which the
sheet is 1000 wide, and a place is given across and then down.

| Rule | What's proved | What's only tested |
|-|-|-|
| There are always exactly eight arms. | No octopus can be made with another number. Where the compiler can't tell that there are eight, that's checked at run time. | All eight are painted, once each from root to tip, and show on the canvas. |
| Each object is assigned to an arm that can reach it, or is marked out of reach. | Each chosen object is either left off the picture or gets one true [verdict](#the-verdicts). | As many objects as possible get an arm, and those arms get round them. One is left off only for want of room. The page shows each verdict. |
| Every crossing has one clear upper arm. | The arms are cut into stretches, which have one painting order, and each part of an arm is in just one. No cut is within 5 units of another arm, or of the same arm where it has [looped back](#the-arms). So the upper arm can't change partway through a crossing. | The drawing follows that order. The later pass is on top where one stretch loops over itself. |
| No arm covers a letter's middle, or a part that tells it from another. | An arm that's in front of the letters keeps over 5 units from each [protected box](#whats-protected), on either line and on the ribbon. An arm may pass behind one. | The boxes are round the right parts, and those are enough to tell each character from the rest. No ink of an arm or of the head lies on a box, grown or growing. |

Parts of four more rules are proved:

- Of [line breaks](#a-long-name-takes-two-lines), it's proved that a name is broken just when it has
  over 12 places and some break leaves the first line within 12, and at such a break. If some break
  leaves both lines within 12, so does the one that's taken. Choosing among several, counting the places
  and setting the lines are only tested.
- Of [making room](#making-room), it's only proved that each object in the picture is over 8 units from
  the ribbon.
- Of [a drag](#moving-and-turning), it's proved that a new place which is found is nearer the drop than
  the old one, and at the same angle. Finding it, saving it and showing the object there are only tested.
- Of [a flip](#flipping), it's proved that the letters and the ribbon are laid out just the same, and
  that a second flip gives back the very same design. That the same design always gives the same picture
  is only tested.

**Every other rule below is only tested,** and so are the page, its links and its downloads.

## Known faults

**If the connection drops, the frame can go empty, and the page doesn't say why.** It should go on
drawing, or else keep the last picture and say that it can't grow a new one.

1. Start `stet run`, open the page and wait for the octopus.
2. Stop the server.
3. Type Margaret as the name, at about six letters a second. It takes a run of quick changes.

The octopus, the name and the objects all go, and the list stays at "Reaching…".

**Dragging one object can pick up its neighbor.** The one whose ink is under the pointer should move.

1. From the first design, press Oval, Trident, Dagger and Rose.
2. Press on the knob at the foot of the trident, at 288, 255, and drag down by 50.

The trident stays, and the rose goes from 257, 324 to 269, 374.

## The rules

### How a name is spelled

A name takes one or two lines of up to 12 places, in the page's own capitals. A motto is spelled in the
same way, on one line of up to 24, and there's no ribbon if it has nothing to draw. A note under each
says what's drawn more plainly, left out or cut off.

- **The page draws** A to Z, Æ, Ø, Ł, the digits and . ' ’ ! - + &. Đ and Ð are a D with a bar through
  its stem, and ß is SS.
- **Its marks** are the grave, acute, double acute, circumflex, caron, breve, tilde, macron, ring,
  diaeresis, dot above, hook above, horn, dot below, comma below, cedilla and ogonek. That covers every
  Vietnamese name. The dot below, the hook and the horn differ from the other marks, and keep clear of
  the next letter, the head and the frame.
- **A mark belongs to the letter before it,** whether they were typed as one character or apart.
- **A letter carries two marks at most,** the first two that the page can draw. They're counted in
  Unicode's order, so that text which looks the same is drawn the same: a cedilla or an ogonek, a horn,
  the other marks below, and then those above. Marks of one such group count as they were typed.
- **Two marks that would meet are stacked,** away from the letter. A short name in which a letter has
  two marks is set smaller to make room.
- **A letter is drawn without a mark** that the page lacks, or that's one too many, so no mark costs a
  letter from A to Z. Œ is drawn as OE, Þ as TH, and Ħ, Ŧ, Ɓ, Ɗ, Ƙ, Ƴ and Ŀ as H, T, B, D, K, Y and L,
  with any marks on the last letter. The note says what was typed and what was drawn, unless that
  letter is cut off.
- **Anything else is left out and named,** such as Cyrillic, ♥, a look-alike such as the dash of
  1950–2020, or a mark with no letter before it. A digit or a punctuation mark isn't a letter.
- **The limits count what's drawn.** A space takes one place, OE takes two and a mark takes none. A line
  is cut after its last place, even if that's the O of an OE.
- **A space is narrower in a name of one line** than in two lines or a motto.

### A long name takes two lines

A name of up to 12 places stays on one line. A longer one may break at a space, which is dropped, or
after a hyphen, which stays. The first of these that applies is used:

1. Break at a space that leaves both lines within 12. Of several, take the one whose longer line has the
   fewest places, and the later on a tie.
2. Break after a hyphen, chosen in the same way.
3. Take the last break of either kind that leaves the first line within 12, and cut the second after 12.
4. Keep one line, cut after 12.

Both lines are centered, follow the frame's curve, and have letters of one height. They're as far apart
as their marks need.

### Making room

- **The name's lines and the ribbon never overlap** one another, the head or an object, marks included,
  and the name stays inside the frame. The one exception is an unflipped design with one line and no
  motto, for the sake of [old links](#old-links-and-saved-designs). There an object may brush the name,
  and in the heart the rim of a tall accent may touch the web.
- **The ribbon is placed first.** It's as long as its words need, and grows wider, toward the middle of
  the sheet, for their marks. It may lie across the rope, but it stays on the sheet, and reads clearly in
  every ink. If it's in the way, the head's first place sinks, and the name with it. The name then
  shrinks until it's clear.
- **The head or an object slides to the nearest clear water** if it lands on something else, or outside
  the frame. The head can always go back to its first place, and does if it fits nowhere.
- **Clear water has 60 units round an object's grip,** for an arm to coil in. An object that finds none
  makes do with 20, and is then *cramped*. Once it's fixed there, it stays for as long as it fits, even
  if more room opens up elsewhere.
- **Typing never changes the spots that were chosen,** so clearing the motto brings the earlier picture
  back. Moving, turning, adding or removing something fixes the objects where they're shown.
- **An object that fits nowhere is left off the picture.** It keeps its spot and comes back when there's
  room. It goes to the end of the list when anything is rearranged, so that it pushes no other aside then.

### Moving and turning

- **Moving, turning, adding or removing one object** never moves or turns another.
- **An object never ends a drag farther from the drop** than the spot that it came from is. If nothing
  nearer is clear, it stays. It only ends up cramped if it was cramped already. The search goes out in
  rings 12 units apart, so a drag of over 30 can miss a pocket of water that's narrower than that.
- **An arrow key moves the head or an object whenever a drag that way would.** Neither turns an object.
- **A turn button turns its object 20° its own way,** or else 65° or 110°, and no angle between. The
  object may slide to fit, even across the frame. If it fits nowhere, nothing changes.

### The arms

- **The arms are smooth, stay in the frame and fill it,** and suckers show on the inside of a bend. The
  dials do what they say, but Tangle is a preference and not a limit, so a crowded design may have
  crossings even at "tidy".
- **An arm hooks over the name in at least nine random designs in ten,** over all the frames together.
  A hook counts if an arm's spine, and not just its edge, lies over the name's ink. A name that's all
  punctuation needn't be hooked, and & and + count as punctuation. If no arm hooks over two lines, or
  over a name with a motto, the arms are grown again up to twice.
- **The arms grow round the ribbon,** pass behind it or curl over its edges and ends. They don't waste
  a coil under it, so no more than a quarter of an arm's last 160 units should be hidden there.
- **An arm changes from behind the name, the ribbon and the objects to in front of them** only where
  it's off their ink.
- **An arm has looped back** between two of its discs if the way along it is over 1.6 times the sum of
  their radii and 5 units. Each disc on the way counts as 4 units.
- **An arm may hide an object or another arm's end.** Regrow is the remedy.

### The verdicts

The list gives each object a verdict, which is measured from the spot where it's gripped. One that's in
the picture and isn't held is also tagged on the sheet.

- **"Held"** means that the arm's root is within 450 units. The arm passes within 64 on all four sides,
  ends within 64, and holds no other object. The grip needn't show, since the coil may be behind the
  object or under another arm.
- **"Too far from the head"** means that no arm's root is within 450.
- **"No free arm can get round it"** means that some root is within 450, but no free arm within reach is
  coiled there. That's about the arms as they grew, and isn't a proof that none could have been.
- **"There's no room for it"** is for an object that's left off.

### What's protected

| Part | Of | Without it |
|-|-|-|
| The middle, a level band that's 44% of the height | every character | |
| The foot, clear of the corner where it starts | E, L, Z, Æ, Ł, 2 | E reads as F, L as I, and Z as 7 |
| The tail | Q | it reads as O |
| The hook | J | it reads as I |
| The leg, or the lower bowl | R, B | R reads as P, and B as R |
| The bottom of the curve | U | it reads as II |
| The top bar | T, 5, 7, and Z clear of its corner | T reads as I, 5 as 3, 7 as 1, and Z as L |
| The flag | 1 | it reads as I |
| The top of the curve | C, D, Đ, Ð, G, O, Q, S, 0 | C reads as L, S as 5, and the others as U |
| The bar | Đ, Ð | it reads as D |
| The whole mark | every mark on a letter, and . ' ’ ! - + & | it's lost |

The protected middle stays a level box when a letter of the name tilts. It's centered on the letter and
as wide as it, so two corners of a band that tilted with the letter would stick out, and those aren't
protected. A motto's letters tilt much farther, so there the box takes in the whole tilted band.

### Flipping

- **Flip mirrors the octopus and its objects** about the middle of the sheet. The arms keep their curls,
  their objects and their numbers, which then run from the right. The name, the ribbon, the frame and
  the water stay as they are, so the lettering reads forward.
- **Flipping twice gives back exactly the same picture.**
- **Every other rule holds of a flipped design too.** Where the mirror image would break one, since the
  lettering isn't mirrored with it, the pose gives way there. With no lettering, the image is exact.
  - **An arm that would cover a protected part** passes behind the letters instead. That may take it under
    another arm, but the same one stays on top at nearly every crossing.
  - **An object that would touch the lettering, or all but,** keeps its mirrored angle and slides 120
    units at most. It turns or goes farther only if no whole spot that near will take it, even cramped.
    It pushes no other aside, though the neighbor of a cramped one may slide to make room for its own
    coil. Its arm follows it. It changes arms, or goes out of reach or into it, only if the slide makes it.
  - **The head may slide too.** In the heart, it rises a few units if its web would touch a tall accent.
  - **If the name would lose its hook, or a coil would be lost under the ribbon,** one arm shifts. It
    tries a small shift first, and a larger one only if that fails.
  - **An object that's left off** is left off the mirror image too.
- **What's arranged while it's flipped stays where it's put,** and drags, arrow keys and turn buttons go
  the way that they look. It's then the unflipped picture in which something may have to slide.
- **Flip is part of the design,** and one step of Undo. No other change unflips it.

### Downloads

- **A download is the finished art** of the design on the page, so it has no guides and no tags.
- **A file is named for the letters and digits that are drawn in the name,** and never for the motto. It
  has them all, without their marks, and with Đ and Ð as d, Ł as l, Ø as o and Æ as ae. A flipped design's
  file has -flipped before the dot.

### Keeping designs

- **The design is kept in the browser,** and there's Undo. Each tab keeps its own through a reload, and
  a new tab opens with the one that changed last.
- **A design that a link or another tab takes the place of is set aside.** So is the one that the page
  opened with, if Undo goes back past it. Each time that the page is opened, Undo leads back through the
  last 50 of those.
- **A change that's made and undone never counts among the 50,** even if another tab set it aside
  meanwhile. The browser keeps 200 more behind them, which move up as such changes are undone.
- **Varying a design in a second tab** is an ordinary change, so the earlier version needn't be kept.

### Old links and saved designs

A link or a saved design keeps its picture when the page is changed, since someone may be working from
it. The exceptions are a name that was cut short or had lost a letter or a mark that's now drawn, and a
flip that had turned an object or slid it over 120 units. One that doesn't mention a motto or a flip
opens with neither. The fingerprints in site/src/unchanged.tests check this.

## Measurements

These rules rest on counts of random designs.

| An arm hooked the name, of 1,000 designs with | Scenes | Unflipped | Flipped |
|-|-|-|-|
| an everyday name | `everyday_name` | 979 | 973 |
| a jumble of letters, digits, accents and punctuation | `jumble_with_few_accents` | 948 | 934 |
| two lines | `full_name` | 961 | 942 |
| two lines and a motto | `full_name_with_a_motto` | 946 | 927 |

The heart has the least room, and is hooked in only about 85 of 100. To count again, run this with a
row's scenes. For the flipped figure, put `.flipped()` before the last bracket.

    stet eval site/src/legibility.tests --for 9m 'is_hooked(everyday_name(each(0..1000)))'

- **No coil was wasted under the ribbon** in 1,000 designs with two lines, flipped or not, and in 998 of
  1,000 with one line. None had half of an arm's last 160 units hidden.
- **A flip left the same arm on top** at about 98 crossings in 100.
- **With one line and no motto,** an object touched the name's widest rim in 41 of 1,000 unflipped
  designs, and a letter in 6 of 3,000.
- **The unprotected corners of a tilted letter** stick out by about 14 units at most. An arm lay on one
  in 59 of 1,200 designs with names such as WWW, and never deeper than 5% of the letter's height.

## Working on the code

    stet run --watch        # serves the page, and builds it again at each change
    stet test --scripts     # runs the tests, which need Chromium, and test/, which needs Python 3
    stet prove              # proves the claims
    stet release            # writes the site to site/dist

The code is all in site/src, and a design passes through it in this order.

| Step | Files |
|-|-|
| What a person chooses | design, edits, frames, inks, objects |
| Spelling and setting the name and the motto | alphabet, line_breaks, spelling, lettering, name, ribbon |
| Placing the head and the objects | body, layout, places, search, clearance, name_rule |
| Growing the arms, as Wasm in a worker | jobs, spiral, field, judge, growth |
| Deciding who holds what, and what's on top | arm, holds, plait, weave, octopus |
| Mirroring that, for a flipped design | flip |
| Turning that into marks of ink | skin, draw_*, marks, picture |
| Painting the marks | canvas, svg, guides |
| The page | studio, keeping, app, stage, handles, controls, object_list, toolbar, links, downloads |

The tests are beside the code. They share the made-up scenes in samples.tests, and those that open the
page share the helpers in page.tests.

The page uses Stet's look, icons, toasts, tooltips, shortcuts and extra/undo. It leaves out
extra/zoomable, since a drag there pans the picture, and here it moves an object.
