# Octopus in a Frame

A page for designing a bookplate or a tattoo. Choose a frame and type a name, and an octopus grows
its eight arms to fill the frame, hold the letters and pick up the objects that you give it.

    stet run --watch    # serves it at http://127.0.0.1:8080, and needs Node 22.15 or later
    stet test           # runs the tests, some of them in Chromium
    stet prove          # proves the claims
    stet release        # writes the site to site/dist

It's written in Stet, whose pages are experimental. It has only been tried in Chromium.

## Using it

- **Type a name** of up to 12 characters. It's set in the page's own capitals, which have A to Z,
  the common accents, digits and a little punctuation. The page tells you what it leaves out.
- **Choose up to five objects.** Drag them, or the head, or move them with the arrow keys. Whatever
  lands on something else, or outside the frame, slides to the nearest clear water.
- **Curl, Taper and Tangle** shape the arms, and **Regrow** gives another answer to the same design.
- **Choose an ink and a water.** Black has only black and white, so on Deep water its name is white.
- **Guides** shows the arms' numbers, how far they reach, and the protected parts of the name.
- **Download** a PNG of 3000 pixels or an SVG, or copy a link that opens the same picture. The design
  is kept in the browser, and there's Undo. With two tabs open, the last change is what's kept.

## The rules

A search proposes the arms, and nothing about it is proved. Two small files, holds.stet and
weave.stet, then decide, and the claims on the type in octopus.stet cover every octopus that's drawn.
They treat an arm as a string of overlapping discs. The claims share with the code its measures of
distance, of touching and of being coiled round something, so those are only tested.

| Rule | What's proved | What's only tested |
|-|-|-|
| There are always exactly eight arms. | An octopus's type allows no other number. | That all eight show on the canvas. |
| Each object is assigned to an arm that can reach it, or is marked out of reach. | Every object gets one verdict. If it's held, that arm's root is within 450 units, the arm passes close by on all four sides and ends there, and it holds no other object. "Too far" means that no root is within 450. "No arm can get round it" means that one is, but no free arm is coiled there. | That the search does get an arm round an object within reach, and that the list and the tag show the verdict. |
| Every crossing has one clear upper arm. | The arms are cut into stretches in one painting order. Each part of an arm is in exactly one stretch, and no cut falls where an arm touches another or itself, so the upper arm can't change partway. | That the drawing follows that order, and that the later pass is on top where a single stretch loops over itself. |
| No arm covers a letter's middle, or a part that tells it from another. | No stretch that's in front of the letters comes within 5 units of the box round any such part. An arm may pass behind one. | That the boxes are round the parts listed below, and that those are enough to tell each character from the rest. That a stretch's ink keeps within those 5 units, grown or growing, and that the head stays off the name. |

It's also only tested that the arms are smooth, stay in the frame and fill it, that the dials do what
they say, and that suckers show on the inside of a bend.

Tangle is a preference and not a limit, so a crowded design may have crossings even at "tidy".

An arm should hook over the name in at least nine random designs in ten. That's measured, and not
proved. **One did in 979 of 1000** with a name from a list of forty, and in 939 of 1000 with a random
jumble of letters, digits, accents and punctuation. A hook counts if the spine of an arm, and not just
its edge, lies over the name's ink. In the rest the arms only cradle the name, mostly when they're
stout and the letters are small. A name that's all punctuation has nothing to hook. To measure again,
run this, and then the same with `with_a_jumble`:

    stet eval site/src/legibility.tests --for 9m 'is_hooked(with_a_name(each(0..1000)))'

### What's protected

| Part | Of | Without it |
|-|-|-|
| The middle, a level band that's 44% of the height | every character | |
| The foot, clear of the corner where it starts | E, L, Z, Æ, Ł, 2 | E reads as F, L as I, and Z as 7 |
| The tail | Q | it reads as O |
| The hook | J | it reads as I |
| The leg, or the lower bowl | R, B | R reads as P, and B as R |
| The bottom of the curve | U | it reads as II |
| The top bar | T, 5, 7, and Z clear of its corner | T reads as I, 5 as 3, 7 as 1, and Z as L |
| The flag | 1 | it reads as I |
| The top of the curve | C, D, G, O, Q, S, 0 | C reads as L, S as 5, and the others as U |
| The whole mark | every accent, and . ' ’ ! - + & | it's lost |

The tail, the marks and the feet of E, L and Z were asked for. The rest were found by eye, or by a test
that tries each character against every other with all its unprotected ink hidden.

## The code

It's all in site/src, and a design passes through it in this order.

| Step | Files |
|-|-|
| What a person chooses | design, edits, frames, inks, objects |
| Placing the name, the head and the objects | alphabet, lettering, body, layout |
| Growing the arms, as Wasm in a worker | jobs, spiral, field, judge, growth |
| Deciding who holds what, and what's on top | arm, holds, plait, weave, octopus |
| Turning that into marks of ink | skin, draw_*, marks, picture |
| Painting the marks | canvas, svg, guides |
| The page | studio, app, stage, handles, controls, object_list, toolbar, links, downloads |

The page uses Stet's look, icons, toasts, shortcuts and extra/undo. It leaves out extra/zoomable,
since a drag there pans the picture, and here it moves an object.
