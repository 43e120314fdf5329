# Reviews

## 2027-01-09, at 99d32b6

Three bugs. Each example starts from the first design, and was seen on the built page in Chromium.
Places are across and then down, on the sheet of 1000 units. Angles are clockwise.

### Bugs

**1. Turning or moving one object throws others across the frame.** README.md says "Moving or turning
one object never moves another", so in each case only the object that's named should move.

- Press Oval, Ex Libris, Foot, Trident, Quill and Candle, and then "Turn the trident right" once. The
  quill jumps from 682, 201 to 270, 331. The candle goes from 257, 324 to 329, 186, and turns 45°.
- Type Margaret Thompson, and press Plate, Ex Libris, Trident, Dagger and Quill. Press "Turn the dagger
  left" twice. At the second press, the quill jumps from 826, 246 to 180, 302.
- Type Margaret Thompson, and press Shield, Ex Libris, Foot, Dagger, Quill, Trident and Flip. Press the
  up arrow once on the anchor. The trident jumps from 181, 269 to 827, 213.
- Type Åsa, and press Oval, Ex Libris, Foot, Dagger, Rose and Candle. Drag the key to 117, 715. The
  candle jumps from 647, 498 to 279, 442.
- Removing one can do it too, though README.md says that this fixes the rest where they're shown. Open
  the page with this after `?design=`, and press Anchor. The bottle jumps from 701, 428 to 283, 466.

      {"scene":{"frame":"arch","name":"Nguyễn Thị Phương Thảo","is_flipped":true,"items":[{"kind":"key","spot":{"x":177,"y":470},"turn":350},{"kind":"anchor","spot":{"x":813,"y":450},"turn":15},{"kind":"dagger","spot":{"x":294,"y":241},"turn":350},{"kind":"quill","spot":{"x":685,"y":225},"turn":345},{"kind":"bottle","spot":{"x":299,"y":428},"turn":28}]}}

I made 2,000 designs with five objects by buttons alone, half of them flipped. In 120, one arrow key or
up to three presses of a turn button moved some other object.

**2. A turn button can turn its object the wrong way.** README.md says "An object turns the way that
it's asked to", and that one which doesn't fit "turns farther or slides". So each press of a button for
turning right should add at least 20°.

- Type Margaret Thompson, and press Oval, Candle, Dagger and Rose. The rose is at 281°. Six presses of
  "Turn the rose right" take it to 301°, 276°, 296°, 271°, 291° and 266°. Every second press turns it
  25° left, and it ends up left of where it began.
- Type Margaret Thompson, and press Plate, Ex Libris, Candle, Dagger, Trident and Flip. One press of
  "Turn the trident right" takes it from 15° to -10°.

That happened within three presses in 101 of the same 2,000 designs.

**3. A download's name loses Ł, Ø and Æ.** README.md says "A file is named for the letters that are
drawn", and these are drawn. So each should be there in some plain form, as Đức gives octopus-duc.svg.
Łukasz gives octopus-ukasz.svg, Søren gives octopus-sren.png, Michał gives octopus-micha.svg and Ælfred
gives octopus-lfred.svg.

### For the owner to decide

- **Should a design that's open in one tab outlast a variation on it in another?** Type Keeper, open a
  second tab and type Trial there, and close both. The next visit has Trial and nothing to Undo, though
  the first tab showed Keeper to the end. A test treats that as an ordinary change, but README.md says
  that no design is lost to another tab.
- **How far may a flip slide something?** README.md sets no limit, and the pair may then not match.
  - Type Émile, and press Dagger, Bottle, Trident and Flip. The trident's mirror image is at 320, 535,
    but it goes from 680, 535 to 712, 479, so it's on the right in both pictures. An object ended over
    300 units from its mirror image in 8 of 1,000 designs with five objects.
  - Type Åsa, press Shield, Ex Libris and Flip, and drag the head right, until the middle of its web is at
    600, 393. Flip back, and that's at 519, 374, and not at 400, 393.
- **Must a grip show?** "Held" allows an arm that's wholly behind its object. For Émile with Dagger,
  Bottle and Trident, unflipped, the trident is "Held by arm 6", but that arm never passes in front of
  it, and another arm lies across its coil. Of 11,106 held objects, 101 had no part of their arm in front.
- **Is nine hooks in ten meant for each frame?** With everyday names and random objects and dials, it
  held overall: 93 in 100 unflipped, and 91 flipped. In Heart it was 86 and 80, and in Oval 87 and 86.

I also saw an object brush a one-line name (press Trident, Quill and Rose), which the owner has settled.

### What else I tried, and found right

- The proved rules, measured afresh on 3,000 grown designs, half of them flipped: eight arms, reach, cuts
  and protected boxes. No ink overlapped the lettering, outside README.md's exception. These sweeps ran
  on a native build of the same code, and for 24 of the designs the page's SVG was byte for byte the same.
- 8,000 random runs of ten drags, turns, arrow keys, flips and changes of frame, with no panic.
- Names with quotes, %, &, #, emoji and ligatures, through the note and a copied link. A link that's cut
  short, a friend's link over my own design, a reload and Undo.
- A download straight after a flip, its PNG against its SVG, and 30 quick presses of Regrow.
- A design so full that an object is left off, where each step took under two seconds.
- A phone's screen, and a small window.
