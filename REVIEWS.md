# Reviews

## 2027-01-09, at 99d32b6

Three bugs. Each example starts from the first design, and was seen on the built page in Chromium.
Places are across and then down, on the sheet of 1000 units. Angles are clockwise.

### Bugs

**1. Turning or moving one object throws others across the frame.** README.md says "Moving or turning
one object never moves another", so in each case only the object that's named should move.

- Press Oval, Ex Libris, Foot, Trident, Quill and Candle, and then "Turn the trident right" once. The
  quill jumps from 682, 201 to 270, 331. The candle goes from 257, 324 to 329, 186, and turns 45°.
- Type Margaret Thompson, and press Plate, Ex Libris, Trident, Dagger and Quill. Press "Turn the dagger
  left" twice. At the second press, the quill jumps from 826, 246 to 180, 302.
- Type Margaret Thompson, and press Shield, Ex Libris, Foot, Dagger, Quill, Trident and Flip. Press the
  up arrow once on the anchor. The trident jumps from 181, 269 to 827, 213.
- Type Åsa, and press Oval, Ex Libris, Foot, Dagger, Rose and Candle. Drag the key to 117, 715. The
  candle jumps from 647, 498 to 279, 442.
- Removing one can do it too, though README.md says that this fixes the rest where they're shown. Open
  the page with this after `?design=`, and press Anchor. The bottle jumps from 701, 428 to 283, 466.

      {"scene":{"frame":"arch","name":"Nguyễn Thị Phương Thảo","is_flipped":true,"items":[{"kind":"key","spot":{"x":177,"y":470},"turn":350},{"kind":"anchor","spot":{"x":813,"y":450},"turn":15},{"kind":"dagger","spot":{"x":294,"y":241},"turn":350},{"kind":"quill","spot":{"x":685,"y":225},"turn":345},{"kind":"bottle","spot":{"x":299,"y":428},"turn":28}]}}

I made 2,000 designs with five objects by buttons alone, half of them flipped. In 120, one arrow key or
up to three presses of a turn button moved some other object.

**2. A turn button can turn its object the wrong way.** README.md says "An object turns the way that
it's asked to", and that one which doesn't fit "turns farther or slides". So each press of a button for
turning right should add at least 20°.

- Type Margaret Thompson, and press Oval, Candle, Dagger and Rose. The rose is at 281°. Six presses of
  "Turn the rose right" take it to 301°, 276°, 296°, 271°, 291° and 266°. Every second press turns it
  25° left, and it ends up left of where it began.
- Type Margaret Thompson, and press Plate, Ex Libris, Candle, Dagger, Trident and Flip. One press of
  "Turn the trident right" takes it from 15° to -10°.

That happened within three presses in 101 of the same 2,000 designs.

**3. A download's name loses Ł, Ø and Æ.** README.md says "A file is named for the letters that are
drawn", and these are drawn. So each should be there in some plain form, as Đức gives octopus-duc.svg.
Łukasz gives octopus-ukasz.svg, Søren gives octopus-sren.png, Michał gives octopus-micha.svg and Ælfred
gives octopus-lfred.svg.

### For the owner to decide

- **Should a design that's open in one tab outlast a variation on it in another?** Type Keeper, open a
  second tab and type Trial there, and close both. The next visit has Trial and nothing to Undo, though
  the first tab showed Keeper to the end. A test treats that as an ordinary change, but README.md says
  that no design is lost to another tab.
- **How far may a flip slide something?** README.md sets no limit, and the pair may then not match.
  - Type Émile, and press Dagger, Bottle, Trident and Flip. The trident's mirror image is at 320, 535,
    but it goes from 680, 535 to 712, 479, so it's on the right in both pictures. An object ended over
    300 units from its mirror image in 8 of 1,000 designs with five objects.
  - Type Åsa, press Shield, Ex Libris and Flip, and drag the head right, until the middle of its web is at
    600, 393. Flip back, and that's at 519, 374, and not at 400, 393.
- **Must a grip show?** "Held" allows an arm that's wholly behind its object. For Émile with Dagger,
  Bottle and Trident, unflipped, the trident is "Held by arm 6", but that arm never passes in front of
  it, and another arm lies across its coil. Of 11,106 held objects, 101 had no part of their arm in front.
- **Is nine hooks in ten meant for each frame?** With everyday names and random objects and dials, it
  held overall: 93 in 100 unflipped, and 91 flipped. In Heart it was 86 and 80, and in Oval 87 and 86.

I also saw an object brush a one-line name (press Trident, Quill and Rose), which the owner has settled.

### What else I tried, and found right

- The proved rules, measured afresh on 3,000 grown designs, half of them flipped: eight arms, reach, cuts
  and protected boxes. No ink overlapped the lettering, outside README.md's exception. These sweeps ran
  on a native build of the same code, and for 24 of the designs the page's SVG was byte for byte the same.
- 8,000 random runs of ten drags, turns, arrow keys, flips and changes of frame, with no panic.
- Names with quotes, %, &, #, emoji and ligatures, through the note and a copied link. A link that's cut
  short, a friend's link over my own design, a reload and Undo.
- A download straight after a flip, its PNG against its SVG, and 30 quick presses of Regrow.
- A design so full that an object is left off, where each step took under two seconds.
- A phone's screen, and a small window.

## 2027-01-09, again, at c5f25d3

Five more bugs, each seen on the built page in Chromium. The code hasn't changed since the review above,
so its three still stand. Examples start from the first design, and places and angles are given as above.

### Bugs

**1. Changes that were undone push a design that was set aside out for good.** README.md says that a
design which a link takes the place of is set aside, and that Undo leads back through "the last 50 of
those". Here links replace only two designs, so Mine should still be within Undo.

- Type Mine. Open a link with `?design={"scene":{"name":"Friend"}}`, and then one with the name Other.
  Press Undo, which brings back Friend. Drag the key somewhere and press Undo, 48 times, each to a new
  spot. Close the tab and open the page. Undo leads through Other and the rejected drags, and Mine is
  gone, with no warning. Fifty mottoes, each typed and undone, do the same.
- It shows from the first trial. Type Mine, open the Friend link and press Undo. Type x as the name, press
  Undo, and reload. The next Undo gives x, which no link or tab replaced.

**2. If the connection drops, the octopus vanishes, and the page doesn't say why.** It should go on
drawing, or else keep the last picture and say that it can't grow a new one.

- Open the page from `stet run`, wait for the octopus, and stop the server. Type Margaret, at four letters
  a second. The octopus, the name and the objects all go, and leave an empty frame. The list stays at
  "Reaching…", and there's no message.
- With a server that sends `max-age=0, must-revalidate`, I did the same, pressed SVG and brought the
  connection back. After 20 seconds nothing had changed, and both download buttons were disabled. I then
  typed Later, and the page saved octopus-later.svg, which isn't the design that I'd asked for.

It takes a run of quick changes, since one press of Regrow still worked, and so did two. It didn't fail
where the server let the browser keep its files for a year. The list also sticks, with no message, if the
worker's script can't be fetched on the first visit.

**3. A small drag throws the dragged object across the frame.** README.md says that it "slides to the
nearest clear water", and allows a long slide only for a turn. The spot that it came from is 10 units
away, so it should end about that near.

- Press Arch, Quill, Bottle and Rose. Drag the bottle, at 666, 165, down by 10. It lands at 685, 535.
  A drag of 10 up, left or right sends it 360 units down too.
- Press Quill, Rose and Candle. Drag the candle, at 868, 603, right by 10. It lands at 301, 491.

In 56 of 1,000 designs with five objects, made by buttons alone, some drag of 10 moved its object over 200.

**4. Flip turns an object by 45° or 90°, so the pair doesn't match.** The ticket asks for the mirror image.
README.md lists the ways in which that gives way, and an object only "slides". So it should keep its
mirrored angle.

- Press Dagger, Quill, Rose and Flip. The rose stood at 15°, so it should be at -15°. It's at 75°, lying on
  its side, with most of its flower hidden under the arms.
- Press Oval, Bottle, Quill, Dagger and Flip. The dagger is at its mirrored spot, but at 73° and not -17°.

That happened in 96 of 4,000 designs with a name and five objects, made by buttons alone.

**5. Dragging one object can pick up its neighbor instead.** The one whose ink is under the pointer should
move. Press Oval, Trident, Dagger and Rose. Press on the knob at the foot of the trident, at 288, 255, and
drag down by 50. The trident stays, and the rose goes from 257, 324 to 269, 374. In 386 of the 1,000
designs of bug 3, part of one object lay under another's handle.

### For the owner to decide

- **May an arrow key or a drag turn an object?** README.md says only that it slides. Type Margaret Thompson,
  press Plate, and press the down arrow on the anchor. It turns from 15° to 105°, and the up arrow doesn't
  turn it back. Of 3,687 presses on an object, 222 turned it.
- **Must an object, and the end of each arm, show?** Nothing protects them from the arms. With the first of
  these after `?design=`, the key is "Held by arm 2", but is almost wholly hidden. With the second, only
  seven arms have an end that can be seen. Of 3,000 designs, 14 had over 60% of an object covered, and 4 had
  nine tenths of an arm's last 160 units hidden.

      {"scene":{"frame":"oval","name":"José García","motto":"1950 - 2020","motto_place":"foot","items":[{"kind":"key","spot":{"x":187,"y":457},"turn":350},{"kind":"anchor","spot":{"x":813,"y":450},"turn":15}],"head":{"x":274,"y":63},"curl":100,"taper":0,"tangle":50,"seed":3}}
      {"scene":{"frame":"shield","name":"Nguyễn Thị Phương Thảo","items":[{"kind":"key","spot":{"x":156,"y":270},"turn":350},{"kind":"anchor","spot":{"x":825,"y":450},"turn":15},{"kind":"trident","spot":{"x":294,"y":226},"turn":350},{"kind":"rose","spot":{"x":719,"y":217},"turn":11}],"head":{"x":250,"y":300},"curl":100,"taper":0,"tangle":50}}

- **Should a space be wider in a name of one line?** Ann Marie reads almost as ANNMARIE, and José García in
  Oval as JOSÉGARCÍA. Two lines and the motto have a wider space. Widening this one would change old pictures.
- **Should look-alikes be drawn as the characters that they resemble?** The dash of 1950–2020, the ‘ of
  O‘Neil, the hyphen that doesn't break and the ẞ of STRAẞE are all left out, so the dates become 19502020.
  The note does name each, as README.md says.

### What else I tried, and found right

The sweeps, and the counts above, ran on a native build of the same code.

- Designs saved by builds of 44ebac2, f0eef45 and a26dd34, and opened by today's. All 42 gave the same SVG,
  byte for byte. Another 14 from f84eb5b opened with their names, though not with the same picture. That
  build is from before README.md promised to keep pictures.
- 27 names with 7 mottoes or none, in each frame and at each place, with the widest letters and stacked marks.
  The name always fitted inside the frame, and the ribbon stayed on the sheet.
- 3,000 grown designs with things dragged about, and 370 that were arranged while flipped and have to slide
  when they're flipped back. No arm left the frame. With no lettering, 1,000 flips turned or slid no object.
- 12,000 drags and arrow keys. Adding an object moved no other, and moving one never moved the head.
- Storage that's full, which the page reports, and a saved design that's cut short.
- Ctrl+Z after a click on the sheet and after a download, and ten sizes of window, a phone on its side included.
