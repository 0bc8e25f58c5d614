# Reviews

## 2027-01-08, of 8584761

Tried in Chromium, on the built page: worsts and the slider by pointer and keyboard, a long report at 1280 by 800 with a knot picked, odd text in the editor's fields, leaving a field half typed, removing anchors and undoing it, repeated, damaged and hand-made links, two tabs changing rigs at once, reloads, full and spoiled storage, a phone's screen, and a web of 12 knots (under 0.1 s a change). Outside the page, random rigs from 6,000 seeds all settled, between steps and after an anchor tore out too, and 20,000 altered hints were judged again at every tenth of a foot.

### Bugs

1. **A crossing can be shared on which the friend can't tie any rope.**
   - Input: on a new crossing, tie A–B and shorten it to 75 ft. In Edit, let A and B hold 1,000 lb, move the flag to (60, 30), and set the supply to 75 ft. Send her, and she gets across. Copy the link, open it in a fresh browser, and drag from A to B.
   - Right answer: the friend can rig it and win, or else it isn't shared. README.md says that a shared crossing "can be won, star and all", and the page tells the friend so.
   - What it did: it accepted the link, and refused the only possible tie with "You're 1 ft short of rope. Shorten or remove another.", though no rope is cut. The one way to win is to take the answer from "Show me a rig that works".
2. **A link with a blank name is accepted.** This is minor, since the link has to be made by hand.
   - Input: take the link of a new crossing that was won on 81 ft, change its name to three spaces, and give it a matching fingerprint.
   - Right answer: it's refused. README.md says that a name has 1 to 30 characters once the spaces around it are dropped, and that a link which breaks a limit is refused. The editor refuses this name.
   - What it did: it added the crossing, and opened it with an empty title.

### For the owner to decide

README.md allows each of these, but each could hurt a player.

1. **The report can name an anchor that went second,** where SPEC.md asks for the first. On Sky Bridge's hint with C–1 at 31 ft, it names C, 2 ft along. Half a foot earlier B is over, with 172 lb on a limit of 170, while C still holds, with 255 on 260. That happened on 46 of the 20,000 altered hints.
2. **It can also pass over the anchor that most needs mending,** which TICKET.md asks for. On Sky Bridge's hint with D–2 at 32 ft, it names C, whose worst is 270 lb, though D's is 292 and both hold 260. This is README.md's open question.
3. **She can win through an overload, or through rock, between two whole feet.** Both examples start from a new crossing with 400 ft of rope, anchors that hold 1,000 lb, and the flag at (23, 27). No altered hint won this way.
   - Put C on a horn at (80, 10), let B hold 120 lb, and tie A–1 78, 1–B 24 and C–1 5. B's worst reads 114 lb and she earns the star, but half a foot from B it takes 149 lb.
   - Put C on a horn at (45, 10), add a spire at (38, 67), and tie A–1 57, 1–B 77 and C–1 42. One step takes her feet from (36.1, 68.5) to (39.8, 68.0), through the spire's top, and she earns the star.
4. **A setter can lose the winning rig for good, unasked.** Win a new crossing, take the rig down, raise A's limit to 301 lb, and reload. The star, the hint's rig and Undo are all gone, though that rig would still win.
5. **One bad value in the save wipes all eight levels, with no notice.** With a saved rope of 0 ft on Gale, First Light opened without its rig or its star. The save had to be spoiled by hand.
6. **An anchor can hide a flag's number,** as ropes and knots may not. A flag on an anchored tip is covered by the anchor's dial. With flags 3 ft above and below the tip, the anchor's figures cover the lower one's number.

## 2027-01-08, of 656bba3

The code is the same as above, so those findings stand, and this review looked elsewhere. Tried in Chromium, on the built page: pressing things where they're drawn, windows from 320 to 2560 pixels wide, dragging by touch, keys in fields and menus, rigs that only a setter can tie, plain HTTP, a browser that won't copy a link, blocked storage, a tab that's frozen or brought back by Back while another changes its crossing, closing just after a change, 200 crossings, and Undo after 1,010 changes. About 900 random actions were each undone and redone, and the results reloaded. Outside the page, 1,500 dense webs of up to 12 knots on 8 anchors all settled, between steps too.

### Bugs

1. **A crossing can be shared that needs a knot, where the friend can't tie one.** Unlike the first bug above, there's rope to spare.
   - Input: on a new crossing, set the supply to 200 ft, move the flag to (54, 42), add a flag at (60, 38), and add a horn at (60, 10) with an anchor. Tie A–B, tie C to its middle, remove 1–B, and tie from B to knot 1. Remove the horn, which leaves the knot. Make A–1 and B–1 40 ft each, and send her. She gets across. Open the link in a fresh browser.
   - Right answer: the friend can rig it and win, or else it isn't shared. The page tells them "It can be won, star and all." README.md says that "no knot can be tied where A and B are the only anchors", but the setter kept one.
   - What it did: it accepted the link. The friend can tie only A–B, and no length from 76 to 200 ft reaches both flags. At 80 ft she passes above flag 1, and at 81 ft below flag 2. The one way to win is to take the hint's rig.
2. **Pressing a knot that's drawn beside a flag can take hold of a rope instead.**
   - Input: in a window of 1920 by 1080, take Night Web's hint, and lengthen E–2 to 18 ft. Knot 2 is drawn just above flag 4. Click its middle. Then remove 2–B, and drag from B to the same spot.
   - Right answer: the click picks knot 2, and the drag ties B–2. README.md says to pick a knot to slide it, and to drag between anchors and knots.
   - What it did: the click picked rope D–2. The drag made a new knot in that rope, leaving D–3 27 ft, 3–2 1 ft and B–3 28 ft. At 1280 by 800 the knot's middle works, but a click 4 pixels higher, still on the knot, picks rope E–2.

### For the owner to decide

1. **Ctrl+Z just after a typed edit looks like Undo, but doesn't bring the star back.** Win a new crossing on 81 ft. In Edit, type 400 for A's limit, and press Enter and then Ctrl+Z. The field reads 300 again, but leaving it counts as typing the old number, so the star, hint and link stay withdrawn. The next Undo sets the limit to 400, and only a second one restores the star. After an edit by a field's Up arrow, Ctrl+Z does nothing. Browsers keep that key for the field, but the help lists it as Undo, and README.md says that undoing an edit brings the star back.
