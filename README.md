# A Web Between Peaks

This is a puzzle game that runs in a web page. A highliner wants to walk from one peak to another, and touch some flags that hang in the air between them. You tie the ropes that she walks on. Her own weight has to lower her to each flag, without pulling so hard that a rope tears out of the rock.

The game has a few words of its own:

- A **crossing** is one puzzle. The game comes with eight, which are its levels, and players can set more for each other.
- An **anchor** is a lettered point in the rock that ropes can be tied to. She starts at anchor A and has to reach anchor B. The pull on an anchor is its **load**, and the most that it can hold is its **limit**.
- A **rig** is all the ropes that you have tied on a crossing. They are cut from the crossing's **supply** of rope, and can be tied to each other in midair with numbered **knots**.
- An anchor's **worst** is the greatest load that it would take anywhere on her way from A to B.
- You **win** a crossing when she reaches B safely and has touched every flag. Your **best** is the least rope that you have won it on.
- A **star** is the prize for winning on no more than a certain length of rope, which is shown beside the picture.

## Running it

The page is written in Stet, and drawn on a 2D canvas. You need Stet, and Node 22.15 or later. Run this in the project's folder, and open the address that it prints:

    stet run --watch

These commands are for working on it:

    stet test       # runs the tests, which need Chromium
    stet prove      # proves the claims
    stet release    # writes the site to site/dist

## Winning First Light

The page opens on the first level, First Light. It has two anchors, one flag and 100 ft of rope, and its star is for 81 ft or less.

1. Drag from anchor A to anchor B. That ties a tight rope of 76 ft. The table of anchors gives their worsts as 487 lb and 485 lb, in red, because each holds only 300 lb.
2. Press "Send her across" to see what goes wrong. The report below the picture says "Anchor A was overloaded".
3. Press "+5" below the picture, to let the rope out to 81 ft. A slacker rope pulls less, so the worsts fall to 212 lb and 210 lb. The pale band shows what she can reach, and the flag turns gold now that the band covers its middle.
4. Press "Send her across" again. The report says "She's across! Every anchor held, on 81 ft of rope. That earns the star."

The later levels need knots. To make one, start or end a drag on a rope. Click a rope to change its length, or a knot to slide it along. The slider "Try her weight" stands her anywhere on her way, while colors show the pull on every rope, and pressing an anchor's worst stands her where it happens. Each level has a hint, which can also show you a rig that works. The help lists the keys, and "Tie without dragging" needs no pointer.

## Setting and sharing a crossing

The player who makes a crossing is its **setter**, and anyone who opens its link is a **friend**. A setter has to win a crossing before it can be shared.

1. Press "New crossing". That adds "My crossing 1" to "My crossings", laid out like First Light.
2. Press "Edit". In the row for Flag 1, type 47 under "Down" and press Enter, which lowers the flag by 4 ft. You can also drag A, B, a rock's tip or a flag, and add rocks, anchors and flags.
3. Press "Rig", drag from A to B, and press "+5" twice to make the rope 86 ft long.
4. Press "Send her across". She gets across, so 86 ft becomes the length for the star, and your rig becomes the hint's.
5. Press "Copy link", and send it to a friend who can reach the site where the page is served. They get the crossing with nothing tied, and your 86 ft to match.

## What is proved, and what is only tested

Something that's proved holds for every input, while something that's tested has been tried on examples. The rules that this section refers to are given in full under [The rules](#the-rules).

Two things are only tested throughout. The first is what's measured as she walks: where she is, each anchor's load, and whether she touches rock or a flag. The proofs take those as given. The second is what the page does with a rule, such as acting on the thing that was picked, showing the right figures, words and colors, undoing, and saving and reading back.

### Ropes and weight

It's proved that a rope's pull is never negative, and is zero when the rope is slack. By the formula that's used, a rope pulls once it's stretched by 0.001 ft, and never pushes its ends apart. How hard a taut rope pulls is only tested.

No load is read until the forces on her and on every knot cancel to within 0.01 lb, which is checked on every call. It's only tested that the solver always gets there, and that it adds up the right forces. A separate sum checks that on generated rigs, and on webs of 12 knots.

### Rigging

These things are proved:

- The cut lengths and the rope that's left always total the supply, through every edit too. Rigging never changes the supply, and a change that's refused leaves the rig as it was.
- A tie is refused just when the rules say so, and the reason that's given is true. Otherwise the new rope joins the two places that were asked for, and other ropes change only by being knotted there. No two ropes join the same two points.
- A rope takes any length that the rules allow, and a knot slides by just the feet that were asked for. Neither reties anything, or changes another rope's length.
- Removing a rope gives back at least its length.
- If you have tied a different rig, the page replaces it with the hint's only after you have said yes to a question.

These things are only tested:

- Each level gets its own rig, and a new rope is cut to the right length.
- The right ropes go, and the right knots come out, when a rope is removed.
- A press on a knot takes hold of that knot. The tests go round each knot's rim in windows from 360 to 3,200 pixels wide, and also press a knot that has fallen.
- The question about the hint's rig says the right thing, a yes does bring that rig, and Undo brings yours back.

### Her walk and its report

These things are proved:

- Any route that she takes leads from A to B along the rig's ropes, and passes no other anchor.
- She stops at the first step where something goes wrong, and the outcome names the trouble and the anchor that the rules call for. She gets across exactly when every step is safe and every flag is touched.
- Each anchor's worst, and the spot where it happens, are the right ones for the loads that were measured.
- If her shoulders start left of a missed flag and end right of it, the report says "above" only if they went straight over it, and "below" only if they went straight under. A pass through its very middle may count as either.

These things are only tested:

- A route is found if there is one, it's the shortest, and it's the right one of two that are equally short.
- The steps cover her route in order, and each anchor is held to its own limit.
- The table, the slider and the report agree on each worst.
- She starts left of every flag and ends right of it, and the right pass decides if she goes both over and under.
- Each level and its star can be won, and only the first can be won with a single rope.

### Players' crossings

These things are proved:

- Every crossing keeps to the limits and has a name that isn't blank, whether it's new, edited, read from a save or taken from a link. A layout within the limits always passes their check.
- A refused edit or name leaves the crossing and its rig as they were.
- An edit that removes no anchor keeps every rope's length and ties, and every anchor's letter. If an anchor goes, the others keep their order and limits, and none ends up with more ropes than it had.
- A star's rig fits the supply, and gets her across on just the star's length. That's checked whenever a star is set, read from a save or taken from a link. No crossing has a star whose rig has a snag, which is one of two [reasons that a friend couldn't tie it](#stars-on-a-players-crossing).
- A setter's win takes the star exactly when the rules say so, and a friend's never does. An edit that changes the layout withdraws the star, and a crossing can be shared exactly when it has one.
- A link's text reads back as the setter's name, layout, star and rig. A crossing that's accepted from it has just those, with nothing tied and no best, and can't be edited or renamed.
- The page deletes a crossing only after you have said yes to a question.

These things are only tested:

- An edit changes what was asked, and is refused only when the rules say so, with the right reason. A layout turns into the right peaks, rocks and numbered flags.
- When an anchor goes, the right ropes go with it, and the rest keep their lengths and their anchors. Generated edits compare that with removing the ropes by hand.
- Nothing counts until she's sent. A star outlasts rigging and reloads, a good one is kept when it's read back, Undo brings one back, and a friend's best is kept.
- A supply with no snag is enough for the page to tie A to B, and the reasons for a snag are worded rightly.
- A good link is accepted, and a damaged one is refused and changes nothing. The same link is listed once, and its crossing stays locked after it's played or reloaded.
- The right crossing is deleted, and no crossing changes another, even with matching names, two tabs or a spoiled save.

### What the checks leave out

The two proofs about a yes to a question rest on Stet's experimental model of a page. Some of those about pulls and flags leave out distances of over a million feet.

The proofs say nothing of a call that panics, as one would if a web didn't settle within 2,000 rounds of the solver. No rig is known to cause a panic, and a search for the slowest to settle found none that takes 300 rounds. If an edit or a change to a rig did cause one, the page is written to undo that change before saving it, but no test covers this. Nor would it help with the webs that are only drawn, between two steps and after an anchor tears out.

The page's tests read back the tables, the reports and some pixels of the picture, and they follow both of the examples above. They also check that an overload's report fits a window of 1280 by 800 without moving "Send her across". Nothing checks what the sounds sound like, and no test has a browser that won't copy a link.

## The rules

### Ropes and knots

- Ropes pull but never push, and a slack rope carries nothing. A rope stretches 1% for each 400 lb.
- The cut lengths and the rope that's left always total the supply, in whole feet. A rope can be any length from 1 ft that the supply allows, and a knot uses no rope.
- A tie is refused if its two places are the same or are already on one rope, or if it needs a 13th knot or more rope than is left. So only one rope joins the same two points, none runs from a rope's end to a place along it, and no knot can be tied where A and B are the only anchors, as on First Light.
- A knot slides along the first two neighbors in the table of ropes that run into it and out of it, such as A–1 and 1–B, even if they were cut separately. It has to leave a foot on each side. A knot with no such pair doesn't slide, and says so when it's picked.
- Removing the last other rope from a knot that slides joins that pair into one rope, unless a rope already joins their far ends. Rope that's left with no anchor to hang from goes back in the supply.

### Her route

- She takes the shortest way by rope from A to B, and passes no other anchor. If the only line does pass one, the page says that she can't. She climbs where it's too steep to walk.
- Of two equally short ways to B, or to a knot, she takes the one whose last rope is shorter. If those match, she takes the one whose rope before that is longer, and so on back, shorter and longer by turns. If two branches match all the way back to their fork, she leaves it by the rope that's higher in the table of ropes when each has an even number of ropes, and otherwise by the lower.

### Weight and loads

- Her walk is judged in **steps**, one at each whole foot of her route. At each step the whole web settles under her weight and the wind, and she has no momentum. Nothing between two steps is judged, whether loads, rock or flags.
- She weighs 150 lb. The web's own weight and windage are in its knots, which weigh 2 lb each.
- An anchor's load is the vector sum of its ropes' pulls, rounded to a pound. An anchor holds exactly its limit, and is overloaded by any more.
- "Try her weight" and the worsts cover her whole route, even past rock, the valley or an overload. If an anchor takes its worst at several steps, the earliest is its spot. A worst is red when it's over the limit, and reads "–" when there's no route.

### Winning and failing

- She touches a flag whose middle is within 2.5 ft of her shoulders at a step. So the pale band narrows or breaks where she swings far in one step.
- She stops at the first step where an anchor is overloaded, where she runs into rock, or where she sinks into the valley. If several of those come at once, they count in that order. The picture then shows where it happened, and her weight stays there while you mend the rig.
- Rock within 8 ft of A or B does her no harm, and ropes pass in front of rock.
- She sinks when her feet are lower than the picture's bottom edge, which is 75 ft from its top. Exactly on the edge is safe.
- If she reaches B but has missed a flag, that's a failure too.

### The report

- When she stops short, the report says where she stood. After rock, the valley or a missed flag, it says that every anchor held.
- The report names the first anchor overloaded, even if one that still holds there would later go further over its limit. Of several that are over at that step, it names the one whose worst is most pounds over its limit, or the earlier letter of two. That anchor tears out in the picture. The report ends with its worst and that spot, unless the worst is at the same step.
- The report says that she passed "above" a missed flag if the dotted path of her shoulders runs over the flag's middle, and otherwise "below". If the path goes straight over or under it more than once, the pass nearest the flag decides, and the earlier of two that are equally near.

### The picture and the pointer

- Ropes and knots never hide a flag's number. Flags hang in front of ropes, and a knot that would cover a number is drawn just beside it.
- Pointing anywhere on a knot, as it's drawn, means that knot, for a click and for either end of a drag. Where knots or anchors are drawn over each other, the nearest middle wins. A new rope is cut to where the knot really hangs, and the ring that marks a knot is drawn there.

### Hints and Undo

- The page asks before it puts the hint's rig in place of yours.
- Undo goes back up to 1,000 changes, as far as when you opened the crossing or another tab rigged or edited it. Undo and Redo cover edits and rigging together, and a drag is one change.
- The keys for Undo and Redo do the same in the editor's fields, unless something is half typed. Then Undo's key drops that typing, and Redo's does nothing. The place of a new flag or rock is half typed until it's added.

### Editing a crossing

Numbers are whole, and places are in feet across and down. A crossing has to keep to these limits:

- Its name has 1 to 30 characters, counted as Unicode code points once the spaces around it are dropped.
- The supply is 50 to 400 ft, the wind is up to 50 mph either way, and an anchor's limit is 50 to 1,000 lb.
- A lies 15 to 40 across, B lies 80 to 105 across, and both lie 20 to 60 down. Each takes its peak along.
- There are up to six more rocks, which are spires or horns. Any tip may carry an anchor, which takes the next letter and holds 300 lb at first. Anchors are at least 5 ft apart.
- There are one to six flags, right of A and left of B. They're numbered from left to right, and then downward.
- Tips and flags lie 5 to 115 across and 5 to 70 down. Rocks and flags may overlap.

An edit that breaks one of these, or sets the supply below what's cut, is refused with its reason. Ropes keep their lengths and ties when things move. Removing an anchor, or its rock, removes its ropes as the player would, from the top of the table down. Later anchors move up a letter, and keep their ropes.

### Stars on a player's crossing

- The setter's win on the least rope, or the earlier of equals, sets the star and is the hint's rig. Until then there's neither, and "Copy link" says why it can't copy one. A friend's wins set only their best.
- A friend starts with nothing tied, so a setter's win earns no star if it has a **snag**. One snag is a supply that's less than the distance from A to B, rounded up to a whole foot. The other is a rig with a knot, while A and B are the only anchors.
- After a win with a snag, the report gives the first of those that applies. No best or hint is set, and any earlier star stays. While there's no star, "Copy link" gives the snag of the rig that's up, if it has one.
- Any edit but renaming withdraws the star, hint, best and link. Undoing it brings them back, but typing the old number again doesn't. An edit that changes nothing withdraws nothing, and nor does undoing some rigging or a new name.
- These crossings don't count toward the eight levels' stars.

### Links

- A link holds the whole crossing after its `#`, so no server sees it. If the browser won't copy it, the page shows it.
- Opening a link adds the crossing with an empty rig, to play but not to edit, even in the setter's own browser. A friend can pass the same link on.
- The same link again just opens that crossing, while a link that was copied after a new name or a better win is another crossing.
- A link is refused, with a notice, if it's damaged, has a blank name or breaks a limit, if its rig doesn't get her across on exactly the star's length, or if that rig has a snag. The notice gives the first of those that applies.

### What the browser keeps

- The browser keeps your best and your latest rig on each crossing. It doesn't keep the rig that earned a star, apart from a setter's.
- A saved rig that no longer suits its crossing opens empty, with no notice.
- Each of "My crossings" is kept apart, even where names match, and deleting one asks first. One that can't be read, or has a blank name, is left out of the list, and costs no other.
- A saved star is dropped if its rig would no longer earn it, and the rig that's up stays. A friend's copy that loses its star keeps their best, but has no hint or link.

## Known limits

- Stet's pages are experimental, and this one has been tried only in Chromium.
- Between two steps she can swing past a flag, clip rock or pass through an overload. Of two anchors that go over within one step, the one that's named may have gone second.
- When the page says that a shared crossing "can be won", it means by the hint's rig. **Beyond the two snags, nothing checks that a friend can tie a winning rig by hand.**
- A setter who takes down the winning rig, makes an edit and reloads has lost that rig for good.
- One unreadable value in the save of the eight levels resets all eight, with no notice. The old text is kept only under the key "progress.unread".
- An anchor can hide a flag's number, with its dial or its figures.

## The code

The program is in site/src. In the code, a "crossing" is always the puzzle, an `Attempt` is one walk along a rig, and a `Custom` is a crossing that a player has set.

**rules/** has the physics and the puzzle, with no vars or views, and nearly all of the claims.

- rig.stet holds the ropes, and web.stet and net.stet settle them. route.stet finds her way, attempt.stet measures each step of it, verdict.stet decides how it ends, and report.stet puts that into words.
- levels.stet has the eight levels. custom.stet has a player's crossing, whose limits are in layout.stet and whose edits are in edits.stet. star.stet says what earns its star, and blurb.stet has its panel's words.
- saved.stet and link.stet have the forms that a player's crossing takes in a save and in a link. Old ones have to go on opening. flaw.stet has every reason that an edit, a star or a link is refused.
- tying.stet and passing.stet only define words for the claims.

**The files at the top** hold the page's state. game.stet makes each change to what's open, which is a `Work` from work.stet, and keeps the history for Undo. progress.stet saves the eight levels, and shelf.stet saves "My crossings". walk.stet plays an attempt back. picture.stet paints each frame with the help of **draw/**, and says which anchor or knot is seen at a place.

**views/** has the markup. There, stage.stet hands a press on the picture to one of the two files in **gestures/**: rigging.stet picks and ties ropes, and editing.stet moves places. Both use pointer.stet, which only follows the pointer. typing.stet decides whether the editor's fields are half typed.

**The tests** are in the .tests files beside the code. Their shared helpers are in four files that have no tests of their own. player.tests and setter.tests work the page, rules/fixtures.tests has the levels, rigs and crossings, and rules/statics.tests checks a web's balance. The spec functions and the tests' plain models repeat some of the code on purpose, so don't merge them with it.

The page uses Stet's look, icons, data_table, undo, dialog, menus, toasts, tabs, tooltips and shortcuts. It leaves out extra/zoomable and extra/gestures, since they take a drag for panning, and here a drag draws a rope or moves a place. The editor's tables have plain fields, and not data_table's grid, which checks a row by itself, where these limits depend on the whole crossing.
