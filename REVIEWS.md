# Reviews

Bugs 1 to 4 have since been fixed, and README.md has the owner's answers to the questions.

## 2027-01-08, at 5aa7b5c

Tried in Chromium, with a real mouse, keys and touch where it mattered:

- The ticket's seven cases.
- 120 random changes in paused lives, in all three seas and with 2 to 48 walls, against a model. The saved plan, the gauges, the finished report and each Undo agreed with it.
- A second tab's changes, with the first tab awake, frozen or returned to by Back. Full storage, and saved text cut short.
- Links with impossible and extreme plans, offers for 48 walls (2 s), drags let go outside their control, and short and narrow windows.
- Replacing a plan and getting it back, with and without a reload.

There are two bugs.

### 1. Small changes that were undone push a replaced plan out, and it's lost

**Input.** Start afresh, in the reef.

1. Set Widening to 41, and press "Start over". That's the plan to get back.
2. Set Widening to 33, press "Show one that works", and press Undo.
3. Try 49 different small changes, and press Undo after each. I set Tightness to 99, 98 and so on, down to 51.
4. Reload, and press Undo until it's disabled.

**Right answer.** Undo reaches the plan with Widening 41. README.md says that each sea keeps the last 50 plans that were replaced by "Show one that works", "Start over", "Try it" or a link, and that smaller steps are forgotten at a reload. Only two plans were replaced here.

**What it did.** Undo went through the 49 rejected changes, and ended at Widening 33. The plan with Widening 41 was no longer in the browser's storage, and nothing had warned of that.

It shows after one change too. In step 3, just set Tightness to 50 and press Undo. After a reload, the first Undo puts the rejected Tightness of 50 back.

### 2. In a paused life, adding a wall after removing the last one leaves the controls on the wrong wall

**Input.** Pause the reef's first draft at 10 yr. Press "Next wall", "Remove this wall" and "Add a wall behind this one". Then set Thickness to 40.

**Right answer.** The controls show the new wall, "Wall 15 of 16" at 10 yr 5 mo, and that one is thickened. The ticket's case 3 has them show the wall that was added, and the same three presses in Plan do so.

**What it did.** They showed "Wall 16 of 16" at 10 yr 11 mo, which is the old wall. That one was thickened and saved, and the new one stayed at 22. Pressing "Remove this wall" to take the addition back likewise removes the old wall, and keeps the new.

### For the owner to decide

- **Should Undo lead back to a ready-made plan after a reload?** From the reef's first draft, take the first offer and reload. Undo is disabled, though README.md opens by saying that it takes back "Try it" even then. This looks deliberate, and "Start over" brings the draft back.
- **Should Pause stop on a whole month?** It stops between two, where the picture is already leaning toward the next. Play slowly from 7 yr in the reef's first draft, pause just before 7 yr 1 mo, and remove wall 11. The paused animal turns by a few degrees, while its gauge stays at 14°. The ticket says that it's the same animal.
- **Should a reload stay in its own tab's sea?** Change a reef wall while another tab has chosen the Ancient sea, and reload. The page opens in the Ancient sea, so the change looks lost until you choose the reef again.

## 2027-01-08, a second look, at b733810

The code is the same as above, so those two bugs stand. Tried in Chromium, on the built site:

- Double clicks on buttons that change the scene, with the report scrolled and not.
- 1,200 random clicks, drags and keys, with Escape and Ctrl+Z in the middle of drags. Nothing panicked, and the controls always agreed with the saved plan.
- 90 random plans, some with all their walls bunched early or late, against a port of the rules to JavaScript. The report's figures and the gauges agreed. I then used the port to try the advice about sinking and tipping on 5,000 plans, and it never sent Widening the wrong way.
- Undo and Redo through 49 and 50 kept plans. Blocked storage, which the page warns of. Another tab's change during a drag in Plan.
- "Every chamber" with 48 walls, "Save picture", and a copied link with text after it, over damaged storage, and followed by Back.
- Swipes and pinches on a phone's screen.

There are two more bugs.

### 3. Double-clicking an age in the report can change a wall, and the change is saved

**Input.** Start afresh in the reef, in a window of 1366 by 650. Open the cutaway, scroll the report down by 100 pixels, and double-click "7 yr" under "Sank for 3 months".

**Right answer.** The life is paused at 7 yr with its plan unchanged, as after one click. The ticket says that pausing alone changes nothing, and no wall was chosen. "Hatch it" already forgives a double click.

**What it did.** The second click landed on "Sealed at", which had appeared under the pointer. Wall 11 moved from 7 yr 1 mo to 7 yr 6 mo, and was saved with no notice. The cutaway went from (3, 1, 48) to (8, 1, 54). After a reload, Undo was disabled.

Scrolled by 40 pixels, a double click on "3 mo" thinned wall 4 from 550 m to 100 m, which gave (23, 2, 43). It can happen with no scrolling too. At 1366 by 768 or 1920 by 1080, press "Show one that works", set "Innermost thickness" to 8, open the cutaway, and double-click "8 yr 3 mo to 12 yr". Wall 23 goes from 475 m to 250 m.

### 4. Once a sea has 50 kept plans, looking through them can lose the newest work

**Input.** Start afresh, in the reef.

1. Set Tightness to 1, and press "Start over". Do the same with 2, and so on up to 50.
2. Set Widening to 41. That's the plan being worked on. Reload.
3. Press Undo until it's disabled, and then Redo twice.
4. Reload, or choose another sea and come back. Look for the plan with Widening 41 by Undo and Redo.

**Right answer.** It's still there, as it is when step 1 stops at 49. The page keeps the plan that you leave when Undo goes back to a kept one. If 50 is too many, README.md's "last 50" means that the oldest goes. Unlike in bug 1, no small change was undone.

**What it did.** The plan with Widening 41 was gone from the browser's storage, with no warning. All 50 older ones, which had been thrown away by "Start over", were still there.

### For the owner to decide

- **Should "How many" keep the plan that it replaces?** Move, thicken and add some walls by hand, nudge "How many" by one, look at the Ancient sea, and come back. Every wall has been respaced, and Undo is disabled. README.md counts this as a smaller step, though it wipes out as much work on the walls as "Start over" does.
- **Should a swipe on Plan's chart scroll a phone?** At 390 by 760, swiping up from the middle of the chart didn't scroll. It thinned wall 8 from 550 m to 50 m, and saved that. A pinch there moved and thinned a wall too. This looks deliberate, since walls are dragged up and down, but the same swipe on the shell or a plan's slider scrolls and changes nothing.
- **Should the report blame tipping on gas whenever the animal was also sinking?** In Twilight deep, set Widening 22, Tightness 40, 28 walls, and both thicknesses to 46. It sinks for 2 months and is tipped for 145, and the report says "With too little gas to hold it upright, it rolled." It didn't roll. It hatches 1° down, and does so too at thickness 44, where it hatches afloat and the report blames the widening. README.md calls the advice a rule of thumb.
