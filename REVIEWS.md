# Reviews

## 2027-01-08, at 5aa7b5c

Tried in Chromium, with a real mouse, keys and touch where it mattered:

- The ticket's seven cases.
- 120 random changes in paused lives, in all three seas and with 2 to 48 walls, against a model. The saved plan, the gauges, the finished report and each Undo agreed with it.
- A second tab's changes, with the first tab awake, frozen or returned to by Back. Full storage, and saved text cut short.
- Links with impossible and extreme plans, offers for 48 walls (2 s), drags let go outside their control, and short and narrow windows.
- Replacing a plan and getting it back, with and without a reload.

There are two bugs.

### 1. Small changes that were undone push a replaced plan out, and it's lost

**Input.** Start afresh, in the reef.

1. Set Widening to 41, and press "Start over". That's the plan to get back.
2. Set Widening to 33, press "Show one that works", and press Undo.
3. Try 49 different small changes, and press Undo after each. I set Tightness to 99, 98 and so on, down to 51.
4. Reload, and press Undo until it's disabled.

**Right answer.** Undo reaches the plan with Widening 41. README.md says that each sea keeps the last 50 plans that were replaced by "Show one that works", "Start over", "Try it" or a link, and that smaller steps are forgotten at a reload. Only two plans were replaced here.

**What it did.** Undo went through the 49 rejected changes, and ended at Widening 33. The plan with Widening 41 was no longer in the browser's storage, and nothing had warned of that.

It shows after one change too. In step 3, just set Tightness to 50 and press Undo. After a reload, the first Undo puts the rejected Tightness of 50 back.

### 2. In a paused life, adding a wall after removing the last one leaves the controls on the wrong wall

**Input.** Pause the reef's first draft at 10 yr. Press "Next wall", "Remove this wall" and "Add a wall behind this one". Then set Thickness to 40.

**Right answer.** The controls show the new wall, "Wall 15 of 16" at 10 yr 5 mo, and that one is thickened. The ticket's case 3 has them show the wall that was added, and the same three presses in Plan do so.

**What it did.** They showed "Wall 16 of 16" at 10 yr 11 mo, which is the old wall. That one was thickened and saved, and the new one stayed at 22. Pressing "Remove this wall" to take the addition back likewise removes the old wall, and keeps the new.

### For the owner to decide

- **Should Undo lead back to a ready-made plan after a reload?** From the reef's first draft, take the first offer and reload. Undo is disabled, though README.md opens by saying that it takes back "Try it" even then. This looks deliberate, and "Start over" brings the draft back.
- **Should Pause stop on a whole month?** It stops between two, where the picture is already leaning toward the next. Play slowly from 7 yr in the reef's first draft, pause just before 7 yr 1 mo, and remove wall 11. The paused animal turns by a few degrees, while its gauge stays at 14°. The ticket says that it's the same animal.
- **Should a reload stay in its own tab's sea?** Change a reef wall while another tab has chosen the Ancient sea, and reload. The page opens in the Ancient sea, so the change looks lost until you choose the reef again.
