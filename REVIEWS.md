# Reviews

## 2027-01-09, at 9610419

Two small bugs, and four things for the owner to decide, of which the first matters most in play. SPEC.md's three rules and the ticket's two held in all that I tried.

"Held" is as in TICKET.md. `held`, `spoiled` and `advised` are the tests' helpers, which make those saves.

### What I tried

- Bringing back the best walk of each calf that had lost its skill, among some 2,000 hours that were held in a sling or followed the advice. Also bringing back the gait that had just been replaced.
- 24 random sessions of 120 steps in two tabs of Chromium, with practice, naps, races, offers, reloads and new calves. After each step I checked the save's gait, trails, clock and herd, and that both tabs agreed with it.
- Full storage, a save that's cut short, saves that are damaged twice, and a bring-back among 1,000 trails.
- The offer by touch, and by its key from other controls. The report at 390 by 700, 320 by 568 and 740 by 360, and when it comes due together with the question or the help.
- The place of a member's name at the left edge, worked out for 600 walks. It never covered the face.

I didn't try a killed browser, two saves at the same moment, or any browser but Chromium.

### Bugs

**1. "New calf" erases a save that was being kept aside.** It takes two damaged saves, so it's rare.

- Input: set the stored `herd` to `first` and reload. Let go, and say yes to "New calf". Then set `herd` to `second`, and do the same again.
- Right: both texts are still stored, since the notice said of each that "The old save is being kept aside".
- Seen: `herd.unread` is `second`, and `first` is gone, with no warning.
- The calf's save is lost in the same way. With a calf's cut-short save in `hour.unread` and `hour` damaged again, a yes wrote over all 14,889 bytes of it. A "Let go" in place of that yes keeps both, as `hour.unread` and `hour.unread.2`.

**2. A nap in another tab moves the sling and the ground off the trail's.**

- Input: two tabs have the Neema of the ticket's case 2. The first starts to bring back the gait of 33:15, which sets its sling to 30. A second later, the other tab presses "Nap".
- Right: the first tab's sling is still at 30. README.md says that "the sling and the ground stay as the trail had them, even if it's interrupted".
- Seen: the walk stops with no reason given, and the sling is back at 95, where practice teaches Neema to lean. With case 1's Jua and the trail of 40:15, the ground is taken off grass in the same way.

### For the owner to decide

**1. An unaided walk in a slack sling can be refused in favor of a gait that leans.** The ticket asks to get back what a trail shows. But the two gaits are compared in the trail's sling, as SPEC.md's rule has it, and there the present one may win with help.

- Asali, of seed 119, is held at 25 until 60:00 (`held(119, 25, :grass)`), and "has lost the knack". Press "Watch its best walk", and bring that gait back.
- The caption says "The gait of 52:15 is no better, so it’s dropped: reached the bottle in 7.70 s, unaided. The one that stays reached the bottle in 7.04 s." It doesn't say that the one that stays had 3% on the sling. "Let go" then falls at 0.67 m. None of Asali's 24 trails can be brought back.
- Seeds 173 and 285, held at 22, are refused too. Those three were the only calves to lose the skill, of 1,200 held all hour at 22, 25, 28 or 30. No calf whose keeper followed the advice was refused, in 200.
- Should an unaided trail be tried with the sling off? Should the caption give the help that both gaits had?

**2. Bringing a gait back can cost a run, with no warning.** After the ticket's case 3, Bahati "can run". Bring back its trail of 60:00, which was in a sling at 95. That wins there, and Bahati "has lost the knack" again. The run's trail is still on the strip.

**3. "It’s ready for the herd" can mislead.**

- After 60:00 it goes by the present gait, and not the trial's. Take `spoiled(3600)`, bring back its best walk, and nap. The advice is "There’s nothing left for you to teach. It’s ready for the herd." Its row then says "can run", beside falls on all four grounds.
- It's also said of a calf that has lost its run, as `advised(100, 3600)` has. The advice doesn't mention that the run can be brought back.

**4. A nap in another tab outranks learning that couldn't be saved.** README.md says that the copy with the later clock joins. With storage full, case 1's Jua gets its run back. Storage is freed, and a second tab naps. The first tab lets go in 4.88 s, and says yes to "New calf". Jua 1 takes 5.15 s on grass. The page had said that it couldn't save, but not that another copy would join.
