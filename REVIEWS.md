# Reviews

## 2027-01-09, at 9610419

Two small bugs, and four things for the owner to decide, of which the first matters most in play. SPEC.md's three rules and the ticket's two held in all that I tried.

"Held" is as in TICKET.md. `held`, `spoiled` and `advised` are the tests' helpers, which make those saves.

### What I tried

- Bringing back the best walk of each calf that had lost its skill, among some 2,000 hours that were held in a sling or followed the advice. Also bringing back the gait that had just been replaced.
- 24 random sessions of 120 steps in two tabs of Chromium, with practice, naps, races, offers, reloads and new calves. After each step I checked the save's gait, trails, clock and herd, and that both tabs agreed with it.
- Full storage, a save that's cut short, saves that are damaged twice, and a bring-back among 1,000 trails.
- The offer by touch, and by its key from other controls. The report at 390 by 700, 320 by 568 and 740 by 360, and when it comes due together with the question or the help.
- The place of a member's name at the left edge, worked out for 600 walks. It never covered the face.

I didn't try a killed browser, two saves at the same moment, or any browser but Chromium.

### Bugs

**1. "New calf" erases a save that was being kept aside.** It takes two damaged saves, so it's rare.

- Input: set the stored `herd` to `first` and reload. Let go, and say yes to "New calf". Then set `herd` to `second`, and do the same again.
- Right: both texts are still stored, since the notice said of each that "The old save is being kept aside".
- Seen: `herd.unread` is `second`, and `first` is gone, with no warning.
- The calf's save is lost in the same way. With a calf's cut-short save in `hour.unread` and `hour` damaged again, a yes wrote over all 14,889 bytes of it. A "Let go" in place of that yes keeps both, as `hour.unread` and `hour.unread.2`.

**2. A nap in another tab moves the sling and the ground off the trail's.**

- Input: two tabs have the Neema of the ticket's case 2. The first starts to bring back the gait of 33:15, which sets its sling to 30. A second later, the other tab presses "Nap".
- Right: the first tab's sling is still at 30. README.md says that "the sling and the ground stay as the trail had them, even if it's interrupted".
- Seen: the walk stops with no reason given, and the sling is back at 95, where practice teaches Neema to lean. With case 1's Jua and the trail of 40:15, the ground is taken off grass in the same way.

### For the owner to decide

**1. An unaided walk in a slack sling can be refused in favor of a gait that leans.** The ticket asks to get back what a trail shows. But the two gaits are compared in the trail's sling, as SPEC.md's rule has it, and there the present one may win with help.

- Asali, of seed 119, is held at 25 until 60:00 (`held(119, 25, :grass)`), and "has lost the knack". Press "Watch its best walk", and bring that gait back.
- The caption says "The gait of 52:15 is no better, so it’s dropped: reached the bottle in 7.70 s, unaided. The one that stays reached the bottle in 7.04 s." It doesn't say that the one that stays had 3% on the sling. "Let go" then falls at 0.67 m. None of Asali's 24 trails can be brought back.
- Seeds 173 and 285, held at 22, are refused too. Those three were the only calves to lose the skill, of 1,200 held all hour at 22, 25, 28 or 30. No calf whose keeper followed the advice was refused, in 200.
- Should an unaided trail be tried with the sling off? Should the caption give the help that both gaits had?

**2. Bringing a gait back can cost a run, with no warning.** After the ticket's case 3, Bahati "can run". Bring back its trail of 60:00, which was in a sling at 95. That wins there, and Bahati "has lost the knack" again. The run's trail is still on the strip.

**3. "It’s ready for the herd" can mislead.**

- After 60:00 it goes by the present gait, and not the trial's. Take `spoiled(3600)`, bring back its best walk, and nap. The advice is "There’s nothing left for you to teach. It’s ready for the herd." Its row then says "can run", beside falls on all four grounds.
- It's also said of a calf that has lost its run, as `advised(100, 3600)` has. The advice doesn't mention that the run can be brought back.

**4. A nap in another tab outranks learning that couldn't be saved.** README.md says that the copy with the later clock joins. With storage full, case 1's Jua gets its run back. Storage is freed, and a second tab naps. The first tab lets go in 4.88 s, and says yes to "New calf". Jua 1 takes 5.15 s on grass. The page had said that it couldn't save, but not that another copy would join.

## 2027-01-09, second review, at cc0a3d5

Three small bugs, and three things for the owner to decide. SPEC.md's three rules held in all that I tried. The code hasn't changed since the review above, so its findings stand.

"Jua" is that of the ticket's case 1, at 55:00, which the tests' `muddied()` makes. The herd of nine is `nine()`.

### What I tried

I used the page that `stet release` builds, in Chromium, and went where the review above hadn't.

- A killed browser, two windows that save at the same moment, storage that's off or nearly full, and Back to a page whose calf had been replaced.
- Saves that are damaged but are still JSON, and diaries of up to 2,000 trails, which opened in 8 seconds.
- A twin's whole hour by the controls, which gave just its elder's record. A sling that's flicked on and off within one frame, in a "Let go" and in a race.
- The keys behind each dialog, and a double tap that lands on "Start again". Neither did anything.
- "Watch its best walk" on seven screens, dark mode, and forced colors.
- In tests: the advice at every height of the sling for 1,200 calves, which always had a way forward, and calves left waiting for ten minutes.

I didn't try any other browser, a real phone or a real screen reader.

### Bugs

**1. A herd with one damaged letter is erased, with no notice and no copy.** It takes damage to the name of a field, so it's rare.

- Input: with Jua and the herd of nine, change `"members"` to `"memberz"` in the stored `herd`, and reload. Say yes to "New calf".
- Right: the notice comes, and the old text is kept as `herd.unread`. README.md says so of a herd that can't be read, and that's what one that's cut short gets.
- Seen: the page says "Nobody is here yet", with no notice. After the yes, the herd is Jua 10 alone, and none of the nine is left under any key. Changing `"herd"` to `"herx"` loses them too.
- The calf's save has the same fault. With `"diary"` changed to `"diarx"`, Jua opens at 55:00 with no trail, milestone or notice. A yes leaves no copy of its 58 trails, and Jua 1 falls at 0.00 m on every ground, though its gait takes 5.15 s on grass. A "Let go" in place of that yes keeps the old text, as `hour.replaced`.

**2. On a phone, "Watch its best walk" can play out of sight.**

- Input: at 375 by 553, Jua naps and is let go, which makes 58:15. Scroll just far enough to reach "Nap", and press it. When the report comes, press "Watch its best walk".
- Right: the picture is brought into view, as it is for a trail that's chosen on the strip, and for a race. README.md says that this button "chooses that trail too".
- Seen: the page stays where it was, and the replay plays with only the bottom 13 of the picture's 229 pixels on the screen. None of it shows at 740 by 360, or at 390 by 700 if practice ends the hour while you're looking at the hoofprints.

**3. In forced colors, the chosen ground has no name.**

- Input: open Jua with Chromium emulating `forced-colors: active` in a light theme, as for Windows' high contrast.
- Right: all four grounds can be read.
- Seen: the buttons read "Straw", "Grass", a blank and "Stones". "Mud", which is chosen, can't be seen on its white button.

### For the owner to decide

**1. Two saves at the same moment can put one calf in the herd twice.** README.md gives this limit as "one change can be lost". But half of a yes can be lost, against the herd's rule that a calf joins exactly once.

- Two windows have Jua and the herd of nine. One practices at 10×, and the other says yes to "New calf" just as a try ends.
- Jua 10 joins, but the newborn is gone and Jua is still the calf, even after a reload. Nothing says why. A second yes adds Jua 11.
- It happened in none of 100 yeses at full speed, and in 1 of 60 with the practicing window's processor slowed four times. A nap that was timed to meet the yes did it in 4 of 40.

**2. A killed browser goes back without a word.** This is the limit that README.md gives. Three kills during practice at 10× lost 9:15, 24:15 and 15:30 of the calf's clock. A kill two seconds after a yes undid the whole yes, so the calf was back and the herd was as before. No save was left damaged or half done.

**3. Nothing tells a screen reader how a walk went.** The caption isn't a live region, as the advice and the toasts are. So the result of a "Let go", a race or a gait that's brought back isn't announced, unless it earns a milestone. Should those three be?
