# First Hour on Legs

A newborn antelope has an hour to learn to run, and you hold its sling. Help too little, and it falls before it can learn anything. Help too much, and it learns a confident gait that collapses without you.

Its walk isn't scripted. The calf is a small physics simulation, and it learns by trying variations in timing and stiffness. Loose legs swing farther but can't carry it, so leaning is simply what wins in a high sling.

It's a web page written in Stet, whose pages are experimental. It has been tried only in Chromium.

    stet run --watch    # serves it at http://127.0.0.1:8080, and needs Node 22.15 or later
    stet test           # the page's tests need Chromium
    stet test --scripts # also checks forced colors, which needs Python 3.10 or later
    stet prove
    stet release        # writes the site to site/dist

## How to play

- **Practice** starts the tries. The pale calf beside each one is the old gait, which it has to beat.
- **Drag the sling**, or use its slider, and lower it as the calf improves. A low sling hangs slack.
- **Let go** shows what it can do with no sling.
- **Choose the ground,** which is straw, grass, mud or stones.
- **Nap** when it's drowsy, since a tired calf's variations are timid.
- **The strip of hoofprints** has a trail for each gait that it kept, each time you let go, and any other try that reached a milestone or was its best yet unaided. Choose a trail to watch it again.
- **Bring this gait back** is offered under the picture once you've chosen a trail. It's a try of that trail's gait, in the trail's sling and on its ground. The gait comes back if it beats the calf's present one there.
- **Report** sums up the hour as it stands. It's there from 60:00 on, or once all six milestones are met. It stops whatever is playing, and changes nothing that's saved.
- **New calf** puts your calf in the herd, unless its clock is at 0:00, and brings a newborn.
- **The herd** ranks up to 12 calves by a trial with no sling. **Race** one of them, or **Raise a twin** of it, to see what another way of helping does for the same calf.

The goal is a run of its own: 10 m to the bottle, unaided, in 5 seconds. "How it works" lists the keys.

## The rules, and how they're checked

The proofs cover every gait, support and ground. Those about the whole page rest on Stet's experimental model of a page. The *diary* is the saved list of a calf's trails, and a *tick* is 1/120 s.

Three things are only tested, for all of these rules: that the page hands a rule the sling, ground, trail or member that you chose, that it saves the answer just as the rule gave it, and the words and figures that show it. "Limits" has the ways in which a save can be lost.

### A new gait is kept just when it scores better, under the same support and ground

Proved:

- Unless the calf is worn out, a try walks both gaits afresh, and keeps the new one if it scores better. A tie keeps the old one. Nothing else changes the gait, except bringing one back, which has to score better too.
- Each of those walks is on the ground that was asked for, with the sling at the height that was asked for at every tick, and stops at its first ending.
- Farther scores better. Of two arrivals, the one that took fewer whole hundredths of a second scores better.
- So under those conditions, a try never leaves the calf stopping farther from the bottle. If it got there before, it still does, and no later.
- The new gait differs from the old by no more than 10 points in 100 in each trait.
- A gait that's kept always leaves a trail. One that's dropped leaves a trail just when it reached a new milestone, or was the best unaided walk yet and got past the start. So no unaided try scores better than the report's best walk alone.
- Each new trail has the result that its gait really gets.
- The page counts a try or a "Let go" only after playing it to its end with the sling held still. What counts is the gait, sling, ground and result that it played, whatever another tab has saved.

Only tested: that each such walk is counted just once, and that the pale calf walks as the old gait was scored.

### A gait that comes back is its trail's, and no trail or milestone is lost for it

Proved:

- Bringing a gait back takes away no trail, milestone or nap, and never turns the clock back.
- A gait that comes back is exactly the one in the chosen trail. That trail is in this calf's diary, and was chosen from this calf, so an elder's trail does nothing for its twin.
- Any trail that has just been chosen is on offer, unless the calf has that gait now.
- While the offer stands and the calf isn't worn out, it's one try of 15 seconds. The gait comes back, with a new kept trail, just if it scores better than the present one in the trail's sling and on its ground. With no offer, or no energy, nothing changes.
- The page counts it only after playing that walk to its end with the sling held still.

Only tested: the energy that it takes, when an offer ends, and when the button works.

The gait that scores better in the trail's sling may be the worse one without it. So a gait that leans can come back in place of a run, and an unaided walk in a slack sling can lose to a present gait that's quicker with help.

### A nap never erases learning

Proved:

- A nap changes the calf's energy and its clock, and nothing else about it. The diary, and so the milestones, stay as they were.
- No walk or nap swaps the calf, takes anything out of the diary, or changes the gait without adding the walk in which the new one won.
- Only five functions can write to the browser's storage, which the compiler checks. One is "New calf", which runs only after you've said yes. The others write only after a try, a gait brought back, a "Let go" or a nap.

What those four write is only tested, so a slip that saved another calf in place of yours would pass the proofs.

### Another tab's nap never moves your sling or ground

Proved: a nap never changes the answer to whether there has been a walk or a new calf.

Only tested: that the page moves them just when there has been one in another tab.

### A walk is unaided just when the sling bore no weight

Proved:

- A walk is unaided just when its record shows no load at any tick.
- No help is off the record. The body is just what those loads make of it, and a load of 0 neither lifts nor steadies it. A sling that's off or slack bears nothing.
- So an unaided walk has the very outcome that it would have with no sling, and a walk with no sling is always unaided.
- The figure on the sling's tag is 0, which shows as "sling slack", just when the sling bears nothing and has borne nothing in that walk.
- Only an unaided walk can earn a milestone, or be the report's best walk alone. The report credits the calf with a run, or a walk to its bottle, just when the diary has an unaided walk that shows it.
- The report says that the calf can run, or can get to its bottle, only if the gait that it has now does so with no sling, on some ground. The advice calls it ready for the herd only if that gait gets to the bottle. After 60:00, neither says anything about its trial, whose gait is fixed by then and may fall on every ground.
- An unaided arrival earns "Mudlark" just on mud, and "Sure-footed" just on stones, and no other walk earns either. The other four milestones ask the same on every ground.
- An unaided arrival is a run just when it took 601 ticks or fewer, which is 5.00 s as the page shows it.

Only tested: how much a taut sling bears, and what that does to the body.

### The report's lesson fits the calf

For a calf whose diary has no unaided arrival, the report ends with the first of these that fits:

1. It "has never shown what it can do" if its present gait reaches the bottle with no sling on some ground. You're told to let go on the first that works of grass, straw, mud and stones.
2. It "has learned to lean" if its last kept walk reached the bottle, or had 65% or more on the sling.
3. It "is still finding its legs", and needs more practice, if that walk didn't end in a fall.
4. Otherwise it "is still finding its legs", and needs a sling that's high enough.

Proved: the ending and the ground are chosen just so. No ending says that the calf can't reach the bottle without you when its present gait can, and it does get there on the ground that's named.

Only tested: when the "Report" button is there. The compiler checks that opening the report can't write to storage, and it's tested that a walk that it cuts short doesn't count.

### The advice fits the calf

Proved:

- It says that a calf's legs "won't hold it up alone" only if its present gait can't reach the bottle with no sling on any ground. It says that it "can get to the bottle without you" only if it can.
- It never sends a calf after a run, over stones or through mud once it has that milestone. It names just one of those grounds only if the other's is earned.

Only tested: that each piece of advice is given when it should be.

### No saved calf is lost on its way to the herd

Proved:

- A yes to "New calf" writes over a saved calf that has walked only after saving a herd that has it as its newest member. Each joining adds that one member, under the next number, and no number is used twice.
- The herd never has more than 12. A member leaves only a full herd, only as its lowest ranked, and only if the question named it.
- A yes about one calf never replaces another that's saved or has walked. That goes for twins too. If nothing has changed since the question, the rules don't turn a yes down.
- A twin starts as a newborn of its member's seed, with an empty diary.

Only tested:

- The calf is still in the herd once the yes is over. The herd is saved a second time after the newborn, and no proof covers that save.
- A yes goes by the question that you saw, and by the latest saves. A calf joins just once when two tabs say yes.
- A yes that can't be saved changes nothing.
- A twin that's handled the same way lives the same hour.

A calf that was never saved can be lost: if another tab has saved a different one, a yes shows that one, and yours doesn't join.

### A save that can't be read is never written over without a copy

Proved, of a yes to "New calf":

- The function that saves its calf and its herd writes over text that can't be read only once it has stored that text under another key, or found it there.
- Besides `hour` and `herd`, it changes only keys that it found empty. So it never touches what was kept aside before, however much of that there is.

Only tested:

- Which saves can't be read. The tests change, drop and double each byte of a calf's save and a herd's.
- The copy is still there once the yes is over. If the yes fails, it puts the old text back, and only then removes the copy.
- A walk or a nap keeps a save aside in the same way. Stet's storage does that.

### A member's results are real, and never change

Proved:

- A member's four results are what its trial gait does with no sling, on each ground.
- The trial gait is the calf's own until 60:00, counting a walk that ends just then. Nothing that ends later changes it.
- A member never changes, whoever joins or leaves.
- The ranking has each member once: by more arrivals, then the greater total distance, then the smaller total time, and then the lower number.

Only tested: adding up those totals, and a member's title and chart.

### A race is a "Let go"

Proved:

- For your calf, a race is a "Let go", so all that's proved of those holds. Only its own gait's walk is counted, and a member's walk earns it nothing. The compiler checks that giving the result can't write to storage.
- The member walks in its trial gait with no sling, however you move yours. The race doesn't end by itself, or give a result, until both walks have ended.
- Given the two walks, the better score wins, equal scores tie, and nobody wins if your calf's didn't count.

Only tested: when "Race" is allowed, and that the page hands the right two walks to that rule.

### The rest is only tested

- The physics, including when the calf has fallen and how far it has gone, which the proofs take as given.
- The lesson that comes out of it. Ten calves that practice in a high sling all fall without it, and ten that get no help learn nothing. Of twenty whose keeper follows the page's advice, at least 14 run within the hour, so a run isn't certain.
- What "First steps" and "On its feet" need besides being unaided, the rest of the advice, the energy and the rest of the report.
- The controls, reading a save back, and the notices of one that can't be read. Tests read back a few pixels of the drawing and the place of a member's name at the left edge, and the rest of it has only been looked at.
- That a replay plays in sight, though the compiler checks that only the function that scrolls to the picture starts one.
- Forced colors. test/forced_colors.py checks by the built page's pixels that the first screen's buttons can be read, and that the chosen ground and speed stand out.

## What the brief left open

- A walk lasts up to 8 seconds. Its score is the distance in centimeters, even if it ends in a fall. Of two walks that reach the bottle, the one with the shorter time wins.
- Times are judged as the page shows them, in whole hundredths of a second, rounded down. A tick is 1/120 s, so arrivals after 600 and 601 ticks both take 5.00 s. They tie, and both earn "5 s or less".
- A walk doesn't count if you interrupt it, as by moving the sling, changing the ground or pausing, or if another tab changes the gait that it would take. It costs no time or energy.
- A walk in a slack sling is unaided, but one touch of the sling spoils it.
- A milestone stays earned, though later practice can cost the calf the skill. The report then says that it has slowed, or has lost the knack.
- A walk takes 15 seconds of the hour, and a nap 3 minutes. The clock stands still otherwise. A report comes by itself at 60 minutes, and at the last milestone. Practice waits for it, and you can go on after it.
- The hour is saved in the browser, and its tabs share one calf from its first walk on. Until then, each visit gets a newborn of its own. After a reload, the sling and the ground are those of the last try that left a trail.
- Another tab's nap may stop your walk, at no cost, but never moves your sling or ground. Another tab's walk or new calf sets the sling and the ground as a reload would.
- A yes to "New calf" replaces only the calf that it named. If another tab has saved a different one, that stays just as it was, and this tab shows it, says so, and can save again.
- If the calf has walked in another tab since the question said that it wouldn't join, it joins, and the page says so. If a member that the question didn't name would have to leave, nobody joins or leaves, and the page says who. Where a tab's calf and its save differ, the one with the later clock joins.
- In a race, the picture follows your calf, and then the member if that's still walking. A race in which the sling moved plays on to its end. Anything else that would stop a "Let go" stops the race, and nobody wins, though your calf's walk still counts if it had ended.
- Bringing a gait back is a try, so the brief's rule holds for it: the gait comes back only if it scores better than the present one, in the trail's sling and on its ground. If it ties or does worse, the walk still takes its time and energy and counts as a try, but the calf's gait stays, and there's no new trail. The caption gives both walks. Either way, the calf loses any hunch to repeat the variation that it last kept, as after a dropped try.
- That walk stops practice, plays at 1×, and has the present gait beside it as the pale calf. The sling and the ground stay as the trail had them, even if it's interrupted.
- The offer takes its room from the picture, so the controls and the strip don't move. B is its key, since it can be many trails away by Tab.
- "Watch its best walk" chooses that trail too, and either way the picture comes into view. The offer belongs to one tab, and isn't saved, so a reload drops it. It outlasts a nap in any tab, and ends with a walk that counts in any tab. A walk that was begun on an offer that has since ended doesn't count.
- On a short screen, the report scrolls behind its buttons, which stay in sight.
- A twin's row names its elder even after that has left the herd.
- A save can't be read if any name in it is damaged or repeated, at any depth.
- A save that can't be read gives a newborn, and a notice that stays until you dismiss it or a calf is saved. Saving the newborn moves the old text to the key `hour.unread`. Until then, a reload brings the notice back. A tab that's already open keeps its calf, and has no notice.
- The herd is saved apart from the calf, so damage to one spares the other. One that can't be read gives an empty herd and a notice in the same way, and moves to `herd.unread` when the next calf joins.
- Later saves that can't be read go under `hour.unread.2` or `herd.unread.2`, and so on, unless just the same text is there already. If there's no room for that, a yes changes nothing. The page never clears these keys.

## Limits

The hour is one value in the browser's local storage, the herd is another, and the strip draws every trail.

- A browser that's killed can lose a minute of saves, which at 10× is much of the hour.
- If two tabs save within a few milliseconds of each other, one change can be lost.
- A yes that meets another window's save can leave the calf both in the herd and still yours, so that it can join twice.
- If a tab fails to save, and another tab then saves, the first keeps its own calf but can't save it again, and says so. A reload loses what it learned since.
- After a herd that can't be read, numbers start again from 1, since the last one was in that herd.
- Thousands of trails make the page slow to open. The 200 or so that an hour can hold take a second or two, but 2,000 take over 30 seconds.
- A save is checked for its names, and for the ranges of its gaits, supports, distances, ticks and energy, and a herd for its size and its numbers. Neither is checked for its truth, so this damage goes unnoticed, and the next save keeps no copy of it:
  - A value that's changed to another that's allowed, such as a wrong digit or another ground.
  - A whole trail, nap or member that's taken out, or a trail or a nap that's repeated or moved.
  - A field that's gone altogether, name and value, if it has a default. Without `diary` a calf has no trails, and without `members` a herd is empty. A save that's gone looks like a first visit.
  - A name that's changed to just that of a field that was left out and takes the same values, as `birth` to `twin_of`.
- A count that's set to the largest number allowed stops the picture at the next try, or stops a yes.
- A screen reader isn't told how a walk went.

## The code

| In site/src | What it has |
|-|-|
| rules/ | The gait, the physics, the learning, the diary and the herd, with their claims |
| stage/ | Scenes, which play a walk out a tick at a time |
| art/ | The drawing on the canvas |
| session.stet | The page's state, and all that a person can do to it |
| saves.stet | Reading a save, and the writes that replace a calf, put it in the herd and keep a damaged save aside |
| views/, app.stet, words.stet | The markup and the wording. app.stet also has the claims about the whole page |
| tests/, app.tests | Tests that use the page in a browser |

A replay walks its gait again, so a change to the physics would make saved diaries disagree with their replays, and members' results with their races.

The page uses Stet's look, icons, dialogs, toasts, tooltips and shortcuts, and extra/data_table for the herd. It leaves out extra/gestures, which pans and zooms, since the only drag here is one number going up and down. The milestones and the footfalls aren't data tables, since they're a checklist and a chart. The notice of a save that can't be read is the look's alert and not a toast, since the page can't take a toast away once the newborn is saved.
