# First Hour on Legs

This is a web page on which a newborn antelope has an hour to learn to run, and you hold its sling. If you help too little, it falls before it can learn anything. If you help too much, it learns a confident gait that collapses without you. The goal is a run of its own: 10 m to the bottle, unaided, in 5 seconds.

Its walk isn't scripted. The calf is a small physics simulation that tries variations in timing and stiffness. Loose legs swing farther but can't carry it, so leaning is what wins in a high sling.

## Running it

The page is written in Stet, whose pages are experimental, and it has been tried only in Chromium. With Stet and Node 22.15 or later, run this in the project's folder, and open http://127.0.0.1:8080.

    stet run --watch

## Playing a first hour

Each newborn has its own name and its own legs, but these steps work for all of them on a first visit.

1. Press **Let go** to see what it can do with no sling. The caption says "On its own: fell at the start." The clock is at 0:15, the energy is 94%, and the strip of hoofprints has one trail.
2. Press **Nap**. The clock is at 3:15, and the energy is 100%.
3. Choose **10×**, and press **Practice**. Once it wakes, the calf makes one try after another, beside a pale calf that has the old gait. The caption says whether each try is kept or dropped.
4. Follow the advice under the picture. It tells you when to nap, when to lower the sling, and when to change the ground. You can drag the sling or use its slider.
5. A report comes at 60:00, or sooner if all six milestones are met. Not every calf runs by then.
6. Press **New calf** in the report, and then **Start again**. Your calf joins the herd at the foot of the page, as number 1.

You can then **Race** that member, or **Raise a twin** of it to see what another way of helping does for the same calf. "How it works" lists the keys.

## The rules, and how they're checked

What's *proved* holds for every gait, sling and ground. The proofs take the physics as given, and those about the whole page rest on Stet's experimental model of a page. Everything else is only tested. For every rule, that includes the page's part: that it hands the rule what you chose, saves the answer as it was given, and shows it correctly.

### Walks and tries

A walk is on straw, grass, mud or stones, and lasts up to 8 seconds. Its score is its distance in centimeters, even if it ends in a fall, and arrivals at the bottle are told apart by their times. Times are judged as they're shown, in whole hundredths rounded down. A *tick* is 1/120 s, so 600 and 601 ticks are both 5.00 s, and tie.

A walk takes 15 seconds of the hour, and a nap takes 3 minutes. Otherwise the clock stands still. The speed that you choose hurries only practice and naps. A walk doesn't count, and costs nothing, if you interrupt it, as by moving the sling, changing the ground or pausing.

Proved:

- Farther scores better, and so does the quicker of two arrivals.
- Unless the calf is worn out, a try walks both gaits afresh, and keeps the new one just if it scores better. A tie keeps the old one. Nothing else changes the gait, except bringing one back.
- Both walks have the sling and the ground that were asked for at every tick, and stop at their first ending. Under those conditions, a try never leaves the calf stopping farther from the bottle, or arriving later.
- A variation changes each trait by no more than 10 points in 100.
- The page counts a walk only after playing it to its end with the sling held still. What counts is the gait, sling, ground and result that it played, whatever another tab has saved.

It's only tested that each walk counts just once, and that the pale calf walks as the old gait was scored. So are the energy, and the lesson itself: ten calves that practice in a high sling all fall without it, and ten that get no help learn nothing.

### Naps

A tired calf's variations are timid, and a nap gives its energy back.

Proved:

- A nap changes the calf's energy and its clock, and nothing else about it. Its trails and milestones stay.
- No walk or nap swaps the calf, takes away a trail, or changes the gait without adding the trail of the walk that won.

### Unaided walks and milestones

A low sling hangs slack, so a walk in it can be unaided, but a single touch spoils that. A milestone stays earned, even if later practice costs the calf that skill.

Proved:

- A walk is unaided just when the sling bore no weight at any tick.
- No help is off the record. A sling that's off or slack bears nothing, and one that bears nothing neither lifts nor steadies the calf. So an unaided walk ends just as it would with no sling, and a walk with no sling is always unaided.
- The figure on the sling's tag is 0, which shows as "sling slack", just when the sling bears nothing and has borne nothing in that walk.
- Only an unaided walk earns a milestone. An unaided arrival is a run just when it takes 5.00 s or less. It earns "Mudlark" just on mud and "Sure-footed" just on stones, and no other walk earns either. The other four milestones ask the same on every ground.

How much a taut sling bears and what that does to the body are only tested, as is the rest of what "First steps" and "On its feet" need.

### Trails, and bringing a gait back

The strip of hoofprints has a *trail* for each walk that mattered. Choose one to watch it again, and the picture comes into view. **Bring this gait back** is then offered, and B is its key. The offer takes its room from the picture, so the controls and the strip don't move. It belongs to one tab, and outlasts a nap in any tab. A reload ends it, and so does a walk that counts in any tab.

Bringing a gait back stops practice, and plays one try at 1×, with the present gait as the pale calf. The sling and the ground become the trail's, and stay so even if you interrupt it. Win or lose, it takes a try's time and energy, the caption gives both walks, and the calf loses any hunch to repeat its last kept variation.

The gait that's better in the trail's sling may be worse without it. So a gait that leans can replace a run, and an unaided walk in a slack sling can lose to a gait that's quicker with help.

Proved:

- A kept gait and a "Let go" always leave a trail. A dropped variation leaves one just if it reached a new milestone, or was the best unaided walk yet and got past the start. Each new trail has the result that its gait really gets.
- A trail that has just been chosen is on offer, unless the calf has that gait now.
- The gait comes back, with a new kept trail, just if it scores better than the present one in the trail's sling and on its ground. Either way that's one try of 15 seconds. With no offer or no energy, nothing changes.
- What comes back is exactly the gait of this calf's chosen trail, so an elder's trail does nothing for its twin. No trail, milestone or nap is lost, and the clock never goes back.

The energy that it takes, when an offer ends and when the button works are only tested. So is the scrolling, though the compiler checks that only the function that scrolls starts a replay.

### The advice

Proved:

- It says that a calf's legs "won't hold it up alone" only if its present gait can't reach the bottle with no sling on any ground. It says that it "can get to the bottle without you", or is ready for the herd, only if it can.
- It never sends a calf after a run, over stones or through mud once it has that milestone. It names just one of those grounds only if the other's is earned.

It's only tested that each piece of advice comes when it should, and that at least 14 of 20 calves whose keeper follows it run within the hour.

### The report

The report comes by itself at 60:00 and at the last milestone, and the **Report** button is there from either on. Practice waits for it, and you can go on afterward. Opening it stops whatever is playing. On a short screen, it scrolls behind its buttons. **Watch its best walk** chooses that trail, as on the strip.

A calf that no longer has a skill that it once showed is said to have slowed, or to have lost the knack. One with no unaided arrival gets the first of these that fits:

1. It "has never shown what it can do" if its present gait reaches the bottle with no sling on some ground. You're told to let go on the first that works of grass, straw, mud and stones.
2. It "has learned to lean" if its last kept walk reached the bottle, or had 65% or more on the sling.
3. It "is still finding its legs", and needs more practice, if that walk didn't end in a fall.
4. Otherwise it "is still finding its legs", and needs a sling that's high enough.

Proved:

- Those four endings, and that ground, are chosen just so.
- The report credits a run, or a walk to the bottle, just when an unaided trail shows it. Its best walk alone is unaided, and no unaided try has scored better.
- It says that the calf can run, or can get to its bottle, only if its present gait does so with no sling on some ground. It never denies that the calf can get there when it can.

The compiler checks that opening the report can't write to storage. The rest of the report is only tested, including when its button is there, and that a walk that it cuts short doesn't count.

### The herd and its races

The herd ranks up to 12 members by a *trial*, which is a walk with no sling on each ground. After 60:00, the report and the advice say nothing about the trial, whose gait is fixed by then and may fall on every ground. A twin's row names its elder even after that has left.

In a race, the picture follows your calf, and then the member if that's still walking. If the sling moves, the race plays on to its end. Anything else that would stop a "Let go" stops the race, and nobody wins, though your calf's walk still counts if it had ended.

Proved:

- The trial's gait is the calf's own until 60:00, counting a walk that ends just then, and nothing later changes it. A member's four results are what that gait really does. A member never changes.
- The ranking has each member once: by more arrivals, then the greater total distance, then the smaller total time, and then the lower number.
- For your calf, a race is a "Let go", and the member's walk earns it nothing. The member walks in its trial's gait with no sling, however you move yours.
- A race doesn't end by itself, or give a result, until both walks have ended. The better score wins, equal scores tie, and nobody wins if your calf's walk didn't count.

The compiler checks that giving the result can't write to storage. Adding up the totals, a member's title and chart, when "Race" is allowed, and which two walks are judged are only tested.

### A new calf

**New calf** and **Raise a twin** ask first. A yes puts your calf in the herd, unless its clock is at 0:00, and brings a newborn. A yes that can't be saved changes nothing.

Another tab may have saved something since you were asked, and the page then says what came of it:

- If it has saved a different calf, that one stays just as it was, and this tab shows it and can save again. Your calf doesn't join, so it's lost if it was never saved.
- If your newborn has walked there, it joins after all. Of two copies of a calf, the one with the later clock joins.
- If a member that the question didn't name would have to leave, nobody joins or leaves.

Proved:

- The code that brings a newborn runs only after a yes. A yes about one calf never replaces another that's saved or has walked, even its twin. If nothing has changed since the question, the rules don't turn it down.
- A saved calf that has walked is written over only after saving a herd that has it as its newest member. Each joining adds that one member, under the next number, and no number is used twice.
- The herd never has more than 12. A member leaves only a full herd, only as its lowest ranked, and only if the question named it.
- A twin starts as a newborn of its member's seed, with no trails.

It's only tested that the calf is still in the herd afterward, since no proof covers the herd's second save. It's also only tested that a yes goes by the question that you saw and by the latest saves, that a failed yes changes nothing, that a calf joins once when two tabs say yes, and that a twin that's handled the same way lives the same hour.

### Saves and other tabs

The browser's local storage has the calf under `hour` and the herd under `herd`, so damage to one spares the other. Tabs share one calf from its first walk on. Until then, each visit gets a newborn of its own.

After a reload, or another tab's walk or new calf, the sling and the ground are those of the last try that left a trail. Another tab's nap may stop your walk, at no cost, but never moves them. A walk doesn't count if another tab has changed the gait that it would take, or ended its offer.

It's proved that a nap is never taken for a walk or a new calf. What the page then does with the sling and the ground is only tested.

The compiler checks that only five things write to storage: a yes, a try, a gait brought back, a "Let go" and a nap. What the last four write is only tested, so a slip that saved another calf in place of yours would pass the proofs.

### A save that can't be read

A save can't be read if it's cut short or has a value out of range, or if any name in it is damaged or repeated, at any depth. The page then opens with a newborn or an empty herd, and a notice. The notice goes for good once that newborn is saved, or a calf joins that herd. You can dismiss it sooner, but a reload brings it back. A tab that's already open keeps what it has, and shows no notice.

Before the old text is written over, it's copied to `hour.unread` or `herd.unread`. Later copies go under `hour.unread.2` and so on, unless just the same text is there already. The page never clears these keys. A yes with no room for the copy changes nothing.

Proved, of a yes:

- The function that saves its calf and its herd writes over text that can't be read only once it has stored that text under another key, or found it there.
- Besides `hour` and `herd`, it changes only keys that it found empty, so it never touches an earlier copy.

Which saves can't be read is only tested, by changing, dropping and doubling each byte of both. It's also only tested that the copy outlasts the yes, that a failed yes puts the old text back before it removes the copy, and that Stet's storage makes the same copy for a walk or a nap.

### The picture and the controls

Nothing here is proved. Tests work the controls, and read back a few pixels and the place of a member's name at the left edge. The rest of the drawing has only been looked at. In forced colors, a script checks that the first screen's buttons can be read, and that the chosen ground and speed stand out.

## Limits

- A browser that's killed can lose a minute of saves, which at 10× is much of the hour.
- If two tabs save within a few milliseconds of each other, one change can be lost. A yes that meets another window's save can leave the calf both in the herd and still yours, so that it can join twice.
- If a tab fails to save, and another tab then saves, the first keeps its own calf but can't save it again, and says so. A reload loses what it learned since.
- After a herd that can't be read, numbers start again from 1.
- The strip draws every trail. The 200 or so that an hour can hold take a second or two to open, but 2,000 take over 30 seconds.
- A save is checked for its names, and for the ranges of its gaits, supports, distances, ticks and energy, and a herd for its size and its numbers. Neither is checked for its truth, so this damage goes unnoticed, and no copy is kept:
  - A value is changed to another that's allowed, such as a wrong digit or another ground.
  - A whole trail, nap or member is taken out, or a trail or a nap is repeated or moved.
  - A field that has a default is gone altogether. Without `diary` a calf has no trails, and without `members` a herd is empty. A save that's gone looks like a first visit.
  - A name is changed to that of a field that was left out and takes the same values, as `birth` to `twin_of`.
- A count that's set to the largest number allowed stops the picture at the next try, or stops a yes.
- A screen reader isn't told how a walk went.

## Working on the code

    stet test            # runs the tests, and those of the page need Chromium
    stet test --scripts  # also checks forced colors, which needs Python 3.10 or later
    stet prove           # proves the claims
    stet release         # writes the site to site/dist

Root can't have Chromium's sandbox, so as root, set `STET_NO_BROWSER_SANDBOX=1` for the tests.

| In site/src | What it has |
|-|-|
| rules/ | The gait, the physics, the learning, the *diary* of trails and the herd, with their claims |
| stage/ | Scenes, which play a walk out a tick at a time |
| art/ | The drawing on the canvas |
| session/ | The page's state: this tab's hour and herd, the keeper's choices, time, results and a yes |
| saves.stet | Reading a save, and the writes of a yes |
| views/, words.stet | The markup and the wording |
| app.stet | The page, and the claims about all of it |
| tests/ | The page's tests, by subject. calves.tests and helpers.tests have what the tests share |

A module's own tests are beside it. A claim, a spec function or a slow model such as `plain_outcome` may look like a copy of the code that it checks, and has to stay apart from it.

A replay walks its gait again, so a change to the physics would make saved trails disagree with their replays, and members' results with their races.

The page uses Stet's look, icons, dialogs, toasts, tooltips and shortcuts, and extra/data_table for the herd. It leaves out extra/gestures, which pans and zooms, since the only drag here is one number going up and down. The milestones and the footfalls aren't data tables, since they're a checklist and a chart. The notice of a save that can't be read is the look's alert and not a toast, since the page can't take a toast away once the newborn is saved.
