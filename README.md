# First Hour on Legs

A newborn antelope has an hour to learn to run, and you hold its sling. Help too little, and it falls before it can learn anything. Help too much, and it learns a confident gait that collapses without you.

Its walk isn't scripted. The calf is a small physics simulation, and it learns by trying variations in timing and stiffness. Loose legs swing farther but can't carry it, so leaning is simply what wins in a high sling.

It's a web page written in Stet, whose pages are experimental. It has been tried only in Chromium.

    stet run --watch    # serves it at http://127.0.0.1:8080, and needs Node 22.15 or later
    stet test           # the page's tests need Chromium
    stet prove
    stet release        # writes the site to site/dist

## How to play

- **Practice** starts the tries. The pale calf beside each one is the old gait, which it has to beat.
- **Drag the sling**, or use its slider, and lower it as the calf improves. A low sling hangs slack.
- **Let go** shows what it can do with no sling.
- **Choose the ground,** which is straw, grass, mud or stones.
- **Nap** when it's drowsy, since a tired calf's variations are timid.
- **The strip of hoofprints** has a trail for each gait that it kept, each time you let go, and any other try that reached a milestone. Choose a trail to watch it again.

The goal is a run of its own: 10 m to the bottle, unaided, in 5 seconds. "How it works" lists the keys.

## The rules, and how they're checked

These are proved, for every gait, support and ground.

- **A new gait is kept just when it scores better than the old one, under the same support and ground.** Both are walked afresh for each try, and a tie keeps the old one. So a try never leaves the calf stopping farther from the bottle under those conditions.
- **A nap never erases learning.** It changes the calf's energy and its clock, and nothing else about it. The diary of hoofprints and milestones stays as it was.
- **A walk is unaided just when the sling bore no weight at any tick,** and only an unaided walk can earn a milestone. Each tick's load is put on record, and a sling that's off bears nothing. Working out the load, and what it does to the body, are only tested.
- Applying a variation changes each trait by no more than 10 points in 100.
- A walk that's added to the diary has the outcome that its gait really gets under its conditions.
- A scene reports a walk as fair only if the sling stayed where it began.
- "New calf" replaces the calf only after you've said yes. That proof rests on Stet's experimental model of a page.

These are only tested.

- The physics, and the lesson that comes out of it. Ten calves that practice in a high sling all fall without it, and ten that get no help learn nothing. Of twenty whose keeper follows the page's advice, at least 14 run within the hour, so a run isn't certain.
- That the walk on the screen is the one that's scored, and that the page counts only fair walks.
- What each milestone needs besides being unaided, and the advice, the energy and the report.
- The controls, the saving, and the figures and trails that the page shows. Tests read back a few pixels of the drawing, and the rest of it has only been looked at.

## What the brief left open

- A walk lasts up to 8 seconds. Its score is the distance in centimeters, even if it ends in a fall. Of two walks that reach the bottle, the one with the shorter time wins.
- Times are judged as the page shows them, in whole hundredths of a second, rounded down. A tick is 1/120 s, so arrivals after 600 and 601 ticks both take 5.00 s. They tie, and both earn "5 s or less".
- A walk doesn't count if you interrupt it, as by moving the sling, changing the ground or pausing. It costs no time or energy.
- A walk in a slack sling is unaided, but one touch of the sling spoils it.
- A walk takes 15 seconds of the hour, and a nap 3 minutes. The clock stands still otherwise. A report comes at 60 minutes, and at the last milestone, and you can go on after it.
- The hour is saved in the browser, and its tabs share one calf. After a reload, the sling and the ground are those of the last try that left a trail. A save that's edited by hand is checked for its ranges, but not for its truth.

## The code

| In site/src | What it has |
|-|-|
| rules/ | The gait, the physics, the learning and the diary, with their claims |
| stage/ | Scenes, which play a walk out a tick at a time |
| art/ | The drawing on the canvas |
| session.stet | The page's state, and all that a person can do to it |
| views/, app.stet, words.stet | The markup and the wording |
| tests/, app.tests | Tests that use the page in a browser |

A replay walks its gait again, so a change to the physics would make saved diaries disagree with their replays.

The page uses Stet's look, icons, dialogs, toasts, tooltips and shortcuts. It leaves out extra/gestures, which pans and zooms, since the only drag here is one number going up and down. It leaves out extra/data_table too, since the milestones are a checklist and the footfalls are a chart.
