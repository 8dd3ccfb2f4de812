# The Garbage Truck Parade

This is a one-button game about letting people past. Your garbage truck drives itself down a winding lane, and gathers a tail of commuters, tractors and wedding guests. Pull over at the right moments, and reach the depot before it closes with as few honks as you can. There are five rounds, Monday to Friday, and 999 weekend lanes, of about two minutes each.

## Start it and play a round

The game is a web page, written in Stet. This command needs Node 22.15 or later, and serves it at http://127.0.0.1:8080.

    stet run --watch

**Hold** Space to tuck onto the shoulder, and let go to rejoin the road. It pays to stop where the shoulder turns green. To try it, choose "Start Monday's round", and hold Space three times, going by the Time on the scoreboard:

| Press at | Let go at |
|-|-|
| 1:45 | 1:41 |
| 1:18 | 1:11 |
| 0:44 | 0:37 |

The report is "Toast of the village". It says "You finished with 0 honks and 21 seconds to spare." and "9 joined: 9 past, 0 still following".

## Rules and limits

### Controls

- Space, the down arrow, the big button and the picture all hold. W waves, Escape pauses, R starts again and M mutes. R and M also work on the pause card, but not on a report.
- One press acts once, however long it lasts. A second finger can tap "Wave on", Pause or Mute while the first keeps holding.
- Pausing or starting again lets go of the hold, and waving or muting doesn't. Leaving the page pauses the round.
- A **card** is the menu, the pause card or a report. It stays until you choose something on it, with a press that began after it opened, so a press outside it does nothing. A fresh Escape leaves the pause card or a report.

### The truck and the drivers

- The truck empties each bin as it draws level. If you let go while it's parked, it first waits for anyone who pulled out while it was parked with the button held. It drives off beside anyone else, such as a driver who pulled out as it slowed.
- Cars join 48 m behind the truck, or behind the queue if that's longer, even where that's on the screen. A day's traffic is the same every time.
- **A driver starts passing only when the visible gap is long enough for that vehicle.** The gap ends at a hedge, the fog, the end of the lane or an oncoming car. It has to hold the whole pass, and the road that an oncoming car would cover meanwhile. Thursday's tractor stays behind, since it needs 68 m and the fog allows 54.
- **Cars change order only by completing a pass, and each is counted once,** as still following until its pass is complete and as past afterward.
- Drivers join calm, and lose patience while they crawl, but never behind a parked truck. Out of patience, they honk every four seconds that they're held up, and will pass a moving truck if the gap allows for it driving flat out.
- A driver with any patience left passes only a truck that's parked with the button held. They also want a **margin** of up to 10 m more than they need, which shrinks with their patience, so they may sit there for good.
- Anyone may overtake several vehicles at once, but nobody pulls out if they'd then have to stop suddenly. The first driver has no priority, and waits their turn for as long as others are overtaking them.
- A **wave** has the first driver give up their margin and pull out at once. It counts only if the truck is parked with the button held and the pass then fits, and it's never kept for later or for another driver. It costs no time or patience, and a round with waves scores as any other.

### What the screen shows

- The **beam** is the empty road that the first driver can see, and the **pin** is how much they want before they'll pass a parked truck. The beam is green when stopping now looks set to let them go. Otherwise the **mirror**, by the big button, says what's stopping them.
- The shoulder is **green** where stopping your cab would give that driver enough view. Stop near its start, since those behind may need more. A stretch that runs on to the depot isn't painted, which leaves up to 12 m bare.
- Until the truck is parked, green is only a forecast. Others may overtake first or come the other way, so about one green moment in 300 means a wait of over 10 seconds, and the worst that was seen was 28.5. A driver who is still rolling may go on amber.
- "Wave on" is lit just when a wave would count. A wave that counts shows an arm and "Come on!" for about a second.
- A **face** shows each driver's patience. The scoreboard has one for each car that's still following, with the front one on the left.
- **Time** runs while you're parked too, and turns red at 15 seconds. **Spare** is what the report would give if you let go now and never held again. It says "Late" if that would miss the depot, and the round goes on.
- The whole truck and its arm stay on the screen and clear of the panels. On a short screen the picture slides to keep them so, which hides some of the road ahead.

### Stars and bests

- Finishing in time earns one star, and few honks earn two more. The browser keeps the best for each day and lane, which is the round with the fewest honks, and then the most time left. "Your best yet" shows only when an earlier best is beaten.
- A best that another tab has saved is kept too. If storage is full or refused, a notice says so.
- A saved best that's malformed or impossible is ignored, and costs no other. Damage outside an entry, such as to the word "scores", can hide bests, and the next save then keeps the old text under `logbook.replaced`. If nothing can be read, the game starts afresh and keeps the old text under `logbook.unread`.
- **Show me,** on a report with fewer than three stars, has the foreman drive that round for three, with at least two seconds to spare. He never waves, and never changes the button twice within half a second. He sometimes stops on bare shoulder, and even needlessly at the depot's door, as on Tuesday.
- You can pause the foreman, but can't hold or wave for him. Starting again begins your own round, and his report saves nothing.

### The weekend

- Weekend is open from the start, and offers the lowest lane without a star, or lane 1 if all have one. You can type a number from 1 to 999, or ask for a surprise, which is any other lane. Anything else gets a sentence with the range, and starts nothing. A starred report leads from Friday to the weekend, and from each lane but the last to the next.
- A number always gives the same road, scenery, traffic and limits. A lane has 450 to 750 m to drive, 8 to 12 bins and 8 to 16 vehicles. It never runs into itself, and no scenery stands on it.
- Each lane has one or more of fog, heavy oncoming traffic, several tractors and a wedding party.
- Every vehicle has a view that's long enough for a calm driver, between its turning and the depot. For some tractors on lanes 94, 266, 611, 632 and 870, that's only in the last 8 m.
- Every lane can be won with three stars, which never allow more than 10 honks. Never stopping earns exactly one star, and stopping at every green misses three on at least 30 of the first 100 lanes.

### Browsers and devices

- Stet's pages are experimental, and this one has only been tried in Chromium, with emulated touch. Nobody has tried a real phone or a screen reader.
- The page fits screens from 320 by 568, either way up, with a font of up to 20 px. On a short screen, the weekend's card leaves out the instructions. The page isn't made for high-contrast themes, and in a light one the chosen day's name can't be read.
- W works with Caps Lock, but not with Shift, or on a keyboard layout without that letter.
- Muting is remembered. The menu is silent, and its picture stands still if the browser asks for reduced motion. Below four frames a second, a round slows down and skips nothing. The picture comes back whole after a graphics reset.
- Timed by hand on a four-core machine, a lane opens in about 0.2 seconds, and at worst 0.5. With the processor slowed four times, it takes up to 1.3.

## What's proved, and what's only tested

    stet prove          # proves the claims
    stet test --scripts # runs the tests, some of them in Chromium

The proofs hold on every day and lane, for any use of the button and any waves, as long as no number overflows. **They say when a driver may pass, and not that they will. They also stop short of the page,** so the controls, the cards, the layout, saving, and the figures and pictures on the screen are only tested.

| Rule | Proved | Only tested |
|-|-|-|
| Gaps | Every pass has its visible gap, even after a wave, and never meets an oncoming car. A view, measured from the driver's last whole meter, ends at a hedge, the fog or the lane's end, and no sooner. | Drivers do go when there's room. The trigonometry of the road and its hedges is tested on the five days. |
| Order | Only a completed pass changes the order. Vehicles in the truck's lane never overlap, and no passing car runs into another or is passed on the inside by one that joined later. | No two vehicles touch as they swing out and back. |
| Counting | Each car is counted exactly once, and those following are listed as they joined. Each bin is emptied at its place, and a round that's finished in time has had every bin and as many cars as its route lists. | The cars are of the listed kinds. |
| The truck | It obeys the button, apart from the wait that's described above. | It slows and sets off at the right rates. |
| Cars | A car keeps its kind, and never goes backward. In the queue and in a pass, it keeps to its own acceleration and top speed. In a pass, it never loses more than 2 m/s in a tick. | |
| Patience | Drivers lose patience, honk and hold back as described above, given the code's figures for patience and crawling. The margin starts at 10 m, and runs out with their patience. | The margin is the right size in between. |
| Waves | A wave is offered, and counts, just when the first driver pulls out for it. It changes nothing else, and any other wave changes nothing. | The driver goes whenever the pass fits. The light and the arm follow, and nobody can wave for the foreman. |
| Green | With the truck parked, the beam is green just when holding would have the first driver pull out at once. At any other green, they'd have the view that the game expects them to want, once they stood right behind the truck. The mirror never says that nobody is waiting while there's a queue. | The mirror's reasons and rounding are right. |
| Spare | It never changes while the button is up, and it ends as the report's figure. | |
| Scores | A round earns stars and a score just when it's finished in time, and then stops changing. A best is never negative, and is never replaced by a worse round or by another day's or lane's. | The number of stars is right, and a damaged entry is read around. |
| The foreman | His plan's presses and releases are half a second apart or more. | The page follows his plan. On every day and lane, a player who copies him gets his result. |
| The weekend | The right lane is offered, and none allows more than 10 honks for three stars. | The lanes' other rules are tested on all 999, and a checksum guards what each number gives. |

**Some rules are checked as the game runs,** and the proofs say that nothing skips those checks. A driver plans each pass, and stays put unless it fits. A lane is drafted again until the foreman has won it and every vehicle has its view, and opening all 999 tests that this ends. Overflow, and indexes that aren't proved safe, are checked as it runs too.

The layout is tested on five phones, and the panels at widths from 321 to 961 pixels. The truck is tried against the panels on every day and lane at the smallest size, and in random rounds on ten larger screens, using panel sizes that were measured by hand.

**Some things are neither proved nor tested.** Nothing limits braking outside a pass, how fast a car speeds away once it's past, or how long the truck waits. In a review's random rounds, braking reached 2.2 m/s in a tick, no car outran its engine, and the longest wait was 9 seconds. The scenery, bubbles, confetti and fog were checked by eye, and two tabs and keyboard layouts by hand. Nobody has listened to the sounds.

## Where things are

The code is in `site/src/`. The game itself is in `rules/`, which has no vars or views, and counts in millimeters and in ticks of a twentieth of a second.

| Files | What they do |
|-|-|
| `rules/round.stet` and `rules/round/` | These build, play and score a round. The page plays only by `Round.step` and `Round.wave`, whose claims use `order.stet`. Spare comes from `homeward.stet`. |
| `rules/traffic.stet` | This has everything on the lane, and the claims for SPEC.md's rules. It's built from `lane`, `truck`, `car`, `procession`, `pass` and `oncoming`. |
| `rules/route.stet` and `rules/week.stet` | These say what a route is, and give the five days'. |
| `rules/weekend.stet`, `draft.stet` and `inspection.stet` | These turn a number into a brief, sketch roads to fit, and keep the first fair one. **An edit to them, to `foreman.stet`, to `spots.stet` or to the rules of driving can change the lanes behind saved bests.** |
| `rules/advice.stet` and `rules/logbook.stet` | These work out the beam, the mirror and the green shoulder, and keep the bests. |
| `game.stet`, `input.stet`, `presses.stet` and `sound.stet` | These hold the state, read keys and pointers, ignore a card's old presses, and make the noise. |
| `art/` and `views/` | These draw the canvas, and the markup over it. If you change a panel's size, see `art/panels.stet`. |

A module's tests are beside it, in a `.tests` file. Those of the whole page are in `layout.tests`, `picture.tests` and `waves.tests`, and shared helpers are in `helpers.tests` and `rules/fixtures.tests`. The scripts in the project's `test/` crash Chromium's GPU process, to test a graphics reset.

The page uses Stet's look, icons, dialog and shortcuts. It leaves out toasts, since a honk belongs beside the car that made it; tooltips, since a finger can't hover; and the data table, since the report shows the parade as a picture. The key that's held is read by hand, because shortcuts don't report a release.
