# The Garbage Truck Parade

A one-button game on a 2D canvas. Your garbage truck drives itself down a winding lane, and gathers a tail of commuters, tractors and wedding guests. Pull over at the right moments, and reach the depot before it closes with as few honks as you can. There are five rounds, Monday to Friday, and 999 weekend lanes, of about two minutes each.

It's written in Stet, whose pages are experimental. It has only been tried in Chromium. The page isn't made for high-contrast themes, or for a browser font above 20 px.

    stet run --watch    # serves the page, and needs Node 22.15 or later
    stet test --scripts # runs the tests, some of them in Chromium
    stet prove          # proves the claims

## How to play

**Hold** Space, the down arrow, the big button or the picture to tuck onto the shoulder, and let go to rejoin. During a round, W waves, Escape pauses, R starts again and M mutes. A second finger can tap Pause or Mute while the first keeps holding, and one press acts once. Pausing or starting again lets go of the button, and muting doesn't.

A **card** (the menu, the pause card or a report) stays until you choose something on it, with a press that began after it opened. A finger, mouse button or key that was already down chooses nothing, and nor does a press outside the card. A fresh Escape leaves the pause card or a report.

- The **beam** is the empty road that the first driver can see, and the **pin** is how much they want before they'll pass a parked truck. The beam is green when stopping now looks set to let them go, and otherwise the **mirror**, by the button, says what's stopping them. Green is only a forecast: others may overtake first, or cars may come the other way.
- The shoulder is **green** where stopping your cab would give that driver enough view, unless something is coming. Stop near its start, since those behind may need more. The last few meters before the depot are never painted.
- The whole **truck** and its arm are on the screen and clear of every panel, all through a round, on screens from 320 by 568 either way up. On a short screen the picture slides up and down to keep them so.
- A **face** shows each driver's patience. The scoreboard has a row of them, one for each car that's still following, with the front one on the left.
- **Spare** is the seconds to spare that the report would give if you let go now and never held again. It says "Late" if that would miss the depot, and the round goes on.
- **Show me,** on a report with fewer than three stars, has the foreman drive that round for three. He uses only the button, never changes it twice within half a second, and finishes with at least two seconds to spare. He may stop where the shoulder isn't green. You can pause him but not hold for him, starting again begins your own round, and his report saves nothing.

## Waving them on

A calm driver may sit behind the parked truck for good, holding out for a few more meters. **Wave** with W, or with "Wave on" by the mirror, which a second finger can tap while the first keeps holding. Waving never lets go of the hold. W isn't heard with Shift down, or on a keyboard layout without that letter.

- A wave counts, and "Wave on" is lit, just when that wave would have the first driver pull out. The truck has to be parked with the button held. An arm then shows at the cab's window for about a second, with "Come on!". At any other time "Wave on" is dimmed, and a wave does nothing and shows no arm.
- It's for the first driver, whom the mirror names. However calm they are, they give up their margin of up to 10 m and pull out at once.
- **A wave drops only the margin, and never makes a gap long enough.** Nobody passes without the visible gap that their vehicle needs. So "Wave on" stays dimmed if the view is too short even without the margin, a car is coming, or the pass would run into another.
- A wave is for one driver, at the moment that it's given, and is never kept for later. One press is one wave, however long it lasts. Those behind decide for themselves, and each can have a wave on becoming first.
- Waving costs no time or patience, though the truck waits for that pass as for any other. A round with waves earns stars and bests as usual, and one without them is just as it always was.
- The foreman never waves, and you can't wave for him.

## The weekend

Weekend is open from the start. It offers the lowest lane without a star, or lane 1 if all have one. You can type any number from 1 to 999, or ask for a surprise, which is any lane but the one that's showing. Anything else gets a sentence with the range, and starts nothing. A starred report leads from Friday to the weekend, and from each lane but the last to the next.

- A number always gives the same road, scenery, traffic and limits. A lane usually opens within a second, but may take longer on a slow device.
- A lane has 450 to 750 m to drive, 8 to 12 bins, and 8 to 16 vehicles that join. The road never runs into itself, and no scenery stands on it.
- Each has fog, heavy oncoming traffic, several tractors or a wedding party, and some mix these.
- Every vehicle has a view long enough to pass a parked truck, between where it joins and the depot, even while its driver is calm. Its only such view may be in the unpainted meters before the depot.
- Every lane can be won with three stars, which never allow more than 10 honks. Never stopping finishes in time, with exactly one star.
- On at least 30 of lanes 1 to 100, stopping at every green misses three stars.

## What the brief left open

- Calm drivers only pass a truck that's parked with the button held, and want up to 10 m more than they need. That margin shrinks with their patience, and a wave sets it aside.
- Drivers who are out of patience honk every four seconds that they're held up, and will pass a moving truck if they can see far enough. Anyone may overtake several vehicles at once, and a driver who is being overtaken waits their turn, however long that takes. Nobody pulls out if they'd then have to stop suddenly.
- The first driver has no priority, so Friday's tractor can wait 16 seconds while others overtake it.
- Thursday's tractor stays behind, since it needs 68 m and the fog allows 54.
- Nobody loses patience behind a parked truck, but the clock runs.
- Cars join 48 m behind the truck, or behind the queue if that's longer, even where that's on the screen.
- If you let go, the parked truck waits only for a driver who pulled out while it was parked with the button held. It drives off beside anyone else, such as a driver who pulled out as it slowed. A car counts as following until its pass is complete.
- Finishing in time earns one star, and few honks earn two more. The best for each day and each lane is kept in the browser. A saved best that's malformed, or has a negative figure or more time left than its round has, is ignored and costs no other. If nothing that's saved can be read, the game starts afresh, and the old text is kept under `logbook.unread`. A day's traffic is the same every time.

## The rules, and how they're checked

The rules in the table are **proved** on every day and lane, for any use of the button and any waves, as long as no number overflows. A tick is a twentieth of a second. The claims are in `site/src/rules/`, mostly on `Traffic`, on `Round`, and on `Round.step` and `Round.wave`, which are all that the page calls to play.

Three limits apply throughout:

- **The proofs say when a driver may pass, and not that they will.** That drivers do go when there's room, or when they're waved on and the pass fits, is only tested.
- **The proofs stop short of the page.** Reading keys and fingers, saving in the browser, and the figures, colors and pictures on the screen are only tested.
- **Each pass is checked as the game runs.** A driver plans it, and stays put unless it fits the gap, needs no sudden stop and keeps clear of other cars. The proofs say that no pass skips those checks, and what follows from them. Overflow, and indexes that aren't proved safe, are checked as it runs too.

| Proved | Where else the proof stops |
|-|-|
| **A driver starts passing only when the visible gap is long enough for that vehicle,** even after a wave. The gap ends where their view does, or at the nearest oncoming car. It has to hold the whole pass, and the road that an oncoming car would cover meanwhile, so the two never meet. Unless the truck is parked, the pass allows for it driving flat out. | |
| A driver's view ends in the fog, at the end of the lane, or where the road first goes behind a hedge, and no sooner. It's measured from the last whole meter that they passed. | The trigonometry that lays out the road and its hedges is only tested, on the five days' roads. |
| Holding the button slows the truck and takes it toward the shoulder. Letting go drives it back, except that it waits for anyone who pulled out while it was parked with the button held. | It doesn't wait for anyone else, such as a driver who pulled out as it slowed. How quickly it slows and sets off is only tested. |
| A driver with any patience left passes only a truck that's parked with the button held. They also need their margin of extra road, unless they're waved on. | The margin is proved to start at 10 m and to run out with their patience. Its size in between is only tested. |
| **A wave is for one driver, at the moment that it's given.** It's offered, and counts, just when it has the first driver pull out there and then. That's when the round is going, the truck is parked with the button held, and that driver finds a pass without their margin. Any other wave changes nothing. It adds nothing to the clock, costs no patience or honks, and is never kept for later. | Waiting for the pass can still lower Spare. That the button's light and the arm follow this, that one press is one wave, and that nobody can wave for the foreman, are only tested. |
| **Cars change order only by completing a pass.** A car leaves the queue only by pulling out, and is past only once its pass ends. Vehicles that stay in the truck's lane never overlap or change places. No passing car runs into another, or is passed on the inside by a car that joined after it. Those still following are listed in the order that they joined. | Distances are along the lane. That no two vehicles touch as they swing out and back is only tested. |
| **Every car that joins is counted exactly once,** as past or as still following. | |
| A car keeps its kind and never goes backward. In the queue and in a pass, it keeps within its own acceleration and top speed. In a pass, it never loses more than 2 m/s in a tick. | Nothing limits braking outside a pass, or checks how fast a car speeds away once it's past. |
| A bin is emptied just when the truck draws level with it. In a round that's finished in time, every bin has been emptied, and as many cars have joined as the route lists. | That they're the listed kinds of vehicle is only tested. |
| Drivers join calm, and lose patience for just as long as they're crawling. One who is held up honks as their patience runs out, and then every four seconds, and each honk counts once. Behind a parked truck, nobody honks or loses patience. | The proof takes each kind's patience, and the speed that counts as crawling, from the code. |
| With the truck parked, the beam is green just when holding the button would have the first driver pull out at once. The mirror never says that nobody is waiting while a car is in the queue. | The mirror's reasons and its rounding are only tested. |
| On a green stretch of shoulder, the first driver can see as far as the game expects them to want, once they're standing right behind the truck. While the truck moves, the beam is green only if they'd have that view from where it would stop. | This green is only a forecast that they'll go. Cars that overtake from behind, or come the other way, can keep the driver waiting for half a minute. A driver who is still rolling may go on amber. |
| A round earns stars and a score just when it's finished in time, and stops changing once it's over. A best is never negative. It's never replaced by a noisier round, by a slower one that's as noisy, or by a round on another day or lane. | The number of stars, and reading around a damaged entry, are only tested. |
| **Spare tells the truth.** It never changes while the button stays up, and when the round ends it's the score's seconds to spare, or "Late" if the depot has closed. | |
| Weekend offers the lowest lane without a star, or lane 1 if all have one. | |
| The presses and releases in the foreman's plan are at least half a second apart. | That the page works the button by that plan is only tested. |
| No lane allows more than 10 honks for three stars. | The rest of a lane's figures are tested, on all 999. |

**That every lane can be won with three stars** is checked each time that one opens. The game drafts roads from the number until the foreman has driven one for three stars, with two seconds or more to spare, and every vehicle has its view. The proofs say that no lane skips those checks. That the drafting ends is tested, by opening all 999.

These are also **only tested**:

- On every day and all 999 lanes, a player who copies the foreman gets just his result, and never stopping earns one star.
- All 999 lanes are the right size, have the troubles on their cards, and keep clear of themselves and their scenery. Stopping at every green fails on at least 30 of the first 100.
- Each number gives the road, traffic and limits that it always has. A change to the drafts, the foreman or the rules of driving may pick other lanes for saved bests, so a checksum guards them.
- The foreman ignores the player's holding, and saves nothing.
- With no stops or waves, each day's honks and Spare are what they always were.
- The row of faces.
- The page's clock, its controls and some of its pixels. Pause and Mute do just what their keys do, by finger, mouse or Enter, while a finger or a key holds.
- A key, finger or mouse button that's down as a card opens chooses nothing on it. The finger and the mouse are tried over the buttons of all three cards.
- The truck and its arm are clear of the panels, and the picture moves smoothly. The first is tried on every day and lane at 320 by 568 either way up, and in random rounds on ten larger screens. The panels' sizes with a 20 px font were measured by hand.
- After the browser resets its graphics, the whole picture comes back as it was, in a round, under a card and behind the menu, and the round is unchanged. A script in `test/` crashes Chromium's GPU process to see that.
- No panel covers another from 321 to 961 pixels wide, and on nine screens a honk is always placed where it shows.
- The menu, the weekend's card, the controls, 16 faces, the pause card and three reports fit five sizes of phone, down to 320 by 568 either way up, with nothing cut off by its card. On a short screen, the weekend's card leaves out the instructions.

No test times a lane's opening. Measured by hand in Chromium on a four-core machine, the slowest of the 999 took 0.45 seconds to show, and a typical one 0.18. With the processor slowed four times, lanes took up to 1.3 seconds. Nothing checks how the sounds sound. The look of the scenery, the arm, speech bubbles and their words, confetti and fog was checked by eye.

## The code

- `site/src/rules/` is the game, with no vars or views. Its `order.stet` never runs, and only spells out what a tick or a wave may do to the order of the cars.
- For a weekend lane, `weekend.stet` sets its size and limits from the number, `draft.stet` sketches roads to fit, and `inspection.stet` keeps the first fair one. `foreman.stet` plans a winning drive, and `homeward.stet` works out Spare.
- `site/src/art/` draws the canvas, and `site/src/views/` is the markup over it.
- `game.stet` holds the state, `input.stet` reads keys and pointers, `presses.stet` drops a click whose press began on an earlier screen, and `sound.stet` makes the noise.

The page uses Stet's look, icons, dialog and shortcuts. It leaves out toasts, since a honk belongs beside the car that made it; tooltips, since a finger can't hover; and the data table, since the report shows the parade as a picture. The key that's held is read by hand, because shortcuts don't report a release. "Wave on", Pause and Mute act as a pointer lands, because a second finger makes no click.
