# The Garbage Truck Parade

A one-button game on a 2D canvas. Your garbage truck drives itself down a winding lane, and gathers a tail of commuters, tractors and wedding guests. Pull over at the right moments, and reach the depot before it closes with as few honks as you can. There are five rounds, Monday to Friday, of about two minutes each.

It's written in Stet, whose pages are experimental. It has only been tried in Chromium.

    stet run --watch    # serves the page, and needs Node 22.15 or later
    stet test           # runs the tests, some of them in Chromium
    stet prove          # proves the claims

## How to play

**Hold** Space, the down arrow, the big button or the picture to tuck onto the shoulder, and let go to rejoin. Escape pauses, R starts again and M mutes.

- The **beam** is the empty road that the first driver can see, and the **pin** is how much they want before they'll pass a parked truck.
- The shoulder is **green** where stopping your cab would give that driver enough view, unless something is coming. Stop near its start, since those behind may need more.
- A **face** shows each driver's patience.

## What the brief left open

- Calm drivers only pass a truck that's parked with the button held, and want up to 10 m more than they need. That margin shrinks with their patience.
- Drivers who are out of patience honk every four seconds that they're held up, and will pass a moving truck if they can see far enough. Anyone may overtake several vehicles at once.
- Nobody loses patience while the truck is parked, but the clock runs.
- If you let go while someone is passing the parked truck, it waits for them. A car counts as following until its pass is complete.
- Finishing in time earns one star, and few honks earn two more. Each day's best is kept in the browser. A day's traffic is the same every time.

## The rules, and how they're checked

These are **proved** for any lane, any traffic and any use of the button, as long as no number overflows. Most of the claims are in `site/src/rules/traffic.stet` and `pass.stet`.

- **A driver starts passing only when the visible gap is long enough for that vehicle.** The gap ends at the limit of the driver's sight, or at the nearest oncoming car. It has to hold the whole pass, driven within that vehicle's acceleration and top speed, and the road that an oncoming car would cover meanwhile. So a passing car never meets an oncoming one. Working out the limit of sight from the hedges and the fog is only tested.
- **Cars change order only by completing a pass.** A car leaves the queue only by pulling out, and gets past only on the tick that its pass ends. Measured along the lane, no two vehicles on the truck's side overlap, and no passing car runs into another.
- **Every car that joins is counted exactly once,** as past or as still following.
- A round earns stars just when it's finished in time, and stops changing once it's over. A noisier round never replaces a quieter one as a day's best.

These are **only tested**:

- Drivers do go when there's room, and the green shoulder agrees with what they decide.
- Patience, honks, bins, the clock and the number of stars are right, and three stars can be won on every day.
- No two vehicles are drawn touching as they swing out and back.
- The page's figures, some of its pixels, its controls, saving, and the fit on a phone.

Nothing checks how the sounds sound. The look of the scenery, speech bubbles, confetti and fog was checked by eye.

## The code

- `site/src/rules/` is the game, with no vars or views.
- `site/src/art/` draws the canvas, and `site/src/views/` is the markup over it.
- `game.stet` holds the state, `input.stet` reads keys and pointers, and `sound.stet` makes the noise.

The page uses Stet's look, icons, dialog and shortcuts. It leaves out toasts, since a honk belongs beside the car that made it; tooltips, since a finger can't hover; and the data table, since the report shows the parade as a picture. The key that's held is read by hand, because shortcuts don't report a release.
