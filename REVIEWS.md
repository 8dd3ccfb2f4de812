# Reviews

## 2027-01-08, second review, of 266dd64

Four more bugs, all in the page and none in the rules of driving. Nothing panicked or lost a best. The code is the same as in the review below, so its findings still stand. Touch was emulated, in Chromium.

### Bugs, worst first

**1. A finger that's holding as the round ends presses a button on the report.**
- Input: on a touch screen of 320 by 568, drive Monday without a stop. Two meters short of the depot, press the top of the big button, at (210, 503), and lift half a second later.
- Right answer: the report stays until the player chooses something on it, as it does with a held mouse button or key. The press began before the report was there.
- Seen: the report shows for 0.2 seconds, and lifting the finger presses "On to Tuesday". The same happens at 568 by 320, at (424, 268). At 390 by 844, holding the picture at (284, 596) presses "Try again", and a new round starts. The best is saved, but the report and its "Show me" can't be got back.
- The beam can turn green just there, and the foreman stops there on Tuesday, so a player has reason to press. A 2-second press did it too, though a real phone may not count one that long as a tap.

**2. After the browser resets its graphics, the road is gone and everything smears.**
- Input: with the GPU drawing the canvas, drive Monday for 3 seconds and pause. Reset the graphics, as a driver's restart would, and choose "Carry on". I sent DevTools' `Browser.crashGpuProcess` to Chromium, run with `--use-angle=swiftshader --enable-unsafe-swiftshader --ignore-gpu-blocklist --enable-gpu-rasterization`.
- Right answer: the picture comes back, since the browser has restored the canvas and the round goes on.
- Seen: plain green, with no road, hedges or fields. Every car, face, pin and beam leaves a trail that's never wiped, and the clock runs. Starting again with R doesn't mend it. The road comes back only as new ground scrolls in, which takes about 20 seconds of driving at 800 by 500.

**3. Pause and Mute ignore a second finger.**
- Input: on a touch screen of 390 by 844, drive Monday for 10 seconds, and hold the big button. Tap Pause with another finger, or tap Mute.
- Right answer: the round pauses, or the sound stops. README.md says that pausing lets go of the button, and Escape does that while Space is held. "Wave on" takes the same second finger.
- Seen: nothing happens, and Spare keeps running down. Pause works once the first finger has lifted.

**4. In a light high-contrast theme, the chosen day's name can't be read.**
- Input: open the menu with `forced-colors: active` and a light color scheme.
- Right answer: "Mon" can be read, as it can in the dark high-contrast theme.
- Seen: it's white on pale green (#dff0c2). So is "Weekend", once that's chosen.

### For the owner to decide

- **Should a view at the depot's door count as a vehicle's view?** README.md promises each weekend vehicle a view while its driver is calm. On lanes 94, 266, 611, 632 and 870, some tractors have one only in the last 8 m, which are never painted green. On lane 611, the two that join at 494 m get no green shoulder at any patience.
- **Should "Show me" stop where the shoulder isn't green?** The menu says to stop where the green begins, but 130 of the foreman's 3,528 stops are on bare shoulder. On Tuesday and 12 lanes, his last stop is 4 to 6 m from the depot, and all 13 get three stars without it. Tuesday's costs 4 seconds and saves no honk.
- **Should the page fit larger text?** At 360 by 640, with the browser's font at 24 px in place of 16, the menu's right side is cut off by its card, and "Past" runs under Pause. At 20 px both fit.

### What was tried

- **Input:** double clicks and taps on Pause, Weekend and "On to Tuesday", the last two at eight sizes. Also pausing with Enter or the mouse held, and 900 random keys, clicks and waits.
- **The browser:** dark mode, both high-contrast themes, and storage that's refused, which gets a notice. Leaving in mid-round and coming Back finds the round paused, and finishing it keeps a best that another tab saved meanwhile.
- **Sounds,** by counting notes: on Friday, each of 110 honks and 11 bins played once. The menu and a muted round play none.
- **A slow processor:** slowed four times, the clock kept time, and seven lanes took 0.7 to 1.3 seconds to open, where README.md says a second.
- **Every day and lane:** the unpainted green before the depot was at most 12 m long. In 10,040 random rounds, the mirror never said that a standing driver was catching up, and the truck never had more than 9 seconds to wait for a pass.
- **Not tried:** other browsers, a real phone, a screen reader, and listening to the sounds.

## 2027-01-08, of c9aa949

Two small bugs. Nothing broke SPEC.md's three rules, and no round panicked or lost a best.

### Bugs, worst first

**1. On a small phone on its side, the scoreboard hides the truck.**
- Input: at 568 by 320, start lane 111 and drive for 8 seconds. Then hold for 5, and wave.
- Right answer: the truck and its arm can be seen. README.md lists this size as one that fits, the game is about where the truck stops, and a wave that counts shows an arm at the cab.
- Seen: at 8 seconds, no part of the truck shows. Once it's parked, a sliver does, and the wave shows "Come on!" with no arm. Lane 9 at 22.5 seconds and lane 236 at 25 lose the truck too.
- How often: by the camera's figures, at that size the whole truck is hidden on 46 lanes, for up to 1.5 seconds of driving. Its middle is hidden somewhere on 299 rounds, including Monday to Wednesday. At 844 by 340 those counts are 6 and 163, and at 640 by 360 they're 0 and 24.

**2. The parked truck doesn't always wait for someone who is passing it.**
- Input: on Monday, drive for 35.75 seconds, hold for one, and let go. The truck is parked by then, and a commuter who pulled out as it slowed is passing it.
- Right answer: README.md says, "If you let go while someone is passing the parked truck, it waits for them." That pass has 3.6 seconds to go.
- Seen: the truck drives off at once, and rejoins the road with the commuter alongside. Nothing collides and Spare stays true, so the owner may prefer to change the sentence.

### For the owner to decide

README.md names the first two as gaps, and they can cost a player the round's stars.

- **Should a wave that can't work look like one that can?** On Monday, drive for 21 seconds and hold for 10. The mirror says "Commuter sees 43 m and wants 46 m." and "Wave on" is lit, but a wave leaves the driver there. The ticket's van goes when it's 10 m short, at 53 and 63. Of 363 ten-second stops with someone waiting, one from each second of the five days, a wave sent the driver on 9. The ticket says that the driver "pulls out at once", and SPEC.md's rule about gaps forbids that.
- **Should the beam be green for a driver who then waits half a minute?** On lane 706, hold from 52.85 seconds, on a green "Tractor sees 117 m and wants 68 m." Others pull out first, and then cars come the other way. The tractor goes 28.5 seconds later, with Spare down from 36 to 2, and waving doesn't help. Lane 2 at 50 seconds waits 12.5. On lanes driven without a stop, about 1 green moment in 300 means a wait of over 10 seconds.
- **Should W work with Shift down, or on a Russian layout?** It does nothing in either case. It works with Caps Lock, and on a French layout.

### What was tried

- **The rules:** 11,000 random rounds with stops and waves, on every day and lane. No pass met an oncoming car, no car went uncounted, and no two vehicles were drawn touching. On all 999 lanes, sight agreed with straight lines between the hedges.
- **README.md's gaps:** in 5,000 more rounds, every sampled stop on a green beam or shoulder got the first driver out in the end. Nobody who was past sped up faster than their engine allows. The hardest braking in the queue was 2.2 m/s in a tick, apart from a car's first tick, and Thursday's tractor never passed.
- **The built page, in Chromium:** holding and waving by key, mouse and two fingers, several grips at once, pausing, starting again, the foreman, and 13 odd lane numbers. The slowest of the 999 lanes opened in half a second. No panel covered another at 160 sizes, with 16 faces and the mirror's longest lines.
- **Bests:** two tabs, full storage, which gets a notice, and 15 damaged logbooks. A bad entry cost no other. Damage outside an entry, such as to the word "scores", can hide bests, but the old text is kept under `logbook.replaced`.
- **Not tried:** other browsers, a real phone, and the sounds.
