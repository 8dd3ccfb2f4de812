# Reviews

## 2027-01-08, of c9aa949

Two small bugs. Nothing broke SPEC.md's three rules, and no round panicked or lost a best.

### Bugs, worst first

**1. On a small phone on its side, the scoreboard hides the truck.**
- Input: at 568 by 320, start lane 111 and drive for 8 seconds. Then hold for 5, and wave.
- Right answer: the truck and its arm can be seen. README.md lists this size as one that fits, the game is about where the truck stops, and a wave that counts shows an arm at the cab.
- Seen: at 8 seconds, no part of the truck shows. Once it's parked, a sliver does, and the wave shows "Come on!" with no arm. Lane 9 at 22.5 seconds and lane 236 at 25 lose the truck too.
- How often: by the camera's figures, at that size the whole truck is hidden on 46 lanes, for up to 1.5 seconds of driving. Its middle is hidden somewhere on 299 rounds, including Monday to Wednesday. At 844 by 340 those counts are 6 and 163, and at 640 by 360 they're 0 and 24.

**2. The parked truck doesn't always wait for someone who is passing it.**
- Input: on Monday, drive for 35.75 seconds, hold for one, and let go. The truck is parked by then, and a commuter who pulled out as it slowed is passing it.
- Right answer: README.md says, "If you let go while someone is passing the parked truck, it waits for them." That pass has 3.6 seconds to go.
- Seen: the truck drives off at once, and rejoins the road with the commuter alongside. Nothing collides and Spare stays true, so the owner may prefer to change the sentence.

### For the owner to decide

README.md names the first two as gaps, and they can cost a player the round's stars.

- **Should a wave that can't work look like one that can?** On Monday, drive for 21 seconds and hold for 10. The mirror says "Commuter sees 43 m and wants 46 m." and "Wave on" is lit, but a wave leaves the driver there. The ticket's van goes when it's 10 m short, at 53 and 63. Of 363 ten-second stops with someone waiting, one from each second of the five days, a wave sent the driver on 9. The ticket says that the driver "pulls out at once", and SPEC.md's rule about gaps forbids that.
- **Should the beam be green for a driver who then waits half a minute?** On lane 706, hold from 52.85 seconds, on a green "Tractor sees 117 m and wants 68 m." Others pull out first, and then cars come the other way. The tractor goes 28.5 seconds later, with Spare down from 36 to 2, and waving doesn't help. Lane 2 at 50 seconds waits 12.5. On lanes driven without a stop, about 1 green moment in 300 means a wait of over 10 seconds.
- **Should W work with Shift down, or on a Russian layout?** It does nothing in either case. It works with Caps Lock, and on a French layout.

### What was tried

- **The rules:** 11,000 random rounds with stops and waves, on every day and lane. No pass met an oncoming car, no car went uncounted, and no two vehicles were drawn touching. On all 999 lanes, sight agreed with straight lines between the hedges.
- **README.md's gaps:** in 5,000 more rounds, every sampled stop on a green beam or shoulder got the first driver out in the end. Nobody who was past sped up faster than their engine allows. The hardest braking in the queue was 2.2 m/s in a tick, apart from a car's first tick, and Thursday's tractor never passed.
- **The built page, in Chromium:** holding and waving by key, mouse and two fingers, several grips at once, pausing, starting again, the foreman, and 13 odd lane numbers. The slowest of the 999 lanes opened in half a second. No panel covered another at 160 sizes, with 16 faces and the mirror's longest lines.
- **Bests:** two tabs, full storage, which gets a notice, and 15 damaged logbooks. A bad entry cost no other. Damage outside an entry, such as to the word "scores", can hide bests, but the old text is kept under `logbook.replaced`.
- **Not tried:** other browsers, a real phone, and the sounds.
