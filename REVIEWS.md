# Reviews

## 2027-01-08, at 11a1edf

Two bugs, both rare, and both beside the meeting of the rivers. The inputs use the helpers in rules/players.tests and rules/improviser.tests. I replayed the leads of `whole_film(1000)`, `whole_film(1463)` and the `wedded` film as pointer events, a year at a time, on the built page in Chromium, and saw each bug there.

### Bugs

**1. A tarn or a pond in the fork below the meeting has no water.**

- Input: `whole_film(1000)`. She lingers at (1010, 410) in year 1,124, and they later touch about 30 units away.
- Right answer: a tarn there. SPEC.md says "Each hesitation is a lake", and README.md that each hesitation and iceberg leaves its water.
- What it did: there's only a nick of a few units in the joined river's bank. Yet Perhaps Tarn is listed, is counted in "11 lakes", and is named by pointing there.
- Likewise, in `whole_film(1463)` the iceberg at (734, 544) leaves no pond. Pointing at that grass names The Blunder Ponds, and choosing them lights it.
- Of 6,500 other films, two lost a tarn and one a pond. One of those tarns was a patch of dry gravel, without one wet pixel.

**2. A stranded lake just above the meeting gets no brook.**

- Input: `var film = wedded(1, place: point(480.0, 600.0))`, then `hold(edit film, point(560.0, 615.0), 1000)` and `play_out(edit film)`. They touch at (578, 635), and rest at (560, 615).
- Right answer: a brook from Lake Contentment to a river. README.md gives one to each lake whose water reaches no river, unless gifts' islands wall it in, and no gift is beside this one.
- What it did: the lake is ringed by dry bank, a few units from his river, and has no brook. No wet pixels lead out of it, so this isn't a shore that barely touches. `whole_film(2160)` does the same to Fiescha’s Mirror, at (792, 426).
- It happened in 9 of the 6,500 films, each time within 30 units of the meeting.

### For the owner to decide

- **A lake can look stranded, and count as reaching its river.** In `whole_film(21)`, an unbroken dark shoreline parts Lake Um, at (785, 376), from the river, and it has no brook. README.md allows that. About one map in six had such a lake (106 of 600).
- **They can have a tiff with a white thread.** A lead that's kept 155 to 165 units ahead of the couple for 300 years makes one, and leaves a crag. The thread turns red only from about 168, so the player gets no red warning.
- **A retreat of under 40 years leaves no moraines.** With glacier 1, keep still until year 9,700, and then point at her. He rushes in 9,966, and the list has his ponds but not her retreat. README.md promised a ridge for any short retreat.
- **A gift can stand in a river, and hide the meeting.** One stood in a river in 66 of 1,500 films. In one film of 600 it covered the meeting, whose name was then left off the map.
- **A reload, "Court her again" and "Court another" discard the film without asking,** as README.md says. Only a postcard survives.

### What I tried, and found right

- The 6,500 films had seven kinds of player: the improviser, and six who stop all over, push boulders, woo from anywhere, rush, take short steps or edge toward her. The rivers were always unbroken, and joined just when there was a touch, which was always between y = 300 and y = 720. In the 5,000 that I checked for it, she was always willing at the touch.
- In 600 more, carving the brooks dried no pixel, pointing along each brook named a lake that it drains or something on top, and her gift was lettered at widths of 320, 390 and 1,152.
- In 24 films that ran in Chromium, the proved rules held for the peaks, the weight, the first touch, the gifts, the number of gardens and the joined river's start.
- On the page: seeds that are negative, huge, blank or not numbers; the keys; a finger at 390 by 800; pausing in the film and in the thaw; skipping while paused, and twice; the list and Escape; courting again with the piano on; and saving a postcard twice, with "Court another" straight after.

I didn't try a real phone or another browser, or listen to the piano.
