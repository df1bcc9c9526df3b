# Reviews

Each review describes the film as it was then. Of their bugs, only the first review's second is still open. The tiff with a white thread has been fixed too.

## 2027-01-08, at 11a1edf

Two bugs, both rare, and both beside the meeting of the rivers. The inputs use the helpers in rules/players.tests and rules/improviser.tests. I replayed the leads of `whole_film(1000)`, `whole_film(1463)` and the `wedded` film as pointer events, a year at a time, on the built page in Chromium, and saw each bug there.

### Bugs

**1. A tarn or a pond in the fork below the meeting has no water.**

- Input: `whole_film(1000)`. She lingers at (1010, 410) in year 1,124, and they later touch about 30 units away.
- Right answer: a tarn there. SPEC.md says "Each hesitation is a lake", and README.md that each hesitation and iceberg leaves its water.
- What it did: there's only a nick of a few units in the joined river's bank. Yet Perhaps Tarn is listed, is counted in "11 lakes", and is named by pointing there.
- Likewise, in `whole_film(1463)` the iceberg at (734, 544) leaves no pond. Pointing at that grass names The Blunder Ponds, and choosing them lights it.
- Of 6,500 other films, two lost a tarn and one a pond. One of those tarns was a patch of dry gravel, without one wet pixel.

**2. A stranded lake just above the meeting gets no brook.**

- Input: `var film = wedded(1, place: point(480.0, 600.0))`, then `hold(edit film, point(560.0, 615.0), 1000)` and `play_out(edit film)`. They touch at (578, 635), and rest at (560, 615).
- Right answer: a brook from Lake Contentment to a river. README.md gives one to each lake whose water reaches no river, unless gifts' islands wall it in, and no gift is beside this one.
- What it did: the lake is ringed by dry bank, a few units from his river, and has no brook. No wet pixels lead out of it, so this isn't a shore that barely touches. `whole_film(2160)` does the same to Fiescha’s Mirror, at (792, 426).
- It happened in 9 of the 6,500 films, each time within 30 units of the meeting.

### For the owner to decide

- **A lake can look stranded, and count as reaching its river.** In `whole_film(21)`, an unbroken dark shoreline parts Lake Um, at (785, 376), from the river, and it has no brook. README.md allows that. About one map in six had such a lake (106 of 600).
- **They can have a tiff with a white thread.** A lead that's kept 155 to 165 units ahead of the couple for 300 years makes one, and leaves a crag. The thread turns red only from about 168, so the player gets no red warning.
- **A retreat of under 40 years leaves no moraines.** With glacier 1, keep still until year 9,700, and then point at her. He rushes in 9,966, and the list has his ponds but not her retreat. README.md promised a ridge for any short retreat.
- **A gift can stand in a river, and hide the meeting.** One stood in a river in 66 of 1,500 films. In one film of 600 it covered the meeting, whose name was then left off the map.
- **A reload, "Court her again" and "Court another" discard the film without asking,** as README.md says. Only a postcard survives.

### What I tried, and found right

- The 6,500 films had seven kinds of player: the improviser, and six who stop all over, push boulders, woo from anywhere, rush, take short steps or edge toward her. The rivers were always unbroken, and joined just when there was a touch, which was always between y = 300 and y = 720. In the 5,000 that I checked for it, she was always willing at the touch.
- In 600 more, carving the brooks dried no pixel, pointing along each brook named a lake that it drains or something on top, and her gift was lettered at widths of 320, 390 and 1,152.
- In 24 films that ran in Chromium, the proved rules held for the peaks, the weight, the first touch, the gifts, the number of gardens and the joined river's start.
- On the page: seeds that are negative, huge, blank or not numbers; the keys; a finger at 390 by 800; pausing in the film and in the thaw; skipping while paused, and twice; the list and Escape; courting again with the piano on; and saving a postcard twice, with "Court another" straight after.

I didn't try a real phone or another browser, or listen to the piano.

## 2027-01-08, second review, at 9e04e34

The first review looked hardest at the water, so this one looked at the courtship, the list's stories and the page. It found three more bugs. I saw each on the built page in Chromium, with real key and pointer events. A second is 60 years. The two bugs above are still open.

### Bugs

**1. The list can date a valley thousands of years before it was made.**

- Input: glacier 1. Begin, hold Right for 30 years, and let go. Keep still until year 5,000. Then hold Right for 600 years, and skip to the thaw.
- Right answer: the long valley is from about year 5,000, and is listed after the lake where he waited. Until then he had moved 16 units, and README.md says that less than about 20 isn't a journey.
- What it did: its entry and its card say "Hopeful Valley. In the year 28, he came toward her." It's listed before "Lake Um. In the year 45, he hesitated here for 4,958 years."
- It's common, and happens to her too. In 236 of `whole_film(0)` to `whole_film(299)`, some journey had hardly begun 300 years after its date. In 37 that was over 1,000 years, and the worst was 3,125. The claims allow it, since they tie the date only to a journey's first 10 units.

**2. She can walk into him while he keeps still, and that's their touch.**

- Input: glacier 3. Hold Down, Up, Down and Up for 50 years each, and keep still for 300. Do that eight times. In year 4,000 the card says "The last step is his. Gently." Hold Right for 90 years, which leaves him far short of her, and let go.
- Right answer: she comes to his side and waits. README.md says "she comes to his side, and the last step is his". A player who stops short hasn't chosen to touch, and can't undo it.
- What it did: he stood still from year 4,105, and she kept coming until they touched in 4,668. The list has him hesitating for all 564 of those years.
- In 7 of the 199 touches in those 300 whole films, he had been still for 60 years or more.

**3. A rush can frighten her and win her at once.**

- Input: `var film = Courtship(1)`, `woo(edit film)`, `coax(edit film, point(480.0, 705.0), 1500)`, `hold(edit film, point(545.0, 705.0), 200)` and `hold(edit film, point(1000.0, 400.0), 60)`. So she's willing, he's close by and below her, and the pointer jumps past her. On the page I wooed her with the keys, and got the same years.
- Right answer: either a rush or a touch. SPEC.md says that after a rush "she retreats for six centuries". README.md says "Even in a rush he stops short of her", and "They touch only when she's willing".
- What it did: he shed four icebergs in year 6,218, to "It was all too sudden. Parts of him fell off." In 6,221 they touched, though she was frightened and no longer willing, and they flowed on as a couple. The list has The Blunder Ponds and then the meeting, with no retreat.
- It happened in 7 of 1,024 touches by a player who lunges at her from all sides.

### For the owner to decide

- **A slow sway counts for nothing, and so does a quick one.** Holding Right and Left by turns for 2,000 years left 15 eskers, his and hers, at 60 years a stroke. It left none at 200 years (3.3 seconds), or at 25. The limits look deliberate, but no card gives them, and README.md says "A sway that's led does count".
- **On a short phone the page opens scrolled past the picture.** At 375 by 553, 375 by 635 and 360 by 640, no part of the glaciers shows until Begin is pressed, though the card says "You are the glacier on the left."
- **A second finger's tap drops the lead.** He stopped, though the first finger was still held down in front of him.
- **The couple's discs can part just after the touch,** though README.md says that their ice always meets. That happened in 7 of the 1,024 touches, for up to 42 years. I saw it only in the rules, and didn't look for a gap in the picture.

### What I tried, and found right

- In 9,000 films, the lunging player wooed her from the corners and elsewhere, and then used the keys, Shift and the pointer. She was willing at every touch but those of bug 3, every touch was between y = 360 and y = 660, and an arrow without Shift never made a tiff.
- In the 300 whole films, both glaciers were back up their mountains by the end of the thaw.
- A map with 26 lakes and several brooks took 2.5 seconds to carve, and a plain one 1.3. Over eight films in a row, the page's JavaScript heap stayed under 5 MB.
- The ending didn't scroll sideways in six windows, from 320 by 568 to 2,560 by 1,080. A double tap on Begin neither paused nor skipped the film, at ten phone sizes.

I didn't try a real phone or another browser, or listen to the piano.
