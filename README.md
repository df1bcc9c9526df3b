# A Very Slow Courtship

A silent film that you act in. Lead a shy glacier through ten thousand years of flirtation, which takes about three minutes. Then the ice withdraws, and you see, in color, the landscape that your gestures carved.

It's a web page on a 2D canvas, written in Stet. Stet's pages are experimental, and this one has been tried only in Chromium.

    stet run --watch    # serves it, and prints the address
    stet test           # needs Node 22.15 or later, and Chromium
    stet prove

## How to play

He follows the pointer, a finger or the arrow keys. Lead him from just in front of his nose. From farther off, or with Shift and an arrow, the thread turns red and he hurries.

| When he | She | It leaves |
|-|-|-|
| keeps still for 150 years | lingers a little too | a lake, and her tarn |
| is led to and fro | sways back, less widely | an esker each |
| pushes a boulder her way | sends over a pink pebble | a furrow, and her standing stone |
| goes toward her | keeps her distance, until she's willing | a valley |
| goes anywhere else | | scoured rock |
| hurries at her from close by | retreats for six centuries | a pond for each iceberg that he sheds, and a ridge for each century |
| touches her | flows on with him | the meeting of their rivers |

Each answer makes her fonder. When she's fond enough she comes to his side, and the last step is his. Her name, her favorite gesture and her patience come from the seed in the address, so a link introduces a friend to the same glacier.

After the touch, she does the asking. Her first wish comes 400 years on. Each later one comes 300 years after the last wish or tiff ended, and none after year 9,000. A wish lasts 1,000 years, and shows in a thought bubble. She takes these in turn, beginning with her favorite gesture's:

| She wishes for | It's granted when they |
|-|-|
| a picnic (linger) | keep still for 150 years, within 50 units of a spot that's marked 120 to 180 units away |
| a dance (sway) | sway together |
| a boulder moved (nudge) | push any boulder, with either snout |

Each granted wish leaves a garden, and she wears one more flower. If they're hurried for 150 years running they have a tiff, which leaves a crag. Any wish lapses, and they stand and ignore the lead for 300 years. As a warning, their thread turns red sooner than his did, from about 145 units.

A lake or a tarn whose water reaches no river has a brook, which runs from its shore to a river. The brook is part of its lake: it isn't named, listed or counted, pointing at it names a lake that it drains, and it's lit when that lake is. An iceberg's pond has none.

At the end, point at a landform to read how it got there, or save the picture as a postcard. A landform that's chosen from the list stays lit until you choose another, click or tap the picture, or press Escape. The postcard shows it unlit, and is lettered as on a wide screen wherever it's saved. The piano is off until you ask for it. If your device asks for less motion, the grain, the sky and the forests keep still.

## The rules that it keeps

The picture is 1,280 units wide. A glacier's "snout" is its front end, and the couple's "front" is midway between their snouts. The "lead" is where the player is leading him. "Whole films" are tests in which a seeded improviser waits, sways, creeps, hurries and sometimes does what she wishes.

The proofs are about movements, records and where the water may lie. None says that a landform can be seen: all the painting is only tested. One bug in REVIEWS.md is still open, and is mentioned below.

**Both glaciers stay attached to their peaks.** It's proved that each one's middle line always starts at its own peak and stays in the picture. That the body never stretches apart is only tested, in every year of whole films: alone, as a couple and in the thaw.

**They always move with weight.** It's proved that in every year, whatever the player does, a snout's velocity changes by at most 1/32 of a unit along each axis, and no part of a middle line moves more than 1.5 along each axis. That they get where they're led is only tested.

**Every landform comes from something that happened.** What the glaciers do is recorded in a chronicle. It's proved that:

- The chronicle starts empty, a year only adds to it, and the thaw adds nothing.
- Each event is recorded where that glacier's snout really was, in that year or while the deed lasted. A journey or a retreat has only points that the snout passed. A pushed boulder was within his reach, or after the touch, within his or hers.
- A journey's date is in the 100 years up to the end of its second stride. That two strides are about 20 units, and that the list goes by the dates, is only tested.
- Each journey begins where the last one ended, so no ground is skipped, except at a retreat, the touch or the ending.
- There's exactly one landform for each event, of the right kind and at the event's own places. So each recorded hesitation is a lake, each recorded approach is a valley, each granting is a garden and each tiff is a crag.
- A recorded retreat has a ridge for each whole century, and at least one. Unless she was already up her mountain, each ridge is placed at a spot that her snout passed in that retreat.

Only the touch and a granted wish are proved to reach the chronicle. A retreat, a linger or a sway of hers that's cut short within 40 years doesn't reach it, and leaves nothing. These are only tested:

- Each gesture is recognized for what it is, and none of his hesitations, journeys, zigzags, pushes or rushes is left out, nor any of the couple's lingers, pushes or tiffs.
- Where stones and icebergs end up, and how large a lake is.
- Whether she was already up her mountain, and that a retreat's ridges are apart from each other and clear of her ice.
- The landforms are carved into the picture, and pointing names the kind that shows there.

**Only a to and fro that the player leads is a sway.** It's proved that no sway is found, however he's thrown about, if the lead has never moved. These are only tested:

- The code that looks for sways is given the player's real lead, and a pointer that comes to rest later in a film makes no sway either.
- Rushing, recoiling, giving way to her and halting in a tiff never count toward a sway.
- A sway that's led does count, by key or by pointer, alone or as a couple.

**Her gift stands on his side.** It's proved that each gift is sent to a spot in his half of the picture. That it arrives, stays there and is drawn there is only tested.

**A touch is recorded when their ice first meets.** The rules take each glacier as 32 discs along its middle line, from peak to snout. It's proved that, up to year 10,000, the touch is recorded in the first year that one of his discs overlaps one of hers, where those two meet, and that it never changes. These are only tested:

- They touch only when she's willing, and only by a step of his. Once he has stopped, her weight may carry her on for 30 years. After that nothing that she does makes the touch, and he can still creep up to her.
- A rush is never a touch. Once he has shed icebergs she retreats, and they can't touch until she's back and willing again.
- The discs match the ice that's drawn. The drawn tops overlap by less than 10 units before a touch, and are less than 6 apart at one.
- Two who never touched stay apart in the thaw.

**There's one garden for each granted wish, and only what she asked for grants it.** It's proved that:

- Granting a wish ends it and records exactly one garden, and nothing else records one. A wish can otherwise end only in a tiff, or in the year that it runs out.
- A dance's garden comes in a year in which a sway is recorded, and a boulder's in a year in which a push is. A picnic's comes with their front within 50 units of the spot.
- A wish is granted at most once, within 1,000 years of her asking, and with no tiff between.
- Going by what's reported of the couple each year, a picnic takes 150 years running of keeping still within 50 units, all after she asked. A reported sway or push always grants the wish that's waiting for it.
- A picnic's spot is on the couple's ground, 120 to 180 units from their front.

These are only tested, mostly by an onlooker who works out whole films' wishes and tiffs from where the ice went:

- Those reports say what the couple really did, and a picnic that's earned is granted.
- The wishes come in the right years and order, and a tiff comes after 150 years of hurrying.
- Every wish can be granted at a creep, and she passes over the boulder only when none is in easy reach.
- The bubble, the blanket, her flowers, the gardens and the crags are drawn, and the last two change no water.

**A lead that keeps the thread white never brings a tiff.** It's proved that a film in which the couple's thread has never been red has had no tiff, going by the color that the rules give it. These are only tested:

- The thread is drawn in that color.
- It's white for an arrow without Shift and for a lead within 140 units, and it's red all the while for a steady lead that brings a tiff.

**Once they've touched, they stay together.** This is only tested, in every year of whole films, tiffs included. Their ice meets, and the seam is closed along its whole length within 300 years of the touch. In about one film in 1,000 their discs part for a few decades just after the touch, which REVIEWS.md raises.

**Their meltwater joins exactly where they first touched, if they did.** Of the rivers' lines, it's proved that:

- With no touch, each runs from its own mountain and out of the picture, on its own side, and there's no joined river.
- With a touch, both end at that point, the joined river starts there, and every other point of the three is in its own part of the map.
- If the touch is between y = 300 and y = 720, the two start on their own mountains, and the joined one leaves the picture. That every touch is in that band is only tested.

All the carved water, lakes, brooks and ponds included, belongs to one of those three rivers. It's proved that two rivers' waters always have at least three dry pixels between them, except within 16 units of the first touch along each axis. That holds because each pixel is checked as it's carved, and is left dry if it would break the rule. The proof doesn't say that any water is carved, or that it's given to the right river. So these are only tested, by following the wet pixels of whole films and of chains and rings of lakes:

- Each river is unbroken, and they do join at a touch.
- Each hesitation and iceberg leaves water that shows, clear of the rivers and the boulders. Pointing names a lake or a pond at its water, and not on dry grass.
- The land between two rivers' waters is more than 8 units wide, except within 60 of the touch.

If a lake or a pond has no room at its own spot, its water lies up to 25 units off. It's proved that the middle of the place that's found for it is no farther than that.

**A brook is unbroken water from its lake to its river, and every brook comes from a stranded lake.** It's proved that:

- Each brook has a line of touching wet pixels, from still water to a river's. That holds because it's checked as each brook is carved, and a broken one is undone.
- Each brook belongs to one of the map's lakes or tarns, and never to a pond. A map that has no brooks on record has none carved.
- Carving a brook changes no lake's, river's or island's outline, and no water but a river's crosses a gift's island.

The proofs don't say that any lake gets a brook, or that a lake keeps its water when it does. So these are only tested, by following the wet pixels of whole films and of made-up maps:

- Each stranded lake gets one, and no other lake does. That has a known bug: a lake just above the meeting can be left without one.
- The lake still has its water, its brook starts in that water, and the ponds stay stranded.
- It's short, winds, is thinner than its river and of the same color, and has no tree in it. At least 19 in 20 run to the nearest river.
- The thaw uncovers it, it's on the postcard and on a phone, and it's named and lit with its lake.

**A name on the map points at the kind of landform that it names.** Each kind is given a few places where it shows, by looking at the carved pixels and at what stands on them. It's proved that each name's line ends at one of that landform's own places. It's also proved that each name has passed these checks: it covers no other name, line, gift or meeting, and its line crosses no other. These are only tested, on whole films and on crowds of long names:

- A landform really shows at the places that were found for it.
- Those checks are right, and no name runs off the picture.
- Each kind that shows is lettered if there's room, and the meeting, her gift and a garden are kept longest.

**Names can be read on a phone.** It's proved that, for any width of picture, the lettering's chosen size is 11 CSS pixels or more. That the page measures the picture, and letters it at that size, is only tested, in windows from 320 wide. So is that the ending's cards keep off both faces.

Her answers, the six centuries and the words are only tested. Of 24 mistakes that were once planted in the page, its tests caught 23, and the other changed nothing. The postcard is decoded and compared with the screen, and its lettering is checked by the length of each word. The piano's notes are tested, but nobody has listened to it.

## Choices where the brief is silent

- The mountains, the woods and any boulder that nobody moved are scenery. They were there before.
- A movement of less than about 20 units isn't a journey, and leaves no valley. So a journey is dated by the year in which it had covered that much. Hesitations on the same spot share their water.
- Gardens and crags are painted over the water, so a crag can stand in a lake. A gift, a boulder or a crag can hide part of a garden. Boulders don't collide with each other.
- Where landforms overlap, pointing names the one on top. One that's drowned can still be chosen from the list.
- The list has four wordings for each kind of journey, hesitation and sway, and his, hers and theirs each take them in turn.
- The map letters one each of the meeting, her gift, a garden, his lake, her tarn, their lake, a valley, moraines, ponds, an esker and a crag, and drops the last of those first if there's no room. Of each kind it takes the earliest that shows and has room. A pond or a tarn that lies within another's lake doesn't show. Names keep off the glaciers' faces too, and would rather not lie across a brook.
- A rush wipes out a sway that's half done. A lunge that's called off in time counts as a stroke, and so does hurrying toward her from too far off to frighten her.
- Cards that give advice, such as "To sway, lead him to and fro.", show whether or not he has swayed.
- Only her answering lingers leave tarns. Waiting for him doesn't.
- She answers nothing until she has looked up, or while she's up her mountain, but she remembers. If he repeats a gesture that's still waiting, one answer does for both.
- When she's willing she waits 145 units to the east of him, or where she is if he has come nearer, though she keeps farther from the valley's edges than he can. She goes to meet a step of his. Otherwise she doesn't close the last 10 units between their ice, even if that cuts a sway or a nudge short. Nor does he, if he's being led too slowly to end a hesitation.
- Even in a rush he stops short of her. If she's willing and he has no room to stop short, from whichever side he comes, the step is a touch, with no icebergs and no fright.
- A second rush starts the six centuries again, and the thaw can cut them short. If she was already up her mountain, within 120 units of her refuge, the ridges lie just below her, and such retreats share them. Otherwise they're a ninth of her way apart. A lake can drown a ridge, as it can any other landform.
- A lake is kept too small to reach both rivers, down to a radius of 12 units. A chain of lakes from one river to another is broken by a strip of land, where two hesitations were farthest apart. If even those two were within about 20 units, the strip may cover their very spots, with their water on either side.
- A lake or a pond has no room if little of it would show, because of another river's water, its own river, a gift's island or a boulder. It's then a round pool, with a radius of 6 to 15 units, at the nearest place where it shows well, which may be on one river. It's named, lit and lettered there. If other waters leave no such place within 25 units, it stays where it was.
- The meeting is named from a little way off, but not across a lake or a pond that lies beside it.
- A lake reaches a river if wet pixels lead there from its deepest part, even through other lakes or ponds, or where two shores barely touch.
- A brook goes around gifts and other rivers' waters, and if it can, around ponds and boulders. It takes no notice of gardens, crags or ridges. It runs to a farther river if the way to the nearest is blocked, or if it can share another's brook. A pond that overlaps a stranded lake is drained with it.
- A lake that gifts' islands wall in on every side has no brook, since one would have to cut through them. No whole film has had one.
- A brook is lost in any lake that it runs through, so pointing there names that lake. Where it's shared, it names the last lake above.
- A gift that stands in a lake has an island, and a small lake grows to show around it.
- If they're near each other after year 9,940, and haven't touched, both draw back a little, even if she's willing. Otherwise their weight could carry them together in the thaw. So a last step has to begin by about year 9,860.
- She wishes, and a wish lapses, at the end of a year. So a deed in the year that she wishes is too early, and one in the wish's 1,000th year is in time. A sway may begin before the wish.
- She asks for a boulder only if a creep in one steady direction would push one within 900 years. That leaves a century to read the card and get going.
- Hurrying is judged by the couple's real speed. Their first 300 years, when they take no notice of the lead, don't count. A gentle lead that's shaken fast enough can keep them just above a creep, so a tiff also needs the thread to have been red at some time in that spell of hurrying. One can still come as they slow down, just after the thread has turned white.
- A tiff wipes out a sway that's half done, and hides the thread. A boulder that they slide into as they halt is still pushed.
- A granting, a lapse and making up get their cards at once too, but a wish that a tiff ends waits for the tiff's card. The couple's own deeds wait their turn, and lose it if her news comes first. So the granting's card does for the deed that granted it. While a wish lasts, their cards repeat what to do.
- A reload, "Court her again" and "Court another" each discard the film without asking. Only a postcard survives.
- "Skip to the thaw" has him, or both of them, keep still for the years that are left. That makes a large lake, and may grant a picnic or let wishes lapse.

## The code

| In site/src | |
|-|-|
| rules/ | The film as plain values, with most of the claims. Start at courtship.stet, and then read landscape.stet. braking.stet keeps the two from touching by accident. marriage.stet, wishes.stet and thread.stet have their life after the touch. history.stet says what makes a chronicle true. |
| picture/ | The drawing. scene.stet puts a frame together, sights.stet and lettering.stet place the names, and water.stet and watershed.stet have the claims about the carved water. resettling.stet finds room for a lake that has none. brooks.stet and chart.stet propose the brooks' courses. |
| words/ | The title cards, and the landforms' names. |
| music/ | The score and the piano. |
| the rest | The page's state and views. projector.stet has the clock. |

The page uses Stet's look and icons. It leaves these parts:

- dialog, since the opening card mustn't be modal, and moves below the picture on a phone.
- tooltips, since the landforms are pixels and not elements.
- shortcuts, since the only keys are held ones and Escape.
- data_table, since the list of landforms is a story in order, with no columns to sort or filter.
