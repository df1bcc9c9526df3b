# A Very Slow Courtship

This is a silent film that you act in. You lead a shy glacier through ten thousand years of flirtation, which takes about three minutes. Then the ice withdraws, and you see, in color, the landscape that your gestures carved.

It's a web page on a 2D canvas, written in Stet. Stet's pages are experimental, and this one has been tried only in Chromium, and never on a real phone.

## Run it

You need Stet and Node 22.15 or later, and the tests also need Chromium.

    stet run --watch    # serves the page, and prints its address
    stet test           # runs the tests
    stet prove          # proves the claims

## Play a first film

1. Open <http://127.0.0.1:8080/?glacier=1>. He follows the pointer, so keep it off the picture for this film.
2. Press Enter to begin, and do nothing for about 20 seconds. She looks up, and then a card says, "She, too, said nothing. It was thrilling."
3. While that card shows, hold the Right arrow for five seconds, and let go.
4. Wait for the thaw, or press Tab until you reach "Skip to the thaw", and then press Enter.

After "The End", the summary below the picture reads:

> 4 lakes, 3 valleys, 0 gifts, and two rivers that never meet.

Point at a landform to read how it got there, or save the picture as a postcard. The number in the address gives her a name, a favorite gesture and her patience, so a link introduces a friend to the same glacier.

## How to win her

He follows the pointer, a finger or the arrow keys. Lead him from just in front of his nose, and he creeps. If you lead from farther off, or with Shift and an arrow, the thread turns red and he hurries.

| When he | She | It leaves |
|-|-|-|
| keeps still for 150 years | lingers a little too | a lake, and her tarn |
| is led to and fro | sways back, less widely | an esker each |
| pushes a boulder her way | sends over a pink pebble | a furrow, and her standing stone |
| goes toward her | keeps her distance, until she's willing | a valley |
| goes anywhere else | | scoured rock |
| hurries at her from close by | retreats for six centuries | a pond for each iceberg that he sheds, and a ridge for each century |
| touches her | flows on with him | the meeting of their rivers |

Each answer makes her fonder. When she's fond enough she comes to his side, and the last step is his.

After the touch you lead them both, and she shows her wishes in a thought bubble. Each one that you grant leaves a garden, and she wears one more flower. If you hurry them for 150 years running they have a tiff, which leaves a crag.

| She wishes for | It's granted when they |
|-|-|
| a picnic | keep still for 150 years, within 50 units of the spot that's marked |
| a dance | sway together |
| a boulder moved | push any boulder, with either snout |

## What's proved, and what's only tested

The proofs hold for every way of playing, but they are about movements, records and where the water may lie. All that you see and hear is only tested, often on whole films that a seeded player improvises. So are her answers, her six centuries away and all the words.

| It's proved that | It's only tested that |
|-|-|
| Each glacier stays attached to its peak, and can't start, stop or jump at once. | Neither body tears, and they get where they're led. |
| Each deed on record is placed where that glacier really was, and leaves exactly one landform of its own kind. | Each gesture is recognized and recorded, and its landform is carved into the picture. |
| No sway is found if the lead has never moved. | The real lead is what's watched, and a sway that's led at a fair pace counts. |
| Each gift is sent to his half of the picture. | It arrives, and stays there. |
| The touch is recorded when and where their ice first meets. | They touch only by his step, when she's willing, and then they stay together. |
| Each granted wish leaves one garden, and only the deed that she asked for grants it. | The couple's deeds are reported truly, the wishes come in turn, and each can be granted at a creep. |
| There's no tiff in a film in which the couple's thread was never red. | The thread is drawn in that color, and hurrying brings a tiff. |
| Two rivers' waters keep apart, except at the first touch. | Each river is unbroken, they do join there, and each lake and pond shows. |
| Each brook belongs to a lake, and is unbroken from still water to a river. | Each stranded lake gets one from its own shore, and no other lake does. |
| A name's line ends at a place that was found for its landform, and its size is worked out to be 11 CSS pixels or more. | The landform shows at that place, and the name is drawn at that size. |

The two rules about water hold because each pixel and each brook is checked as it's carved. A pixel that would break the rule is left dry, and a broken brook is undone.

## Known limits

- A stranded lake within about 30 units of the meeting can lack a brook. So can one that gifts' islands wall in on every side, though no whole film has had such a lake.
- A lake whose shore barely touches a river can look stranded, and yet have no brook. About one map in six has one.
- A sway's strokes can be too quick or too slow to count, and no card says so. With the keys, strokes of 30 to 180 years count, which is half a second to three seconds. Strokes of 25 or 200 years don't.
- In about one film in 1,000, the couple's discs part for a few decades just after the touch.
- A gift can stand in a river. If it hides the meeting, the meeting's name is left off the map.
- A short phone can open scrolled past the glaciers, until Begin is pressed.
- A second finger's tap drops the lead.
- The picture stops for a second or two as the thaw begins, while the land is carved.
- A reload, "Court her again" and "Court another" each discard the film without asking. Only a postcard survives.
- The piano's notes are tested, but nobody has listened to it.

## The fine print

The picture is 1,280 units wide, and a second is 60 years. A glacier's "snout" is its front end, and the couple's "front" is midway between their snouts. The "lead" is where the player is leading. Nothing below is proved unless it says so.

### Moving and swaying

It's proved that each glacier's middle line starts at its own peak and stays in the picture. It's also proved that in a year, along each axis, a snout's velocity changes by at most 1/32 of a unit, and no part of that line moves more than 1.5.

Only a to and fro that the player leads is a sway, by key or by pointer. A pointer that has come to rest makes none, and nor does rushing, recoiling, giving way to her or halting in a tiff. A rush or a tiff wipes out a sway that's half done. A lunge that's called off in time counts as a stroke, and so does hurrying toward her from too far off to frighten her.

### Her answers and retreats

She answers nothing until she has looked up, or while she's up her mountain, but she remembers. If he repeats a gesture that's still waiting, one answer does for both. Only her answering lingers leave tarns, and waiting for him doesn't.

A second rush starts her six centuries again, and the thaw can cut them short. A retreat, a linger or a sway of hers that's cut short within 40 years leaves nothing.

It's proved that a recorded retreat has a ridge for each whole century, and at least one. Unless it began within 120 units of her refuge, it's proved that they're at spots that her snout passed. They're a ninth of her way apart, and clear of her ice. If she was that near her refuge, they lie just below her, and such retreats share them.

### The touch

The rules take each glacier as 32 discs along its middle line. It's proved that, up to year 10,000, the touch is recorded in the first year that one of his discs overlaps one of hers, and never changes. The ice that's drawn overlaps by less than 10 units before a touch, and is less than 6 apart at one. Their seam closes within 300 years.

When she's willing she waits 145 units to the east of him, or where she is if he has come nearer, though she keeps farther from the valley's edges than he can. She goes to meet a step of his, and her weight may carry her on for 30 years after he stops. Otherwise she doesn't close the last 10 units between them, even if that cuts a sway or a nudge short. Nor does he, if he's led too slowly to end a hesitation.

A rush is never a touch. He stops short of her, and they can't touch until she's back and willing again. But if she's willing and he has no room to stop short, the step is a touch, with no icebergs and no fright.

If they're near each other after year 9,940 and haven't touched, both draw back a little, so that they stay apart in the thaw. So a last step has to begin by about year 9,860.

### Wishes

Her first wish comes 400 years after the touch. Each later one comes 300 years after the last wish or tiff ended, and none after year 9,000. She takes a picnic, a dance and a boulder in turn, beginning with the one for her favorite gesture. She passes over the boulder unless a creep in one steady direction would push one within 900 years.

She wishes at the end of a year, and the wish lasts 1,000 more. So a deed in the year that she wishes is too early, and one in the 1,000th year is in time. A sway may begin before the wish.

It's proved that a picnic's spot is on the couple's ground, 120 to 180 units from their front, and that a wish ends only by being granted, in a tiff or by running out. Going by what's reported of the couple each year, it's proved that a wish is granted at most once, that a picnic's 150 years all come after she asked, and that a sway or a push always grants the wish that's waiting for it. That a picnic that's earned is granted is only tested.

### The thread and tiffs

His thread turns red from about 168 units, and the couple's from about 145. It's white for an arrow without Shift.

A tiff needs 150 years running in which the couple really go faster than a creep, with the thread red at some time in that spell. It's red all the while for a steady lead, but a tiff can still come as they slow down, just after it has turned white. Their first 300 years, when they take no notice of the lead, don't count.

In a tiff any wish lapses, the thread is hidden, and they stand and ignore the lead for 300 years. A boulder that they slide into as they halt is still pushed.

### The chronicle and the landforms

Deeds are recorded in a chronicle. It's proved that it starts empty, that a year only adds to it, and that the thaw adds nothing. The only deeds that are proved to reach it are the touch and a granted wish. It's proved that each is placed where the snout was in that year or while the deed lasted, that a path has only points that the snout passed, that a pushed boulder was within reach, and that each landform is at its deed's own places. But where stones and icebergs end up, and how large a lake is, are only tested.

A movement of less than about 20 units, or two strides, isn't a journey, and leaves no mark. It's proved that a journey's date is in the 100 years up to the end of its second stride, and that each journey begins where the last one ended, except at a retreat, the touch or the ending.

The mountains, the woods and any boulder that nobody moved are only scenery. Boulders don't collide with each other. A lake can drown other landforms. Gardens and crags are painted over the water and change none of it, and a gift, a boulder or a crag can hide part of a garden.

### Rivers, lakes and ponds

With no touch, it's proved that each river's line runs from its own mountain and out of the picture, on its own side. With a touch, it's proved that both end there, that the joined river starts there, and that the three otherwise keep to their own parts of the map. That they then run from the mountains and out of the picture is proved for a touch between y = 300 and y = 720, and it's only tested that every touch is in that band.

All the water belongs to one of those rivers, and it's only tested that each gets the right water. It's proved that two rivers' waters have at least three dry pixels between them, except within 16 units of the touch along each axis. Beyond 60 units, the land between them is more than 8 units wide.

So a lake is kept too small to reach both rivers, down to a radius of 12 units. A chain of lakes from one river to another is broken by a strip of land, where two hesitations were farthest apart. If even those were within about 20 units, the strip may cover their very spots. Hesitations on the same spot share their water. A gift that stands in a lake has an island, and a small lake grows to show around it.

A lake or a pond moves if a river, another river's water, an island or a boulder would leave little of it showing. It becomes a round pool, with a radius of 6 to 15 units, at the nearest place where it shows well, which may be on one river. It's named, lit and lettered there. It's proved that the place that's found for its middle is at most 25 units off. If there's no such place, it stays where it was.

### Brooks

A lake or a tarn is stranded if no wet pixels lead from its deepest part to a river, even through other lakes or ponds. It then has a short, winding brook from its shore to a river. That's thinner than the river and of the same color, and has no trees in it. A pond has none, but is drained with a stranded lake that it overlaps.

A brook goes around gifts and other rivers' waters, and if it can, around ponds and boulders. It takes no notice of gardens, crags or ridges. At least 19 in 20 run to the nearest river, and the rest find that way blocked or share another's brook. It's proved that a brook changes no lake's, river's or island's outline, that none is carved on a map that has none on record, and that no water but a river's crosses an island.

A brook is part of its lake, and is lit with it, but isn't named, listed or counted. Pointing at it names the last lake above, or a lake that it's running through.

### The list, pointing and lettering

The list goes by the dates. It has four wordings for each kind of journey, hesitation and sway, and his, hers and theirs each take them in turn. A landform that's chosen there, even a drowned one, stays lit until you choose another, click or tap the picture, or press Escape.

Pointing names the landform that's on top. A lake or a pond is named at its water, and not on dry grass. The meeting is named from a little way off, but not across a pool that lies beside it.

The map letters one each of the meeting, her gift, a garden, his lake, her tarn, their lake, a valley, moraines, ponds, an esker and a crag, and drops the last of those first if there's no room. Of each kind it takes the earliest that shows and has room, and a pond or a tarn within another's lake doesn't show. It's proved that each name has passed checks that it covers no other name, line, gift or meeting, and that its line crosses no other. That those checks are right is only tested. Names also stay in the picture and off the faces, and would rather not lie across a brook.

### Cards and controls

A card that gives advice still shows if he has already taken it. After the touch, her news gets its card at once, except that a wish that a tiff ends waits for the tiff's card. The couple's own deeds wait their turn, and lose it if her news comes first. While a wish lasts, their cards repeat what to do. The ending's cards keep off both faces, and the page is tested in windows from 320 pixels wide.

"Skip to the thaw" has him, or both of them, keep still for the years that are left. That makes a large lake, and may grant a picnic or let wishes lapse. The postcard has nothing lit, and is lettered as on a wide screen wherever it's saved. The piano is off until you ask for it. If your device asks for less motion, the grain, the sky and the forests keep still.

## The code

| In site/src | What's there |
|-|-|
| rules/ | The film is plain values here, with most of the claims. Start at courtship.stet, which leads to wooing.stet, last_step.stet and married_years.stet. Then read landscape.stet. history.stet says what makes a chronicle true. |
| picture/ | scene.stet puts a frame together. For the ending, terrain.stet and water.stet carve the land, atlas.stet lists its landforms and points at them, and sights.stet and lettering.stet place the names. |
| words/ | These are the title cards, and the landforms' names and stories. |
| music/ | These are the score and the piano. |
| helpers/ | The tests share these players, made-up chronicles, finished maps, checks of the water and ways to work the page. |
| the rest | These are the page's state and views. projector.stet has the clock. |

The page uses Stet's look and icons, but leaves out these parts:

- It doesn't use dialog, since the opening card mustn't be modal, and moves below the picture on a phone.
- It doesn't use tooltips, since the landforms are pixels and not elements.
- It doesn't use shortcuts, since the only keys are held ones and Escape.
- It doesn't use data_table, since the list of landforms is a story in order, with no columns to sort or filter.
