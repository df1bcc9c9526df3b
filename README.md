# A Very Slow Courtship

A silent film that you act in. Lead a shy glacier through ten thousand years of flirtation, which takes about three minutes. Then the ice withdraws, and you see, in color, the landscape that your gestures carved.

It's a web page on a 2D canvas, written in Stet. Stet's pages are experimental, and this one has been tried only in Chromium.

    stet run --watch    # serves it, and prints the address
    stet test           # needs Node 22.15 or later, and Chromium
    stet prove

## How to play

He follows the pointer, a finger or the arrow keys. Lead him from just in front of his nose. From farther off, or with Shift and an arrow, the thread turns red and he hurries.

| When he | She | It leaves |
|-|-|-|
| keeps still for 150 years | lingers a little too | a lake, and her tarn |
| goes to and fro | sways back, less widely | an esker each |
| pushes a boulder her way | sends over a pink pebble | a furrow, and her standing stone |
| goes toward her | keeps her distance, until she's willing | a valley |
| goes anywhere else | | scoured rock |
| hurries at her from close by | retreats for six centuries | a pond for each iceberg that he sheds, and a ridge for each century |
| touches her | flows on with him | the meeting of their rivers |

Each answer makes her fonder. When she's fond enough she comes to his side, and the last step is his. Her name, her favorite gesture and her patience come from the seed in the address, so a link introduces a friend to the same glacier.

At the end, point at a landform to read how it got there, or save the picture as a postcard. The piano is off until you ask for it. If your device asks for less motion, the grain, the sky and the forests keep still.

## The rules that it keeps

**Both glaciers stay attached to their peaks.** It's proved that each one's middle line always starts at its own peak and stays in the picture. That the body never stretches apart is only tested.

**They always move with weight.** It's proved that in every year, whatever the player does, a snout's velocity changes by at most 1/32 of a unit along each axis, and no part of a middle line moves more than 1.5. The picture is 1,280 units wide. That they get where they're led is only tested.

**Every landform comes from something that happened.** What the glaciers do is recorded in a chronicle. It's proved that there's exactly one landform for each event in it, of the right kind and in the same place. So each recorded hesitation is a lake, and each recorded approach is a valley. Recognizing the gestures and recording them is only tested.

**Her gift stands on his side.** It's proved that each gift is sent to a spot in his half of the picture. That it arrives, and is drawn there, is only tested.

**Their meltwater joins exactly where they first touched, if they did.** It's proved that the touch is recorded the first time that the check for contact finds one, at the place that it finds, and never changes. It's also proved that both rivers end at that point, that the joined river starts there, and that every other point of the three is in its own part of the map. With no touch, there's no joined river, and the other two keep to opposite sides. The check for contact is only tested, and so is that the rivers start at the glaciers and keep clear of each other.

Her answers, the six centuries, the seam, the words and the main drawings are only tested. The piano's notes are tested, but nobody has listened to it.

## Choices where the brief is silent

- The mountains, the woods and any boulder that nobody moved are scenery. They were there before.
- A movement of less than about 20 units isn't a journey, and leaves no valley. Hesitations on the same spot share their water.
- Only her answering lingers leave tarns. Waiting for him doesn't.
- She answers nothing until she has looked up, or while she's up her mountain, but she remembers. If he repeats a gesture that's still waiting, one answer does for both.
- A second rush starts the six centuries again, and the thaw can cut them short.
- A lake is kept too small to reach both rivers, down to a radius of 12 units. The smallest lakes, or a chain of them, can still lie between the two. The meltwater is the pale current, which joins nowhere else.
- "Skip to the thaw" has him keep still for the years that are left, which makes a large lake.

## The code

| In site/src | |
|-|-|
| rules/ | The film as plain values, with all the claims. Start at courtship.stet, and then read landscape.stet. |
| picture/ | The drawing. scene.stet puts a frame together. |
| words/ | The title cards, and the landforms' names. |
| music/ | The score and the piano. |
| the rest | The page's state and views. projector.stet has the clock. |

The page uses Stet's look and icons. It leaves these parts:

- dialog, since the opening card mustn't be modal, and moves below the picture on a phone.
- tooltips, since the landforms are pixels and not elements.
- shortcuts, since the only keys are held ones.
- data_table, since the list of landforms is a story in order, with no columns to sort or filter.
