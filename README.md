# Craters in Colored Sand

This page shows what an impact does to layered ground, for a geology class. A glass tank holds 96,000 grains in colored layers. Throw a stone at it, and the sand opens into a bowl, flies out in a curtain, and folds over the rim with its layers reversed. Touch any grain to see where it came from. Pupils can then work out the order of craters that were made in secret, and a teacher can set such a challenge and hand it out as a link.

## Run it

The page is written in Stet. It needs a browser that has WebGPU, and no server of its own.

    stet run      # serves it at http://127.0.0.1:8080
    stet prove    # proves the claims
    stet test     # runs the tests, many of them in Chromium, in about a quarter of an hour

**Drop a boulder and trace a grain.** The page gives a demonstration until you take over.

1. Press Demo to stop it, and press Smooth if it has already thrown a stone.
2. Choose Boulder, and tap the air high above the middle of the bed.
3. When the tally says "0 moving", touch the sand that's heaped beside the bowl. A line shows that grain's journey, with a caption such as "Jade grain, from 21 mm down".

**Play a class's challenge.**

1. Open <http://127.0.0.1:8080/#317ee42234ec327034416b2894bf278b17977e5e>, and wait for the curtain to rise.
2. Look at whose debris lies on top. Choose Crater B and then Go on, for each of the three questions.
3. The page says "You read 3 of 3 right. The stones fell in the order B, C, A."

## The rules

Each subject below says how the page works, and then what is proved and what is only tested. A proof holds for anything that a person does, however long they wait. The proofs are about the tank and the values that the page is given to show, and don't cover the picture, the words, the buttons or where the camera looks. Indexes, sums, and a few sizes and preconditions are checked as the page runs, wherever they aren't proved.

### The grains

Touch a grain to trace its journey. To catch one in the air under Throw, slow down or pause first. Choose a color in the tally to see where all of it went.

These rules are proved (grain.stet, bed.stet, journey.stet, snapshot.stet, readout.stet, rules.stet).

- **No grain is lost or doubled.** Each is in exactly one place, at rest or moving. The tally always comes to 96,000, and has one line for each color in the tank, with as many grains as were poured.
- **A grain keeps its color and its original position.** Its number is that position, and a new bed has every grain there. Painting, the demo, a challenge and a change to a plan pour fresh beds, and Undo brings back an earlier bed with its own colors.
- **A chosen color's count** is of all its grains above the original surface, at rest or moving.
- **A journey runs from its grain's original position to where the grain is now.** There's none behind the curtain. In a challenge or a try, touching a resting grain traces that grain.
- **Each grain is handed over for drawing with its own color and place,** except behind the curtain. A place between 0 and 1,000 mm is right to a sixteenth of a millimeter.

These are only tested.

- A stone opens a bowl, raises a rim, throws a curtain and reverses the layers beside it, and the sand then comes to rest. A few of the hardest throws send no grain out of the range that can be drawn.
- The picture and the words match the values that the page is given, including a color's count, a crater's letter and its button. A frame is up to a tick behind, unless it's paused or is gliding from one bed to another.
- A touch finds the grain that's there under Throw too, even one that's moving or that it just misses.
- Between its ends, a journey has the grain's real place at each tick that it flowed or flew, underground too. It leaves out a jostle of under 2 mm that puts the grain back in its cell.

### Throw

Tap the air to drop a stone, or drag to aim one. A bed takes 100 stones. You can slow the sand down, pause it, replay the last stone, or smooth the bed.

Undo goes back one step, which is a stone, a Smooth, or a run of the demo that you started. A run lasts through stopping, restarting, Replay and changes of tab, until you throw or smooth. In the demo that the page opens with, Undo takes back just the latest stone.

These rules are proved (rules.stet, world.stet).

- **Your tank, its speed and the step that you can undo stay just as they were** through a change of tab, a link, even one that's refused, and anything that you do in a challenge or under Set. A replay's slow motion isn't the tank's own speed, and ends at a change of tab.
- **Undo gives back the very tank that was there** before the step, with its layers and each grain's color, place and journey, and stops the demo.

These are only tested.

- Smooth sends every grain home. Replay puts every grain in the same place again, and isn't a step.
- Your stone stops the demo, whose next stone would otherwise be the one undone.
- A challenge and a try run at full speed, even if your own tank is paused or slow.

### Paint

Paint shows a level bed, and each stroke or pattern pours a fresh one. Your craters and their Undo come back if you leave the layers as they were, and are dropped if you don't.

Your layers are kept in this browser, as you last chose them under Paint in any of its tabs. Craters, plans and challenges aren't kept.

This rule is proved (rules.stet, world.stet).

- **Only what you do under Paint changes the layers that are kept.** The demo, Undo under Throw, a challenge, Set and a canceled stroke never do. Nor does a link, though it finishes a stroke that's still held. Choosing a pattern always gives its layers.

These are only tested.

- A stroke paints the depths that it crosses. One that's still held ends at another press, a pattern, Undo or a change of tab.
- Undo takes back a whole stroke or a pattern at each press, as far as when you opened Paint. One that changed nothing isn't a step.
- A new page opens on a level bed of the kept layers, or on Rainbow if there are none or they're damaged. If the browser won't save them, Paint says so.

### Challenge

Three to five stones fall behind a curtain, each onto a pocket of its own color. For each pair of craters whose blankets overlap, you say which is older, so the answers may settle only part of the order. The last question is "Which crater is the oldest of all?", with a button for each crater from left to right. Then you watch what really happened.

These rules are proved, for random rounds and links alike (evidence.stet, findings.stet, quiz.stet, readout.stet, rules.stet).

- **A pair is asked about only while its deposits visibly overlap.** That means ten columns in a row, outside both rims, each with at least three grains of the younger crater's color, all of them above at least three of the older's. Those columns may be inside a third crater.
- **It isn't asked about if any column has such a stack the other way up.** This doesn't cover the two bowls, or places where the colors are mixed.
- **The oldest is asked for just when the pairs settle it,** which is when every other crater is the younger of some pair, so nobody has to guess. The round then isn't over until that question has its mark.
- **The marks follow the stones.** The right one of a pair is the crater whose stone really struck first, and the right oldest is the one that the very first stone dug. Every other crater that's offered is marked wrong.
- **Only the first answer to a question counts, and no grain moves** from the first question until the pupil goes on from the last.

These are only tested.

- The curtain is down before a stone falls, and rises as the first question is asked.
- Most neighboring craters overlap enough to be asked about, so a round does get its quiz. The debris that a pair rests on came from those two craters.
- The page shows a mark for each question, and the score counts them all.

### Set

Here you plan a challenge of your own. Choose Small, Medium or Large, which is a radius of 45, 60 or 75 mm, and tap above or in the bed to place a crater at the nearest 10 mm. A tap between a crater's rims chooses it instead, and a drag moves it. The buttons move the chosen crater by 10 mm, make it a turn earlier or later, or remove it. The plan and its Undo outlast a change of tab, but not a reload.

"Try it" throws three or more stones in plain sight, and then gives the answer key. Edit or a change of tab ends the try, and puts its key and link away.

These rules are proved (plan.stet, findings.stet, trial.stet, setting.stet, rules.stet).

- **A plan never has six craters, a rim past a wall, or rims that touch or cross,** and a change is refused only if it would. A rim may just reach a wall. The plan changes only under Set, and any plan of three craters or more is fit to be tried.
- **An answer key is for the plan as it is now, and follows the rules of a challenge** for its pairs and its oldest crater. It comes with a link just when there are two pairs or more. The last question isn't one of those two, and doesn't change a link.

These are only tested.

- Taps, drags, keys and buttons make the changes that they should, and Undo goes back through each. A refusal gives the first of the three reasons above that applies. Letters and colors run from left to right.
- An answer key leaves out no pair that could be asked about, and gives the first reason for each pair of neighbors that isn't. It says if the oldest won't be asked for, and is right about whether the whole order is settled.

### Links

A try gives a link, and so does any round once its curtain is up. A link opens on Challenge as the "Class challenge". Next round ends that, and takes the link out of the address bar, and a reload starts it afresh. The order of the craters is scrambled, but **a determined pupil could decode it.**

These rules are proved (link.stet, lineup.stet, challenge.stet, world.stet, rules.stet).

- **A link gives back the same craters in the same order,** and no other text reads as that link.
- **A link is refused, on Throw and with no demo,** unless it has three to five craters of different pocket colors, with radii of 44 to 76 mm, clear of each other and within the walls.
- **A class challenge only ever has its link's craters.** That they give the sand and the two or more pairs that the sender saw isn't proved. It's checked each time, by a 32-bit checksum called the fingerprint, once the stones have fallen behind the curtain. No question is asked unless that matches.
- **A class challenge keeps its marks and every grain** through changes of tab, and all that's done in the other tabs. Opening any link ends it, even one that's refused. A random round ends when you change tab.

These are only tested.

- A link does open, with the sand and the questions of its try or its round, at any frame rate. Five that open are written out in the tests, and one of them is tried both in native code and in Chromium.
- A link that's cut short, has any one character changed, gives fewer than two pairs or has the wrong fingerprint is refused. A fingerprint changes when a grain moves or an answer changes.
- The page follows a link in its address, and copies one or says that it can't.

### Touch, keys and the view

Zoom with the wheel, a pinch or the buttons, and pan with two fingers or the right mouse button. By keyboard, Tab to the tank. The arrows move a crosshair, finely with Shift, and pan at the window's edge. Space or Enter touches, or drags while it's held.

All of these are only tested.

- **A touch** is turned into the right place in the tank, and the keyboard does just what the mouse does.
- **A tap may slip.** When you drop a stone, or place or choose a crater, a press that's let go under 10 pixels from where it began is a tap there, in any window and at any zoom.
- **A press that's canceled,** by a pinch, Escape or a lost GPU, leaves the layers, the craters and the journey as they were.
- **The focus** stays on the tabs as you move along them by the arrows. No button takes it but Go on, just after an answer, so a stray Enter can't throw a score away. Next round is one Tab away when a round ends.
- **The widest view** shows every resting grain whenever the sand has all landed or is paused. It's that of a new page unless a heap outgrows the window. Zooming and panning reach the highest and the lowest grain, where a touch traces it, or paints under Paint.
- **At a question,** the view comes to rest with the pair's middles and their overlap in the window. At the last one it shows the whole tank, and the letters have no turns. On a phone, five buttons, five letters and the ruler are then in sight and clear of each other.
- **The ruler** gives depths in millimeters below the level surface, and heights with a plus sign. It stands beside the glass, or at the window's left edge when the glass is out of view, and gets finer as you zoom in. It always has three numbers or more, each at its own depth and clear of the buttons and the heading. Only the curtain hides it.
- **Words keep off the craters** under Challenge and Set, in windows of 667 by 320 or more and on upright phones. In the view that the page chooses, no title, hint, caption or refusal covers a letter, the ruler, a bowl or a blanket, and a caption or a refusal can be read in full. In a low window those two take the place of the title and the hint. In a lower or a very wide one, the words go in a strip above the picture, the title is left out if it doesn't fit, and a long answer key or a crowded set of controls scrolls.

## Limits

The impact is a model, and grains don't collide. Underground, sand follows a flow based on Maxwell's Z-model of cratering. The speeds at which it's thrown were tuned by eye, and gravity is weak, so don't take measurements from it. The dust and the shock wave are only light. The page has only been tried in Chromium, with its GPU drawn in software.

- **Flying sand passes through a steep wall,** and is then put on top of it. A second boulder on the same spot lifts about 1,000 grains by 20 to 35 mm in one tick.
- **Dozens of boulders can raise brief spires,** which then slide down into heaps. While other sand is flying, the view doesn't follow one unless you pause, and nothing is drawn above 1,024 mm.
- **Slides aren't recorded,** so a journey has one straight line from the end of a trip to the start of the next, or to where the grain is now. That's within 5 mm after one boulder, but after a second on the same spot it misses by 5 to 35 mm for a tenth of the grains that moved.
- **A bowl can point to the wrong answer,** since older debris slides into it or is thrown again. For about one pair in ten, that lies over the younger color in ten columns or more. The pair is still asked about, since its blankets are in the right order.
- **Many rounds have no last question.** Of 40 random rounds each, 28 had one with three craters, 13 with four, and 3 with five.
- **A link lasts only as long as the physics.** If a later version of the page moves the sand differently, older links are refused. The tests with a link written out then fail, as a warning.

These faults are known, and haven't been mended.

- The number of empty marks can give a round's answers away. In 90 first rounds, the answers were A and then C whenever there were two marks, and B was the oldest whenever there were four.
- A crater that's dragged by keyboard is left behind when the view pans, so it doesn't land under the crosshair.
- In forced colors, such as a Windows contrast theme, the crosshair and the swatches are blank.
- Undoing a stroke on a pattern that the demo poured keeps that pattern, in place of the layers that you last chose.
- After 100 boulders, a journey can have an upright line of hundreds of millimeters.
- Back and then Forward starts a class challenge afresh, without its marks.

## The code

It's all in site/src. Start with world.stet, and with rules.stet, which has the rules that every command keeps.

| For | Read |
|-|-|
| The record of the grains | grain, bed, layers |
| The physics | tank, and then impact, flow, stone and settling |
| Journeys | journal, journey |
| The tabs | world, and its parts throwing, painting, lesson and setting |
| Input | commands, rules, aim, and pressing, which is a part of world |
| What follows the tank on show | display, film, camera |
| A challenge | lineup, pockets, evidence, findings, quiz, challenge |
| A plan and its try | plan, draft, trial, answer_key |
| Links | link, copying |
| The picture | draw/, from scene, and ruler |
| The page | app, session, readout, captions, demo, panels/ |

A module's tests are beside it. world.tests and setting.tests compare Undo and a plan with plain models, and commands.tests gives random commands and checks the questions, the journeys and the counts after each. The tests that open the page are in app.tests and, by subject, in page/. Shared helpers are in helpers.tests and page/browsing.tests, and the links are in codes.tests.

The page uses Stet's look, tabs, tooltips, icons, gestures, zoom buttons, and extra/undo for a plan. It leaves out extra/zoomable's frame, which would enlarge the canvas's pixels and take the drag that aims a stone. It leaves out extra/data_table because the tally is a row of buttons, and extra/sortable because sorting all the craters would ask about pairs that don't overlap, and because under Set a crater moves one turn at a time. It leaves out toasts, which would cover the buttons on a phone, and gives its refusals in the heading.
