# Craters in Colored Sand

A glass tank holds 96,000 grains in colored layers, seen from the side. Throw a stone at it, and the sand opens into a bowl, flies out in a curtain, and folds over the rim with its layers reversed. The page gives a demonstration until you take over. It's written in Stet, and needs a browser that has WebGPU.

    stet run      # serves it at http://127.0.0.1:8080
    stet prove    # proves the claims
    stet test     # runs the tests, some of them in Chromium

- **Throw.** Tap the air to drop a stone, or drag to aim one. Slow it down, pause, replay, or smooth the bed to send every grain home. A bed takes 100 stones. Your tank keeps its Pause, Slow or Play through a challenge, a try or a link, which themselves run at full speed.
- **A tap may slip.** When you drop a stone, or place or choose a crater, a press that's let go under 10 pixels from where it began is a tap where it began, in any window and at any zoom.
- **Undo** under Throw goes back one step: a stone, a Smooth, or a run of the demo that you started, with the layers that it replaced. A run lasts through stopping, restarting, Replay and changes of tab, until you throw or smooth. In the demo that the page opens with, Undo takes back just the latest stone. Painting other layers drops the step along with the craters. This Undo doesn't change the layers that are kept.
- **Trace.** Touch any grain to draw its journey from its original depth. To catch one in the air under Throw, slow down or pause first. Choose a color in the tally to see where all of it went, and how many of its grains are above the original surface.
- **Paint** your own layers, or pour a pattern. Paint shows a level bed, and each stroke pours a fresh one. Undo takes back a whole stroke or a pattern at each press, as far as when you opened Paint. One that changed nothing isn't a step. Your craters come back if you leave the layers as they were.
- **Your layers are kept** in this browser, as you last chose them under Paint, and the page opens on a level bed of them. Craters, plans, challenges and the demo's patterns aren't kept. With nothing kept, or something damaged, it opens on Rainbow. If the browser won't save them, Paint says so. With several tabs open, the latest choice in any of them is the one that's kept.
- **Challenge.** Three to five stones fall behind a curtain, each onto a pocket of its own color. Say which of two craters is older from how their blankets lie, and then watch what really happened. Craters whose debris doesn't meet aren't asked about, so the answers may settle only part of the order.
- **The last question,** after the pairs, is "Which crater is the oldest of all?" It has a button for each crater, from left to right, and the view pulls back to the whole tank. It has a mark of its own and counts in the score, in random rounds and class challenges alike. It isn't one of the two questions that a link needs, and it doesn't change a link. **It's only asked if the pairs settle it,** which is when every crater but one is the younger in some pair. Otherwise it would ask pupils to choose between craters whose deposits don't show which is older, so the round ends after its last pair.
- **Set** a challenge of your own. Choose Small, Medium or Large, a radius of 45, 60 or 75 mm, and tap above or in the bed to place a crater at the nearest 10 mm. A tap between a crater's rims chooses it instead, and a drag moves it. The buttons move the chosen crater by 10 mm, make it a turn earlier or later, or remove it. Letters and colors run from left to right. A change is refused if there would be six craters, a rim would pass a wall, or two rims would touch or cross, and the first of those reasons is given. A rim may just reach a wall. The plan and its Undo outlast a change of tab, but not a reload.
- **Try it** throws three or more stones in plain sight, and then gives the answer key: each pair that will be asked about, why any neighbors won't be, the oldest crater or that it won't be asked for, and whether the answers settle the whole order. With two pairs or more it gives the link. Edit or a change of tab ends the try, and puts its key and link away. Any round under Challenge offers its link too, once its curtain is up.
- **A link** opens on Challenge as the "Class challenge", and needs no server. It keeps its marks through changes of tab until Next round, which also takes it out of the address bar, or until another link is opened. A reload starts it afresh. A link that's damaged, breaks a limit of the craters, gives fewer than two pairs, or doesn't put every grain where its sender saw it, is refused, and the page opens on Throw with no demo. The last two are only found once the stones have fallen behind the curtain. The order is scrambled, but it isn't a secret: **a determined pupil could decode it.**
- **The ruler** gives depths in millimeters below the level surface. It stands beside the glass, or at the window's left edge when the glass is out of view, and gets finer as you zoom in. High in the air, it gives heights with a plus sign. Only the curtain hides it.
- **Words keep off the craters** under Challenge and Set. In a low window, a caption or a refusal takes the place of the title and the hint. In a lower or a very wide one they all go in a strip above the picture, the title is left out if it doesn't fit, and a long answer key or a crowded set of controls scrolls.
- **Look closer** with the wheel, a pinch or the buttons. Pan with two fingers or the right mouse button. A pinch takes back whatever its first finger painted or traced. If a heap outgrows the window, the widest view widens to show it once the sand has landed or is paused, and goes back when the sand fits again.
- **By keyboard,** Tab to the tank. The arrows move a crosshair, finely with Shift, and pan at the window's edge. Space or Enter touches, or drags while it's held, and Escape takes that back. Moving along the tabs by the arrows leaves the focus on them. Go on takes the focus just after an answer. Next round never does, and is one Tab away when a round ends.

## The rules

These are proved, for anything that a person does and however long they wait. The proofs are about the tank and the values that the page is given to show. They don't cover the picture, the words, the buttons or where the camera looks.

**The grains**

- **No grain is lost or doubled.** Each is in exactly one place, at rest or moving. The tally always comes to 96,000, and has one line for each color in the tank, with as many grains as were poured (bed.stet, readout.stet).
- **A color's count is of all its grains above the original surface,** at rest or moving. That the caption gives this count is only tested (bed.stet).
- **A grain keeps the color that it was poured in.** Nothing that moves sand changes it, and nor does Replay or Smooth. Painting, the demo, a challenge and a change to a plan pour fresh beds, and Undo brings back an earlier bed with its own colors (world.stet, commands.stet).
- **A grain keeps its original position.** Its number is that position, and a new bed has every grain there (grain.stet, bed.stet).
- **A journey begins at its grain's original position, and ends where the grain is now.** There's none behind the curtain. In a challenge or a try, touching a resting grain traces that grain. That a touch does so under Throw is only tested (journey.stet, world.stet, commands.stet).
- **Each grain is handed over for drawing with its own color and place,** except behind the curtain. A place is right to a sixteenth of a millimeter, if it's between 0 and 1,000 mm (snapshot.stet, world.stet).

**Your own work**

- **Changing tabs leaves your own tank just as it was, its speed included,** along with the step that you can undo. So does opening a link, even one that's refused, and anything that you do in a challenge or under Set. A replay's slow motion isn't the tank's own speed, and ends at a change of tab (commands.stet, world.stet).
- **Undo under Throw gives back the very tank that was there** before your stone or Smooth, with each grain's color, place and journey, and stops the demo. After a run of the demo that you started, it gives back the tank and the layers from before the run. It's only tested that your stone stops the demo, whose next stone would otherwise be the one undone, and that a Replay in between changes nothing (commands.stet, world.stet).
- **Only what you do under Paint changes the layers that are kept.** The demo, a challenge, Set and a canceled stroke never do. Nor does a link, though it finishes a stroke that's still held. Choosing a pattern always gives its layers (world.stet, commands.stet).

**Challenges,** whether they're random or come from a link

- **A challenge asks about two craters only while their deposits visibly overlap.** That means ten columns in a row, outside both rims, each with at least three grains of the younger crater's color, all of them above at least three of the older's. Those columns may be inside a third crater (evidence.stet, readout.stet).
- **It doesn't ask if any column has such a stack the other way up.** This doesn't cover the two bowls, or places where the colors are mixed, and those can point to the wrong answer.
- **Of a pair's two craters, the one that's marked right is the one whose stone really struck first,** and the other is marked wrong (challenge.stet, commands.stet).
- **The crater that's marked right as the oldest is the one that the very first stone dug,** and each of the others is marked wrong (challenge.stet, commands.stet).
- **The oldest is asked for just when the pairs settle it,** which is when every other crater is the younger of some pair. So nobody has to guess. If it's asked, the round isn't over until it has its mark (evidence.stet, quiz.stet, readout.stet).
- **Only the first answer to a question counts, and no grain moves** from the first question until the pupil goes on from the last (quiz.stet, lesson.stet, commands.stet).

**Plans and links**

- **A plan never has six craters, rims that meet, or a rim past a wall,** and a change is refused only if it would. It changes only under Set, and any plan of three craters or more is fit to be tried (plan.stet, commands.stet).
- **An answer key is for the plan as it is now, and follows the rules of a challenge.** Each of its pairs overlaps as above and has the right crater as older, and it names the right oldest just when the pairs settle that. It comes with a link just when there are two pairs or more (trial.stet, world.stet, readout.stet).
- **A link gives back the same craters in the same order,** and no other text reads as that link. It's refused, on Throw, unless it has three to five craters of different pocket colors, with radii of 44 to 76 mm, clear of each other and within the walls (link.stet, lineup.stet, commands.stet).
- **A class challenge only ever has its link's craters.** That they give the same sand and pairs as the sender saw isn't proved. It's checked each time a link is opened, by a 32-bit checksum called the fingerprint, and no question is asked unless that matches (challenge.stet, readout.stet).
- **A class challenge keeps its marks and every grain** through changes of tab, and all that's done in the other tabs. Opening any link ends it, even one that's refused. A random round ends when you change tab (commands.stet, world.stet).

These are only tested.

- The picture and the page's words match the values that it's given, including a crater's letter and the button for it. A frame is drawn between the last two snapshots of the sand, so it's up to a tick behind unless it's paused, or is gliding from one bed to another. app.tests reads it in a tab with a GPU, which is drawn in software. The page hasn't been run on a real GPU.
- A stone opens a bowl, raises a rim, throws a curtain and reverses the layers beside it, and the sand then comes to rest. A few of the hardest throws send no grain out of the range that a snapshot keeps.
- Whenever the sand has all landed or is paused, the widest view shows every resting grain, and zooming and panning reach the highest and the lowest, where a touch traces them. Under Paint a touch paints instead. While the sand fits, the view is that of a new page.
- A touch is turned into the right place in the tank, and finds a grain that's moving or that it just misses. The keyboard does the same. A tap that slips drops, places or chooses just as a still one does.
- A stroke paints the depths that it crosses, and Paint's Undo goes back through each change. A stroke that's still held ends at another press, a pattern, Undo or a change of tab. A press that's canceled, by a pinch, Escape or a lost GPU, leaves the layers, the craters and the journey as they were.
- The layers that Paint leaves are saved, and a new page opens on them.
- Between its ends, a journey has the grain's real place at each tick that it flowed or flew, underground too. It leaves out a jostle of under 2 mm that puts the grain back in its cell. Slides aren't recorded, so one straight line joins the end of a trip to the start of the next, or to where the grain is now.
- Most neighboring craters do overlap enough to be asked about, so a round does get its quiz. The colored debris that a question rests on came from those two craters.
- As each pair comes up, the view comes to rest with both craters' middles and their overlap in the window. At the last question it shows the whole tank, the letters have no turns, and on a phone five buttons, five letters and the ruler are in sight and clear of each other.
- Under Challenge and Set, in the view that the page chooses, no title, hint, caption or refusal covers a letter, the ruler, a bowl or a blanket, and a caption or a refusal can be read in full. That's for windows of 667 by 320 or more, and upright phones.
- The page shows a mark for each question, and the score counts them all. A round goes without its last question only if another crater really could be the oldest, going by its pairs.
- No button takes the focus by itself but Go on, just after an answer, so a stray Enter can't throw a score away.
- A challenge and a try run at full speed, even if your own tank is paused or slow.
- The curtain is down before a stone falls, and rises as the first question is asked.
- Taps, drags, keys and buttons make the changes to a plan that they should, with the right reason for a refusal, and Undo goes back through each. Letters and colors run from left to right. setting.tests compares these with a plain model.
- An answer key leaves out no pair that could be asked about, gives the first reason for each pair of neighbors that isn't, and is right about whether the order is settled.
- A link does open, with the sand and the questions of its try or its round, at any frame rate. Five links that open are written out in the tests, and one of them is tried both in native code and in Chromium. No other browser has been tried. A code that's cut short, or has any one character changed, is refused. A fingerprint changes when a grain moves or an answer changes.
- The page follows a link in its address, and copies one or says that it can't.
- The ruler has three numbers or more in any view, each at its own depth, and clear of the buttons and the heading.
- Smoothing puts the grains back, and a replay puts every grain in the same place again and isn't a step. world.tests compares both kinds of Undo with plain models.

commands.tests also gives random commands, and checks the questions, the journeys and the counts against the snapshot after each. Indexes, sums, and a few sizes and preconditions are checked as the page runs, wherever they aren't proved.

## Limits

The impact is a model, and grains don't collide. Underground, sand follows a flow based on Maxwell's Z-model of cratering. The speeds at which it's thrown were tuned by eye, and gravity is weak, so don't take measurements from it. The dust and the shock wave are only light.

- **Flying sand passes through a steep wall,** and is then put on top of it. A second boulder on the same spot lifts about 1,000 grains by 20 to 35 mm in one tick.
- **Dozens of boulders can raise brief spires,** which then slide down into heaps. While other sand is flying, the view doesn't follow one unless you pause, and nothing is drawn above 1,024 mm.
- **A slide is drawn as a straight line** in a journey. That's within 5 mm after one boulder, but after a second on the same spot it misses by 5 to 35 mm for a tenth of the grains that moved.
- **Older debris gets mixed into a bowl,** as it slides or is thrown again. In about one question in ten it lies over the younger color in ten columns or more. Such a question is still asked, since the blankets that it rests on are in the right order.
- **Many rounds don't ask for the oldest crater,** since their pairs leave two craters that could each be it. Of 40 random rounds each, it was asked in 28 with three craters, 13 with four, and 3 with five.
- **A link lasts only as long as the physics.** If a later version of the page moves the sand differently, older links are refused. The tests with a link written out then fail, as a warning.

These faults are known, and haven't been mended.

- The number of empty marks can give a round's answers away. In 90 first rounds, the answers were A and then C whenever there were two marks, and B was the oldest whenever there were four.
- A crater that's dragged by keyboard is left behind when the view pans, so it doesn't land under the crosshair.
- In forced colors, such as a Windows contrast theme, the crosshair and the swatches are blank.
- Undoing a stroke on a pattern that the demo poured keeps that pattern, in place of the layers that you last chose.
- After 100 boulders, a journey can have an upright line of hundreds of millimeters.
- Back and then Forward starts a class challenge afresh, without its marks.

## The code

It's all in site/src.

| For | Read |
|-|-|
| The record of the grains | grain, bed, layers |
| The physics | tank, and then impact, flow, stone and settling |
| Journeys | journal, journey |
| The challenge | evidence, lineup, quiz, challenge, and lesson, which is a part of world |
| Setting a challenge | plan, draft, pockets, trial, answer_key, and setting, which is a part of world |
| Links | link, copying, and session |
| Time and input | world, commands, film, camera, demo |
| Steps and Undo | throwing and painting, which are parts of world |
| The picture | draw/, from scene, and ruler |
| The page | app, session, panels/ |

The page uses Stet's look, tabs, tooltips, icons, gestures, zoom buttons, and extra/undo for a plan. It leaves out extra/zoomable's frame, which would enlarge the canvas's pixels and take the drag that aims a stone. It leaves out extra/data_table because the tally is a row of buttons, and extra/sortable because sorting all the craters would ask about pairs that don't overlap, and because under Set a crater moves one turn at a time. It leaves out toasts, which would cover the buttons on a phone, and gives its refusals in the heading.
