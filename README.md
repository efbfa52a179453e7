# Craters in Colored Sand

A glass tank holds 96,000 grains in colored layers, seen from the side. Throw a stone at it, and the sand opens into a bowl, flies out in a curtain, and folds over the rim with its layers reversed. The page gives a demonstration until you take over. It's written in Stet, and needs a browser that has WebGPU.

    stet run      # serves it at http://127.0.0.1:8080
    stet prove    # proves the claims
    stet test     # runs the tests, some of them in Chromium

- **Throw.** Tap the air to drop a stone, or drag to aim one. Slow it down, pause, replay, undo, or smooth the bed to send every grain home. A bed takes 100 stones.
- **Trace.** Touch any grain to draw its journey from its original depth. To catch one in the air, slow down or pause first. Choose a color in the tally to see where all of it went.
- **Paint** your own layers, or pour a pattern. Opening Paint smooths the bed, and each stroke pours a fresh one.
- **Challenge.** Three to five stones fall behind a curtain, each onto a pocket of its own color. Say which of two craters is older from how their blankets lie, and then watch what really happened. Craters whose debris doesn't meet aren't asked about, so the answers may settle only part of the order.
- **Look closer** with the wheel, a pinch or the buttons. Pan with two fingers or the right mouse button.

## The rules

These are proved.

- **No grain is lost or doubled.** Each is in exactly one place, at rest or moving. The tally always comes to 96,000, and finds as many of each color as were poured (bed.stet).
- **A grain keeps its color.** Nothing that moves sand changes one (bed.stet, tank.stet).
- **A grain keeps its original position.** Its number is that position, and a new bed has every grain there (grain.stet, bed.stet).
- **A challenge asks about two craters only if their deposits visibly overlap** in the bed when its quiz is made. That means ten columns in a row, outside both rims, each with at least three grains of the younger crater's color, all of them above at least three of the older's (evidence.stet, challenge.stet).
- **The evidence never points both ways.** If even one column shows such a stack the other way up, the pair isn't asked about.
- **Only the first answer to a question counts,** and it's marked right just if it names the question's older crater (quiz.stet).

These are only tested.

- A stone opens a bowl, raises a rim, throws a curtain and reverses the layers beside it, and the sand then comes to rest.
- A touch finds the grain under it, and its journey follows the path that it really flew. A slide down a slope is drawn as a straight line.
- Most neighboring craters do overlap enough to be asked about. The colored debris that a question rests on came from those two craters, which were made in that order. A pupil can't move it, or see behind the curtain.
- A replay puts every grain in the same place again.
- The picture and the page's words match the sand. app.tests reads them in a tab with a GPU, which is drawn in software. The page hasn't been run on a real GPU.

The impact is a model, and grains don't collide. Underground, sand follows a flow based on Maxwell's Z-model of cratering. The speeds at which it's thrown were tuned by eye, and gravity is weak, so don't take measurements from it. The dust and the shock wave are only light.

## The code

It's all in site/src.

| For | Read |
|-|-|
| The record of the grains | grain, bed, layers |
| The physics | tank, and then impact, flow, stone and settling |
| Journeys | journal, journey |
| The challenge | evidence, secret, quiz, challenge, lesson |
| Time and input | world, commands, film, camera, demo |
| The picture | draw/, from scene |
| The page | app, session, panels/ |

The page uses Stet's look, tabs, tooltips, icons, gestures and zoom buttons. It leaves out extra/zoomable's frame, which would enlarge the canvas's pixels and take the drag that aims a stone. It leaves out extra/data_table because the tally is a row of buttons, and extra/sortable because sorting all the craters would ask about pairs that don't overlap.
