# Reviews

## 2027-01-08, at b07f020

Two small bugs. No grain was lost, no answer was marked wrongly, and nothing panicked.

**Tried.** In native code: 217 random plans against a plain reading of the sand, with each of their 110 links opened at an uneven frame rate; 90 first rounds; 15,000 random commands, with the proved rules checked after each; the framing of 139 questions in four wide windows; and six ways of throwing 100 boulders. In Chromium, with the GPU drawn in software: windows from 320 to 1,920 pixels wide, a phone turned during a question, double clicks and double taps, a held Enter, a full tank with Undo, two tabs painting, a lost GPU, a hidden tab, and a damaged link followed by Back. No real GPU, touch screen or other browser was tried.

### Bugs, worst first

1. **On a phone held sideways, words cover the craters that a pupil has to read.**
   - Input: open the link afa25172ca012508a5d3c60c7faef89c19d3cc3df01a663580b4839d, and answer A, B, C and D to reach the last question. Look at it at 667 by 320. Then, at 800 by 390, touch any grain.
   - Right: the letters and the blankets stay readable. They're what the question is answered from, README.md says that the letters are in sight on a phone, and the page itself invites the touch.
   - Seen: at 667 by 320, the hint "Each crater threw out a color of its own…" is printed across all five letters and over the blankets. At 800 by 390, the grain's caption covers craters A and B, their letters and their overlap. At 844 by 340 it covers letter A and part of the framed overlap during the first pair. Under Set at 667 by 320, the hint is printed across the letters and their turns.
2. **A visit to Challenge unpauses your own tank.**
   - Input: under Throw, drop a boulder, and press Pause a second later, with its curtain in the air. Open Challenge, and then Throw.
   - Right: the curtain is still hanging there, as it is after a visit to Paint or Set. README.md says that changing tabs leaves your own tank just as it was.
   - Seen: Play is pressed, and the sand falls at once. The tally goes from 25,258 moving to 0.

### For the owner to decide

- **The empty marks can give a round's answers away.** Of 90 first rounds, 24 had two marks, and in every one the answers were A and then C. Another 21 had four marks, and in every one B was the oldest. A pupil who notices needn't read the sand.
- **Many rounds never ask for the oldest,** though the ticket asks for it in all of them. It was left out of 24 of those 90 rounds, and 71 of the 110 links. This is the question at the top of README.md.
- **A bowl can point to the wrong answer,** as README.md's limits say. In the first pair of the link d26a13e4eeb4b0897d25be96755374baa2d9a02d870414dd, A's bowl is plainly lined with B's saffron, yet B is older. The older color lies higher in 32 columns, and the younger in only 19. A pupil who goes by the bowl is marked wrong, and the page never says to ignore bowls. 17 of 245 questions had ten such columns or more.
- **Enter pressed twice on the last Go on throws the score away.** The second press lands on Next round, which drops a class challenge's score and takes its link out of the address bar. A double click or tap is safe.
- **A random round is dropped by a change of tab,** with no warning. Round 2 with a mark came back as a new round 1.
- **A painting is gone for good** if you choose a pattern and then change tab, since Paint's Undo doesn't reach back past that.
- **A journey can show a path that no grain could take.** After 100 boulders swept across the bed, one had several upright lines of over 100 mm. README.md's limits give this as 20 to 35 mm, for two boulders.

## 2027-01-08, a second review, at 889475c

Four more small bugs, three of them for people who use the keyboard. No grain was lost, no answer was marked wrongly, and nothing panicked. The two bugs above haven't been fixed.

**Tried,** where the first review hadn't. In native code: 300 later rounds, of four and five craters; 40 beds of six stones thrown close together, with "Thrown N times" for 1,000 grains of each compared with what the grain did; and a link left and resumed behind its curtain, in 40 ways. In Chromium, mostly with the built site in real time: the keyboard among the tabs and while zoomed in, Back and Forward, blocked storage, high contrast, the answer key in windows down to 320 by 180, a pair that aren't neighbors, four minutes of the demo with no growth in memory, and 400 random steps. A double click or tap on Go on never answered the next question. No real GPU, touch screen or other browser was tried.

### Bugs, worst first

1. **Arrowing onto the Challenge tab takes the focus off the tabs, and Enter then throws away a class score.**
   - Input: open the link 317ee42234ec327034416b2894bf278b17977e5e, and play it to "You read 3 of 3 right." Choose Throw. Press the right arrow twice, to reach Challenge, and then Enter once, as if to open that tab.
   - Right: the focus stays on the tabs, as it does while a question is unanswered, so Enter does nothing and another arrow opens Set. README.md says that a class challenge keeps its marks through changes of tab, and this person only changed tab.
   - Seen: the focus jumps to Next round, so Enter starts a random round. The score is gone, and so is the link in the address bar. Just after any answer the focus jumps to Go on in the same way, and the arrows stop at Challenge without reaching Set.
2. **A crater that's dragged by keyboard is left behind when the view pans.**
   - Input: at 1280 by 720, under Set, place a Medium crater at 320 mm, and press Zoom in once. Give the tank the focus, hold Space, press the right arrow 94 times, and let go. The last 30 presses pan the view.
   - Right: the crater lands under the crosshair, at 570 mm, which is where the same arrows and a tap of Space place a new one. README.md says that the arrows pan at the window's edge, and that Space drags while it's held.
   - Seen: it lands at 490 mm, 311 pixels from the crosshair. With three presses of Zoom in and 160 arrows, it lands 1,008 pixels from it.
3. **In high contrast, the crosshair is invisible and the colors are blank.**
   - Input: turn on forced colors, as a Windows contrast theme does. It was emulated in Chromium. Open Paint. Then open the link in bug 1, give the tank the focus, and press an arrow.
   - Right: the crosshair shows where Space will touch, each paint shows its color, and so does each crater's button, as the ticket asks.
   - Seen: there's no crosshair, so the keyboard has to be used blind. Eight of the nine paints are identical white circles. The craters' buttons and letters and the tally have no colors, and the empty marks can't be seen.
4. **A stroke that's undone saves the demo's pattern over the one that you chose.**
   - Input: under Paint choose Moon, and reload. Let the demo run for about 45 seconds, until it pours Rainbow. Open Paint, tap the bed, press Undo, and reload.
   - Right: the page opens on Moon. That's the last choice that wasn't taken back, and README.md says that the demo's patterns aren't kept.
   - Seen: it opens on Rainbow.

### For the owner to decide

- **On a phone, a tap that slips 4 pixels is a drag.** At 390 pixels wide, a tap 130 mm above the middle of the bed strikes at 320 mm if it slips 3 pixels to the right, and at 525 mm if it slips 4. Under Set, the same slip moves the crater that you meant to choose by 10 mm. It needs trying with a real finger.
- **"Where the coral went" leaves out moving grains.** Paused in a boulder's curtain, with over 1,000 coral grains lit up above the surface, it says "0 grains lie above the original surface." When a second boulder strikes at 480 mm, the count drops from 1,201 to 688, though none has gone below the surface.
- **A few questions can only be read inside a third crater's bowl,** as README.md allows. It was so in 3 of 150 rounds with four craters, such as the second pair of the link d41e486d3eb09d04fc882f1e74f5efa1c45484a71248a0eb. A and C are asked about, B's letter is dimmed, and the evidence is in B's bowl, about 13 pixels wide on a phone. So telling pupils to ignore bowls, which the first review raises, would mislead them here.
- **Later rounds seldom ask for the oldest.** It was asked in 48 of 150 rounds with four craters, and 16 of 150 with five. This adds to the question at the top of README.md.
- **Back and then Forward wipes a class challenge's marks,** if its link was put into a tab that already had the page open. README.md warns only of a reload.
- **Undo of a move under Set leaves no crater chosen,** so the five buttons that change one go gray until you choose it again.
