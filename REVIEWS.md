# Reviews

## 2027-01-08, at b07f020

Two small bugs. No grain was lost, no answer was marked wrongly, and nothing panicked.

**Tried.** In native code: 217 random plans against a plain reading of the sand, with each of their 110 links opened at an uneven frame rate; 90 first rounds; 15,000 random commands, with the proved rules checked after each; the framing of 139 questions in four wide windows; and six ways of throwing 100 boulders. In Chromium, with the GPU drawn in software: windows from 320 to 1,920 pixels wide, a phone turned during a question, double clicks and double taps, a held Enter, a full tank with Undo, two tabs painting, a lost GPU, a hidden tab, and a damaged link followed by Back. No real GPU, touch screen or other browser was tried.

### Bugs, worst first

1. **On a phone held sideways, words cover the craters that a pupil has to read.**
   - Input: open the link afa25172ca012508a5d3c60c7faef89c19d3cc3df01a663580b4839d, and answer A, B, C and D to reach the last question. Look at it at 667 by 320. Then, at 800 by 390, touch any grain.
   - Right: the letters and the blankets stay readable. They're what the question is answered from, README.md says that the letters are in sight on a phone, and the page itself invites the touch.
   - Seen: at 667 by 320, the hint "Each crater threw out a color of its own…" is printed across all five letters and over the blankets. At 800 by 390, the grain's caption covers craters A and B, their letters and their overlap. At 844 by 340 it covers letter A and part of the framed overlap during the first pair. Under Set at 667 by 320, the hint is printed across the letters and their turns.
2. **A visit to Challenge unpauses your own tank.**
   - Input: under Throw, drop a boulder, and press Pause a second later, with its curtain in the air. Open Challenge, and then Throw.
   - Right: the curtain is still hanging there, as it is after a visit to Paint or Set. README.md says that changing tabs leaves your own tank just as it was.
   - Seen: Play is pressed, and the sand falls at once. The tally goes from 25,258 moving to 0.

### For the owner to decide

- **The empty marks can give a round's answers away.** Of 90 first rounds, 24 had two marks, and in every one the answers were A and then C. Another 21 had four marks, and in every one B was the oldest. A pupil who notices needn't read the sand.
- **Many rounds never ask for the oldest,** though the ticket asks for it in all of them. It was left out of 24 of those 90 rounds, and 71 of the 110 links. This is the question at the top of README.md.
- **A bowl can point to the wrong answer,** as README.md's limits say. In the first pair of the link d26a13e4eeb4b0897d25be96755374baa2d9a02d870414dd, A's bowl is plainly lined with B's saffron, yet B is older. The older color lies higher in 32 columns, and the younger in only 19. A pupil who goes by the bowl is marked wrong, and the page never says to ignore bowls. 17 of 245 questions had ten such columns or more.
- **Enter pressed twice on the last Go on throws the score away.** The second press lands on Next round, which drops a class challenge's score and takes its link out of the address bar. A double click or tap is safe.
- **A random round is dropped by a change of tab,** with no warning. Round 2 with a mark came back as a new round 1.
- **A painting is gone for good** if you choose a pattern and then change tab, since Paint's Undo doesn't reach back past that.
- **A journey can show a path that no grain could take.** After 100 boulders swept across the bed, one had several upright lines of over 100 mm. README.md's limits give this as 20 to 35 mm, for two boulders.
