# Reviews

## 2027-01-09, second review, at e07d82c

**One bug was found, and it takes two tabs.** This review looked where the first, below, didn't.
Each case has forty channels and was seen in the built page. The counts come from tests that weren't
committed.

### The bug

**An answer is filed under an earlier setting, when the last one was confirmed in another tab.**

The Hall has A, on 1 and 2 and wrongly called dark in round 1, and C, on 9 and wrongly called dark
in round 2. Every other answer is true to the dimmers as she last set them.

1. In the Retests step, she picks A, confirms 2 and answers Lit.
2. She confirms A's next trip, "1, 3, 11–13, 24, 25, 35", and doesn't answer yet.
3. She opens the page in a second tab, which asks for 9, for C. She sets that and confirms it.
4. She goes back to the first tab, which is still asking about A. It's dark, so she answers Dark.

*The right answer:* that Dark isn't filed under A's setting until she has confirmed it again, and A
ends as "Crossed: channels 1 and 2", as it does without step 3. The README says that tabs share the
job, and that a retest's answer is always filed "under the setting that was last confirmed". That
was 9. The ticket for trips has the same rule under "Must hold".

*What the page did:* it filed the Dark under 1, 3, 11–13, 24, 25 and 35, and said "That settles it.
Channel 2." The final schedule has no fault, and "No lamp was found on 1". Her only sign was the
small "Channels on" line under the buttons, which still gave A's setting.

A round does the same. One tab still took an answer for round 1, with no new confirmation, after
another had confirmed a trip and answered it.

### For the owner to decide

1. **Two wrong answers about a crossed lamp often aren't put right.** The README says that they
   "usually" are. For a lamp on two channels, that's so in 62% of the 150,759 ways to get two
   answers wrong, in rounds or retests. In 9% it passes for a sound lamp, with no warning. In 12%
   it's crossed on the wrong channels, and in 17% it "Follows no channel". A lamp on 1 and 2 that's
   wrongly called dark in round 1 and in its second retest is "Channel 2", and 1 has no lamp.
2. **One tap removes a room and all its answers,** with no question and no notice, though "Erase
   the answers" asks first. Undo is the only way back. It's gone after a reload, a visit to the
   practice house, or just a look at a round in another tab.
3. **A number of channels that can't be read doesn't stop her.** With "48 ch" or "200" in the field,
   "Go to the rounds" starts the rounds for 40. On a phone, with six rooms listed, "Enter 1 to 150"
   is a screen above that button.
4. **Some counts aren't read as she'd expect.** "GU10x4" and "Spotx3" are one lamp each, though the
   README says that a last number after an x is a count, and "GU10×2" is two. "Exit X1, Exit X2"
   makes three lamps: "Exit", "Exit 1" and "Exit 2".
5. **A long schedule can't be searched.** Of 120 lamps, only about twenty are in the page at a time
   for the browser's Find to see. Scrolling and printing show them all.
6. **With high-contrast colors, a lamp's lit rounds have no dot,** and only its dark ones have a
   ring. On the board, a channel that's on is only bold. The order's words are still right.

### What else was tried

In the built page, in Chromium, with nothing found:

- Killing the browser 0.3 seconds after an answer, blocked storage, plain HTTP, a frozen tab, and
  coming back by the Back button after another tab's answers.
- Dragging rooms and lamps, Undo during a move by keyboard, and leaving a half-typed field by other
  buttons. Opening a file after cancelling it, one with a byte-order mark, and one whose place in
  the walk doesn't exist.
- A held Enter on Lit, Accept and Remove, and keys with Ctrl or Alt. Double taps among 12 and 20
  channels, where "The channels are set" and Lit or Dark are in the same spot.
- Sorting the schedule, scrolling through 300 lamps with long names, and printing it when scrolled
  or in dark mode. Job names with slashes and quotes, as file names. Only one of about 240 bytes or
  more downloaded nothing.
- 8,700 random clicks, keys and edits, at 1280 and 390 pixels wide. None gave an error or a
  sideways scroll, or changed an answer unasked.

In tests: every slip in a round, about every channel, for every number from 1 to 150, took two
retests at most. With right answers, every lamp on three of forty channels was found, in twenty at
most.

## 2027-01-09, at 3c59d54

**No bug was found.** The cases below can hurt a user, but each follows a rule that the owner or the
README has set. The first matters most.

### For the owner to decide

Each has forty channels and one lamp, and was seen in the built page.

1. **Old retests can outlive a repair, and give a wrong schedule with no warning.** The README says
   "After a repair, answer the lamp's rounds again". In these cases she does, the page says "No lamp
   needs a retest", and the lamp keeps its old fault.

   | Was | Repaired to | How she answers again | The schedule says |
   |-|-|-|-|
   | 1, 2 and 12 | 1 and 2 | Over the old answers, all rightly | Crossed: channels 1, 2 and 12 |
   | 9 and 22 | 9 | "Start this round again" in each, wrongly Lit in round 5 | Crossed: channels 9 and 22 |
   | Always live | 9 | "Start this round again" in each, wrongly Dark in round 1 | Always lit |
   | Always live | 9 and 22 | "Start this round again" in each, all rightly | Always lit |

   The first two list the lamp under a channel that no longer feeds it, which the spec forbids for
   one wrong answer. The third is "Always lit" though it was dark in seven rounds, and 9 is among
   the channels with no lamp. All four keep the owner's rule for when retests are erased. "Test it
   from the start" put the first right. Should that be the advice, or should the page warn?
2. **Two wrong answers can place a crossed lamp with no retest.** A lamp on 1 and 2 that's called
   dark in rounds 4 and 5 is put on 12, with an empty note. Of the 42,900 ways to get two rounds
   wrong about a lamp on two channels, 186 put it on a third like that. A lamp on one channel was
   put right in all 4,400 pairs of slips that were tried.
3. **Some lamps that fit no pattern get no retest.** A dead lamp that's called lit in rounds 1 and 2
   is at once "Follows no channel", so she's sent after a sensor and not a bulb. The spec and the
   README's step 3 both say that a lamp which fits no pattern is retested.
4. **A lamp that lights at random can still get a channel,** as the README says. Of 25, three did,
   one of them with no retest, and two were called crossed.
5. **A repeated name has its own last number changed.** "PAR 38, PAR 38" makes "PAR 38" and
   "PAR 39", which reads as another kind of lamp.
6. **A damaged job in the browser goes without a word.** With its saved text cut short, the page
   opens on the welcome screen, as if there had never been a job. The text is kept under
   "job.unread", but nothing on the page says so.

### What was tried

In the built page, in Chromium:

- Whole jobs with fourteen numbers of channels, on both sides of each change in the number of
  rounds. They had sound, crossed, dead and live lamps, with up to one slip each, and random skips,
  Undos and acceptances. After a reload, each CSV matched the wiring.
- Double clicks and taps on Accept, Lit, Dark, "The channels are set" and Remove, at 1280 and 390
  pixels wide. None accepted or removed a second lamp. One on Lit answers for two lamps, which is
  one slip.
- Keys behind a dialog, two tabs on one trip, full storage, Undo after a new job and after opening a
  file, and leaving the practice house while typing in it.
- Files that are empty, cut short or for other channels. Names with formulas, markup, invisible
  characters and sizes, in the CSV and in a saved file.
- Printing the schedule for 60, 150 and 500 lamps, and the round sheet. Nothing was left out.
  Retesting 500 lamps among 150 channels stayed quick.

In tests that weren't committed: each slip about three of the channels, for every number from 1 to
150, and every crossed pair among 150. The README's limits of two and sixteen retests held.
