# Reviews

## 2027-01-09, at 3c59d54

**No bug was found.** The cases below can hurt a user, but each follows a rule that the owner or the
README has set. The first matters most.

### For the owner to decide

Each has forty channels and one lamp, and was seen in the built page.

1. **Old retests can outlive a repair, and give a wrong schedule with no warning.** The README says
   "After a repair, answer the lamp's rounds again". In these cases she does, the page says "No lamp
   needs a retest", and the lamp keeps its old fault.

   | Was | Repaired to | How she answers again | The schedule says |
   |-|-|-|-|
   | 1, 2 and 12 | 1 and 2 | Over the old answers, all rightly | Crossed: channels 1, 2 and 12 |
   | 9 and 22 | 9 | "Start this round again" in each, wrongly Lit in round 5 | Crossed: channels 9 and 22 |
   | Always live | 9 | "Start this round again" in each, wrongly Dark in round 1 | Always lit |
   | Always live | 9 and 22 | "Start this round again" in each, all rightly | Always lit |

   The first two list the lamp under a channel that no longer feeds it, which the spec forbids for
   one wrong answer. The third is "Always lit" though it was dark in seven rounds, and 9 is among
   the channels with no lamp. All four keep the owner's rule for when retests are erased. "Test it
   from the start" put the first right. Should that be the advice, or should the page warn?
2. **Two wrong answers can place a crossed lamp with no retest.** A lamp on 1 and 2 that's called
   dark in rounds 4 and 5 is put on 12, with an empty note. Of the 42,900 ways to get two rounds
   wrong about a lamp on two channels, 186 put it on a third like that. A lamp on one channel was
   put right in all 4,400 pairs of slips that were tried.
3. **Some lamps that fit no pattern get no retest.** A dead lamp that's called lit in rounds 1 and 2
   is at once "Follows no channel", so she's sent after a sensor and not a bulb. The spec and the
   README's step 3 both say that a lamp which fits no pattern is retested.
4. **A lamp that lights at random can still get a channel,** as the README says. Of 25, three did,
   one of them with no retest, and two were called crossed.
5. **A repeated name has its own last number changed.** "PAR 38, PAR 38" makes "PAR 38" and
   "PAR 39", which reads as another kind of lamp.
6. **A damaged job in the browser goes without a word.** With its saved text cut short, the page
   opens on the welcome screen, as if there had never been a job. The text is kept under
   "job.unread", but nothing on the page says so.

### What was tried

In the built page, in Chromium:

- Whole jobs with fourteen numbers of channels, on both sides of each change in the number of
  rounds. They had sound, crossed, dead and live lamps, with up to one slip each, and random skips,
  Undos and acceptances. After a reload, each CSV matched the wiring.
- Double clicks and taps on Accept, Lit, Dark, "The channels are set" and Remove, at 1280 and 390
  pixels wide. None accepted or removed a second lamp. One on Lit answers for two lamps, which is
  one slip.
- Keys behind a dialog, two tabs on one trip, full storage, Undo after a new job and after opening a
  file, and leaving the practice house while typing in it.
- Files that are empty, cut short or for other channels. Names with formulas, markup, invisible
  characters and sizes, in the CSV and in a saved file.
- Printing the schedule for 60, 150 and 500 lamps, and the round sheet. Nothing was left out.
  Retesting 500 lamps among 150 channels stayed quick.

In tests that weren't committed: each slip about three of the channels, for every number from 1 to
150, and every crossed pair among 150. The README's limits of two and sixteen retests held.
