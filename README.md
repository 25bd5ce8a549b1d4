# Which Channel Is That Lamp

A web page that finds which unlabeled dimmer channel feeds each lamp of a house. Forty channels
take eleven rounds of "lit or dark?", and a mistaken answer or crossed wiring gets caught. There's
no server, and the job is kept in the browser. It's written in Stet, whose pages are experimental,
and it has been tried only in Chromium.

## Using it

1. **House.** Give the number of channels, and list the lamps by room, in walking order. Until that
   number is a whole one from 1 to 150, neither "Go to the rounds" nor another step's tab goes on.
2. **Rounds.** Switch on the channels that it shows, and say whether each lamp is lit. The keys are
   C when the channels are set, L for lit, D for dark, and S to skip a lamp until later.
3. **Retests.** A lamp that fits no channel's pattern gets a few questions of its own. Lamps that
   need the same setting share a trip, and the keys are the same. If it's only a slip away from a
   channel, you can often accept that channel instead.
4. **Schedule.** Print the channels and the faults, or download them as CSV. Lamps that are crossed
   on exactly the same channels are one fault, though the CSV has a row for each.

Put commas between lamps. A last number after an x is a count, up to a limit of 50, so "Spot x4"
makes Spot 1 to Spot 4. A larger number stays in the name, and so does a size. That's an x, X or ×
between two plain numbers, with a space on both sides or on neither. So "Panel 60 x 30" and "Panel
60×30" are one lamp each, while "Panel 60 x 30 x2", "PAR 38 x2" and "GU10 x 2" are two.

Removing a lamp that has any answer, or a room with such a lamp, asks first. So a removal never
loses an answer unasked. If another tab changes the rooms or their answers while you're being asked,
nothing is removed, and a notice says so.

If a lamp has been repaired, test it from the start. That button is in its details, and a round
offers it, with a warning, whenever it asks about a lamp that has retests. Just answering the rounds
again can keep an old fault, since the page can't tell a repair from a second look. An answer erases
that lamp's retests only if it reverses the one that it replaces, or if it fills an unanswered round
and the lamp's rounds then fit a channel exactly. The page says so, and one Undo takes back both the
answer and the erasing.

To try it without a ladder, open the practice house, which has a crossed lamp, a dead one and one
that's always live. Pick a lamp in the schedule's picture to see its answers or to test it again.

    stet run --watch    # serves it at http://127.0.0.1:8080, with Node 22.15 or later
    stet test           # runs the tests, some of them in Chromium
    stet prove          # proves the claims
    stet release        # writes the site to site/dist

## Trips

A trip is one setting of the dimmers and one walk. The waiting lamp with the fewest retests leads
it, and a tie goes by walking order. A lamp that you pick leads instead, until it's settled or
skipped, or you pick another. Every waiting lamp whose own next retest has that setting joins. After
one "The channels are set", each is asked about once, in walking order.

- **A trip ends** when none of its lamps is left to ask about. It also ends if you leave the step,
  reload, pick a waiting lamp outside it, confirm a different setting in another tab, or change the
  job in another way, in any tab. Its answers are kept. Picking one of its lamps that's still to be
  asked only goes to that lamp.
- **Skip** passes over the lamp that's being asked about, or a listed one before you confirm. It
  stays out of the trips until you pick it. The skips are forgotten once only skipped lamps are
  waiting, or on a reload.
- **"Start that trip again"** is for a wrongly set dimmer. It erases the latest trip's answers, and
  the first of those lamps leads the next trip. It's offered until you confirm another trip, or a
  different setting in another tab, leave the step, reload or change the job in another way. One
  Undo brings the answers back.
- **Undo** takes back one answer, and asks about its lamp again. If its trip has ended, that lamp
  leads the next.

Three rules always hold:

- A retest's answer is filed only for the lamp that was shown, under the setting that was last
  confirmed, in any tab. No lamp keeps two answers from one confirmation.
- A lamp's retests and verdict depend on no other lamp's answers, whichever lamps share its trips.
- Skipping loses no answer, and starting a trip again erases none but that trip's.

## Several tabs

Tabs share the job. If one has missed another's changes, its next change is refused with a notice,
and it catches up.

They share the dimmers too, and one rule always holds: an answer, in a round or a retest, is filed
only under the setting that was last confirmed, in any tab.

- Once another tab has confirmed a different setting, a tab takes no answer until you confirm there
  again, even if its own setting has since come back. If it missed that news, it refuses the answer
  with a notice.
- Confirming the same channels interrupts no other tab, whether it's for a round or a trip.
- The practice house has dimmers of its own, so it neither interrupts a tab nor is interrupted.
- Confirming is no step of Undo, and isn't in a saved file.

Tabs hear of each other only through the browser's storage. While that's full or blocked, the page
says that it couldn't save, and each tab knows only of its own answers and confirmations.

## Accepting a hunch

In the Retests step's list, a waiting lamp has a button such as "Accept channel 1" if it has had no
retest, it follows that channel in every round but one, and no other wiring is within one answer of
what was seen.

**So not every "may be a slip" can be accepted.** A lamp that was called dark when its channel was
on always can. One that was called lit when its channel was off almost never can, and among forty
channels never. A crossed lamp with one slip gives the same answers, and may not be on that channel
at all. One wrong answer must never put a lamp on the wrong channel, so that lamp is retested, and
the page says why. The practice house's helper makes that kind of slip, so to try accepting there,
call a lit lamp dark yourself.

- **An accepted lamp** is on that channel with no retest, and counts as placed. Its note says
  "Accepted", and its details name the round that was taken for a slip.
- **"Retest it after all"**, in its details, takes the acceptance back and picks the lamp.
- **Accepting is a change to the job.** It ends a trip, it's saved, and one Undo takes it back.
- **It lapses** if one of that lamp's answers is reversed or erased.

Two rules always hold:

- Accepting changes no answer, and no other lamp's verdict.
- A lamp is accepted only when you ask, and only on the channel that the button named.

## How it decides

Each channel is on in its own pattern of rounds, and any two patterns differ in at least four.
Nothing is believed until it has been seen twice. A channel is ruled out when the lamp has been dark
twice with that channel on. It's a feed when the lamp has been lit twice with no other suspect on.
If every channel gets ruled out, each is given one more chance.

A lamp that was lit in every round may be always live, or crossed on channels that cover every round
between them. So it's retested with every channel off, until two of those retests agree. If it was
lit, it's "Always lit", and if it was dark, its feeds are tracked down.

A lamp whose rounds leave no channel to suspect, even after that chance, may have had its bulb blow.
So it's retested with every channel on, until two of those retests agree. If it was dark, it's
"Always dark", and if it was lit, it "Follows no channel". One that was dark in every round needs no
retest. A bulb that blows late enough to leave a suspect is retested on that suspect instead, and
can still end as "Follows no channel".

When the retests end on a channel, or on crossed ones, the page counts the lamp's answers, in rounds
and retests, that this wiring wouldn't give. With three or more, the lamp "Follows no channel". That
doesn't catch every lamp that lights at random, as on a sensor. Of 1,000 among forty channels, about
200 still get a channel, and about 165 are called crossed. Such a lamp can also take many retests.
One that was mostly lit took 138 among 150 channels.

| Channels | 1–7 | 8 | 9 | 10–30 | 31–66 | 67–72 | 73–150 |
|-|-|-|-|-|-|-|-|
| Rounds | 7 | 8 | 9 | 10 | 11 | 12 | 13 |

Eight rounds would catch one slip among forty channels, but a slip about a crossed lamp could then
spell a third channel's pattern. The extra rounds keep the rule for every lamp. With ten channels
or fewer, they make this no quicker than trying each in turn, though it's still checked.

## The rules that it keeps

### Proved

The proofs are about the rules, and not about the screen. What's drawn and saved is only tested, and
so is that each button hands the right lamp, channel or answer to those rules.

**The verdict** (verdict.stet), for any number of channels, and for an accepted lamp too. These
rules take it that a lamp is lit just when one of its channels is on. Two things count as a wrong
answer, besides a slip:

- An answer that was given with a dimmer set wrongly, if that changed what the lamp did.
- An answer from before a repair, if the lamp would no longer give it. Answering the rounds again
  doesn't always erase old retests, and then the lamp can keep its old fault. "Test it from the
  start" erases them all.

With one wrong answer about a lamp at most, in a round or a retest:

- It's never put on the wrong channel. If the verdict names a channel, or several crossed ones,
  those are exactly the ones that feed it.
- A lamp that's on one channel is never reported as a fault.
- A faulty lamp can only end with the right fault: always dark if it's dead, always lit if it's
  always live, and crossed if it's crossed.

Two wrong answers about one lamp are usually put right, but can put it on the wrong channel with no
warning. However many are wrong:

- A lamp with a round unanswered gets no channel and no fault.
- A lamp that was dark in every round is reported as always dark, with no retest.
- No lamp "Follows no channel" before it has had a retest.
- A lamp that was lit in some round, but whose rounds leave no channel to suspect, waits until two
  retests with every channel on agree. If they were dark it's always dark, and if they were lit it
  follows no channel.
- A lamp that was lit in every round is never put on a single channel. It waits until two retests
  with every channel off agree. No lamp is reported as always lit until two of those have shown it
  lit.
- A lamp that follows a channel's pattern, and hasn't been retested, is put on that channel. Each
  lamp is judged by its own answers, so several may share a channel.
- A lamp that follows no pattern is put on a single channel only if a retest has shown it lit by
  that channel alone, or if it has had no retest and was accepted on that channel.
- No verdict names channels that three or more of the lamp's answers contradict. A lamp "Follows no
  channel" only if three or more contradict the channels that were found, or if none was found.

**Accepting** (verdict.stet, job.stet and app.stet).

- A lamp can be accepted only if it's waiting, has had no retest, and follows that channel in every
  round but one. With one wrong answer at most, that channel is its only feed. Not every such lamp
  can be accepted, and that the button is there whenever it's safe is only tested.
- Accepting that channel puts the lamp on it, and accepting any other does nothing.
- Accepting changes no answer and no other lamp, so no other verdict changes.
- That a lamp is accepted only when you ask, and on the channel that the button named, is only
  tested. What's proved is that just one place in the page calls the code that accepts.
- Giving a round the same answer keeps an acceptance. Reversing an answer, starting a round again or
  erasing every answer ends it. That "Test it from the start" ends it is only tested.

**The retests** (retest.stet).

- A lamp that needs a retest always gets a question. If its rounds leave no channel to suspect, that
  has every channel on.
- Its retests come to an end, whatever is answered, so long as its rounds' answers aren't changed.
  The proved limit is in the thousands, so that they end soon is only tested.

**The answers** (job.stet, question.stet, walk.stet, confirmation.stet and session.stet).

- A round's question has the setting that its answer will be judged against.
- An answer is filed under its question's lamp, and its round or retest setting. Lamps are told
  apart by ids. That no two lamps come to share one is only tested, here and for the trips.
- A round's answer erases its lamp's retests just when it reverses an answer, or fills a round so
  that the lamp fits a channel exactly. No other lamp or answer changes.
- A Lit or a Dark is taken only while the page has the dimmers down as set for that round, or for a
  trip with that lamp and setting. That it asks you to set them again, once it has shown another
  setting, is only tested. This proof rests on Stet's experimental model of a page.
- The page's record of the last confirmation also has to have the answer's setting, and be as this
  tab left it. Confirming changes that record just when the setting is a different one. That every
  confirmation is saved there, and that a tab reads the newest before each answer, is only tested.
- The walk doesn't end while a question is unanswered. Skipping or going to a round loses no answer,
  and starting a round again erases only that round's.
- Adding, renaming, moving or removing a room or a lamp changes no answer of any lamp that's left.
- A room or a lamp that has an answer is removed only after a yes to a question, and removing any
  other loses no answer. This rests on Stet's model of a page too. That the question names the right
  one, and isn't asked when there's no answer to lose, is only tested.
- Changing the number of channels erases the answers.
- "Switch every channel on" and "off" are said only when they're true. Otherwise the channels are
  grouped into runs, such as 5–8, that cover just those to switch on. Joining the runs into a
  sentence is only tested.

**The trips** (trip.stet, itinerary.stet, question.stet and session.stet).

- A lamp is asked the retest that its own answers call for, whichever lamps share its trip, and
  that's the setting that its trip has.
- A trip is planned from a list of lamps, and takes just those whose next retest has its setting.
  Unless another lamp is put in the lead, the first with the fewest retests leads it. That the list
  has every waiting lamp that isn't skipped is only tested.
- Only "The channels are set" starts a trip, and its lamps and its setting never change.
- No lamp keeps two answers from one trip.
- Skipping a retest makes no change to the job, and there's a question so long as any lamp is
  waiting. A lamp that's marked as skipped isn't asked about while an unmarked one is waiting. That
  Skip marks it, and for how long, is only tested.
- Starting a trip again erases only the one answer that each of its lamps has gained, under its
  setting. That such an answer can't be another tab's is only tested.

**The schedule** (findings.stet and schedule.stet).

- It lists each lamp, by its own room and name, under just the channels of its verdict. So with one
  wrong answer about a lamp at most, it's never under a channel that doesn't feed it.
- The CSV's rows do the same. They also have each lamp that has no channel, and each channel that
  has no lamp. The order of the rows, the lamps' notes, and writing the file are only tested.
- Every faulty lamp is in the list of faults. Lamps that are crossed on the same channels are one
  fault, in walking order, and any other fault has one lamp. The order of the faults, and their
  count, are only tested.
- With one wrong answer about each lamp at most, a channel whose CSV row says "No lamp found" feeds
  no listed lamp, apart from any that's always live and is reported so. That the row says "No lamp
  found yet" until every lamp is settled is only tested.

**Opening a file** (job.stet). A file that has the shape of a job is opened just if all of these
hold:

- No id is repeated, and no name of a room or a lamp is blank or repeated.
- Every answer is about a round and channels that the job has.
- Every acceptance is one that the page would offer.

### Checked as the page runs

Every channel has a distinct pattern, is on at least twice while any other is off, and is off in
three rounds or more. It's proved that no plan can exist without passing that check, and tested that
every number of channels from 1 to 150 passes it.

The helper's made-up answers go only into the practice house. That's checked on every call.

### Only tested

- That the patterns never change, since saved answers refer to them. site/src/golden has every
  pattern for every number of channels, and a saved job. Don't edit those to suit the code.
- That the retests end soon. One slip about a sound lamp takes at most two. With right answers, a
  lamp on two channels takes at most twelve among forty channels, and sixteen among 150.
- That an order's words switch on just its channels. They're read back for every round of every
  plan, and for every setting of twelve channels.
- That editing the house keeps the job's rules, and that mending a job restores them, renames only
  what's blank or repeated, and keeps the answers of a lamp that it renames.
- That "Go to the rounds" and the tabs leave the House step only with the number of channels that
  its field shows.
- That a size stays in a lamp's name, and that any other count makes that many lamps.
- That the page says when it has erased retests, and that one Undo brings them back.
- That a round warns of a lamp's old retests, and that a repaired lamp gets its new wiring when it's
  tested from the start.
- That a tab which has missed another's changes can't save over them, and that nothing that's typed
  in the practice house reaches the real one.
- Which tabs a confirmation interrupts, and that their trips end. Three tabs act at random, one of
  them missing news, and are compared with a model of the dimmers, in tabs.tests.
- That the questions come in walking order, and that the dimmers have to be set again after another
  setting has been shown.
- When a trip ends, how long a pick, a skip and "Start that trip again" last, and which lamp leads
  after that, an Undo or "Retest it after all". Random sessions are compared with a plain model, in
  itinerary.tests.
- That a hunch is held back only when another wiring is within one answer. Every possible set of
  answers is tried, for eleven numbers of channels from 1 to 73.
- That no step scrolls sideways at 390 pixels wide, even with long names that have no spaces, and
  that a run such as 32–34 stays on one line.
- The pictures, saving, Undo, the practice house, and everything else that the page draws. That no
  frame of focus is drawn around a step was checked by eye.

## Choices that the brief left open

- Channels are numbered from 1, and there can be up to 150.
- A crossed lamp is a fault, and is also listed under each of its channels.
- A lamp that's sometimes lit, but that no channel accounts for, is a fault too.
- Retests have no cap, so the only way to give up on a lamp is to remove it.
- Picking a waiting lamp that this trip has answered or skipped counts as picking one outside it.
  So the trip ends, and that lamp leads the next.
- After you go to one of a trip's lamps, the walk carries on from there, and then comes back for the
  earlier ones.
- Redo counts as another change to the job, and so does Undo of anything but the latest trip's
  answers. Either ends the trip, and takes away "Start that trip again".
- The lamp that Undo or "Start that trip again" puts in the lead is no longer skipped. It leads for
  one trip, even ahead of a picked lamp.
- Picking a skipped lamp leaves the other skips. A pick and the skips outlast a look at another
  step, but not a reload, another job or the practice house. They also lapse if their lamp stops
  waiting, as when one of its rounds is started again.
- A lamp whose retests have all been erased or undone can be accepted again.
- An accepted lamp stays in the Retests step's list, marked "Accepted". When that lapses there's no
  notice, and one Undo brings it back.
- A room's name has to be its own in the house, and a lamp's in its room, so a repeat is numbered.
  Its size is left alone, so a second "Panel 60 x 30" is "Panel 60 x 30 2".
- "60" and "1.5" are plain numbers. "GU10", "60cm" and "60×30" aren't, so "Panel 60×30 x 2" is two
  lamps. "Box 60×30×20" is one.
- The browser keeps one job. Save it to a file to keep more, or to move it to another device.
- A file that breaks the job's rules is refused, as one with a blank name is. If the browser's own
  job does, as an earlier version allowed, it's mended without a notice, so that the work isn't
  lost. A blank name becomes "Room" or "Lamp", a repeat is numbered, and a lamp with an answer about
  a round or a channel that isn't there starts again. An acceptance that the page wouldn't offer is
  dropped.
- If the browser's own job can't be read at all, the page starts empty, again without a notice, and
  the old text is set aside under the key "job.unread".
- Only "Go to the rounds" and the tabs are held back by a number of channels that can't be used. Any
  other way out of the House step, such as the page's title, drops it, and the job keeps its own.
- A room that's typed in but not added isn't saved. "Go to the rounds" adds it, the Rounds tab
  leaves it in its field, and a reload loses it.

## The code

In site/src, the rules are in plan, wiring, evidence, verdict and retest, with lemmas in proofs/.
The house and the walk are in job, names, walk, question, confirmation, trip, itinerary, findings,
schedule and practice. None of those has a var or a view. The page's state is in state and session,
and its screens are in views/.

It uses Stet's look, data table, sortable lists, undo, tabs, dialogs, toasts, shortcuts, icons and
file button. It leaves out widgets/menus, since its few commands fit on the page as buttons. The
rows of dots and the channel boards are drawings, with nothing to sort, so they aren't data tables.
