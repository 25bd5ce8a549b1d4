# Which Channel Is That Lamp

This web page finds which unlabeled dimmer channel feeds each lamp of a house. It tells you which
channels to switch on, and you say which lamps are lit. Forty channels take eleven such rounds, and
a mistaken answer or crossed wiring gets caught. You end with a channel schedule and a list of
faults. There's no server, and the job is kept in your browser.

## Start it, and do a job

You need Stet, and Node 22.15 or later. Run `stet run --watch`, and open http://127.0.0.1:8080.

This example has eight channels and five lamps.

1. **List the house.** Press "Set up my house", and type 8 under Channels. Add the room Kitchen with
   the lamps `Pendant, Spot x2`, and then Hall with `Lantern, Sconce`. Press "Go to the rounds".
2. **Walk the rounds.** Round 1 says "Switch on 1, 6, 7, and all the others off." In each of the
   eight rounds, press "The channels are set", and then Lit or Dark for each lamp, as in this table.
   At the end, the page says "2 lamps fit no pattern."

   | Lamp | Lit in these rounds, and dark in the rest |
   |-|-|
   | Pendant | 3, 5, 6 |
   | Spot 1 | 5, 8 |
   | Spot 2 | 5, 7, 8 |
   | Lantern | 1, 2, 4, 5, 7 |
   | Sconce | none |

3. **Retest the odd ones.** Press "Go to the retests". Spot 1 is only a slip away from a channel, so
   the page offers "Accept channel 5". Leave that, and confirm and answer these four trips.

   | Switch on | Lamp | Answer |
   |-|-|-|
   | 5 | Spot 1 | Lit |
   | 7 | Lantern | Lit |
   | 2 | Lantern | Lit |
   | 1, 4, 5 | Lantern | Dark |

4. **Read the schedule.** Press "See the schedule". It has 3 of 5 lamps placed, with the Pendant on
   3 and both spots on 5. The faults are the Lantern, which is "Crossed: channels 2 and 7", and the
   Sconce, which is "Always dark". It says "No lamp was found on 1, 4, 6, 8." You can print it or
   download it as CSV, and pick a lamp in the picture to see its answers or to test it again.

The keys are C when the channels are set, L for lit, D for dark, and S to skip a lamp until later.
To try the page without a ladder, open the practice house, which has a crossed lamp, a dead one and
one that's always live.

## What's proved, and what's only tested

`stet prove` proves the claims, and `stet test` runs the tests. The proofs are about the rules, and
not about the screen. What's drawn and saved is only tested, and so is that each button hands the
right lamp, channel or answer to the rules. Each promise here is one of the page's rules too.

### Proved

**One wrong answer does no harm.** With one wrong answer about a lamp at most, in a round or a
retest, these hold for any number of channels, and for an accepted lamp too:

- The lamp is never put on the wrong channel. If its verdict names a channel, or several crossed
  ones, those are exactly the ones that feed it.
- A lamp that's on one channel is never reported as a fault.
- A faulty lamp can only end with the right fault. It's always dark if it's dead, always lit if it's
  always live, and crossed if it's crossed.
- The schedule and the CSV never list it under a channel that doesn't feed it. A channel whose CSV
  row says "No lamp found" doesn't feed it, unless it's always live and is reported so.

These take it that a lamp is lit just when one of its channels is on. So an answer also counts as
wrong if a wrongly set dimmer changed it, or if it's from before a repair that would change it.

**Verdicts.** The numbered rules under "How a lamp is judged" hold however many answers are wrong.
Each lamp is judged and retested by its own answers, whichever lamps share its channel or its trips.

**Retests.** A lamp that needs a retest always gets a question. Its retests come to an end, whatever
is answered, so long as its rounds' answers aren't changed. The proved limit is in the thousands.

**Orders.** A round's question has the setting that its answer will be judged against. "Switch every
channel on" and "off" are said only when they're true. Otherwise the channels are grouped into runs,
such as 5–8, that cover just those to switch on.

**Answers.**

- An answer is taken only while the tab has the dimmers down as set for that round, or for a trip
  with that lamp and setting. The tabs' record of the last confirmation also has to have that
  setting, and be as this tab left it. Confirming changes that record just when the setting is a
  different one.
- An answer is filed under its question's lamp, and its round or retest setting. No other lamp or
  answer changes, except that the lamp's retests are erased just as "Repairs" says.
- The walk doesn't end while a question is unanswered. Skipping or going to a round loses no answer,
  and starting a round again erases only that round's.
- Adding, renaming, moving or removing a room or a lamp changes no answer of any lamp that's left.
  Changing the number of channels erases the answers.
- A room or a lamp that has an answer is removed only after a yes to a question, and removing any
  other loses no answer. This and the first point rest on Stet's experimental model of a page.

**Trips.**

- A trip is planned from a list of lamps, and takes just those whose next retest has its setting.
  Unless another lamp is put in the lead, the first with the fewest retests leads it.
- Only "The channels are set" starts a trip, and its lamps and its setting never change. No lamp
  keeps two answers from one trip.
- Skipping makes no change to the job, and there's a question so long as any lamp is waiting. A lamp
  that's marked as skipped isn't asked about while an unmarked one is waiting.
- Starting a trip again erases only the one answer that each of its lamps has gained, under its
  setting.

**Accepting.**

- A lamp can be accepted only if it's waiting, has had no retest, and follows that channel in every
  round but one. With one wrong answer at most, that channel is its only feed.
- Accepting that channel puts the lamp on it, and accepting any other does nothing. It changes no
  answer and no other lamp. Just one place in the page calls the code that accepts.
- Giving a round the same answer keeps an acceptance. Reversing an answer, starting a round again or
  erasing every answer ends it.

**The schedule.**

- It lists each lamp, by its own room and name, under just the channels of its verdict. The CSV's
  rows do the same. They also have each lamp that has no channel, and each channel that has no lamp.
- Every faulty lamp is in the list of faults. Lamps that are crossed on the same channels are one
  fault, in walking order, and any other fault has one lamp.

**Files.** A file that has the shape of a job is opened just if it's valid. That means that no id is
repeated, no name is blank, no room's name is repeated in the house or lamp's in its room, every
answer is about a round and channels that the job has, and every acceptance is one that the page
would offer.

### Checked as the page runs

Every channel has a distinct pattern, is on at least twice while any other is off, and is off in
three rounds or more. It's proved that no plan can exist without passing that check, and tested that
every number of channels passes it.

The helper's made-up answers go only into the practice house. That's checked on every call.

### Only tested

Any rule further down that isn't named above is only tested. So are these, which the proofs stop
short of:

- The patterns never change, since saved answers refer to them. site/src/golden has every pattern
  and a saved job. Don't edit those to suit the code.
- The retests end soon. One slip about a sound lamp takes at most two. With right answers, a lamp on
  two channels takes at most twelve among forty channels, and sixteen among 150.
- An order's words switch on just its channels. They're read back for every round of every plan, and
  for every setting of twelve channels.
- Every confirmation reaches the tabs' record, and a tab reads the newest before each answer. Three
  tabs act at random, one of them missing news, and are compared with a model of the dimmers.
- A trip is planned from every waiting lamp that isn't skipped, in walking order, and starting it
  again never erases another tab's answer. Random sessions are compared with a plain model of the
  rules for trips.
- A lamp is accepted only when you ask, and on the channel that the button named. The button is
  there whenever it's safe, which is tried for every set of answers, with eleven numbers of
  channels.
- No two lamps come to share an id, by which the proofs tell them apart. Editing the house keeps a
  job valid, and mending makes it so.
- The question before a removal names the right room or lamp, and is asked only if there's an answer
  to lose.
- The schedule's rows and faults are in order, with the right notes and counts, and the CSV is
  written correctly. A channel's row says "No lamp found yet" until every lamp is settled.
- No step scrolls sideways at 390 pixels wide, even with long names that have no spaces, and a run
  such as 32–34 stays on one line. That no frame of focus is drawn around a step was checked by eye.

## The rules

### The house

- Channels are numbered from 1. Until their number is a whole one within the limit, neither "Go to
  the rounds" nor another step's tab goes on. Any other way out, such as the page's title, drops
  what you typed, and the job keeps its own number.
- Commas go between lamps. A last number after " x", " X" or "×" is a count, so "Spot x4" makes Spot
  1 to Spot 4.
- A size stays in the name. That's an x, X or × between two plain numbers, with a space on both
  sides or on neither. "60" and "1.5" are plain numbers, and "GU10", "60cm" and "60×30" aren't. So
  "Panel 60 x 30", "Panel 60×30" and "Box 60×30×20" are one lamp each, while "Panel 60 x 30 x2",
  "Panel 60×30 x 2", "PAR 38 x2" and "GU10 x 2" are two.
- A room's name has to be its own in the house, and a lamp's in its room, so a repeat is numbered.
  Its size is left alone, so a second "Panel 60 x 30" is "Panel 60 x 30 2".
- A room that's typed in but not added isn't saved. "Go to the rounds" adds it, the Rounds tab
  leaves it in its field, and a reload loses it.
- If another tab changes the rooms or their answers while you're being asked about a removal,
  nothing is removed, and a notice says so.

### Rounds

Each channel is on in its own pattern of rounds, and any two patterns differ in at least four. Eight
rounds would catch one slip among forty channels, but a slip about a crossed lamp could then spell a
third channel's pattern, so there are more.

| Channels | 1–7 | 8 | 9 | 10–30 | 31–66 | 67–72 | 73–150 |
|-|-|-|-|-|-|-|-|
| Rounds | 7 | 8 | 9 | 10 | 11 | 12 | 13 |

A round asks about the lamps in walking order. You have to confirm the dimmers again once you've
been shown another round or step, started the round again or reloaded.

### How a lamp is judged

Nothing is believed until it has been seen twice. A channel is ruled out when the lamp has been dark
twice with that channel on, and if that rules out every channel, each gets one more chance. A
channel is a feed when the lamp has been lit twice with no other suspect on.

1. A lamp with a round unanswered gets no channel and no fault.
2. A lamp that follows a channel's pattern, and hasn't been retested, is put on that channel.
3. A lamp that follows no pattern is put on a single channel only if a retest has shown it lit by
   that channel alone, or if it has had no retest and was accepted on that channel.
4. A lamp that was dark in every round is "Always dark", with no retest.
5. Any other lamp whose rounds leave no suspect is retested with every channel on, until two of
   those retests agree. If it was dark, it's "Always dark", and if lit, it "Follows no channel".
6. A lamp that was lit in every round is never put on a single channel. It's retested with every
   channel off, until two of those retests agree, and if it was lit, it's "Always lit". No lamp gets
   that verdict without two such retests.
7. No verdict names channels that three or more of the lamp's answers contradict. A lamp "Follows no
   channel" only after a retest, and only if no feed was found or that many contradict its feeds.

A lamp that was lit in every round, but is dark with every channel off, may be crossed on channels
that cover every round, so its feeds are tracked down. A crossed lamp is a fault, and is also listed
under each of its channels. A lamp that follows no channel is a fault too.

### Trips

A trip is one setting of the dimmers and one walk past the waiting lamps that need it. The waiting
lamp with the fewest retests leads, which means that its next retest gives the setting. After one
"The channels are set", each is asked about once, in walking order.

- **A trip ends** when none of its lamps is left to ask about, or you pick a waiting lamp outside
  it. A lamp that it has answered or skipped counts as outside it. Its answers are always kept.
- **Its confirmation ends** if you leave the step, reload, confirm a different setting in another
  tab, or change the job in another way, in any tab. That ends the trip too. Accepting and Redo are
  such changes, and so is Undo of anything but the latest trip's answers.
- **A lamp that you pick** leads the trips until it's settled or skipped, or you pick another. If
  this trip has still to ask about it, the walk only goes to it, carries on from there, and then
  comes back for the earlier ones.
- **Skip** passes over the lamp that's being asked about, or a listed one before you confirm. It
  stays out of the trips until you pick it, which leaves the other skips. The skips are forgotten
  once only skipped lamps are waiting.
- **A pick and the skips** outlast a look at another step, but not a reload, another job or the
  practice house. They lapse if their lamp stops waiting, as when one of its rounds is started
  again.
- **"Start that trip again"** is for a wrongly set dimmer. It erases the latest trip's answers, and
  puts the first of those lamps in the lead. It's offered until that trip's confirmation ends, or
  you confirm another. One Undo brings the answers back.
- **Undo** takes back one answer, and asks about its lamp again. If its trip has ended, that lamp is
  put in the lead.
- **A lamp that's put in the lead** in either way is no longer skipped. It leads for one trip, even
  ahead of a picked lamp.

### Accepting a channel

In the Retests step's list, a lamp that's one slip from a channel has a button such as "Accept
channel 1", if it has no retests and no other wiring is within one answer of what was seen. A lamp
whose retests have all been erased or undone has it again.

A lamp that was called dark when its channel was on can always be accepted. One that was called lit
when its channel was off almost never can, and among forty channels never, since a crossed lamp with
one slip gives the same answers. That lamp is retested, and the page says why. The practice house's
helper makes that kind of slip, so to try accepting there, call a lit lamp dark yourself.

- An accepted lamp counts as placed. It's marked "Accepted" in the schedule and in the Retests
  step's list, and its details name the round that was taken for a slip.
- "Retest it after all", in its details, takes the acceptance back and picks the lamp.
- An acceptance is saved, and one Undo takes it back. It lapses with no notice if one of the lamp's
  answers is reversed or erased, as by "Test it from the start", and one Undo restores it.

### Repairs

If a lamp has been repaired, press "Test it from the start", which erases all of its answers. That
button is in its details, and a round offers it, with a warning, whenever it asks about a lamp that
has retests.

A round's answer erases its lamp's retests just when it reverses the answer that it replaces, or
fills an unanswered round so that the lamp fits a channel exactly. The page says so, and one Undo
takes back both the answer and the erasing.

### Several tabs

Tabs share the job. If one has missed another's changes, its next change is refused with a notice,
and it catches up.

They share the dimmers too. An answer, in a round or a retest, is filed only under the setting that
was last confirmed, in any tab.

- Once another tab has confirmed a different setting, a tab takes no answer until you confirm there
  again, even if its own setting has since come back. If it missed that news, it refuses the answer
  with a notice.
- Confirming the same channels interrupts no other tab, whether it's for a round or a trip.
- The practice house has dimmers of its own, so it neither interrupts a tab nor is interrupted.
  Nothing that's typed in it reaches your own house.
- Confirming is no step of Undo, and isn't in a saved file.

### Saved jobs

A file that isn't valid is refused. If the browser's own job isn't valid, as an earlier version
allowed, it's mended without a notice, so that the work isn't lost. A blank name becomes "Room" or
"Lamp", and a repeat is numbered. No other name changes, and a renamed lamp keeps its answers. A
lamp with an answer about a round or a channel that isn't there starts again, and an acceptance that
the page wouldn't offer is dropped.

If the browser's job can't be read at all, the page starts empty, again without a notice. When a new
job is saved, the old text is set aside under the key "job.unread".

## Limits

- There can be 1 to 150 channels. With ten or fewer, this is no quicker than trying each in turn,
  though it's still checked.
- Two wrong answers about one lamp can put it on the wrong channel with no warning. For a lamp on
  two of forty channels, they're put right in only 62% of cases, and in 9% it passes for sound.
- A bulb that blows late in the rounds leaves a suspect, so it's retested on that and not with every
  channel on. It can end as "Follows no channel".
- A lamp that lights at random, as on a sensor, isn't always caught. Of 1,000 among forty channels,
  about 200 get a channel, and about 165 are called crossed.
- Retests have no cap, so the only way to give up on a lamp is to remove it. One that lit at random,
  and was mostly lit, took 138 among 150 channels.
- The page can't tell a repair from a second look. If you only answer a repaired lamp's rounds
  again, its old retests can keep its old fault.
- Tabs can't hear each other while the browser's storage is full or blocked. The page says that it
  couldn't save, and each tab knows only of its own answers and confirmations.
- The browser keeps one job. Save it to a file to keep more, or to move it to another device.
- A count can be up to 50, and a larger number stays in the name. "GU10x4" and "Spotx3" are one lamp
  each, "Exit X2" is two, and a second "PAR 38" becomes "PAR 39".
- The browser's Find sees only the rows of a long schedule that are near the screen.
- With high-contrast colors, a lit round has no dot, and a channel that's on is only bold.
- Stet's pages are experimental, and this one has been tried only in Chromium.

## The code

The code is in site/src, and `stet release` writes the site to site/dist.

| Files | What they have |
|-|-|
| plan, wiring, evidence, verdict, retest | The patterns and the verdicts. The rule is `decide` in verdict, and the lemmas are in proofs/. |
| job, job/, names, practice | The house, its answers, and editing and reading it |
| walk, question, trip, itinerary, confirmation | What's asked next, and what the dimmers are set for |
| findings, schedule, channel_lists | The results, and their words |
| state, navigation, session, echo, commands | The page's state and keys. No file above has a var or a view. |
| app, views/ | The screens |

A file's tests are beside it. Those that span files are in tabs.tests, repairs.tests and
phone.tests, and the shared helpers are in helpers.tests and page_helpers.tests.

The page uses Stet's look, data table, sortable lists, undo, tabs, dialogs, toasts, shortcuts, icons
and file button. It leaves out widgets/menus, since its few commands fit on the page as buttons. The
rows of dots and the channel boards are drawings, with nothing to sort, so they aren't data tables.
