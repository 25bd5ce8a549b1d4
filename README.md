# Which Channel Is That Lamp

A web page that finds which unlabeled dimmer channel feeds each lamp of a house. Forty channels
take eleven rounds of "lit or dark?", and a mistaken answer or crossed wiring gets caught. There's
no server, and the job is kept in the browser. It's written in Stet, whose pages are experimental,
and it has been tried only in Chromium.

## Using it

1. **House.** Give the number of channels, and list the lamps by room, in walking order.
2. **Rounds.** Switch on the channels that it shows, and say whether each lamp is lit. The keys are
   C when the channels are set, L for lit, D for dark, and S to skip a lamp until later.
3. **Retests.** A lamp that fits no channel's pattern gets a few questions of its own.
4. **Schedule.** Print the channels and the faults, or download them as CSV.

To try it without a ladder, open the practice house, which has a crossed lamp, a dead one and one
that's always live. Pick a lamp in the schedule's picture to see its answers or to test it again.

    stet run --watch    # serves it at http://127.0.0.1:8080, with Node 22.15 or later
    stet test           # runs the tests, some of them in Chromium
    stet prove          # proves the claims
    stet release        # writes the site to site/dist

## How it decides

Each channel is on in its own pattern of rounds, and any two patterns differ in at least four.
Nothing is believed until it has been seen twice. A channel is ruled out when the lamp has been dark
twice with that channel on. It's a feed when the lamp has been lit twice with no other suspect on.
If every channel gets ruled out, each is given one more chance before the lamp is called a fault.

| Channels | 1–7 | 8 | 9 | 10–30 | 31–66 | 67–72 | 73–150 |
|-|-|-|-|-|-|-|-|
| Rounds | 7 | 8 | 9 | 10 | 11 | 12 | 13 |

Eight rounds would catch one slip among forty channels, but a slip about a crossed lamp could then
spell a third channel's pattern. The extra rounds keep the rule for every lamp. With ten channels
or fewer, they make this no quicker than trying each in turn, though it's still checked.

## The rules that it keeps

**Proved,** of the verdict that `judge` in site/src/verdict.stet gives for any answers:

- One wrong answer about a lamp, in a round or a retest, never puts it on the wrong channel. If the
  verdict names a channel, or several crossed ones, those are exactly the ones that feed it. That
  holds whether the lamp is really dead, always live, or fed by any number of channels.
- One wrong answer never gets a lamp that's on one channel reported as a fault.
- A lamp that was dark in every round, or lit in every round, is reported as that fault.
- A lamp that follows a channel's pattern, and hasn't been retested, is put on that channel. Each
  lamp is judged by its own answers, so several may share a channel.
- Any other lamp is put on a channel only after a retest has shown it lit by that channel alone.

It's also proved that `Job.set_channel_count` erases the answers when the number changes.

These take it that a lamp is lit just when one of its feeds is on. A wrongly set dimmer counts as a
wrong answer about each lamp that it affects. Two wrong answers about one lamp are usually put
right, but that isn't promised.

**Checked whenever a plan is made,** and tested for every number of channels from 1 to 150: every
channel has a distinct pattern, and is on at least twice while any other is off. It's proved that no
plan can exist without passing that check.

**Only tested:**

- That the retests come to an end, and soon. With forty channels, one slip about a sound lamp takes
  at most two, and a lamp on two channels takes at most twelve if the answers are right.
- That each answer is filed under the right lamp and round, in walking order, and that none is taken
  until the channels are said to be set.
- The schedule, its CSV file, the pictures, saving, Undo, and everything else that the page draws.

## Choices that the brief left open

- Channels are numbered from 1, and there can be up to 150.
- A crossed lamp is a fault, and is also listed under each of its channels.
- A lamp that's sometimes lit, but that no channel accounts for, is a fault too.
- A room's name has to be its own in the house, and a lamp's in its room, so a repeat is numbered.
- The browser keeps one job. Save it to a file to keep more, or to move it to another device.

## The code

In site/src, the rules are in plan, wiring, evidence, verdict and retest, with lemmas in proofs/.
The house and the walk are in job, names, walk, findings, schedule and practice. None of those has a
var or a view. The page's state is in state and session, and its screens are in views/.

It uses Stet's look, data table, sortable lists, undo, tabs, dialogs, toasts, shortcuts, icons and
file button. It leaves out widgets/menus, since its few commands fit on the page as buttons. The rows
of dots and the channel boards are drawings, with nothing to sort, so they aren't data tables.
