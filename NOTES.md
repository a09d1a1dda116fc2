# Notes

[README.md](README.md) explains the terms that are used here.

## Open questions
None.

## Rules that must always hold
1. Newly assigned caps, in whole cents, never total more than the estimated money left, and caps stand
   by choice only if they're affordable. A cut waits for a slow poll only while that can't overspend the
   month.
2. A revised figure replaces the earlier one, and is never counted twice.
3. The pacer never resumes a campaign that a person paused.
4. Money that a platform hasn't reported yet is never treated as unspent, once its campaign has been
   reached.
5. We stop paying for visits to a broken page, and no platform holds up the probes. A resume is only sent
   while the page is judged working, and the campaign's cap doesn't call for a pause.
6. The statement adds up: confirmed, estimated and remaining money make each line's budget, and the
   lines, with Unassigned, make the monthly budget.
7. No cap that the pacer sends, or chooses to leave standing, is above its campaign's ceiling.
8. Pooled money is never given out twice: a round's new caps total no more than today's money, less what
   those sitting out have spent today. While one of those has an unreported hour under a cap today, that
   whole cap is held back from the others. Holding back applies only to new caps. Once a day's caps are in
   place, a cap that would stand by the statement does stand, on any day.
9. A minimum never gives money to a campaign that sits out or has a share of 0, or on a day whose weight
   is 0.

## Other rules

### Figures and estimates
- Each month starts afresh. Nothing carries over, and revisions to an earlier month are ignored.
- Of two figures with the same revision, the later to arrive counts. A report with a negative figure,
  or one over 100 billion, is refused whole.
- Today's unreported spending is estimated as if what's left of the cap were spent evenly until
  midnight. Once the day is over, it counts as having spent any cap that it ran under for an unreported
  hour in all. Reports then give back whatever wasn't spent.
- In dividing a pool's money for today, a campaign that sits out counts as having spent a sixtieth of its
  whole cap in each unreported minute, up to that cap, and never less than the statement says. So a report
  that covers part of its last hour gives back only what the rest of that hour couldn't have spent.
- In a pool's statement, nothing limits the Remaining of a campaign with no ceiling, even if no day with a
  weight is left.

### New caps
- Without pooling, a campaign's part is today's part, by the curve, of the money that it had left this
  morning, rounded down. Paused campaigns get caps too. What one campaign overspends is taken from the
  others, in proportion to what they have left. Together the caps have to fit in what was left this morning.
- Caps that have to fit in less money are scaled down in proportion, as far as their minimums allow.
- Until a campaign has had a report, its cap is cut as its estimate requires, but is never raised, even
  from 0. So a platform has to give a new campaign a report with no days, and not an error.

### Caps that stand
- That a day's caps are in place is remembered across a restart, and so is an unmet raise.
- A cap that's below its minimum, or was set by hand, stands like any other. Otherwise it's replaced.
- A round whose new caps would total more than the standing ones is a raise, and replaces them all, unless
  a raise is unmet.
- The one cut falls on a campaign that has the shortfall unspent. It's the one whose cut leaves the least
  unspendable, or the first in the config on a tie, but one that would be left below its minimum comes
  last. If none can cover it, or the month is already overspent, all are cut to fit.
- While the others stand, a cap above its ceiling is replaced by the cap that its campaign is due, scaled
  down if such caps don't fit in the money left. Any shortfall is worked out after that, and the one cut
  has to fit beside them.
- Only the latest raise that was sent today can be unmet, whether its answer was an error, a lower cap or
  nothing. If the caps that are due don't all fit, each poll then only raises those that are below them, as
  far as they fit. Refused raises come last, and are picked in the config's order if they can't all be
  tried. A cap above what it's due is cut to that only if it can't be afforded with the raises taken, and
  the round would have been a raise. A round that cuts for a shortfall or a ceiling tries no raise.
- Under rule 8, the statement also decides whether the one cut is enough, whether a refused raise is still
  due, and which caps may be cut for it. The raise itself gets none of what's held back.

### Slow and failing platforms
- If a cut fails, the other new caps are trimmed to fit, and none is higher than it would have been. If it
  was a cut that left other caps standing, a new round decides for them as soon as it has failed. While
  it's only slow, they wait for it, at most until the next poll.
- A slow platform holds up the others for at most 2 seconds at each step: the poll, the cuts and the
  raises. After that it counts as out of reach until it has finished, and then the caps are looked at
  and the statement is printed again. If it's still busy when a poll is due, it sits that one out.
- The exception is a round that would cut a cap while a poll is slow, when the day's caps would stand or
  take the one cut if it were quick. It waits for that poll, and the statement is printed meanwhile. It
  stops waiting 2 seconds before the campaigns in reach, at a whole cap an hour, could use up the room.
- A cap that was sent but not confirmed may have been set, so all of it is held back from the other
  campaigns until that one is polled again, even across a restart. But beside an unmet raise, the others'
  caps stand if they're affordable with it taken. A resume that wasn't confirmed counts as spending until
  the pacer next checks that campaign against its page.

### Refused cuts
- A cut is refused if the platform answers with an error or a higher cap, or doesn't answer in time.
  It's tried again at each poll, and the campaign is paused at the first refusal by which today's
  confirmed and estimated spending has reached that cap. A refused cap of 0 pauses it at once.
- That pause ends once the cut is taken or no longer needed, or today's spending is below the cap being
  asked for. The campaign is then resumed at the next probe that finds its page judged working. On a
  new day it stays paused until that day's cap has been asked for, or found to need no cut.
- The statement and the log call that pause `paused: cap refused`. A person's pause shows instead, and
  so does a page that was judged broken, until it's judged working. So a campaign whose cut to 0 was refused
  while its page was broken is then `paused: cap refused`, until a poll finds no need for that cut.

### Pages and pauses
- A probe passes if it gets a 2xx status and the expected text within 10 seconds and 10 redirects. A
  redirect may lead to the page's own site or to a public address, and its bytes are percent-encoded if
  they aren't UTF-8. Each probe is a new visitor. Scripts on the page aren't run.
- A cookie replaces the one with its name and domain, whatever their paths, and an empty `Domain` is
  ignored. If its `Max-Age` is 0 or less, or it has none and its `Expires` has passed, it only removes that
  one. A lifetime that a browser couldn't read is ignored.
- A resume that was sent before a probe failed may finish, but isn't tried again.
- A page that's used on several platforms is probed and judged separately for each.
- If a person resumes a campaign whose page is still broken, or that's still at a refused cap, the
  pacer pauses it again.

### Saved accounts and restarts
- The accounts are saved after each poll, before a raise, a resume or a pause for a refused cap, and
  when `run` stops. So `statement` can be a poll behind, but a kill loses no spending that the pacer set
  going. Those changes go ahead unsaved if the disk fails or takes over 5 seconds, and a poll's save is
  given 30.
- Probes aren't remembered across a restart. The pacer's own pauses are, because the platform has them,
  and their reasons and the refused cuts are in the accounts.
- A campaign can be renamed freely. If one that has spent money this month leaves the config, or its
  platform is renamed, `run` and `statement` refuse until it's put back or `--forget-removed` is passed.
  To wind a campaign down, give it a share of 0.
- Only one `run` can use a data folder. It won't start on damaged accounts, but it carries on if it
  can't save them or can't print. While nobody reads its log, 1 MB of lines wait, and the rest are
  dropped and counted.
