# Notes

## Open questions
None.

## Rules that must always hold
1. Newly assigned caps, in whole cents, never total more than the estimated money left, and caps stand
   by choice only if they're affordable. A cut waits for a slow poll only while that can't overspend the
   month.
2. A revised figure replaces the earlier one, and is never counted twice.
3. The pacer never resumes a campaign that a person paused.
4. Money that a platform hasn't reported yet is never treated as unspent, once its campaign has been
   reached.
5. We stop paying for visits to a broken page, and don't start again until it works. A resume is only
   sent while its page is judged working, and no platform holds up the probes.
6. The statement adds up: confirmed, estimated and remaining money make each line's budget, and the
   lines, with Unassigned, make the monthly budget.
7. The pacer resumes a campaign only when neither its page nor its cap calls for a pause.
8. No cap that the pacer sends, or chooses to leave standing, is above its campaign's ceiling.
9. Pooled money is never given out twice: a round's new caps total no more than today's money, less what
   those sitting out have spent today. While one of those has an unreported hour under a cap today, none
   of that cap is given to the others.
10. A minimum never gives money to a campaign that sits out or has a share of 0, or on a day whose weight
    is 0.
11. Holding back what a paused campaign may have spent never replaces caps that would otherwise stand on
    the last day.

## Other rules
- Without pooling, a campaign's cap is today's part, by the curve, of the money that it had left this
  morning, rounded down, and raised to its minimum or lowered to its ceiling. Paused campaigns get caps
  too, but one that sits out has no minimum. What one campaign overspends is taken from the others, in
  proportion to what they have left. Together the caps have to fit in what was left this morning.
- With pooling, a campaign's cap is its part of today's money, which is divided among those that don't sit
  out: one common rate times its share, raised to its minimum or lowered to its ceiling. The statement's
  Remaining divides the pool's money left in the same way, but without the minimums. There a campaign
  with no ceiling has no limit, even if no day with a weight is left.
- Caps that have to fit in less money are scaled down in proportion, but none below its minimum while the
  minimums themselves fit.
- A campaign sits out while its status is `paused by a person` or `paused: page broken`. If its cut to 0
  is refused, then once its page works it's `paused: cap refused` until a poll finds no need for that cut.
- A cap that a person sets by hand is replaced, unless the next two rules leave it standing.
- The money left is net of today's spending, and a newly assigned cap counts whole. A cap that's left
  standing isn't newly assigned.
- Once a day's caps are in place, they aren't all cut merely so that new ones fit. If what they can still
  spend fits, they stand. Otherwise one campaign that has the shortfall unspent is cut by that much, or
  to the money left if that's lower. It's the one whose cut leaves the least unspendable, or the first
  in the config on a tie, but one that would be left below its minimum is chosen only if no other can be.
  If none can cover it, or the month is already overspent, all are cut to fit. A cap that's below its
  minimum stands like any other.
- A cap above its ceiling never stands. While the others do, it's replaced by the cap that its campaign
  is due, scaled down if such caps don't fit in the money left. Any shortfall is worked out after that,
  and the one cut has to fit beside them.
- A day's caps are in place once each campaign that isn't out of reach has been through a round that
  day, and took its cut or needed none. That's remembered across a restart. A round whose new caps would
  total more than the standing ones is a raise, and replaces them all.
- That's not so while a campaign is due a raise and hasn't taken the latest that it was sent today, whether
  the answer was an error, a lower cap or nothing. That's remembered across a restart. If the caps that are
  due don't all fit, each poll then only raises those that are below them, as far as they fit. Refused
  raises come last, and are picked in the config's order if they can't all be tried. A cap above what it's
  due is cut to that only if it can't be afforded with the raises taken, and the round would have been a
  raise. A round that cuts for a shortfall or a ceiling tries no raise.
- Caps are looked at after each poll and at midnight. Cuts are sent before raises. If a cut fails,
  the other new caps are trimmed to fit, and none is higher than it would have been. If it was a cut
  that left other caps standing, a new round decides for them as soon as it has failed.
  While it's only slow, they wait for it, at most until the next poll.
- A cut is refused if the platform answers with an error or a higher cap, or doesn't answer in time.
  It's tried again at each poll, and the campaign is paused at the first refusal by which today's
  confirmed and estimated spending has reached that cap. A refused cap of 0 pauses it at once.
- That pause ends once the cut is taken or no longer needed, or today's spending is below the cap being
  asked for. The campaign is then resumed at the next probe that finds its page judged working. On a
  new day it stays paused until that day's cap has been asked for, or found to need no cut.
- The statement and the log call that pause `paused: cap refused`. A person's pause shows instead, and
  so does a page that was judged broken, until it's judged working.
- A slow platform holds up the others for at most 2 seconds at each step: the poll, the cuts and the
  raises. After that it counts as out of reach until it has finished, and then the caps are looked at
  and the statement is printed again. If it's still busy when a poll is due, it sits that one out.
- The exception is a round that would cut a cap while a poll is slow, when the day's caps would be spared
  if it were quick. It waits for that poll, at most until the next is due, and the statement is printed
  meanwhile. It stops waiting 2 seconds before the campaigns in reach, at a whole cap an hour, could use up
  the money left beside what the others may spend. It doesn't wait if a cap is above its ceiling.
- A cap that was sent but not confirmed may have been set, so all of it is held back from the other
  campaigns until that one is polled again, even across a restart. But beside a raise that hasn't been
  taken, the others' caps stand if they're affordable with it taken. A resume that wasn't confirmed
  counts as spending until the pacer next checks that campaign against its page.
- A campaign that can't be reached keeps its cap, and what it could still spend today is held back from
  the others.
- Until a campaign has had a report, its cap is cut as its estimate requires, but is never raised, even
  from 0. So a platform has to give a new campaign a report with no days, and not an error.
- Today's unreported spending is estimated as if what's left of the cap were spent evenly until
  midnight. Once the day is over, it counts as having spent any cap that it ran under for an unreported
  hour in all. Reports then give back whatever wasn't spent.
- In dividing a pool's money for today, a campaign that sits out counts as having spent a sixtieth of its
  whole cap in each unreported minute, up to that cap, and never less than the statement says. So a report
  that covers part of its last hour gives back only what the rest of that hour couldn't have spent.
- That's only for new caps. Once a day's caps are in place, they stand, or take just the one cut, whenever
  they would if each campaign that sits out had spent only what the statement says. Whether a refused raise
  is still due is judged that way too, and trying it again cuts only caps that it would cut then. The raise
  itself gets none of what's held back.
- The month can still be overspent if a platform ignores a cap that it has confirmed, refuses both a
  cut and the pause, revises a figure upward too late to make up for it, or goes on spending while the
  pacer is stopped or can't reach it. A campaign that spends fast and reports late can pass a refused cap
  by much more than one poll's spending, and overspend the month too. So can a pool, if a campaign that
  sits out spent its cap within the hour. If minimums use up the budget early, the old caps still spend
  from midnight until their cuts arrive.
- Each month starts afresh. Nothing carries over, and revisions to an earlier month are ignored.
- Of two figures with the same revision, the later to arrive counts. A report with a negative figure,
  or one over 100 billion, is refused whole.
- A probe passes if it gets a 2xx status and the expected text within 10 seconds and 10 redirects. A
  redirect may lead to the page's own site or to a public address. Each probe is a new visitor, who keeps
  cookies from one redirect to the next. Scripts on the page aren't run. It sends a browser's `Accept`
  header, and percent-encodes a redirect's bytes if they aren't UTF-8.
- A cookie replaces the one with its name and domain, whatever their paths, and an empty `Domain` is
  ignored. If its `Max-Age` is 0 or less, or it has none and its `Expires` has passed, it only removes that
  one. A lifetime that a browser couldn't read is ignored.
- A resume that was sent before a probe failed may finish, but isn't tried again. A page that was judged
  broken counts as broken until it's judged working, so a slow platform still gets its pauses.
- A page that's used on several platforms is probed and judged separately for each.
- Probes aren't remembered across a restart. The pacer's own pauses are, because the platform has them,
  and their reasons and the refused cuts are in the accounts.
- If a person resumes a campaign whose page is still broken, or that's still at a refused cap, the
  pacer pauses it again.
- A campaign can be renamed freely. If one that has spent money this month leaves the config, or its
  platform is renamed, `run` and `statement` refuse until it's put back or `--forget-removed` is passed.
  To wind a campaign down, give it a share of 0.
- Only one `run` can use a data folder. It won't start on damaged accounts, but it carries on if it
  can't save them or can't print. While nobody reads its log, 1 MB of lines wait, and the rest are
  dropped and counted.
- The accounts are saved after each poll, before a raise, a resume or a pause for a refused cap, and
  when `run` stops. So `statement` can be a poll behind, but a kill loses no spending that the pacer set
  going. Those changes go ahead unsaved if the disk fails or takes over 5 seconds, and a poll's save is
  given 30.
