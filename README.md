# Campaign Spending Pacer

Makes a monthly advertising budget last the month, and pauses campaigns whose sign-up pages have
stopped working, or that have spent a cap which their platform refused to set. It polls the platforms
for their late and revised figures, estimates what they haven't reported yet, sets daily caps along a
weekday curve, and prints a running statement:

    Statement for January 2027, as of Jan 7 14:11 UTC
    Campaign    Budget  Confirmed  Estimated  Remaining  Daily cap  Reported     Status
    spring    2,000.00     155.18       3.02   1,841.80     101.23  Jan 7 11:11  paused: page broken
    brand     1,000.00     155.18       3.02     841.80      46.69  Jan 7 11:11  running
    Total     3,000.00     310.36       6.04   2,683.60

## Try it

    stet build
    python3 demo/fake_platform.py &
    tmp/main --config demo/pacer.json run

Then, in another terminal:

    curl -X POST http://127.0.0.1:8700/pages/spring    # breaks the page, or mends it again
    tmp/main --config demo/pacer.json pause brand
    tmp/main --config demo/pacer.json statement

| Command | What it does |
|-|-|
| `run` | Paces and probes until it's stopped. Statements go to standard output, and changes and problems to standard error |
| `statement` | Prints a statement from the accounts that `run` last saved, with estimates up to now |
| `pause CAMPAIGN` | Pauses a campaign in a person's name, even one that the pacer has already paused. Resume it on its platform |

`--config FILE` defaults to pacer.json, and `--data FOLDER` to data. `--tokens FILE` names a file with
a line such as `https://ads.example TOKEN` for each platform, whose token is sent as a bearer token.
The exit code is 2 for a mistake in the options, the config or the tokens, 101 if `run` stops after a
reader stalled partway through a statement, and 1 for any other failure.

## The config

[demo/pacer.json](demo/pacer.json) is an example. Restart the pacer after you change it.

| Field | Meaning | Default |
|-|-|-|
| `monthly_budget` | For all the campaigns together, such as 3000.00 | |
| `pooled` | Whether money that one campaign can't spend goes to the others. See [Pooling](#pooling) | `false` |
| `time_zone` | Where days and months begin. The platforms have to use the same one. Its rules are built in, so rebuild if they change | `UTC` |
| `weekday_curve` | A whole-number weight for each of `mon` to `sun` | all 1 |
| `poll_seconds`, `probe_seconds` | How often to poll the platforms, and to probe each page | 300, 60 |
| `platforms` | Each platform's name and address | |
| `campaigns` | Each has a `name`, a `platform`, its `id` there, and a `page` | |
| a campaign's `share` | Its whole-number weight in the budget | 1 |
| a campaign's `min_daily_cap` | Its minimum, written like the budget, and no more than its ceiling. See [Minimums](#minimums) | 0 |
| a campaign's `max_daily_cap` | Its ceiling, written like the budget. It's never given a higher cap, and one that's found above it is cut, even on the last day | none |
| a campaign's `page_must_contain` | Text without which the page counts as broken | none |

The text is looked for in the page's source, and again once that has been decoded by its declared
charset (UTF-8 if none) and its character references have been read. So `Sign up & save` is found in
`Sign up &amp; save`. Case, spacing and tags still have to match: it isn't found in
`<b>Sign up</b> &amp; save`, and `&nbsp;` isn't an ordinary space.

## Pooling

Without pooling, each campaign keeps its share of the month, even if it's paused or held at its ceiling.
With `"pooled": true`, which can be switched in mid-month, the campaigns draw on one pool:

- Today's money is today's part, by the curve, of what they had left together this morning.
- A campaign sits out while it's paused by a person or for a broken page, but not for a refused cap. Its
  cap is set to 0, and what it has spent today comes off today's money.
- The others divide the rest by their shares. One whose part would pass its ceiling gets its ceiling, and
  the remainder is divided again. What nobody can take stays for later days. A share of 0 gets nothing.
- A campaign that comes back gets its part of today's money, and doesn't catch up on what it missed.
- A campaign that has never been reached keeps its monthly share out of the pool, and one that's out of
  reach counts as it was last seen. A part that can't be given goes to nobody else today.

So with 1,000.00 a day and shares of 5, 3 and 2, pausing the first campaign as a day begins gives the
others 600.00 and 400.00. A ceiling of 60.00 on the third gives caps of 587.50, 352.50 and 60.00.

**A campaign that you resume by hand spends nothing until the next poll,** since its cap is still 0. On
the month's last day, caps stand if new ones wouldn't fit in the money left. A campaign that begins to sit
out may then keep its cap, and one that comes back may stay at 0.

The statement divides the pool's money left in the same way, to give each campaign's Remaining. Its limit
there is its ceiling for each day from today that has a weight, less today's spending. Its Budget is what
it has spent and what remains. Money that nobody can take is on a line `Unassigned`, and so is an
overspend of the pool, as a negative amount.

## Minimums

A campaign whose part for the day is below its `min_daily_cap` gets that minimum as its cap.

- Without pooling, the extra comes out of its own budget, so its later parts are smaller. The minimum
  still applies once that budget is gone, and the overspend is then taken from the others.
- With pooling, the others make room. Each part is one common rate times the campaign's share, raised to
  its minimum or lowered to its ceiling. So with 1,000.00 a day and shares of 5, 3 and 2, a minimum of
  280.00 on the third gives caps of 450.00, 270.00 and 280.00.
- A minimum doesn't apply on a day whose weight is 0, to a share of 0, or to a campaign that sits out
  because it's paused by a person or for a broken page. That's so with or without pooling.
- A campaign that has had no report isn't raised to its minimum.
- The statement's Budget and Remaining take no account of minimums.

**The budget comes before a minimum.** When caps have to be scaled down to fit, the others give way first.
But minimums that total more than the money left, or than a pool's money for today, are scaled down too,
and a campaign with none then gets 0. Without pooling, a minimum that's too high for its share can use up
the whole budget before the month ends.

## What a platform has to answer

| Request | Its body | The answer |
|-|-|-|
| `GET /campaigns/ID` | | The campaign: `{"paused": true, "paused_by": "ann", "daily_cap_cents": 4800, "version": 7}` |
| `GET /campaigns/ID/spend?month=2027-01` | | `{"reported_through": "2027-01-02T06:00:00Z", "days": [{"date": "2027-01-01", "cents": 4750, "revision": 3}]}` |
| `PUT /campaigns/ID/cap` | `{"daily_cap_cents": 5000}` | The campaign |
| `PUT /campaigns/ID/status` | `{"paused": true, "paused_by": "pacer"}` or `{"paused": false}` | The campaign, or 412 if there's an `If-Match: "7"` and that's no longer its version |

Every change to a campaign, including a person's pause of one that's already paused, has to change its
`version`. A person's pause has to replace `paused_by`. A cap covers the whole day and stays until
it's changed, and a cap of 0 spends nothing. A day's `revision` rises when its figure changes, and
`reported_through` says how far the figures go.

## Limits

- There's one platform protocol, so each real platform needs an adapter to it. There's one token for an
  address, chosen by scheme, host and port, so two accounts need adapters on different ports.
- A campaign that has never been reached counts as having spent 0, and its share isn't divided among the
  others. A deleted one counts as spending its cap every day, if it was running when it was last seen.
  `--forget-removed` drops its real spending along with that estimate.
- New caps have to fit in the whole budget's money left, which includes the share of a campaign that has
  never been reached. None of that share is in a pool's money for today. But on the last day it can cover
  for a refused cut, or for a campaign that comes back after the others have spent its part. Without
  pooling, it helps to pay for another's overspend, including one that a minimum causes.
- A shortfall on the last day doesn't come first from a campaign that sits out. Its standing cap counts as
  spendable, since it may be resumed. So a running campaign can be cut while a paused one keeps its cap,
  or the paused one is cut to more than 0.
- On the last day, or an earlier one with little money left, caps stand if new ones wouldn't fit. So a
  campaign that's given a minimum then, or comes back, may stay below it, and one that begins to sit out
  may keep a cap that its minimum gave it. The one cut for a shortfall goes below a minimum if no other
  campaign can cover it without that.
- Without pooling, a paused campaign keeps its share for later days.
- Newly assigned caps are one round's, against the money left when it began. A slow platform may still
  be working through them after that has changed, and they're looked at again when it has finished.
- A refused cut on the last day can leave money unspent, though it overspends nothing. If the one cut for
  a revision gets an error, its whole cap is held back: after one cent at noon that stops the other
  campaigns, and 249.99 of a day's 1,000.00 goes unspent. If the day's first cut is refused, its caps
  never count as in place, so each poll cuts them all to fit: with one stuck at 600.00 for 500.00, 516.48
  goes unspent.
- A pacer that missed the last day's midnight only spares the caps that it finds if they're affordable
  and none is above its target. Otherwise they're all replaced, which from noon on stops the campaigns.

## What's proved

These follow the rules in [NOTES.md](NOTES.md).

1. **Caps.** Each round has one plan, and no cap that's handed to a platform's task is above the plan's,
   whichever cuts fail. The plan totals no more than the estimated money left when it was made, after
   holding back what stuck campaigns may spend. A campaign is stuck if a call about it has failed or its
   platform is still busy, and the plan covers all the others. Raises aren't handed out while one of the
   plan's cuts is stuck. A task sends only the caps in its job, and no other code sends one. A round
   only chooses to leave caps standing if what they can still spend fits, counting the cuts that it makes.
   Once the day's caps are in place, a lower total that's scaled down to fit replaces them all only if
   the month is overspent, or they're unaffordable after any cuts to ceilings and no one campaign can
   cover that. With no cap above its ceiling, the one cut has the size in NOTES.md, and goes below a
   minimum only if any other campaign's would. Of the cuts that are alike in that, no other would let
   more be spent, nor an earlier one as much. The other caps' exact sizes, when a day's caps count as in
   place, the new round after such a cut fails, that caps do get sent, a task's picking up its job and
   reporting its failures, and how long a slow platform is waited for are only tested.
2. **Revisions.** A report goes to its own campaign's account and changes no other. Each of the month's
   days then has just one figure, that of its highest revision, and a repeated report changes none. A
   line's confirmed money is the sum of those figures, with each day counted once. Reading a report's
   JSON, and saving and loading the accounts, are only tested.
3. **A person's pause.** The pacer only resumes a campaign, or pauses it in its own name, if the look
   that it took first showed no pause of a person's, and it gives that look's version as `If-Match`.
   Building the request from that, and that a pause made after the look then stands, are only tested.
4. **Unreported money.** Any unreported stretch for which the history has a campaign running is
   estimated at no less than its even part of what's left of that cap, whatever pauses came before or
   after. Once the day is over, a stretch of an hour takes the whole cap. Reported time isn't
   estimated, and an estimate never takes a day above the highest cap of its unreported time. The
   history has the higher cap between two looks, and loses nothing about the unreported past to a new
   look, a report or a clock that's set back. A line's estimate is the sum of its days'. The page
   watcher's look doesn't cancel an unconfirmed raise, nor does a poll that still shows the pacer's pause
   cancel a resume. That each look and each change reaches the history, that a raise or a resume is saved
   before it's sent, and that an hour in several pieces takes the cap, are only tested.
5. **Pages.** A page is judged broken just when its latest probe and at least three of the last five
   failed, and working just when the last three passed. The pacer pauses only for a page that's judged
   broken or a refused cap that's been reached. When it looks up a running campaign with either, it does
   ask for the pause. The probing, finding the text, and which campaigns are looked up and when, are
   only tested.
6. **The statement.** Each line has its own campaign's spending and, without pooling, a budget within
   a cent of its share. The budgets, with what's unassigned, add up to the monthly one, and each line's
   confirmed, estimated and remaining money add up to its own. In a pool, no campaign's Remaining is
   negative, and one that sits out has 0. The others' exact amounts, writing the amounts out and laying
   out the table, with its Unassigned line, are only tested.
7. **Resuming.** The pacer resumes a campaign only if its page is judged working and its cap is judged
   clear, and it does ask to when it looks up one of its own pauses and finds both. A cap is judged
   clear just if the account has no refused cut to a lower one, or that cut is today's and today's
   spending is below what it asked for. Noting a refusal, dropping it when it's taken or no longer
   needed, keeping it across a restart, and which reason is shown for a pause are only tested.
8. **Ceilings.** No cap that's handed to a platform's task is above its campaign's ceiling, and a round
   leaves none standing above it unless that campaign is stuck. Reading the ceiling from the config is
   only tested.
9. **Pooling.** A round's new caps total no more than today's money, less what those sitting out have
   spent today. A campaign that sits out, has a share of 0 or has never been reached has no part of that,
   and the parts add up to all of it unless every other campaign is at its ceiling. The function that
   divides it keeps each part within a cent of one common rate for each share, raised to its floor or
   lowered to its limit. The curve's part for today, that it's divided by the right shares, that each
   campaign then gets its own part as its cap, and that this happens by the next poll are only tested.
10. **Minimums.** When a round plans new caps for all, each campaign that isn't stuck and has had a report
    gets at least the minimum that applies to it, if the minimums fit in the money left, after what's held
    back, and in a pool's money for today. In such a round, a campaign that sits out or has a share of 0
    gets nothing in a pool, and otherwise no more than its own part. On a day whose weight is 0, no cap
    above 0 is planned, or left standing unless it's stuck. A campaign with no report is never planned a
    raise. With no minimums, the day's parts and any scaling down are those of the plain division.
    Reading the minimum from the config, a day's weight, the size of a campaign's own part, that it's
    raised no further than its minimum, that minimums are kept when a plan is trimmed or caps are cut to
    their ceilings, how minimums that don't fit are scaled, that the division ends, and that the
    statement ignores minimums are only tested.

Everything else is tested, mostly by running the whole program against fake platforms: for a simulated
month, with late reports and revisions; in other time zones, across midnights and changes of the
clocks; with platforms that are slow or never answer; and with kills, power cuts, bad disks and flaky
services. Scripts run the built program on 2,000 campaigns, with their cuts refused, in a pool, with
minimums, on a 16 MB page, and with output that nobody reads. It hasn't been run against a real platform.

The ranges of amounts are checked as they come in, and sums are checked for overflow at run time. So is
that a busy platform isn't handed more caps. The proofs are about calls that return, and don't rule out
a panic.
