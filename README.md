# Campaign Spending Pacer

The pacer is a command for a marketing team. It makes a monthly advertising budget last the month, and
stops the team paying for visits to a sign-up page that doesn't work.

Advertising platforms report spending late, and revise their figures afterward. The pacer keeps asking for
those figures, and estimates what hasn't been reported yet. It then sets each campaign's *cap*, which is
the most that its platform may spend on it in a day. It pauses a campaign whose page has stopped working,
or that has spent a cap which its platform refused to set. It never resumes one that a person paused.

## Try it

Build the pacer, start a pretend platform, and run the pacer against it:

    stet build
    python3 demo/fake_platform.py &
    tmp/main --config demo/pacer.json run

It prints a statement every 10 seconds. In another terminal, in the same folder, break one campaign's page
and pause the other by hand. Then wait before you ask for a statement, because it shows what `run` last
saved, and in this demo that can be 10 seconds old.

    curl -X POST http://127.0.0.1:8700/pages/spring
    tmp/main --config demo/pacer.json pause brand
    sleep 15
    tmp/main --config demo/pacer.json statement

Both campaigns are now paused. Your amounts will differ, since they depend on the date.

    Statement for January 2027, as of Jan 8 00:49 UTC
    Campaign    Budget  Confirmed  Estimated  Remaining  Daily cap  Reported     Status
    spring    2,000.00     165.82       3.02   1,831.16      70.46  Jan 7 21:49  paused: page broken
    brand     1,000.00     165.82       3.02     831.16      32.00  Jan 7 21:49  paused by a person
    Total     3,000.00     331.64       6.04   2,662.32

The same `curl` mends the page, and the pacer then resumes spring. To finish, press Ctrl-C in the first
terminal, and stop the pretend platform there with `kill %1`.

## The commands

| Command | What it does |
|-|-|
| `run` | Sets the caps and watches the pages until it's stopped. Statements go to standard output, and changes and problems to standard error |
| `statement` | Prints a statement from the accounts that `run` last saved, with estimates up to now |
| `pause CAMPAIGN` | Pauses a campaign in a person's name, even one that the pacer has already paused. Resume it on its platform |

`--config FILE` defaults to pacer.json, and `--data FOLDER` to data. `--tokens FILE` names a file with
a line such as `https://ads.example TOKEN` for each platform, whose token is sent as a bearer token.
The exit code is 2 for a mistake in the options, the config or the tokens, 101 if `run` stops after a
reader stalled partway through a statement, and 1 for any other failure.

## How it works, and the terms used below

A *poll* asks a platform for its campaigns' settings and figures. A *probe* visits a sign-up page, as a
customer would. The *money left* is the month's budget, less all that's confirmed or estimated so far,
including today.

Each day, a campaign is *due* a cap. That's its part of the money that was left this morning, spread over
the rest of the month by the *curve*, which gives each weekday a weight. The config can also give a campaign
a *minimum* and a *ceiling*, which are the lowest and the highest cap that it should have.

A *round* is one look at all the caps, after a poll or at midnight. It usually gives each campaign the cap
that it's due. It sends the *cuts*, which lower a cap, before the *raises*. A cap *stands* if the round
leaves it as it is. A day's caps are *in place* once each campaign that can be reached has been through a
round that day, and took its cut or needed none.

A new cap has to fit whole in the money left, even if part of it is already spent. So on the month's last
day, replacing the caps at noon would halve them, and stop every campaign. Instead, caps that are in place
stand as long as they're *affordable*, which means that what they can still spend today fits. If it doesn't,
as after a revision, the difference is a *shortfall*. The pacer then makes *the one cut*: it takes the whole
shortfall from a single campaign, and lets the other caps stand.

Four more terms describe a campaign that isn't running as usual:

- It *sits out* while it's paused by a person or for a broken page.
- It's *stuck*, or out of reach, if looking it up or changing its cap has failed, or if its platform is
  still busy. It keeps its cap for that round. The *room* for the others is the money left, less what the
  stuck ones may spend.
- It has a *refused cap* if its platform didn't take a cut. Once it has spent that cap, the pacer pauses it.
- It has an *unmet raise* if its platform didn't take a raise that it's still due.

[NOTES.md](NOTES.md) has the exact rules.

## The config

[demo/pacer.json](demo/pacer.json) is an example. Restart the pacer after you change it.

| Field | Meaning | Default |
|-|-|-|
| `monthly_budget` | For all the campaigns together, such as 3000.00 | |
| `pooled` | Whether money that one campaign can't spend goes to the others. See [Pooling](#pooling) | `false` |
| `time_zone` | Where days and months begin. The platforms have to use the same one. Its rules are built in, so rebuild if they change | `UTC` |
| `weekday_curve` | A whole-number weight for each of `mon` to `sun` | all 1 |
| `poll_seconds`, `probe_seconds` | How often to poll the platforms, and to probe each page | 300, 60 |
| `platforms` | Each platform's name and address | |
| `campaigns` | Each has a `name`, a `platform`, its `id` there, and a `page` | |
| a campaign's `share` | Its whole-number weight in the budget | 1 |
| a campaign's `min_daily_cap` | Its minimum, written like the budget, and no more than its ceiling. See [Minimums](#minimums) | 0 |
| a campaign's `max_daily_cap` | Its ceiling, written like the budget. It's never given a higher cap, and one that's found above it is cut, even on the last day | none |
| a campaign's `page_must_contain` | Text without which the page counts as broken | none |

The text is looked for in the page's source, and again once that has been decoded by its declared
charset (UTF-8 if none) and its character references have been read. So `Sign up & save` is found in
`Sign up &amp; save`. Case, spacing and tags still have to match: it isn't found in
`<b>Sign up</b> &amp; save`, and `&nbsp;` isn't an ordinary space.

A page is probed on schedule, however slow its platform is, and one failed probe stops any more resumes.
Like a browser, a probe sends `Accept`, follows redirects, and keeps or deletes cookies along the way.

## Pooling

Without pooling, each campaign keeps its share of the month, even if it's paused or held at its ceiling.
With `"pooled": true`, which can be switched in mid-month, the campaigns draw on one pool:

- Today's money is today's part, by the curve, of what they had left together this morning.
- A campaign that sits out has its cap set to 0, and what it has spent today comes off today's money. It
  counts as having spent any cap that it ran under for an unreported hour in all, so that much is *held
  back* until reports show what wasn't spent. The statement still shows the usual estimate. A campaign
  that's paused for a refused cap doesn't sit out.
- The others divide the rest by their shares. One whose part would pass its ceiling gets its ceiling, and
  the remainder is divided again. What nobody can take stays for later days. A share of 0 gets nothing.
- A campaign that comes back gets its part of today's money, and doesn't catch up on what it missed.
- A campaign that has never been reached keeps its monthly share out of the pool, and one that's out of
  reach counts as it was last seen. A part that can't be given goes to nobody else today.

So with 1,000.00 a day and shares of 5, 3 and 2, pausing the first campaign as a day begins gives the
others 600.00 and 400.00. A ceiling of 60.00 on the third gives caps of 587.50, 352.50 and 60.00.

**A campaign that you resume by hand spends nothing until the next poll,** since its cap is still 0. On
the month's last day, caps stand if new ones wouldn't fit in the money left. A campaign that begins to sit
out may then keep its cap, and one that comes back may stay at 0. Caps that would stand by the statement's
estimates do stand, whatever more a campaign that sits out may have spent.

The statement divides the pool's money left in the same way, to give each campaign's Remaining. Its limit
there is its ceiling for each day from today that has a weight, less today's spending. Its Budget is what
it has spent and what remains. Money that nobody can take is on a line `Unassigned`, and so is an
overspend of the pool, as a negative amount.

## Minimums

A campaign whose part for the day is below its `min_daily_cap` gets that minimum as its cap.

- Without pooling, the extra comes out of its own budget, so its later parts are smaller. The minimum
  still applies once that budget is gone, and the overspend is then taken from the others.
- With pooling, the others make room. Each part is one common rate times the campaign's share, raised to
  its minimum or lowered to its ceiling. So with 1,000.00 a day and shares of 5, 3 and 2, a minimum of
  280.00 on the third gives caps of 450.00, 270.00 and 280.00.
- A minimum doesn't apply on a day whose weight is 0, to a share of 0, or to a campaign that sits out.
  That's so with or without pooling.
- A campaign that has had no report isn't raised to its minimum.
- The statement's Budget and Remaining take no account of minimums.

**The budget comes before a minimum.** When caps have to be scaled down to fit, the others give way first.
But minimums that total more than the money left, or than a pool's money for today, are scaled down too,
and a campaign with none then gets 0. Without pooling, a minimum that's too high for its share can use up
the whole budget before the month ends. In a pool, one can leave the others nothing on a quiet day.

## What a platform has to answer

| Request | Its body | The answer |
|-|-|-|
| `GET /campaigns/ID` | | The campaign: `{"paused": true, "paused_by": "ann", "daily_cap_cents": 4800, "version": 7}` |
| `GET /campaigns/ID/spend?month=2027-01` | | `{"reported_through": "2027-01-02T06:00:00Z", "days": [{"date": "2027-01-01", "cents": 4750, "revision": 3}]}` |
| `PUT /campaigns/ID/cap` | `{"daily_cap_cents": 5000}` | The campaign |
| `PUT /campaigns/ID/status` | `{"paused": true, "paused_by": "pacer"}` or `{"paused": false}` | The campaign, or 412 if there's an `If-Match: "7"` and that's no longer its version |

Every change to a campaign, including a person's pause of one that's already paused, has to change its
`version`. A person's pause has to replace `paused_by`. A cap covers the whole day and stays until
it's changed, and a cap of 0 spends nothing. A day's `revision` rises when its figure changes, and
`reported_through` says how far the figures go.

## Limits

### The month can be overspent

- **A campaign that spends fast and reports late can pass a refused cap by much more than one poll's
  spending, and overspend the month.**
- **A cap that's spent within the hour can still be underestimated.** If its campaign then sits out, a pool
  can give that money to the others and overspend.
- **The last day's one cut may fall on a campaign, paused or not, that has really spent its cap.** It then
  recovers nothing, until a report shows that. With a cap spent in 4 hours and reported 20 hours late, a
  revision of 100.00 ended the month 95.90 over.
- A campaign that has never been reached counts as having spent 0, and its share isn't divided among the
  others. Nothing limits what it really spends. A deleted one counts as spending its cap every day, if it
  was running when it was last seen. `--forget-removed` drops its real spending along with that estimate.
- A rate limit whose 429 has no `Retry-After` can leave some campaigns unreached, poll after poll.
- New caps have to fit in the whole budget's money left, which includes the share of a campaign that has
  never been reached. None of that share is in a pool's money for today. But on the last day it can cover
  for a refused cut, or for a campaign that comes back after the others have spent its part. Without
  pooling, it helps to pay for another's overspend, including one that a minimum causes.
- Newly assigned caps are one round's, against the money left when it began. A slow platform may still
  be working through them after that has changed, and they're looked at again when it has finished.
- The month can also be overspent if a platform ignores a cap that it has confirmed, refuses both a cut
  and the pause, revises a figure upward too late to make up for it, or goes on spending while the pacer
  is stopped or can't reach it. If minimums use up the budget early, the old caps still spend from
  midnight until their cuts arrive.

### Money can go unspent on any day

- A campaign with no report counts as having spent its cap all month, so a new one can stop all the others.
  If its reports always fail, it stays at 0 after the first day off.
- A paused campaign whose cap can't be changed has that whole cap held back, which may go unspent.
- Without pooling, a paused campaign keeps its share for later days.

### Money can go unspent on the last day

- Caps that are cut on the last day may not be put back. A wrong figure that lasts one poll can end the
  day's spending, and in a pool so can a short outage of every page.
- A cut on the last day waits for a slow platform's poll, at most until the next is due. It doesn't wait
  once the other campaigns could overspend the month at a whole cap an hour, or if a cap is above its
  ceiling. It's then made without that platform's money, and one cent can stop a campaign.
- A platform that takes over 2 seconds a call can get a stream of small cuts as the last day begins, while
  its raise waits until the next poll. With hourly polls, that has left about 4% of the day unspent.
- A raise in the course of the last day scales all the caps down to fit. If it's refused, the others are
  put back by the next poll, as far as they fit.
- A refused cut on the last day can leave money unspent, though it overspends nothing. If the one cut for
  a revision gets an error, its whole cap is held back: after one cent at noon that stops the other
  campaigns, and 249.99 of a day's 1,000.00 goes unspent. If the day's first cut is refused, its caps
  never count as in place, so each poll cuts them all to fit: with one stuck at 600.00 for 500.00, 516.48
  goes unspent.
- A pacer that missed the last day's midnight only lets the caps that it finds stand if they're affordable
  and none is above what it's due. Otherwise they're all replaced, which from noon on stops the campaigns.
  The same happens when a platform that has been down since before that midnight comes back.

### Caps that stand may not be the ones that are due

- A shortfall on the last day doesn't come first from a campaign that sits out. Its standing cap counts as
  spendable, since it may be resumed. So a running campaign can be cut while a paused one keeps its cap,
  or the paused one is cut to more than 0.
- On the last day, or an earlier one with little money left, caps stand if new ones wouldn't fit. So a
  campaign that's given a minimum then, or comes back, may stay below it, and one that begins to sit out
  may keep a cap that its minimum gave it. The one cut for a shortfall goes below a minimum if no other
  campaign can cover it without that.
- On such a day, a campaign that's given a share of 0 may keep its cap, and a cap that's set by hand may
  stand while another is cut. A page that breaks can strand its campaign's part of a pool.

### Platforms, pages and size

- There's one platform protocol, so each real platform needs an adapter to it. There's one token for an
  address, chosen by scheme, host and port, so two accounts need adapters on different ports.
- A few pages that work in a browser are called broken. They need a cookie that isn't UTF-8, or two that
  differ only in their paths. Or they redirect to a path with `..%2F` or bytes that look like overlong
  UTF-8, or deflate their bodies unasked. Nor is a text found if it has both `é` and `&amp;`, copied from
  a Latin-1 source.
- Resuming is slow with many campaigns, because the accounts are saved again and again. Resuming 10,000
  takes up to a minute, and can write 41 GB.

## What's proved, and what's only tested

A proof covers every input, while a test covers only the cases that it tries. Each item below says what's
proved of the rule with the same number in [NOTES.md](NOTES.md), and then what's only tested.

Three gaps apply throughout:

- **It isn't proved that the month stays within its budget.** "Spent" and "left" below include estimates,
  and today's estimate supposes even spending. A campaign that spends faster is underestimated until its
  reports arrive or the day ends. Meanwhile it can run well past a refused cap.
- **It isn't proved that the budget gets spent.** That a cap is raised when it's due to be, that caps do
  get sent, and that no other campaign is counted as stuck are only tested.
- **The proofs about caps stop at those that are handed over for sending.** The sender is proved to send
  no others, and no other code sends one. Its picking them up and reporting its failures are only tested.

1. **Caps.**
   - A round's new caps total no more than the room when it began, whichever cuts fail.
   - Raises wait for the cuts. If a cut fails or is late, the raises may still go ahead, trimmed to fit.
   - A round only leaves caps standing by choice if what they can still spend fits, after its changes, and
     with any stuck campaign's unconfirmed raise taken.
   - Once the day's caps are in place, they aren't all cut merely so that new ones fit. The exceptions are
     an overspent month, a shortfall that no one campaign can cover, and a raise while none is unmet. In a
     pool, that's judged as if those sitting out had spent only what the statement says.
   - A round that tries an unmet raise again cuts no cap below what it's due, and none at all if the caps
     are found affordable with the raises taken. Nor does it cut one that's within what it would be due if
     those sitting out had spent only what the statement says.
   - The time that a round may wait for a slow poll is too short for the other campaigns to overspend, at a
     whole cap an hour. It's 0 if one of their caps is above its ceiling.
   - With no cap above its ceiling, the one cut lowers its campaign's cap by the shortfall, or to the room
     if that's lower. So it can lose much more than the shortfall while another is stuck. It's chosen as
     NOTES.md says, from those that aren't stuck.

   These are only tested: the other caps' exact sizes, when a day's caps count as in place, the new round
   after the one cut fails, that a round does wait for a slow platform and stops in time, noting an unmet
   raise, finding the caps affordable with it, and that it's tried as far as it fits.
2. **Revisions.** A report goes to its own campaign's account and changes no other. Each of the month's
   days has just one figure, that of its highest revision, and a repeated report changes none. A
   campaign's confirmed money is the sum of those figures. These are only tested: reading a report, and
   saving and loading the accounts.
3. **A person's pause.** Before the pacer resumes or pauses a campaign, it looks it up, and goes ahead
   only if no person had paused it. It gives the version that it saw as `If-Match`. These are only tested:
   building the request, and that a pause made after the look then stands.
4. **Unreported money.**
   - Unreported time that's on record as running is estimated at no less than even spending of what's left
     of the cap. Once the day is over, an unbroken hour of it counts as the whole cap.
   - Reported time isn't estimated, and an estimate never takes a day above the highest cap of its
     unreported time. A campaign's estimate is the sum of its days'.
   - If a cap changed between two looks, the higher one goes on record. A new look, a report or a clock
     that's set back erases nothing about the unreported past.
   - A raise or a resume that wasn't confirmed still counts after a look that may have crossed with it.

   These are only tested: that each look and each change is recorded, that a raise or a resume is saved
   before it's sent, and that an hour in several pieces counts as the whole cap.
5. **Pausing and resuming.**
   - A page is judged broken just when its latest probe and at least three of the last five failed, and
     working just when the last three passed. It counts as broken from the one until the other.
   - The pacer pauses a campaign only for a broken page or a refused cap that's been reached. When it
     looks up a running campaign after a probe and finds either, it does ask for the pause. So does the
     look that follows a refused cut, if that cap has been reached.
   - It resumes a campaign only if its page was judged working when it last checked, and no refused cut is
     in the way. A refused cut is in the way while the cap is still above it, unless it's today's cut and
     today's spending is below it. When it looks up one of its own pauses after a probe and finds that it
     may resume, it does ask to.
   - The task that probes makes no other calls, and saves nothing.

   These are only tested: the probing and its schedule, cookies and redirects, finding the text, which
   campaigns are looked up and when, that the page is checked just before each attempt to resume, noting a
   refusal, dropping it when it's taken or no longer needed, keeping it across a restart, and which reason
   is shown for a pause.
6. **The statement.** Each line has its own campaign's spending, and its confirmed, estimated and
   remaining money add up to its budget. The budgets, with what's unassigned, add up to the monthly one.
   Without pooling, each is within a cent of its share. Dividing a pool leaves no Remaining negative, and
   gives 0 to a campaign that sits out. These are only tested: that a pool's statement shows that
   division, the other exact amounts, and printing the table, with its Unassigned line.
7. **Ceilings.** No new cap is above its campaign's ceiling, and a round leaves none standing above it
   unless that campaign is stuck. Reading the ceiling from the config is only tested.
8. **Pooling.**
   - One round's new caps total no more than today's money, less what those sitting out have spent today.
     Each of those counts as having spent any cap that it's on record as running under for an unbroken,
     unreported hour, and no cap is raised above its part of what that leaves. But in a round that cuts some
     caps and leaves the rest standing, they need only count as having spent what the statement says. The
     whole day's spending can be more than today's money.
   - A campaign that sits out, has a share of 0 or has never been reached gets no part. The others' parts
     add up to all of the money, unless each is at its ceiling.
   - The division keeps each part within a cent of one common rate times its share, raised to its minimum
     or lowered to its ceiling.

   These are only tested: the curve's part for today, an unreported hour in several pieces, that the
   division is given the right shares, that each campaign has its part as its cap by the next poll, and
   that caps stand in every case in which they would with nothing more held back.
9. **Minimums.**
   - When a round replaces all the caps, each campaign that has had a report and isn't stuck gets at
     least the minimum that applies to it. That's so if the minimums fit in the room, and in a
     pool's money for today.
   - In such a round, a minimum adds nothing for a campaign that sits out or has a share of 0.
   - On a day whose weight is 0, every new cap is 0, and only a stuck campaign keeps a higher one.
   - A campaign that has had no report is never raised.
   - With no minimums, money is divided and scaled down as if they didn't exist.

   These are only tested: reading the minimum from the config, a day's weight, the size of a campaign's
   own part, that it's raised no further than its minimum, that minimums are kept when caps are trimmed or
   cut to their ceilings, how minimums that don't fit are scaled, that the division ends, and that the
   statement ignores minimums.

Everything else is tested, mostly by running the whole program against fake platforms: for a simulated
month, with late reports and revisions; in other time zones, across midnights and changes of the
clocks; with platforms that are slow or never answer; and with kills, power cuts, bad disks and flaky
services. Scripts run the built program on 2,000 campaigns, with their cuts refused, in a pool, with
minimums, on a 16 MB page, on redirects that aren't UTF-8, and with output that nobody reads. It hasn't been
run against a real platform.

The ranges of amounts are checked as they come in, and sums are checked for overflow at run time. So is
that a busy platform isn't handed more caps. The proofs are about calls that return, and don't rule out
a panic.

## Finding your way in the code

| Where | What's there |
|-|-|
| src/main.stet | The commands. `run` starts the two loops below |
| src/pacing.stet | The loop that polls, sends each round's caps and prints the statement |
| src/watching.stet | The loop that probes the pages, and pauses and resumes campaigns |
| src/caps.stet, src/caps/ | How a round decides on its caps, with the claims that are proved about them |
| src/account.stet, src/statement.stet | What's known of one campaign, and the statement of them all |
| src/scenes/ | Tests that run the whole program in simulation, in a file for each subject |
| test/ | Scripts that run the built program |

`stet prove` checks the proofs, and `stet test --scripts` runs all the tests.
