# Campaign Spending Pacer

Makes a monthly advertising budget last the month, and pauses campaigns whose sign-up pages have
stopped working. It polls the platforms for their late and revised figures, estimates what they
haven't reported yet, sets daily caps along a weekday curve, and prints a running statement:

    Statement for January 2027, as of Jan 7 14:11 UTC
    Campaign    Budget  Confirmed  Estimated  Remaining  Daily cap  Reported     Status
    spring    2,000.00     155.18       3.02   1,841.80     101.23  Jan 7 11:11  paused: page broken
    brand     1,000.00     155.18       3.02     841.80      46.69  Jan 7 11:11  running
    Total     3,000.00     310.36       6.04   2,683.60

## Try it

    stet build
    python3 demo/fake_platform.py &
    tmp/main --config demo/pacer.json run

Then, in another terminal:

    curl -X POST http://127.0.0.1:8700/pages/spring    # breaks the page, or mends it again
    tmp/main --config demo/pacer.json pause brand
    tmp/main --config demo/pacer.json statement

| Command | What it does |
|-|-|
| `run` | Paces and probes until it's stopped. Statements go to standard output, and changes and problems to standard error |
| `statement` | Prints a statement from the accounts that `run` last saved, with estimates up to now |
| `pause CAMPAIGN` | Pauses a campaign in a person's name, even one that the pacer has already paused. Resume it on its platform |

`--config FILE` defaults to pacer.json, and `--data FOLDER` to data. `--tokens FILE` names a file with
a line such as `https://ads.example TOKEN` for each platform, whose token is sent as a bearer token.
The exit code is 2 for a mistake in the options, the config or the tokens, and 1 for any other failure.

## The config

[demo/pacer.json](demo/pacer.json) is an example. Restart the pacer after you change it.

| Field | Meaning | Default |
|-|-|-|
| `monthly_budget` | For all the campaigns together, such as 3000.00 | |
| `time_zone` | Where days and months begin. The platforms have to use the same one | `UTC` |
| `weekday_curve` | A whole-number weight for each of `mon` to `sun` | all 1 |
| `poll_seconds`, `probe_seconds` | How often to poll the platforms, and to probe each page | 300, 60 |
| `platforms` | Each platform's name and address | |
| `campaigns` | Each has a `name`, a `platform`, its `id` there, and a `page` | |
| a campaign's `share` | Its whole-number weight in the budget | 1 |
| a campaign's `page_must_contain` | Text without which the page counts as broken | none |

## What a platform has to answer

| Request | Its body | The answer |
|-|-|-|
| `GET /campaigns/ID` | | The campaign: `{"paused": true, "paused_by": "ann", "daily_cap_cents": 4800, "version": 7}` |
| `GET /campaigns/ID/spend?month=2027-01` | | `{"reported_through": "2027-01-02T06:00:00Z", "days": [{"date": "2027-01-01", "cents": 4750, "revision": 3}]}` |
| `PUT /campaigns/ID/cap` | `{"daily_cap_cents": 5000}` | The campaign |
| `PUT /campaigns/ID/status` | `{"paused": true, "paused_by": "pacer"}` or `{"paused": false}` | The campaign, or 412 if there's an `If-Match: "7"` and that's no longer its version |

Every change to a campaign, including a person's pause of one that's already paused, has to change its
`version`. A person's pause has to replace `paused_by`. A cap covers the whole day and stays until
it's changed, and a cap of 0 spends nothing. A day's `revision` rises when its figure changes, and
`reported_through` says how far the figures go.

## What's proved

- The caps that are worked out from a statement never total more than its estimated money left, even
  after setting aside what's open to campaigns whose caps can't be changed today. Their exact sizes,
  and that those are the caps that get sent, are only tested.
- A figure replaces its day's earlier one, unless it's an older revision, and leaves other days alone.
  Reading the reports and adding up the days are only tested.
- The pacer only resumes a campaign, or pauses it in its own name, if its latest look at that campaign
  showed no pause of a person's. That a pause made after that look also stands, through `If-Match`, is
  only tested.
- A page is judged broken just when its latest probe and at least three of the last five failed, and
  working just when the last three passed. The pacer pauses only on the first verdict, and resumes only
  on the second. The probing, and that it does pause and resume, are only tested.
- A day's estimate is 0 once the day is reported up to now or to its end, and never takes the day above
  its highest cap. A day that has ended with time unreported counts as at least its lowest cap. Keeping
  the history of caps is only tested.
- The campaigns' budgets add up to the monthly budget, and each one's confirmed, estimated and remaining
  money add up to its own. Printing them is only tested.

Everything else is tested, mostly by running the whole program against fake platforms: for a simulated
month, with late reports and revisions, and with kills, power cuts, bad disks and flaky services. A
script runs the built program on 2,000 campaigns. It hasn't been run against a real platform. The
ranges of amounts are checked as they come in, and sums are checked for overflow at run time.
