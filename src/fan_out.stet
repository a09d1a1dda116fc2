// Works on many of a platform's campaigns at once.
import error
import tasks
import ./config { Campaign }

const calls_at_once = 8

// Does the work for each campaign, and returns the names of those for which it failed. Pass just
// one platform's campaigns, since this waits for the slowest.
pub fn try_each(
  campaigns: [Campaign],
  work: concurrent fn(Campaign) fails error.Error,
) -> Set<Text> {
  failures = tasks.map(campaigns, max_tasks: calls_at_once, campaign => {
    work(campaign) catch e {
      if not tasks.is_canceled() { Log.line("campaign {campaign.name}: {e}") }
      return some(copy campaign.name)
    }

    none
  })

  Set.of(failures.filter_map(name => name))
}
