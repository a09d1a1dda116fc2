// Works on many campaigns at once.
import error
import tasks
import ./config { Campaign }

const calls_per_platform = 8

// Does the work for each campaign, and returns the names of those for which it failed. Each
// platform has tasks of its own, so a slow one can't take them all.
pub fn try_each(
  campaigns: [Campaign],
  work: concurrent fn(Campaign) fails error.Error,
) -> Set<Text> {
  groups = campaigns.group_by(campaign => copy campaign.platform).values()
  failures = tasks.map(
    groups,
    group => tasks.map(group, max_tasks: calls_per_platform, campaign => {
      work(campaign) catch e {
        if not tasks.is_canceled() { Log.line("campaign {campaign.name}: {e}") }
        return some(copy campaign.name)
      }

      none
    }),
  )

  Set.of(failures.flat_map(names => names.filter_map(name => name)))
}
