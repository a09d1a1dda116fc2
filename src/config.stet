// The team's config file, which is checked in full before anything is done.
import client
import error
import json { Json }
import settings
import system { Setting }
import time
import tzdata
import zone { Zone }
import ./calendar { Calendar, Curve, Weight }
import ./money { Cents, Money }

type Budget = Money where 0 <= it <= 100_000_000_000
type Name = Text where not it.is_blank(), "can't be blank"
type Interval = time.Seconds where it >= 1s, "must be at least 1"

// The file, as it's written.
pub data ConfigFile is Json {
  monthly_budget: Budget,
  pooled: Bool = false,
  time_zone: Text = "UTC",
  weekday_curve: Curve = calendar.flat_curve,
  poll_seconds: Interval = 5m,
  probe_seconds: Interval = 1m,
  platforms: Map<Text, Setting>,
  campaigns: List<CampaignEntry>,
}

pub data CampaignEntry {
  name: Name,
  platform: Text,
  id: Name,
  share: Weight = 1,
  min_daily_cap: Budget = 0,
  max_daily_cap: Budget? = none,
  page: Setting,
  page_must_contain: Text = "",
}

pub data Page { url: Url, must_contain: Text }

pub fn Page.key(self) -> (Text, Text) { (Str(@url), @must_contain) }

pub data Campaign {
  name: Text,
  platform: Text,
  id: Text,
  share: Weight,
  minimum: Cents,
  ceiling: Cents?,
  page: Page,
}

// Identifies a campaign's account. It leaves out the name, so that a campaign can be renamed.
pub fn Campaign.key(self) -> Text { "{@platform}/{@id}" }

pub data Config {
  budget: Cents,
  is_pooled: Bool,
  time_zone: Zone,
  curve: Curve,
  poll_every: Duration,
  probe_every: Duration,
  platforms: Map<Text, Url>,
  campaigns: List<Campaign>,
}

pub fn Config.calendar_at(self, now: Moment) -> Calendar { Calendar.at(now, @time_zone) }

// Leaves out a fragment such as #join, which is never sent to a server.
fn web_address(setting: Setting, owner: Str) -> Url {
  if setting.split_settings("#").first() is some(written)
      and settings.parse_url(written) is some(address) {
    client.validate_url(address) catch e {
      fail error.other("the address for {owner} can't be called: {e}")
    }

    return address
  }

  fail error.other("the address for {owner} has to be http or https, in ASCII with no spaces")
}

// The host, port, path and query, which are the same however an address is spelled.
fn place_of(address: Url) -> (Text?, Int, Text, Text) {
  parts = Url.raw_parts(address) else panic("the address has been validated")
  usual_port = if parts.scheme?.lower_ascii() == "https" { 443 } else { 80 }
  (
    parts.host.map(host => host.lower_ascii()),
    parts.port else usual_port,
    parts.path.trim_suffix("/"),
    parts.query else "",
  )
}

fn ConfigFile.checked_platforms(self) -> Map<Text, Url> {
  var platforms = Map<Text, Url>(), places = Set<(Text?, Int, Text, Text)>()
  for name, setting in @platforms {
    address = web_address(setting, name)
    if name.contains("/") { fail error.other("the platform's name {name} has a slash") }
    if not places.add(place_of(address)) {
      fail error.other("platform {name} has the same address as another")
    }

    platforms[name] = address
  }

  platforms
}

fn ConfigFile.checked_campaigns(self) -> List<Campaign> {
  // Two campaigns never share an account, or a name by which to get each other's caps.
  claim if succeeds {
    result.size == @campaigns.size and every j in 0..result.size {
      every i in 0..j {
        result[i].name != result[j].name and result[i].key() != result[j].key()
      }
    }
  }

  claim if succeeds {
    every campaign in result { campaign.minimum <= (campaign.ceiling else campaign.minimum) }
  }

  var campaigns = List<Campaign>(), names = Set<Text>(), keys = Set<Text>()
  for entry in @campaigns {
    invariant every listed in campaigns { names.has(listed.name) and keys.has(listed.key()) }

    CampaignEntry { name, platform, id, share, .. } = entry
    page = Page { url: web_address(entry.page, name), must_contain: entry.page_must_contain }
    minimum = Cents(entry.min_daily_cap.units)
    ceiling = entry.max_daily_cap.map(amount => Cents(amount.units))
    campaign = Campaign { name, platform, id, share, minimum, ceiling, page }
    if ceiling is some(most) and minimum > most {
      fail error.other("campaign {name} has a min_daily_cap above its max_daily_cap")
    }

    if not @platforms.has(platform) {
      fail error.other("campaign {name} is on an unknown platform")
    }

    if not names.add(name) { fail error.other("two campaigns are named {name}") }

    // Its spending would be counted twice.
    if not keys.add(campaign.key()) {
      fail error.other("campaign {campaign.key()} is listed twice")
    }

    campaigns.push(campaign)
  }

  if campaigns.all(campaign => campaign.share == 0) {
    fail error.other("at least one campaign needs a share above 0")
  }

  campaigns
}

pub fn ConfigFile.checked(self) -> Config {
  Config {
    budget: @monthly_budget.units,
    is_pooled: @pooled,
    time_zone: tzdata.load(@time_zone) else fail error.other("there's no time zone {@time_zone}"),
    curve: @weekday_curve,
    poll_every: @poll_seconds,
    probe_every: @probe_seconds,
    platforms: @checked_platforms(),
    campaigns: @checked_campaigns(),
  }
}
