// The configs that the scenes run the pacer with. They're kept as values, and written as JSON.
import format { Flat }
import json { Json }
import server/scenarios { peer_address, read_file, write_file }
import ../calendar { Curve }
import ../money { Money }

// A field that's none is left out of the file, so it has the pacer's own default.
pub data Settings is Json {
  pooled: Bool? = none,
  time_zone: Text? = none,
  weekday_curve: Curve? = none,
  poll_seconds: Int? = none,
  probe_seconds: Int? = none,
}

pub data Listing is Json {
  name: Text,
  platform: Text,
  id: Text,
  share: Int? = none,
  min_daily_cap: Money? = none,
  max_daily_cap: Money? = none,
  page: Text,
  page_must_contain: Text? = none,
}

pub data Draft is Json {
  settings: Flat<Settings>,
  monthly_budget: Money,
  platforms: Map<Text, Text> = Map(),  // `write_config` fills these in from the campaigns.
  campaigns: List<Listing>,
}

pub fn Draft.campaign(self, id: Str) -> edit Listing {
  @campaigns.first_where(listed => listed.id == id) else panic("the config has that campaign")
}

pub const pooled = Settings { pooled: true }

// A month's tests poll at midnight and at noon.
pub const twice_a_day = Settings { poll_seconds: 43_200, probe_seconds: 43_200 }

pub const half_saturdays = Curve { mon: 2, tue: 2, wed: 2, thu: 2, fri: 2, sat: 1, sun: 0 }

pub const quiet_weekends = Curve { mon: 3, tue: 3, wed: 3, thu: 3, fri: 3, sat: 1, sun: 0 }

pub fn listing(id: Str, platform: Str, share: Int?, page: Str) -> Listing {
  Listing { name: id, platform, id, share, page: "{peer_address("site")}/{page}" }
}

// A flat curve gives spring 48.00 a day, and brand 24.00. Each has a platform of its own.
pub fn march_config(settings: Settings) -> Draft {
  spring = listing("spring", platform: "search", share: 2, page: "spring")
  brand = listing("brand", platform: "social", share: none, page: "brand")
  Draft {
    settings: Flat(settings),
    monthly_budget: 2232.00,
    campaigns: [Listing { ..spring, page_must_contain: "Sign up" }, brand],
  }
}

// A flat curve gives the trio 500.00, 300.00 and 200.00 a day. They share the platform "ads".
pub fn january_config(settings: Settings) -> Draft {
  campaigns = [("search", 5), ("social", 3), ("brand", 2)].map(((id, share)) => {
    listing(id, platform: "ads", share: share, page: id)
  })

  Draft { settings: Flat(settings), monthly_budget: 31_000.00, campaigns }
}

pub fn write_config(config: Draft) {
  platforms =
    Map.of(config.campaigns, listed => (copy listed.platform, "{peer_address(listed.platform)}"))
  write_file("pacer.json", json.encode(Draft { ..config, platforms }))
}

// A pacer that's running doesn't see the change until it's restarted.
pub fn edit_config(change: fn(edit Draft)) {
  written = read_file("pacer.json") else panic("the config has been written")
  var config = json.try_decode<Draft>(written) else panic("write_config wrote it")
  change(edit config)
  write_config(config)
}

pub fn replace_settings(settings: Settings) {
  edit_config(config => config.settings = Flat(settings))
}

pub fn set_ceiling(id: Str, amount: Money) {
  edit_config(config => config.campaign(id).max_daily_cap = amount)
}

pub fn set_minimum(id: Str, amount: Money) {
  edit_config(config => config.campaign(id).min_daily_cap = amount)
}

pub fn move_to_slow_platform(ids: [Text]) {
  edit_config(config => for id in ids { config.campaign(id).platform = "slow" })
}

// Lists the campaigns that `World.add_videos` adds, before the others. With a share of 0, their
// caps are cut to 0.
pub fn list_videos(count: Int, platform: Str, page: Str, share: Int = 0) {
  videos = List.filled_by(count, n => Listing {
    ..listing("video{n}", platform, share, page),
    page_must_contain: "Sign up",
  })

  edit_config(config => config.campaigns = videos + config.campaigns)
}
