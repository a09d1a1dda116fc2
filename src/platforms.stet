// Calls to the advertising platforms. README.md describes the protocol.
import error
import json { Json }
import time { YearMonth }
import web
import client/credential_file
import ./account { Report, State }
import ./config { Campaign, Config }
import ./money { Cents }

pub type Platforms { by_name: Map<Text, web.Client> }

pub fn Platforms.new(setup: Config, tokens: Path?) -> Platforms {
  var by_name = Map<Text, web.Client>()
  for name, url in setup.platforms {
    var api = web.Client {
      site: web.site(url),
      retry: web.Retry { max_attempts: 3, time_limit: 20s },
    }

    if tokens is some(file) {
      api.auth = credential_file.read_by_host(file, url, :bearer)
        else fail error.other("there's no token for platform {name} in {file.display()}")
    }

    by_name[name] = api
  }

  Platforms { by_name }
}

fn Platforms.api(self, campaign: Campaign) -> read web.Client {
  @by_name.get(campaign.platform) else panic("the config has each campaign's platform")
}

// A campaign, as its platform has just described it. `version` changes whenever anyone changes it.
pub type Seen { paused: Bool, paused_by: Text?, daily_cap_cents: Cents, version: Int }
Seen is Json

// Any pause that isn't marked as the pacer's own is a person's.
pub fn Seen.state(self) -> State {
  status: account.Status = if not @paused {
    :running
  } else if @paused_by == "pacer" {
    :paused_by_pacer
  } else {
    :paused_by_person
  }

  State { status, cap: @daily_cap_cents }
}

pub fn Platforms.look_up(self, campaign: Campaign) -> Seen {
  @api(campaign).get_json<Seen>("/campaigns/{campaign.id}")
}

// Asks for the whole month each time, since any of its days may have been revised.
pub fn Platforms.report(self, campaign: Campaign, month: YearMonth) -> Report {
  @api(campaign).get_json<Report>("/campaigns/{campaign.id}/spend?month={month}")
}

data NewCap is Json { daily_cap_cents: Cents }

pub fn Platforms.set_cap(self, campaign: Campaign, cap: Cents) -> Seen {
  request = web.Request { method: "PUT", body: :json(json.encode(NewCap { daily_cap_cents: cap })) }
  @api(campaign).request("/campaigns/{campaign.id}/cap", request).parse_json<Seen>()
}
