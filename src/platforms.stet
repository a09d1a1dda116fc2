// Calls to the advertising platforms. README.md describes the protocol.
import error
import json { Json }
import time { YearMonth }
import web
import client/credential_file
import ./account { Report, State }
import ./config { Campaign, Config }
import ./money { Cents }

// The pacer signs its own pauses with this name.
const pacer_name = "pacer"

const retry = web.Retry { max_attempts: 3, time_limit: 20s }

pub type Platforms { by_name: Map<Text, web.Client> }

pub fn Platforms.new(setup: Config, tokens: Path?) -> Platforms {
  var by_name = Map<Text, web.Client>()
  for name, url in setup.platforms {
    var api = web.Client { site: web.site(url), retry }
    if tokens is some(file) {
      api.auth = credential_file.read_by_host(file, url, :bearer)
        else fail error.other("there's no token for platform {name} in {file.display()}")
    }

    by_name[name] = api
  }

  Platforms { by_name }
}

fn Platforms.api(self, campaign: Campaign) -> read web.Client {
  @by_name.get(campaign.platform) else panic("the config has each campaign's platform")
}

// A campaign, as its platform has just described it. `version` changes whenever anyone changes it.
pub type Seen { paused: Bool, paused_by: Text?, daily_cap_cents: Cents, version: Int }
Seen is Json

// Any pause that isn't signed by the pacer is a person's.
pub spec fn Seen.is_persons_pause(self) -> Bool { @paused and @paused_by != "pacer" }

pub fn Seen.state(self) -> State {
  claim (result.status is :paused_by_person) == @is_persons_pause()
  claim (result.status is :running) == (not @paused) and result.cap == @daily_cap_cents

  status: account.Status = if not @paused {
    :running
  } else if @paused_by == pacer_name {
    :paused_by_pacer
  } else {
    :paused_by_person
  }

  State { status, cap: @daily_cap_cents }
}

pub fn Platforms.look_up(self, campaign: Campaign) -> Seen {
  @api(campaign).get_json<Seen>("/campaigns/{campaign.id}")
}

// Asks for the whole month each time, since any of its days may have been revised.
pub fn Platforms.report(self, campaign: Campaign, month: YearMonth) -> Report {
  @api(campaign).get_json<Report>("/campaigns/{campaign.id}/spend?month={month}")
}

data NewCap is Json { daily_cap_cents: Cents }

pub fn Platforms.set_cap(self, campaign: Campaign, cap: Cents) -> Seen {
  request = web.Request { method: "PUT", body: :json(json.encode(NewCap { daily_cap_cents: cap })) }
  @api(campaign).request("/campaigns/{campaign.id}/cap", request).parse_json<Seen>()
}

data NewStatus is Json { paused: Bool, paused_by: Text? = none }

// Pauses a campaign in the pacer's name, or resumes it. The platform refuses if the campaign has
// changed since it was seen, so this can't undo a pause that a person makes in between.
// Each attempt is only sent if `is_due` then.
pub fn Platforms.set_paused(
  self,
  campaign: Campaign,
  seen: Seen,
  paused: Bool,
  is_due: fn() -> Bool,
) -> Seen {
  // Pausing it again would be as bad as resuming it, since the pause would become the pacer's.
  proved require not seen.is_persons_pause()
  claim before Platforms.put_status(_, _, sent, headers, _) {
    sent.paused == paused
      and (not paused or sent.paused_by == "pacer")
      and headers.size == 1
      and headers[0].0 == "if-match"
      and headers[0].1 == "\"{seen.version}\""
  }

  status = if paused { NewStatus { paused, paused_by: pacer_name } } else { NewStatus { paused } }
  @put_status(campaign, status, [("if-match", "\"{seen.version}\"")], is_due)
}

// Pauses a campaign in a person's name, whatever state it's in.
pub fn Platforms.pause_for_person(self, campaign: Campaign) -> Seen {
  claim before Platforms.put_status(_, _, sent, _, _) { sent.paused and sent.paused_by != "pacer" }

  @put_status(campaign, NewStatus { paused: true, paused_by: "person" }, [], () => true)
}

fn Platforms.put_status(
  self,
  campaign: Campaign,
  status: NewStatus,
  headers: [(Str, Str)],
  is_due: fn() -> Bool,
) -> Seen {
  request = web.Request { method: "PUT", headers, body: :json(json.encode(status)) }
  api = web.Client { ..@api(campaign), retry: none }
  answer = web.with_retries(request, web.Retry { ..retry, keep_last_response: true }, () => {
    if not is_due() { return :invalid("the change is no longer due") }
    api.send("/campaigns/{campaign.id}/status", request)
  })

  answer.require_success(request).parse_json<Seen>()
}
