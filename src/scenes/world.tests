// Fake platforms and a fake site, for the tests that run the whole program. It has two casts:
// - In March, "spring" and "brand" are charged by the hour, and report three hours late. A test
//   begins with these, on Monday 2027-03-01 at 09:00 UTC.
// - In January, the trio "search", "social" and "brand" spend evenly, and report up to the moment.
//   `begin_january` brings them in. January 2027 begins on a Friday and ends on a Sunday.
import json
import time
import tzdata
import zone { Zone }
import server/scenarios { FakeResponse, PeerRequest, Peers }

pub data Charge { at: Moment, date: time.Date, cents: Int }

// How a platform answers a request for a cap that it doesn't set.
pub type Refusal = forbidden | unavailable | old_cap | silence

// At the end of each hour, a running campaign is charged for it, up to its daily cap.
pub data FakeCampaign {
  cap: Int,
  paused_by: Text? = none,
  version: Int = 1,
  is_held: Bool = false,  // A person wants it paused.
  pauses_after_next_look: Bool = false,
  lag: Duration = 3h,
  hours_to_spend_cap: Int = 24,
  refusal: Refusal? = none,
  refuses_only_raises: Bool = false,
  last_asked_cap: Int? = none,
  spends_evenly: Bool = false,  // It's charged up to the moment, and not by the hour.
  most_per_day: Int? = none,    // If it spends evenly, it can't find more visitors than this.
  is_prompt: Bool = false,      // A cap that comes in a day's first second counts from midnight.
  part_cent: Int = 0,           // What it has yet to be charged, in cents times milliseconds.
  charges: List<Charge> = [],
  readings: List<Charge> = [],  // If it spends evenly and reports late, each day's total so far.
  next_hour: Moment = march(1, 0),
  time_zone: Zone = Zone.new_utc(),
}

// Takes a time in 2027 in UTC, such as "03-02T12:00".
pub fn utc(text: Str) -> Moment { time.parse("2027-{text}:00Z") else panic("that's a time") }

pub fn january(day: Int, hour: Int = 0) -> Moment {
  utc("01-01T00:00") + 24h * (day - 1) + 1h * hour
}

pub fn march(day: Int, hour: Int = 0) -> Moment { utc("03-01T00:00") + 24h * (day - 1) + 1h * hour }

pub fn FakeCampaign.spent(self, start: Moment, end: Moment) -> Int {
  @charges.sum(charge => if start <= charge.at < end { charge.cents } else { 0 })
}

fn FakeCampaign.spent_on(self, date: time.Date, through: Moment) -> Int {
  @charges.sum(charge => if charge.date == date and charge.at < through { charge.cents } else { 0 })
}

fn FakeCampaign.charge(edit self, at: Moment, cents: Int) {
  @charges.push(Charge { at, date: @time_zone.to_local(at).date, cents })
}

// Each day's spending is kept as one charge, so that a month of polls stays quick.
fn FakeCampaign.spend_evenly_until(edit self, now: Moment) {
  while @next_hour < now {
    date = time.date(@next_hour)
    start = @time_zone.start_of_day(date)
    until = min(min(now, start + 24h), @next_hour + if @lag > 0s { 10m } else { 24h })
    rate = min(@cap, @most_per_day else @cap) * 24 / @hours_to_spend_cap
    if @paused_by is none { @part_cent += rate * (until.ms() - @next_hour.ms()) }
    cents = min(@part_cent / (24h).ms(), max(@cap - @spent_on(date, until), 0))
    @part_cent %= (24h).ms()
    if edit @charges.first_where(charge => charge.at == start) is some(today) {
      today.cents += cents
    } else {
      @charge(start, cents)
    }

    if @lag > 0s {
      @readings.push(Charge { at: until, date, cents: @spent_on(date, until) })
    }

    @next_hour = until
  }
}

fn FakeCampaign.spend_until(edit self, now: Moment) {
  if @spends_evenly { @spend_evenly_until(now) }
  while @next_hour + 1h <= now {
    room = @cap - @spent_on(@time_zone.to_local(@next_hour).date, now)
    if @paused_by is none and room > 0 {
      @charge(@next_hour, min(room, @cap.ceil_div(@hours_to_spend_cap)))
    }

    @next_hour += 1h
  }
}

// Spends under the old cap until one that's asked for now takes over, which takes a second.
fn FakeCampaign.finish_with_cap(edit self, now: Moment) {
  midnight = @time_zone.start_of_day(time.date(now))
  if @is_prompt and now < midnight + 1s {
    @next_hour = midnight
    @part_cent = 0
  } else {
    @spend_until(now + 1s)
  }
}

fn FakeCampaign.describe(self) -> FakeResponse {
  fields = json.object().put("paused", @paused_by is not none).put("paused_by", @paused_by else "")
  FakeResponse { body: fields.put("daily_cap_cents", @cap).put("version", @version).finish() }
}

fn FakeCampaign.report(self, month: time.YearMonth) -> FakeResponse {
  reading = @readings.last_where(taken => taken.at <= @next_hour - @lag)
  reported_through = reading?.at else (@next_hour - @lag)
  var days = List<Text>()
  for date in month.first_day().through(month.last_day()) {
    if date > @time_zone.to_local(reported_through - 1s).date { break }
    var cents = @spent_on(date, reported_through)
    if reading is some(taken) and taken.date == date { cents = taken.cents }
    row = json.object().put("date", "{date}").put("cents", cents).put("revision", @charges.size)
    days.push(row.finish())
  }

  fields = json.object().put("reported_through", "{reported_through}").raw_list("days", days)
  FakeResponse { body: fields.finish() }
}

fn FakeCampaign.refuse(self, refusal: Refusal) -> FakeResponse {
  match refusal {
    :forbidden => FakeResponse { status: 403 }
    :unavailable => FakeResponse { status: 503 }
    :old_cap => @describe()
    :silence => FakeResponse { status: 504, delay_ms: 60_000 }
  }
}

fn FakeCampaign.hold(edit self, name: Str) {
  @paused_by = copy name
  @is_held = true
  @version += 1
}

fn FakeCampaign.look_up(edit self) -> FakeResponse {
  response = @describe()
  if replace(edit @pauses_after_next_look, false) { @hold("ann") }
  response
}

// How far today's spending is past a cut that was asked for and not made, if it has reached it.
fn FakeCampaign.past_refused_cap(self, now: Moment) -> Int? {
  asked = try @last_asked_cap
  past = @spent_on(@time_zone.to_local(now).date, now) - asked
  if asked < @cap and past >= 0 { past } else { none }
}

fn FakeCampaign.set_status(edit self, request: PeerRequest) -> FakeResponse {
  if request.header("if-match") is some(version) and version != "\"{@version}\"" {
    return FakeResponse { status: 412 }
  }

  is_pause = request.body.contains(`"paused":true`)
  @paused_by = if is_pause { request.text_at("paused_by") } else { none }
  @version += 1

  // A person's pause is never lifted, or turned into one of the pacer's.
  if @is_held { expect is_pause and @paused_by != "pacer" }

  // A campaign is never resumed while it's past a refused cap.
  if @spends_evenly and not is_pause { expect @past_refused_cap(request.at) is none }
  @describe()
}

// Sends a visitor back to /spring with each of these cookies in turn, until it has them all.
fn demand_cookies(request: PeerRequest, count: Int) -> FakeResponse? {
  held = (request.header("cookie") else "").split(';').map(cookie => copy cookie.trim())
  for n in 0..count {
    if held.has("step{n}=done") { continue }
    return FakeResponse {
      status: 302,
      headers: [("set-cookie", "step{n}=done; Path=/; HttpOnly"), ("location", "/spring")],
    }
  }

  none
}

// Ways in which a page depends on what a browser does.
pub type Quirk = needs_cookie(Text) | deletes_cookie(Text) | needs_accept

fn turn_away(quirk: Quirk, request: PeerRequest) -> FakeResponse? {
  has_cookie = request.header("cookie") is not none
  is_form = request.route.last() == "form"
  match quirk {
    :needs_cookie(header) if not has_cookie => FakeResponse {
      status: 302,
      headers: [("set-cookie", header), ("location", "/spring")],
    }
    :deletes_cookie(header) if not is_form => FakeResponse {
      status: 302,
      headers: [("set-cookie", header), ("location", "/form")],
    }
    :deletes_cookie(_) if has_cookie => FakeResponse {
      status: 302,
      headers: [("location", "/spring")],
    }
    :needs_accept if request.header("accept") is none => FakeResponse { status: 406 }
    else => none
  }
}

pub data Visit { at: Moment, is_working: Bool }

// A page works unless it's in `pages`.
pub shared type World {
  pub pages: Map<Text, FakeResponse> = Map(),
  pub cookies_needed: Int = 0,
  pub quirk: Quirk? = none,
  pub visits: List<Visit> = [],
  pub resumes: List<Moment> = [],  // When each one arrived.
  pub delay: Duration = 0s,        // How long a platform takes to answer, once it has acted.
  pub resumes_to_put_off: Int = 0,
  pub campaigns: Map<Text, FakeCampaign> =
    Map.of_pairs([("spring", FakeCampaign { cap: 4800 }), ("brand", FakeCampaign { cap: 2400 })]),
}

pub World is Peers {
  fn respond(edit self, request: PeerRequest) -> FakeResponse {
    if request.route is ["GET", page] {
      if @quirk is some(quirk) and turn_away(quirk, request) is some(refusal) { return refusal }
      if page == "spring" and demand_cookies(request, @cookies_needed) is some(redirect) {
        return redirect
      }

      if page == "shared" {
        @visits.push(Visit { at: request.at, is_working: not @pages.has(page) })
      }

      return copy (@pages.get(page) else FakeResponse { body: "<h1>Sign up</h1>" })
    }

    if request.body.contains(`"paused":false`) {
      @resumes.push(request.at)
      if @resumes.size <= @resumes_to_put_off {
        return FakeResponse { status: 429, headers: [("retry-after", "5")] }
      }
    }

    var response = @answer_as_platform(request)
    response.delay_ms += @delay.ms()
    response
  }
}

fn World.answer_as_platform(edit self, request: PeerRequest) -> FakeResponse {
  [method, "campaigns", id, ..] = request.route else return FakeResponse { status: 404 }
  edit campaign = @campaigns.get(id) else return FakeResponse { status: 404 }
  campaign.spend_until(request.at)
  if request.query.get("month") is some(month) {
    return campaign.report(time.YearMonth.parse(month) else panic("that's a month"))
  }

  if method == "GET" { return campaign.look_up() }
  if request.route.last() == "status" { return campaign.set_status(request) }
  campaign.last_asked_cap = request.int_at("daily_cap_cents")
  is_let_through =
    campaign.refuses_only_raises and request.int_at("daily_cap_cents") <= campaign.cap
  if campaign.refusal is some(refusal) and not is_let_through { return campaign.refuse(refusal) }
  if campaign.spends_evenly { campaign.finish_with_cap(request.at) }
  campaign.cap = request.int_at("daily_cap_cents")
  campaign.version += 1
  campaign.describe()
}

pub fn World.set_delay(edit self, delay: Duration) { @delay = delay }
pub fn World.put_off_resumes(edit self, count: Int) { @resumes_to_put_off = count }

pub fn World.set_page(edit self, name: Str, response: FakeResponse) { @pages[name] = response }
pub fn World.set_quirk(edit self, quirk: Quirk) { @quirk = quirk }
pub fn World.need_cookies(edit self, count: Int) { @cookies_needed = count }
pub fn World.break_page(edit self, name: Str) { @pages[name] = FakeResponse { status: 503 } }
pub fn World.mend_page(edit self, name: Str) { _ = @pages.swap_remove(name) }

pub fn World.paused_by(self, id: Str) -> Text? { @campaigns[id].paused_by }

pub fn World.person_pauses(edit self, id: Str, name: Str = "ann") { @campaigns[id].hold(name) }

// A person pauses the campaign at the worst moment, when the pacer has just looked at it.
pub fn World.person_pauses_after_next_look(edit self, id: Str) {
  @campaigns[id].pauses_after_next_look = true
}

pub fn World.person_resumes(edit self, id: Str) {
  edit campaign = @campaigns[id]
  campaign.paused_by = none
  campaign.is_held = false
  campaign.version += 1
}

// The platform corrects what it had reported for the day that begins at `day`.
pub fn World.revise(edit self, id: Str, day: Moment, by: Int) { @campaigns[id].charge(day, by) }

pub fn World.caps(self) -> List<Int> { @campaigns.map((_, campaign) => campaign.cap) }

pub fn World.spent(self, start: Moment, end: Moment) -> Int {
  @campaigns.values().sum(campaign => campaign.spent(start, end))
}

// All that a campaign has spent, even while nobody was asking about it.
pub fn World.spent_so_far(edit self, id: Str, now: Moment) -> Int {
  edit campaign = @campaigns[id]
  campaign.spend_until(now)
  campaign.charges.sum(charge => charge.cents)
}

pub fn World.set_cap(edit self, id: Str, cap: Int) { @campaigns[id].cap = cap }

pub fn World.set_habits(edit self, id: Str, lag: Duration, hours_to_spend_cap: Int) {
  @campaigns[id].lag = lag
  @campaigns[id].hours_to_spend_cap = hours_to_spend_cap
}

// Has the platforms count their days in this zone, and begin spending at `start`.
pub fn World.set_time_zone(edit self, name: Str, start: Moment) {
  for _, edit campaign in @campaigns {
    campaign.time_zone = tzdata.load(name) else panic("that's a zone")
    campaign.next_hour = start
  }
}

// Adds the campaigns "video0", "video1" and so on, for a test that needs many on one platform.
pub fn World.add_videos(edit self, count: Int, cap: Int, refusal: Refusal? = none) {
  for n in 0..count { @campaigns["video{n}"] = FakeCampaign { cap, refusal } }
}

pub fn World.videos_running(self) -> Int {
  @campaigns.count((id, campaign) => id.starts_with("video") and campaign.paused_by is none)
}

// ## January

pub const trio = ["search", "social", "brand"]

// Replaces the campaigns with the trio, who have spent their caps on each day before this one. They
// spend evenly, and their reports are up to the moment.
pub fn World.begin_january(edit self, day: Int) {
  @campaigns.clear()
  for at, cap in [50_000, 30_000, 20_000] {
    var campaign = FakeCampaign { cap, lag: 0s, spends_evenly: true, next_hour: january(day, 0) }
    for earlier in 1..day { campaign.charge(january(earlier, 0), cap) }
    @campaigns[trio[at]] = campaign
  }
}

// Otherwise a raise at midnight loses a cent, and a later day's caps are a cent higher.
pub fn World.take_caps_promptly(edit self) {
  for _, edit campaign in @campaigns { campaign.is_prompt = true }
}

pub fn World.limit_spending(edit self, id: Str, most_per_day: Int) {
  @campaigns[id].most_per_day = most_per_day
}

pub fn World.refuse_caps(edit self, id: Str, refusal: Refusal?) { @campaigns[id].refusal = refusal }

pub fn World.refuse_raises(edit self, id: Str, refusal: Refusal?) {
  @campaigns[id].refusal = refusal
  @campaigns[id].refuses_only_raises = true
}

pub fn World.forget_asked_cap(edit self, id: Str) { @campaigns[id].last_asked_cap = none }

pub fn World.past_refused_cap(edit self, id: Str, now: Moment) -> Int? {
  @campaigns[id].spend_until(now)
  @campaigns[id].past_refused_cap(now)
}
