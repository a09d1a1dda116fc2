// Every campaign's account, and the file that keeps them between runs.
import error
import io
import json { Json }
import time { Date }
import ./account { Account, AskedCap, CapVerdict, Change, Observer, Reason, Report, State, Status }
import ./calendar { Calendar }
import ./config { Config }
import ./money { Cents }
import ./statement { Statement }

// The accounts are found by `Campaign.key`.
pub type Accounts { by_key: Map<Text, Account> = Map() }
pub Accounts is Json { is_saved = true }

// The accounts that the running pacer's tasks share.
pub shared port Books = Accounts {
  observe,
  anticipate,
  record,
  note_refusal,
  note_raise,
  settle_cap,
  judge_cap,
  explain_pause,
  label,
  status,
  snapshot,
}

// Only the account with this key differs from the earlier ones.
spec fn Accounts.keeps_others(self, earlier: Accounts, key: Str) -> Bool {
  every other: Text {
    other == key or identical(@by_key.get(other), earlier.by_key.get(other))
  }
}

pub fn Accounts.observe(edit self, key: Str, now: Moment, state: State, observer: Observer) {
  claim @keeps_others(old self, key) and @by_key.has(key)
  claim @by_key[key].has_observed(
    (old @by_key).get(key) else Account.new(now, state),
    now,
    state,
    observer,
  )

  @by_key.get_or_insert_by(key, () => Account.new(now, state)).observe(now, state, observer)
}

fn Accounts.opened(self, key: Str) -> edit Account {
  @by_key.get(key) else panic("a campaign is observed before anything else is done with it")
}

pub fn Accounts.anticipate(edit self, key: Str, now: Moment, change: Change) {
  claim @keeps_others(old self, key)
  claim @by_key[key].has_anticipated((old @by_key)[key], now, change)

  @opened(key).anticipate(now, change)
}

pub fn Accounts.record(edit self, key: Str, asked_at: Calendar, report: Report) {
  claim @keeps_others(old self, key)
  claim @by_key[key].has_recorded((old @by_key)[key], asked_at, report)

  @opened(key).record(asked_at, report)
}

pub fn Accounts.note_refusal(edit self, key: Str, cut: AskedCap) {
  claim @keeps_others(old self, key)

  @opened(key).note_refusal(cut)
}

pub fn Accounts.note_raise(edit self, key: Str, raise: AskedCap) {
  claim @keeps_others(old self, key)

  @opened(key).note_raise(raise)
}

pub fn Accounts.settle_cap(edit self, key: Str, date: Date) {
  claim @keeps_others(old self, key)

  @opened(key).settle_cap(date)
}

pub fn Accounts.judge_cap(self, key: Str, calendar: Calendar, standing: Cents) -> CapVerdict {
  claim result == @by_key[key].judge_cap(calendar, standing)

  @opened(key).judge_cap(calendar, standing)
}

pub fn Accounts.explain_pause(edit self, key: Str, reason: Reason) -> Bool {
  claim @keeps_others(old self, key)

  @opened(key).explain_pause(reason)
}

pub fn Accounts.label(self, key: Str) -> Text {
  known = @opened(key)
  account.label(known.state.status, known.pause_reason)
}

pub fn Accounts.status(self, key: Str) -> Status? { @by_key.get(key)?.state.status }

pub fn Accounts.snapshot(self) -> Accounts { self }

fn file_in(folder: Path) -> Path { "{folder}/accounts.json" }

pub fn load(folder: Path) -> Accounts {
  saved = io.read(file_in(folder)) catch io.Error { reason: :missing, .. } { return Accounts {} }
  json.decode_saved<Accounts>(saved) catch e {
    fail error.other("{file_in(folder).display()} is damaged: {e}")
  }
}

pub fn save(folder: Path, accounts: Accounts) { io.save(file_in(folder), json.encode(accounts)) }

pub fn Accounts.statement(self, setup: Config, now: Moment) -> Statement {
  claim result.calendar == setup.calendar_at(now) and result.lines.size == setup.campaigns.size
  claim result.lines.sum(line => line.allowance) == setup.budget
  claim every at, campaign in setup.campaigns {
    result.lines[at].name == campaign.name
      and result.lines[at].is_from(@by_key.get(campaign.key()), result.calendar)
  }

  claim result.is_pooled == setup.is_pooled and every at, campaign in setup.campaigns {
    result.lines[at].share == campaign.share
      and result.lines[at].minimum == campaign.minimum
      and result.lines[at].ceiling == campaign.ceiling
  }

  Statement.new(setup.calendar_at(now), setup.budget, setup.campaigns, @by_key, setup.is_pooled)
}

// Drops the accounts of campaigns that have left the config. Unless `is_allowed`, it fails if one
// has spent money this month, because that money would then look unspent.
pub fn Accounts.drop_removed(edit self, setup: Config, now: Moment, is_allowed: Bool) {
  listed = Set.of(setup.campaigns.map(campaign => campaign.key()))
  this_month = setup.calendar_at(now)
  for key, known in @by_key {
    if not is_allowed and not listed.has(key) and known.spending(this_month).total() > 0 {
      fail error.other(
        "campaign {key} has spent money this month, but isn't in the config. Keep it with a share of 0, or pass --forget-removed"
      )
    }
  }

  @by_key.retain((key, _) => listed.has(key))
}
