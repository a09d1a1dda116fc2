// Every campaign's account, and the file that keeps them between runs.
import error
import io
import json { Json }
import ./account { Account }
import ./config { Config }
import ./statement { Entry, Statement }

// The accounts are found by `Campaign.key`.
pub type Accounts { by_key: Map<Text, Account> = Map() }
pub Accounts is Json { is_saved = true }

fn file_in(folder: Path) -> Path { "{folder}/accounts.json" }

pub fn load(folder: Path) -> Accounts {
  saved = io.read(file_in(folder)) catch io.Error { reason: :missing, .. } { return Accounts {} }
  json.decode_saved<Accounts>(saved) catch e {
    fail error.other("{file_in(folder).display()} is damaged: {e}")
  }
}

pub fn Accounts.statement(self, setup: Config, now: Moment) -> Statement {
  var entries = List<Entry>()
  for campaign in setup.campaigns {
    entries.push(Entry {
      name: campaign.name,
      share: campaign.share,
      account: @by_key.get(campaign.key()),
    })
  }

  Statement.new(setup.calendar_at(now), setup.budget, entries)
}
