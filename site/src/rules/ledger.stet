// What's kept between visits: each order's threading, its latest bolts and its best sale.
import json { Json }
import ./cloth { Speed }
import ./geometry { Point }
import ./orders { Order }
import ./threading { Threading }
import ./verdict { Findings }

const bolts_kept = 12

pub data Plan is Json { rollers: List<Point> = [], is_tied: Bool = false, speed: Speed = 20 }

pub data Attempt is Json { number: Int, plan: Plan, findings: Findings }

// The newest attempt is first. `best` is the most seals that a sold bolt has had.
pub data Account is Json { draft: Plan = Plan {}, attempts: List<Attempt> = [], best: Int? = none }

pub data Ledger is Json { accounts: Map<Text, Account> = Map() }

pub fn Ledger.account(self, order: Order) -> Account { @accounts.get(order.name) else Account {} }

pub fn Ledger.open(edit self, order: Order) -> edit Account {
  @accounts.get_or_insert(order.name, Account {})
}

pub fn Account.record(edit self, plan: Plan, findings: Findings, seals: Int?) {
  // A worse bolt never costs the player seals that they've earned.
  claim (@best else -1) == max(old @best else -1, seals else -1)

  number = (@attempts.first()?.number else 0) + 1
  @attempts.insert(0, Attempt { number, plan, findings })
  @attempts.truncate(bolts_kept)
  if (seals else -1) > (@best else -1) { @best = seals }
}

// A saved plan could have been written by hand. One that breaks the rules is left unthreaded.
pub fn Plan.threading(self, order: Order) -> Threading {
  var threading = order.house().unthreaded()
  if @rollers.size <= order.rollers {
    _ = threading.rethread(@rollers, @is_tied) catch _ {}
  }

  threading
}
