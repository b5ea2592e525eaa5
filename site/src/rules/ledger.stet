// What's kept between visits: each order's threading, its latest bolts and its best sale.
import json { Json }
import ./cloth { Speed }
import ./editor { can_hang_at }
import ./geometry { Point }
import ./orders { Order }
import ./threading { Threading, never_crosses }
import ./verdict { Findings, Terms }

const bolts_kept = 12

pub data Plan is Json { rollers: List<Point> = [], is_tied: Bool = false, speed: Speed = 20 }

pub data Attempt is Json { number: Int, plan: Plan, findings: Findings }

// The newest attempt is first. `best` is the most seals that a sold bolt has had, and in an older
// save, that bolt may no longer be among the attempts.
pub data Account is Json { draft: Plan = Plan {}, attempts: List<Attempt> = [], best: Int? = none }

pub data Ledger is Json { accounts: Map<Text, Account> = Map() }

pub fn Ledger.account(self, order: Order) -> Account { @accounts.get(order.name) else Account {} }

pub fn Ledger.open(edit self, order: Order) -> edit Account {
  @accounts.get_or_insert(order.name, Account {})
}

// The best bolt is the sold one with the most seals, and the latest of equals.
spec fn is_best(attempts: [Attempt], place: Int, terms: Terms) -> Bool {
  terms.award(attempts[place].findings) is some(earned) and every index, other in attempts {
    if terms.award(other.findings) is some(rival) {
      rival < earned or (rival == earned and index >= place)
    }
  }
}

// Where the best bolt is among these, which are newest first, or none if nothing has sold.
pub fn find_best(attempts: [Attempt], terms: Terms) -> Int? {
  claim (result is none) == every attempt in attempts { terms.award(attempt.findings) is none }
  claim if result is some(place) {
    0 <= place < attempts.size and is_best(attempts, place, terms)
  }

  place = try attempts.find_max_by(attempt => terms.award(attempt.findings) else -1)
  if terms.award(attempts[place].findings) is none { none } else { place }
}

pub fn Account.record(edit self, plan: Plan, findings: Findings, terms: Terms) {
  // A worse bolt never costs the player seals that they've earned.
  claim (@best else -1) == max(old @best else -1, terms.award(findings) else -1)

  // Nor their best threading: a sold bolt leaves only for one with more seals, or a later equal.
  claim every place, sold in old @attempts {
    if terms.award(sold.findings) is some(earned) and not @attempts.has(sold) {
      any index, kept in @attempts {
        terms.award(kept.findings) is some(rival)
          and (rival > earned or (rival == earned and index <= place))
      }
    }
  }

  // The bolt goes at the top of the daybook. Past the twelfth, just the best one stays.
  spec latest = min(old @attempts.size + 1, 12)
  claim latest <= @attempts.size <= min(old @attempts.size + 1, 13)
  claim @attempts[0].plan == plan and @attempts[0].findings == findings
  claim @attempts[1..latest] == (old @attempts)[..latest - 1] and @draft == old @draft
  claim if @attempts.size == 13 {
    is_best(@attempts, 12, terms) and (old @attempts)[11..].has(@attempts[12])
  }

  number = (@attempts.first()?.number else 0) + 1
  @attempts.insert(0, Attempt { number, plan, findings })
  if find_best(@attempts, terms) is some(place) and place >= bolts_kept {
    @attempts.swap(bolts_kept, place)
    @attempts.truncate(bolts_kept + 1)
  } else {
    @attempts.truncate(bolts_kept)
  }

  seals = terms.award(findings)
  if (seals else -1) > (@best else -1) { @best = seals }
}

// Replaces whichever parts are given, and keeps the rest.
pub fn Plan.amend(edit self, threading: Threading?, speed: Speed?) {
  if threading is some(chosen) {
    @rollers = chosen.rollers
    @is_tied = chosen.is_tied
  }

  if speed is some(chosen) { @speed = chosen }
}

// A saved plan could have been written by hand. One that breaks the rules is left unthreaded.
pub fn Plan.threading(self, order: Order) -> Threading {
  // A plan is threaded just when a player could have threaded it.
  spec ending = if @is_tied { result.finish } else { [] }
  claim if @rollers.size <= order.rollers
      and @rollers.all(can_hang_at)
      and never_crosses([result.feed] + @rollers + ending) {
    result.rollers == @rollers and result.is_tied == @is_tied
  } else {
    result.rollers.is_empty() and not result.is_tied
  }

  var threading = order.house().unthreaded()
  if @rollers.size <= order.rollers and @rollers.all(can_hang_at) {
    _ = threading.rethread(@rollers, @is_tied) catch _ {}
  }

  threading
}
