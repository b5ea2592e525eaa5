// A day's work in one room: four customers, dyed for in turn from the same vats.
import json { Json }
import ./dye { Amount, Liquor, per_point }
import ./ledger { Attempt, Plan }
import ./mill { Mill }
import ./orders { Order }
import ./verdict { Terms, inspect }

pub const bolts_a_day = 6

// A measure of woad is one point for each of the 12,200 patches' worth that Milk blue's vat holds.
pub const measure: Amount = 12_200 * per_point

table measures_in_sack(order: Order) -> Int {
  :milk or :watchet      => 2
  :plunket or :azure     => 3
  :coventry or :mazarine => 4
  :perse                 => 5
}

// Each wants so many quarters of the order's shade.
pub table Customer | quarters: Int {
  first            | 4
  second           | 4
  third            | 3
  fourth           | 2
}

pub Customer is Json

pub fn Customer.terms(self, order: Order) -> Terms {
  Terms { ..order.terms(), shade: order.shade * @quarters / 40 * 10 }
}

// A bolt that was counted, with the vats before and after it. It has no `seals` if it was sent
// back.
pub data Bolt is Json {
  attempt: Attempt,
  customer: Customer,
  seals: Int?,
  found: List<Liquor>,
  left: List<Liquor>,
}

// Why a measure stays in the sack.
pub type Refusal = day_is_over | sack_is_empty | past_fresh

pub type Day {
  pub readonly order: Order,
  pub readonly vats: List<Liquor>,
  // The newest bolt is first.
  pub readonly bolts: List<Bolt> = [],
  // The vat that each measure went into.
  fed: List<Size> = [],
}

pub Day is Json

pub fn Day.new(order: Order) -> Day { Day { order, vats: order.house().fresh_liquors() } }

pub fn Day.cloth_left(self) -> Int { bolts_a_day - @bolts.size }

pub fn Day.woad_left(self) -> Int { measures_in_sack(@order) - @fed.size }

// The seals that a customer gave, or none if they're still waiting.
pub fn Day.seals_from(self, customer: Customer) -> Int? {
  @bolts.first_where(bolt => bolt.customer == customer and bolt.seals is not none)?.seals
}

pub fn Day.is_waiting(self, customer: Customer) -> Bool { @seals_from(customer) is none }

pub fn Day.is_over(self) -> Bool {
  @cloth_left() == 0 or not Customer.all.any(customer => @is_waiting(customer))
}

// Counts a finished run's bolt, and returns false if the day can't take it.
pub fn Day.count(edit self, customer: Customer, plan: Plan, mill: Mill) -> Bool {
  require mill.is_finished()

  if @is_over() or not @is_waiting(customer) or mill.found != @vats { return false }
  findings = inspect(mill)
  @bolts.insert(0, Bolt {
    attempt: Attempt { number: @bolts.size + 1, plan, findings },
    customer,
    seals: customer.terms(@order).award(findings),
    found: mill.found,
    left: mill.liquors,
  })

  @vats = mill.liquors
  true
}

pub fn Day.feed(edit self, vat: Size) -> Refusal? {
  require vat < @vats.size

  if @is_over() { return :day_is_over }
  if @woad_left() == 0 { return :sack_is_empty }
  if @vats[vat].dye + measure > @order.house().fresh_liquors()[vat].dye { return :past_fresh }
  @vats[vat].dye += measure
  @fed.push(vat)
  none
}
