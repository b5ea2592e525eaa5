// A day's work in one room: four customers, dyed for in turn from the same vats.
import json { Json }
import ./dye { Amount, Liquor, per_point }
import ./ledger { Attempt, Plan }
import ./mill { Mill }
import ./orders { Order }
import ./verdict { Terms, inspect }

pub const bolts_a_day = 6

// A measure of woad is one point for each of the 12,200 patches' worth that Milk blue's vat holds.
pub const measure: Amount = 12_200 * per_point

table measures_in_sack(order: Order) -> Int {
  :milk or :watchet      => 2
  :plunket or :azure     => 3
  :coventry or :mazarine => 4
  :perse                 => 5
}

// Each wants so many quarters of the order's shade.
pub table Customer | quarters: Int {
  first            | 4
  second           | 4
  third            | 3
  fourth           | 2
}

pub Customer is Json

pub fn Customer.terms(self, order: Order) -> Terms {
  Terms { ..order.terms(), shade: order.shade * @quarters / 40 * 10 }
}

// A bolt that was counted, with the vats before and after it. It has no `seals` if it was sent
// back.
pub data Bolt is Json {
  attempt: Attempt,
  customer: Customer,
  seals: Int?,
  found: List<Liquor>,
  left: List<Liquor>,
}

// A run has no chance in it, so this is the very cloth. It's none if a save's plan was tampered
// with.
pub fn Bolt.replay(self, order: Order) -> Mill? {
  threading = @attempt.plan.threading(order)
  if not threading.is_tied { return none }
  var mill = Mill(order.house(), threading.path(), @attempt.plan.speed, vats: copy @found)
  mill.run_to_end()
  mill
}

// Why a measure stays in the sack.
pub type Refusal = day_is_over | sack_is_empty | past_fresh

// Customers served count first, and then seals.
pub data Score is Json { served: Int, seals: Int }
pub Score is Ordered

pub type Event is Json = dyed | fed | restarted

// What a run is for, and the day's turn when it began.
pub data Job { customer: Customer, turn: Int }

pub type Day {
  pub readonly order: Order,
  // The day's own threading and speed, and the customer who was picked last.
  pub draft: Plan,
  pub picked: Customer = :first,
  pub readonly vats: List<Liquor>,
  // The newest bolt is first.
  pub readonly bolts: List<Bolt> = [],
  // The vat that each measure went into.
  fed: List<Size> = [],
  // Each event takes a turn, and a restart doesn't set the count back. So a run can tell if it has
  // been overtaken, even when the vats have come back to what they were.
  pub readonly turn: Int = 0,
  pub readonly latest: Event = :restarted,
  // This is among all the room's ended days.
  pub readonly best: Score? = none,
}

pub Day is Json

pub fn Day.new(order: Order, take draft: Plan) -> Day {
  Day { order, draft, vats: order.house().fresh_liquors() }
}

pub fn Day.cloth_left(self) -> Int { bolts_a_day - @bolts.size }

pub fn Day.woad_left(self) -> Int { measures_in_sack(@order) - @fed.size }

// The seals that a customer gave, or none if they're still waiting.
pub fn Day.seals_from(self, customer: Customer) -> Int? {
  @bolts.first_where(bolt => bolt.customer == customer and bolt.seals is not none)?.seals
}

pub fn Day.is_waiting(self, customer: Customer) -> Bool { @seals_from(customer) is none }

pub fn Day.is_over(self) -> Bool {
  @cloth_left() == 0 or not Customer.all.any(customer => @is_waiting(customer))
}

pub fn Day.is_part_done(self) -> Bool { not @bolts.is_empty() and not @is_over() }

pub fn Day.score(self) -> Score {
  Score {
    served: @bolts.count(bolt => bolt.seals is not none),
    seals: @bolts.sum(bolt => bolt.seals else 0),
  }
}

// The next bolt is for the picked customer, or if they've been served, for the first who's waiting.
pub fn Day.next_job(self) -> Job? {
  if @is_over() { return none }
  if @is_waiting(@picked) { return Job { customer: @picked, turn: @turn } }
  Job { customer: try Customer.all.first_where(it => @is_waiting(it)), turn: @turn }
}

// Counts a finished run's bolt, unless the day has changed since the run began.
pub fn Day.count(edit self, job: Job, plan: Plan, mill: Mill) -> Bool {
  require mill.is_finished()

  if job.turn != @turn or mill.found != @vats { return false }
  if @is_over() or not @is_waiting(job.customer) { return false }
  findings = inspect(mill)
  @bolts.insert(0, Bolt {
    attempt: Attempt { number: @bolts.size + 1, plan, findings },
    customer: job.customer,
    seals: job.customer.terms(@order).award(findings),
    found: mill.found,
    left: mill.liquors,
  })

  @vats = mill.liquors
  (@turn, @latest) = (@turn + 1, :dyed)
  if @is_over() { @best = max(@score(), @best else @score()) }
  true
}

pub fn Day.feed(edit self, vat: Size) -> Refusal? {
  require vat < @vats.size

  if @is_over() { return :day_is_over }
  if @woad_left() == 0 { return :sack_is_empty }
  if @vats[vat].dye + measure > @order.house().fresh_liquors()[vat].dye { return :past_fresh }
  @vats[vat].dye += measure
  @fed.push(vat)
  (@turn, @latest) = (@turn + 1, :fed)
  none
}

pub fn Day.restart(edit self) {
  self = Day { ..Day(@order, @draft), turn: @turn + 1, best: @best }
}

// A room has a day here from when the player first turns to it.
pub data Days is Json { rooms: List<Day> = [] }

pub fn Days.find(self, order: Order) -> Day? { @rooms.first_where(day => day.order == order) }

pub fn Days.open(edit self, order: Order, draft: Plan) -> edit Day {
  place = @rooms.find_where(day => day.order == order) else @rooms.size
  if place == @rooms.size { @rooms.push(Day(order, draft)) }
  @rooms[place]
}
