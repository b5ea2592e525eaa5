// A day's work in one room: four customers, dyed for in turn from the same vats.
import json { Json }
import ./dye { Amount, Liquor, per_point }
import ./ledger { Attempt, Plan }
import ./mill { Mill }
import ./orders { Order }
import ./verdict { Terms, inspect }

pub const bolts_a_day = 6

// These are worked out in the build, so that testing a saved day against them can't panic.
const fresh_by_room = Order.all.map(order => order.house().fresh_liquors())

fn fresh_vats(order: Order) -> read List<Liquor> { fresh_by_room[Int(order)] }

// A measure of woad is one point for each of the 12,200 patches' worth that Milk blue's vat holds.
pub const measure: Amount = 12_200 * per_point
claim measure == fresh_vats(:milk)[0].volume * 10_000

table measures_in_sack(order: Order) -> Int {
  :milk or :watchet      => 2
  :plunket or :azure     => 3
  :coventry or :mazarine => 4
  :perse                 => 5
}

// Each wants so many quarters of the order's shade.
pub table Customer | quarters: Int {
  first            | 4
  second           | 4
  third            | 3
  fourth           | 2
}

pub Customer is Json

pub fn Customer.terms(self, order: Order) -> Terms {
  // The shade is that share of the order's, rounded down to a whole point.
  spec share = order.shade * (if self == :fourth { 2 } else if self == :third { 3 } else { 4 })
  claim result.shade % 10 == 0 and 4 * result.shade <= share < 4 * (result.shade + 10)
  claim result.fade == order.fade and result.seconds == order.seconds

  Terms { ..order.terms(), shade: order.shade * @quarters / 40 * 10 }
}

// A bolt that was counted, with the vats before and after it. It has no `seals` if it was sent
// back.
pub data Bolt is Json {
  attempt: Attempt,
  customer: Customer,
  seals: Int?,
  found: List<Liquor>,
  left: List<Liquor>,
}

// A run has no chance in it, so this is the very cloth. It's none if a save's plan was tampered
// with.
pub fn Bolt.replay(self, order: Order) -> Mill? {
  threading = @attempt.plan.threading(order)
  if not threading.is_tied { return none }
  var mill = Mill(order.house(), threading.path(), @attempt.plan.speed, vats: copy @found)
  mill.run_to_end()
  mill
}

// Why a measure stays in the sack.
pub type Refusal = day_is_over | sack_is_empty | past_fresh

// Customers served count first, and then seals.
pub data Score is Json { served: Int, seals: Int }
pub Score is Ordered

// What takes a turn in a day.
pub type Deed = dyed | fed | took_back | restarted

// A Deed as it's saved. A tab that still has an older page couldn't read a new case, and would
// save fresh days over these. So taking back is saved as `fed`, with its turn in `taken_back_on`.
type Event is Json = dyed | fed | restarted

// What a run is for, and the day's turn when it began.
pub data Job { customer: Customer, turn: Int }

pub type Day {
  pub readonly order: Order,
  // The day's own threading and speed, and the customer who was picked last.
  pub readonly draft: Plan,
  pub readonly picked: Customer = :first,
  pub readonly vats: List<Liquor>,
  // The newest bolt is first.
  pub readonly bolts: List<Bolt> = [],
  // The vat that each measure went into, unless it was taken back.
  fed: List<Size> = [],
  // Each deed takes a turn, and a restart doesn't set the count back. So a run can tell if it has
  // been overtaken, even when the vats have come back to what they were.
  pub readonly turn: Int = 0,
  // Only `take_turn` and `last_deed` use these two.
  latest: Event = :restarted,
  taken_back_on: Int? = none,
  // This is among all the room's ended days.
  pub readonly best: Score? = none,
}
  // No more cloth or woad is spent than there was.
  claim @bolts.size <= 6 and @fed.size <= measures_in_sack(@order)
  claim @vats.size == fresh_vats(@order).size
  claim every bolt in @bolts {
    bolt.found.size == @vats.size and bolt.left.size == @vats.size
  }
  // A vat holds just its fresh dye, less what the bolts took, plus its measures. It's never
  // stronger than fresh.
  claim every vat, fresh in fresh_vats(@order) {
    i128(@vats[vat].dye)
        == i128(fresh.dye) - taken_from(vat, @bolts) + measure * @fed.count(it => it == vat)
      and @vats[vat].dye <= fresh.dye
      and @vats[vat].volume == fresh.volume
  }
  // No vat goes below what the last bolt to draw on it left, so spent woad never comes out.
  // allow(slow-guard): The claims above limit a day to its room's vats and six bolts.
  claim every vat, liquor in @vats { i128(liquor.dye) >= last_left_in(vat, @order, @bolts) }
  // Nobody buys twice.
  claim every customer in Customer.all {
    @bolts.count(bolt => bolt.customer == customer and bolt.seals is not none) <= 1
  }
  // Nothing makes the best day worse, or takes the day back to an earlier turn.
  claim every method {
    is_no_worse(@best, old @best) and @turn >= old @turn and @order == old @order
  }

fn taken_from(vat: Int, bolts: [Bolt]) -> i128 {
  bolts.sum(bolt => dye_at(vat, bolt.found) - dye_at(vat, bolt.left))
}

// What the last bolt to draw on a vat left in it. Any more that it has was fed since.
fn last_left_in(vat: Int, order: Order, bolts: [Bolt]) -> i128 {
  match bolts.first_where(bolt => dye_at(vat, bolt.left) != dye_at(vat, bolt.found)) {
    some(bolt) => dye_at(vat, bolt.left)
    none => dye_at(vat, fresh_vats(order))
  }
}

// Day's claims call this, so it mustn't panic. They also rule out a missing vat.
fn dye_at(vat: Int, liquors: [Liquor]) -> i128 { i128(liquors.get(vat)?.dye else 0) }

spec fn is_no_worse(score: Score?, rival: Score?) -> Bool {
  other = rival else return true
  score is some(own)
    and (own.served > other.served or (own.served == other.served and own.seals >= other.seals))
}

pub Day is Json

pub fn Day.new(order: Order, take draft: Plan) -> Day {
  claim result.vats == fresh_vats(order) and result.bolts.is_empty() and result.fed.is_empty()

  Day { order, draft, vats: fresh_vats(order) }
}

fn Day.take_turn(edit self, deed: Deed) {
  @turn += 1
  @latest = match deed {
    :dyed => :dyed
    :fed | :took_back => :fed
    :restarted => :restarted
  }

  if deed == :took_back { @taken_back_on = @turn }
}

pub fn Day.last_deed(self) -> Deed {
  match @latest {
    :dyed => :dyed
    :fed => if @taken_back_on == @turn { :took_back } else { :fed }
    :restarted => :restarted
  }
}

pub fn Day.pick(edit self, customer: Customer) { @picked = customer }

pub fn Day.change_draft(edit self, change: pure fn(edit Plan)) { change(edit @draft) }

pub fn Day.cloth_left(self) -> Int { bolts_a_day - @bolts.size }

pub fn Day.woad_left(self) -> Int { measures_in_sack(@order) - @fed.size }

// The seals that a customer gave, or none if they're still waiting.
pub fn Day.seals_from(self, customer: Customer) -> Int? {
  @bolts.first_where(bolt => bolt.customer == customer and bolt.seals is not none)?.seals
}

pub fn Day.is_waiting(self, customer: Customer) -> Bool {
  claim result == every bolt in @bolts { bolt.customer != customer or bolt.seals is none }

  @seals_from(customer) is none
}

pub fn Day.is_over(self) -> Bool {
  claim result == (@bolts.size == 6 or every customer: Customer { not @is_waiting(customer) })

  @cloth_left() == 0 or not Customer.all.any(customer => @is_waiting(customer))
}

pub fn Day.is_part_done(self) -> Bool { not @bolts.is_empty() and not @is_over() }

pub fn Day.score(self) -> Score {
  Score {
    served: @bolts.count(bolt => bolt.seals is not none),
    seals: @bolts.sum(bolt => bolt.seals else 0),
  }
}

// The next bolt is for the picked customer, or if they've been served, for the first who's waiting.
pub fn Day.next_job(self) -> Job? {
  claim (result is none) == @is_over()
  claim if result is some(job) {
    job.turn == @turn
      and @is_waiting(job.customer)
      and (job.customer == @picked or not @is_waiting(@picked))
  }

  if @is_over() { return none }
  if @is_waiting(@picked) { return Job { customer: @picked, turn: @turn } }
  Job { customer: try Customer.all.first_where(it => @is_waiting(it)), turn: @turn }
}

// Counts a finished run's bolt, unless the day has changed since the run began.
pub fn Day.count(edit self, job: Job, plan: Plan, mill: Mill) -> Bool {
  require mill.is_finished()
  claim result
    == (job.turn == old @turn
      and mill.found == old @vats
      and old @is_waiting(job.customer)
      and not old @is_over())
  claim if not result { identical(self, old self) }

  // It takes one bolt of cloth and a turn, so it can't be counted again, and it's judged for its
  // own customer.
  claim if result {
    @bolts.size == old @bolts.size + 1
      and @bolts[1..] == old @bolts
      and @bolts[0].customer == job.customer
      and @bolts[0].seals == job.customer.terms(@order).award(inspect(mill))
      and @bolts[0].found == old @vats
      and @bolts[0].left == mill.liquors
      and @vats == mill.liquors
      and @fed == old @fed
      and @turn > old @turn
  }

  // Woad that cloth has drawn on doesn't come back to be used again.
  claim if result and @fed.last() is some(vat) and mill.liquors.get(vat) != mill.found.get(vat) {
    @vat_to_take_back_from() is none
  }

  // Only an ended day scores.
  claim if result and @is_over() {
    is_no_worse(@best, @score()) and (@best == old @best or @best == @score())
  } else {
    @best == old @best
  }

  if job.turn != @turn or mill.found != @vats { return false }
  if @is_over() or not @is_waiting(job.customer) { return false }
  findings = inspect(mill)
  @bolts.insert(0, Bolt {
    attempt: Attempt { number: @bolts.size + 1, plan, findings },
    customer: job.customer,
    seals: job.customer.terms(@order).award(findings),
    found: mill.found,
    left: mill.liquors,
  })

  @vats = mill.liquors
  @take_turn(:dyed)
  if @is_over() { @best = max(@score(), @best else @score()) }
  true
}

pub fn Day.feed(edit self, vat: Size) -> Refusal? {
  require vat < @vats.size
  spec has_room = (old @vats)[vat].dye + measure <= fresh_vats(old @order)[vat].dye
  claim (result is none)
    == (has_room and old @fed.size < measures_in_sack(@order) and not old @is_over())
  claim if result is none {
    @fed == old @fed + [vat] and @bolts == old @bolts and @best == old @best and @turn > old @turn
  } else {
    identical(self, old self)
  }

  if @is_over() { return :day_is_over }
  if @woad_left() == 0 { return :sack_is_empty }
  if @vats[vat].dye + measure > fresh_vats(@order)[vat].dye { return :past_fresh }
  @vats[vat].dye += measure
  @fed.push(vat)
  @take_turn(:fed)
  none
}

// The vat that has the latest measure, unless a bolt has drawn on it since or the day is over.
pub fn Day.vat_to_take_back_from(self) -> Size? {
  vat = try @fed.last()
  if @is_over() or dye_at(vat, @vats) - measure < last_left_in(vat, @order, @bolts) { return none }
  vat
}

// Returns the vat that the measure came from, or none if there was none to take back.
pub fn Day.take_back(edit self) -> Size? {
  claim if old @is_over() { result is none }
  claim if result is some(vat) {
    old @fed == @fed + [vat] and @turn > old @turn
  } else {
    identical(self, old self)
  }

  // It never changes the threading, the speed, the cloth or who has been served.
  claim @draft == old @draft and @bolts == old @bolts
  claim @picked == old @picked and @best == old @best

  vat = try @vat_to_take_back_from()
  @vats[vat].dye -= measure
  @fed.truncate(@fed.size - 1)
  @take_turn(:took_back)
  vat
}

// A measure that's fed can be taken straight back. That leaves the day as it was but for its turn,
// so the next bolt is the same, and so is the next measure to take back.
pub proof fn taking_back_undoes_feeding(before: Day, vat: Size) {
  require vat < before.vats.size
  claim is_undone(before, vat)
}

spec fn is_undone(before: Day, vat: Size) -> Bool {
  var day = before
  if day.feed(vat) is not none { return true }
  from = day.take_back()
  from == vat
    and day.vats == before.vats
    and day.fed == before.fed
    and day.bolts == before.bolts
    and day.draft == before.draft
    and day.picked == before.picked
    and day.best == before.best
}

pub fn Day.restart(edit self) {
  claim @vats == fresh_vats(@order) and @bolts.is_empty() and @fed.is_empty()
  claim @draft == old @draft and @best == old @best and @turn > old @turn

  self = Day { ..Day(@order, @draft), turn: @turn, best: @best }
  @take_turn(:restarted)
}

// A room has a day here from when the player first turns to it.
pub data Days is Json { rooms: List<Day> = [] }

pub fn Days.find(self, order: Order) -> Day? { @rooms.first_where(day => day.order == order) }

pub fn Days.open(edit self, order: Order, draft: Plan) -> edit Day {
  place = @rooms.find_where(day => day.order == order) else @rooms.size
  if place == @rooms.size { @rooms.push(Day(order, draft)) }
  @rooms[place]
}
