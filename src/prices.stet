// Forecasts the most that a sweep could serve, in far less time than the sweep takes.
//
// Suppose that each antenna could serve any number of groups, for a price each time, and that turns
// had a price too. Then it wouldn't matter which had been used, and one pass would find the best
// profit. No real plan serves more than that profit plus the price of all that it may use. That
// holds for any prices, so they only affect the speed, and good ones often bring it within a
// customer of the truth. This is known as Lagrangian relaxation.
part of sweeps

// What a customer pays. Prices and profits are in hundredths of that.
const fee = 100

// One pass takes about as long as four moves for each role, and finding prices takes about a
// hundred passes. So with this many moves for each role, several sweeps repay one set of prices.
const moves_to_share_prices = 40

// With this many, a single sweep repays prices of its own.
const moves_for_own_prices = 1000

// Each change of the prices is this much of the one before, until it's below `least_step`.
const step_percent = 93
const least_step = fee / 20

type Price = Int where it >= 0
type Prices { antennas: List<Price>, turn: Price }

// `profits` has the best from each place on, and `funds` has the price of all that each stage has
// yet to use.
type Forecast { start: Int, profits: List<Int>, funds: List<Int> }

// Returns the most that the antennas which a stage hasn't used can serve, from this place on.
fn Forecast.most_after(self, stage: Size, place: Int) -> Int {
  (@funds[stage] + @profits[place - @start]) / fee
}

fn Forecast.most(self) -> Int { @most_after(0, @start) }

// Finds prices for the sweeps of stretches like this one, if those are slow enough to gain by it.
pub fn Sweeper.set_prices(edit self, start: Int, end: Int) {
  if @moves_per_role() >= moves_to_share_prices and not @is_very_slow() {
    @prices = @best_prices(start, end)
  }
}

// Says whether every sweep is worth prices of its own.
fn Sweeper.is_very_slow(self) -> Bool { @moves_per_role() >= moves_for_own_prices }

// Returns the most that `start..end` might serve, or none if that's fewer than `needed`.
pub fn Sweeper.bound(self, start: Int, end: Int, needed: Int) -> Int? {
  if not @is_very_slow() { return @sweep(start, end, needed)?.served() }
  forecast = @forecast(start, end, needed) else panic("a very slow sweep has prices")
  most = min(forecast.most(), @largest_load())
  if most >= needed { most } else { none }
}

fn Sweeper.moves_per_role(self) -> Int { @stages.sum(stage => stage.moves.size) / @roles().size }

fn Sweeper.roles(self) -> List<Role> {
  var roles = List<Role>()
  for antenna in 0..@choices.size {
    free = Role { antenna }
    if @turns_for(free) <= @budget.max_turns { roles.push(free) }
    if @may_keep(antenna) { roles.push(Role { antenna, is_kept: true }) }
  }

  roles
}

fn Sweeper.price(self, prices: Prices, role: Role) -> Int {
  prices.antennas[role.antenna] + prices.turn * @turns_for(role)
}

fn Sweeper.funds(self, prices: Prices) -> Int {
  prices.antennas.sum() + prices.turn * @budget.max_turns
}

// Returns none if there are no prices.
fn Sweeper.forecast(self, start: Int, end: Int, needed: Int = 0) -> Forecast? {
  prices = if @is_very_slow() { @best_prices(start, end, needed) } else { copy try @prices }
  var funds: List<Int> = [@funds(prices)]
  for stage in @stages[1..] {
    funds.push(funds[stage.moves[0].from] - @price(prices, stage.moves[0].role))
  }

  Forecast { start, profits: @trade(prices, start, end).profits, funds }
}

// Raises the price of whatever is overused and lowers the rest, by ever smaller steps. Returns the
// prices that gave the lowest forecast, or the first to show that `needed` is out of reach.
fn Sweeper.best_prices(self, start: Int, end: Int, needed: Int = 0) -> Prices {
  var prices = Prices { antennas: List.filled(@choices.size, 0), turn: 0 }
  var best = copy prices, lowest = Int.max_value(), step = fee * (end - start) / @choices.size
  while step >= least_step and lowest >= fee * needed {
    trade = @trade(prices, start, end)
    forecast = @funds(prices) + trade.profits[0]
    if forecast < lowest { (best, lowest) = (prices, forecast) }

    var extra_uses = List.filled(@choices.size, -1)
    for role in trade.used { extra_uses[role.antenna] += 1 }
    prices.adjust(step, extra_uses, trade.used.sum(role => @turns_for(role)) - @budget.max_turns)
    step = step * step_percent / 100
  }

  best
}

// Moves the prices about `step` in all, each in proportion to how much it's overused.
fn Prices.adjust(edit self, step: Int, extra_uses: [Int], extra_turns: Int) {
  length = (extra_uses.sum(extra => extra * extra) + extra_turns * extra_turns).isqrt()
  if length == 0 { return }
  for i, edit price in @antennas { price = max(0, price + step * extra_uses[i] / length) }
  @turn = max(0, @turn + step * extra_turns / length)
}

// The best profit from each place on, and the roles that make it from the first.
type Trade { profits: List<Int>, used: List<Role> }

fn Sweeper.trade(self, prices: Prices, start: Int, end: Int) -> Trade {
  roles = @roles()
  var offers = roles.map(role => Offer { choices: @choices_for(role), price: @price(prices, role) })
  var profits = List.filled(end - start + 1, 0)
  var picks = List<(Size, Int)?>.filled(end - start, none)  // A role, and where its run ends.
  for place in reverse start..end {
    after = profits[place + 1 - start]
    var best = after
    for role, edit offer in offers {
      (profit, run_end) = offer.best_run(place, after) else continue
      if profit > best { (best, picks[place - start]) = (profit, (role, run_end)) }
    }

    profits[place - start] = best
  }

  var used = List<Role>(), place = start
  while place < end {
    if picks[place - start] is some((role, run_end)) {
      used.push(roles[role])
      place = run_end
    } else {
      place += 1
    }
  }

  Trade { profits, used }
}

// One role, at its price. From `first` on, `ends` has those that a run may still choose, best
// first.
type Offer { choices: read Choices, price: Int, ends: List<End> = [], first: Size = 0 }

// An end's worth is the profit after it, plus the fees of all who are in range before it.
type End { place: Int, worth: Int }

// Returns the profit of the best run from `start` and all that follows it, and where that run ends.
// It has to be asked about every start in turn, from the last.
inline fn Offer.best_run(edit self, start: Int, profit_after: Int) -> (Int, Int)? {
  latest = @choices.latest_end[start]
  if latest == start { return none }
  worth = profit_after + fee * @choices.in_range_before[start + 1]
  while @ends.size > @first and @ends[@ends.size - 1].worth <= worth { _ = @ends.pop() }
  @ends.push(End { place: start + 1, worth })
  while @ends[@first].place > latest { @first += 1 }
  best = @ends[@first]
  (best.worth - fee * @choices.in_range_before[start] - @price, best.place)
}
