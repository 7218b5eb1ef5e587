// Plays random trading sessions on a desk and on the plain model, and compares them.

import ladders {
  Change, Desk, Event, Expiry, Message, Outcome, Quote, Row, Side, TimedEvent, TimedMessage,
  TimedQuote, max_price, max_tonnes,
}
import random
import ./model { Model }

// Few prices make sources collide, and many ids fill the reserves. Ids that are far apart need wide
// tables, and a trend makes the reserves' windows move.
data Market {
  rng: random.Rng,
  routes: Int,
  quoted_routes: List<Int>,
  prices: Int,
  ids: Int,
  id_step: Int,
  trend: Int,
  middle: Int = 0,
  numbers: List<Int>,
}

fn Market.new(seed: u32) -> Market {
  var rng = random.new(seed)
  routes = 1 + rng.below(2)
  prices = [3, 12, 40, 400][rng.below(4)]
  ids = [4, 30, 120][rng.below(3)]
  numbers = List.filled(1 + rng.below(5), 0)
  id_step = [1, 1 << 15, 1 << 50][rng.below(3)]
  trend = [0, 0, 1, -1][rng.below(4)]
  quoted_routes = List.filled_by(routes, route => route)
  Market { rng, routes, quoted_routes, prices, ids, id_step, trend, numbers }
}

// Its quotes are for routes on either side of the highest that each kind of slot can hold.
fn Market.large(seed: u32) -> Market {
  Market { ..Market(seed), routes: 16_385, quoted_routes: [0, 2047, 2048, 16_383, 16_384] }
}

// Returns one of the edge cases once in a while, and otherwise the usual value.
fn Market.rarely(edit self, one_in: Int, edges: [Int], usual: Int) -> Int {
  if @rng.below(one_in) == 0 { edges[@rng.below(edges.size)] } else { usual }
}

fn Market.id(edit self) -> u64 { u64(@id_step * @rng.below(@ids)) }

fn Market.quote(edit self) -> Quote {
  @middle += @trend
  price = @rarely(40, [max_price, -max_price], @middle + @rng.below(@prices) - @prices / 2)
  tonnes = @rarely(10, [0, max_tonnes, max_tonnes], 1 + @rng.below(3))
  Quote {
    id: @id(),
    route: @rarely(2000, [-1, @routes], @quoted_routes[@rng.below(@quoted_routes.size)]),
    side: Side.all[@rng.below(2)],
    price: @rarely(2000, [max_price + 1, -max_price - 1], price),
    tonnes: @rarely(2000, [-1, max_tonnes + 1], tonnes),
  }
}

fn Market.message(edit self, model: Model) -> Message {
  source = @rng.below(@numbers.size)
  event: Event = if @rng.below(if model.excluded.has(source) { 3 } else { 60 }) == 0 {
    :resend(List.filled_by(@rng.below(@ids), _ => @quote()))
  } else {
    match @rng.below(10) {
      0 => :heartbeat
      1..=3 => :withdrawal(@id())
      else => :quote(@quote())
    }
  }

  // About half the resends are snapshots, which have their source's latest number.
  usual_step = if event is :resend(_) { @rng.below(2) } else { 1 }
  number = max(0, @numbers[source] + @rarely(30, [-2, 0, 2, 5], usual_step))
  @numbers[source] = max(@numbers[source], number)
  Message { source, number: u64(number), event }
}

// Gives the desk and the model the same message. Now and then a source restarts or disconnects.
fn Market.step(edit self, edit desk: Desk, edit model: Model) {
  if @rng.below(100) == 0 {
    source = @rng.below(@numbers.size)
    @numbers[source] = 0
    desk.reset_source(source)
    model.reset_source(source)
    return
  }

  if @rng.below(100) == 0 {
    source = @rng.below(@numbers.size)
    desk.exclude_source(source)
    model.exclude_source(source)
    return
  }

  message = @message(model)
  expect desk.receive(message) == model.receive(message)
}

test "after each message, every ladder is the top of a plain sort" (seed: u32) {
  var market = Market(seed)
  var desk = Desk(market.routes, market.numbers.size), model = Model { routes: market.routes }
  for _ in 0..300 {
    market.step(edit desk, edit model)
    for source in 0..desk.source_count() {
      expect desk.is_excluded(source) == model.excluded.has(source)
    }

    for route in 0..market.routes {
      for side in Side.all { expect desk.ladder(route, side) == model.ladder(route, side) }
    }
  }
}

test "no message has an effect twice, however often its source disconnects" (seed: u32) {
  var market = Market(seed), sent = List<Message>()
  var desk = Desk(market.routes, market.numbers.size), model = Model { routes: market.routes }
  for _ in 0..100 {
    message = market.message(model)
    expect desk.receive(message) == model.receive(message)
    sent.push(message)

    repeat = sent[market.rng.below(sent.size)]
    if market.rng.below(5) == 0 {
      desk.exclude_source(repeat.source)
      model.exclude_source(repeat.source)
    }

    _ = desk.take_changes()
    expect desk.receive(repeat) == :stale and desk.take_changes() == []
  }
}

// Says whether each ladder's changes are together, with the best row first.
fn are_grouped(changes: [Change]) -> Bool {
  places = changes.map(change => (change.route, change.side))
  groups = changes.chunks_by(change => (change.route, change.side))
  groups.size == Set.of(places).size
    and groups.all(group => group.map(change => change.position).is_sorted())
}

fn Market.play_to_screen(edit self, has_time: Bool = false, has_blips: Bool = false) {
  var screen = Map<(Int, Side, Int), Row>()
  var desk = Desk(@routes, @numbers.size), model = Model { routes: @routes }
  for _ in 0..80 {
    for _ in 0..@rarely(4, [0, 3, 20], 1) {
      if has_time { @step_in_time(edit desk, edit model) } else { @step(edit desk, edit model) }
    }

    if has_blips and @rng.below(3) == 0 { @blip(edit desk, edit model) }

    changes = desk.take_changes()
    expect are_grouped(changes)
    var seen = Set<(Int, Side, Int)>()
    for change in changes {
      cell = (change.route, change.side, change.position)
      expect not seen.has(cell) and screen.get(cell) != change.row
      _ = seen.add(cell)
      if change.row is some(row) { screen[cell] = row } else { screen.swap_remove(cell) }
    }

    var expected = Map<(Int, Side, Int), Row>()
    for route in @quoted_routes {
      for side in Side.all {
        expect desk.ladder(route, side) == model.ladder(route, side)
        for position, row in model.ladder(route, side) { expected[(route, side, position)] = row }
      }
    }

    expect screen == expected
  }
}

test "a screen that applies the changes stays right, and is sent nothing that it has" (seed: u32) {
  var market = Market(seed)
  market.play_to_screen()
}

test "a screen stays right on a desk whose routes outgrow the packed slots" (seed: u32) {
  set_time_limit(120s)
  var market = Market.large(seed)
  market.play_to_screen()
}

test "a batch has the effect of its messages one at a time" (seed: u32) {
  var market = Market(seed)
  var desk = Desk(market.routes, market.numbers.size), model = Model { routes: market.routes }
  for size in [0, 1, 31, 32, 33, 100] {
    var batch = List<Message>(), outcomes = List<Outcome>()
    for at in 0..size {
      batch.push(market.message(model))
      outcomes.push(model.receive(batch[at]))
    }

    expect desk.receive_all(batch) == outcomes
    for route in 0..market.routes {
      for side in Side.all { expect desk.ladder(route, side) == model.ladder(route, side) }
    }
  }
}

test "a batch reports the changes that its messages would one at a time" (seed: u32) {
  var market = Market(seed), model = Model { routes: market.routes }
  var batched = Desk(market.routes, market.numbers.size), single = copy batched
  for size in [1, 2, 3, 10, 100] {
    var batch = List<Message>()
    for at in 0..size {
      batch.push(market.message(model))
      expect single.receive(batch[at]) == model.receive(batch[at])
    }

    _ = batched.receive_all(batch)
    expect batched.take_changes() == single.take_changes()
  }
}

// Returns a time that's usually a little after `now`. Many are multiples of 5, so that they tie.
fn Market.time_near(edit self, now: Int, reach: Int) -> Int {
  time = now - 2 + @rng.below(reach)
  if @rng.below(2) == 0 { time } else { time - time % 5 }
}

fn Market.timed_quote(edit self, quote: Quote, now: Int) -> TimedQuote {
  if @rng.below(4) == 0 { return TimedQuote { quote } }
  TimedQuote { quote, until: @rarely(20, [Int.min_value(), Int.max_value()], @time_near(now, 30)) }
}

// Returns a timed message, and what the model made of it.
fn Market.timed_message(edit self, edit model: Model) -> (TimedMessage, Outcome) {
  plain = @message(model)
  event: TimedEvent = match plain.event {
    :quote(quote) => :quote(@timed_quote(quote, model.now))
    :withdrawal(id) => :withdrawal(id)
    :resend(quotes) => :resend(quotes.map(quote => @timed_quote(quote, model.now)))
    :heartbeat => :heartbeat
  }

  untils: List<Int?> = match event {
    :quote(timed) => [timed.until]
    :resend(resent) => resent.map(timed => timed.until)
    :withdrawal(_) | :heartbeat => []
  }

  (TimedMessage { source: plain.source, number: plain.number, event }, model.receive(plain, untils))
}

// Sets a silence limit, advances the time, sends timed messages or does as `step` does.
fn Market.step_in_time(edit self, edit desk: Desk, edit model: Model) {
  match @rng.below(30) {
    0 => {
      source = @rng.below(@numbers.size)
      length = @rarely(5, [1, 20, Int.max_value()], 1 + @rng.below(40))
      limit = if @rng.below(4) == 0 { none } else { some(length) }
      desk.set_silence_limit(source, limit)
      model.set_silence_limit(source, limit)
    }
    1..=4 => {
      time = @time_near(model.now, @rarely(10, [60], 10))
      expect desk.advance_to(time) == model.advance_to(time)
    }
    5 => {
      batch = List.filled_by(@rng.below(10), _ => @timed_message(edit model))
      expect desk.receive_all_timed(batch.map(pair => pair.0)) == batch.map(pair => pair.1)
    }
    6..=19 => {
      (message, outcome) = @timed_message(edit model)
      expect desk.receive_timed(message) == outcome
    }
    else => @step(edit desk, edit model)
  }

  expect_same_standing(desk, model)
}

fn expect_same_standing(desk: Desk, model: Model) {
  expect desk.now() == model.now and desk.next_due() == model.next_due()
  for source in 0..desk.source_count() {
    expect desk.is_excluded(source) == model.excluded.has(source)
  }
}

test "as time passes, the reports, the exclusions and the screen are the model's" (seed: u32) {
  var market = Market(seed)
  market.play_to_screen(has_time: true)
}

test "one jump in time does the same as many steps" (seed: u32) {
  var market = Market(seed)
  var jumped = Desk(market.routes, market.numbers.size), model = Model { routes: market.routes }
  for _ in 0..100 { market.step_in_time(edit jumped, edit model) }

  _ = jumped.take_changes()
  end = jumped.now() + market.rng.below(100)
  var stepped = copy jumped, expiries = List<Expiry>()
  while stepped.now() < end {
    expiries.append(stepped.advance_to(min(end, market.time_near(stepped.now(), 10))))
  }

  expect jumped.advance_to(end) == expiries and jumped.next_due() == stepped.next_due()
  expect jumped.take_changes() == stepped.take_changes()
  for source in 0..market.numbers.size {
    expect jumped.is_excluded(source) == stepped.is_excluded(source)
  }
}

// Disconnects a source, lets a few things happen, and then tries to reconnect it.
fn Market.blip(edit self, edit desk: Desk, edit model: Model) {
  source = @rng.below(@numbers.size)
  desk.exclude_source(source)
  model.exclude_source(source)
  for _ in 0..@rng.below(5) {
    match @rng.below(4) {
      0 => {
        @numbers[source] += @rarely(4, [0, 2], 1)
        heartbeat = Message { source, number: u64(@numbers[source]), event: :heartbeat }
        expect desk.receive(heartbeat) == model.receive(heartbeat)
      }
      1 => {
        time = @time_near(model.now, 20)
        expect desk.advance_to(time) == model.advance_to(time)
      }
      else => @step_in_time(edit desk, edit model)
    }
  }

  for tried in [@rng.below(@numbers.size), source] {
    expect desk.reconnect_source(tried) == model.reconnect_source(tried)
    expect_same_standing(desk, model)
  }
}

test "when lines keep dropping, the reconnects and the screen are the model's" (seed: u32) {
  var market = Market(seed)
  market.play_to_screen(has_time: true, has_blips: true)
}
