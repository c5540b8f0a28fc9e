// Runs a whole lot, from an empty tunnel to an empty one, and records when each cart comes out.
import ./balance { Balance, Overflow, heat_from_fuel_kj }
import ./heater
import ./load { Exits, Load }
import ./lot { Loads, Start }
import ./plan { Limits, Minutes, Plan }
import ./track { Cart }
import ./tunnel { Cycle, Duct, Tunnel }
import ./verdict { has_fault }

// A lot to run, and how to run it.
pub data Job { plan: Plan, interval: Minutes, loads: Loads, start: Start }

// One cart's time in the tunnel. Minutes are counted from when the first cart goes in.
pub data Stay {
  number: Int,  // from 0, in the order of going in
  load_kg: F64,
  in_minute: Int,
  out_minute: Int,
  sizes: Exits,  // in the order of the plan's sizes
  dried_kg: F64,
  carried_off_kj: F64,  // beyond what the fruit came in with
}

pub type Stays = List<Stay> where not it.is_empty()

pub data Schedule {
  interval: Minutes,
  stays: Stays,  // in the order of coming out
  fuel: F64,

  // Both are what was vented or is still in the duct, beyond what the outside air brought in.
  air_gained_kg: F64,
  air_gained_kj: F64,
}

pub fn Schedule.minutes(self) -> Int { @stays[@stays.size - 1].out_minute }
pub fn Schedule.load_kg(self) -> F64 { @stays.sum(stay => stay.load_kg) }
pub fn Schedule.dried_kg(self) -> F64 { @stays.sum(stay => stay.dried_kg) }
pub fn Schedule.lost_kg(self) -> F64 { @load_kg() - @dried_kg() }

// The lot is recommended only if this is 0.
pub fn Schedule.carts_outside(self, limits: Limits) -> Int {
  claim result == @stays.count(stay => not verdict.are_within(limits, stay.sizes))
  claim (result == 0) == @meets_limits(limits)

  @stays.count(stay => not verdict.has_no_fault(limits, stay.sizes))
}

// Rule 3 of NOTES.md.
pub spec fn Schedule.meets_limits(self, limits: Limits) -> Bool {
  every stay in @stays { verdict.are_within(limits, stay.sizes) }
}

// Rule 1 of NOTES.md, and the times: each of the lot's carts comes out once, in order.
pub spec fn Schedule.is_of(self, job: Job) -> Bool {
  @interval == job.interval and @stays.size == job.loads.size and are_on_time(@stays, job)
}

// Rule 7 of NOTES.md: a cart goes in at its turn, or else when the cart that had its place leaves.
spec fn minute_to_go_in(stays: [Stay], job: Job, at: Int) -> Int {
  places = job.plan.tunnel.places
  together = min(job.start, places)
  turn = if at < together { 0 } else { (at - together + 1) * job.interval }
  if at < places { turn } else { max(turn, stays[at - places].out_minute) }
}

// The minute at which a cart has had its full stay.
spec fn last_minute(job: Job, in_minute: Int) -> Int {
  in_minute + job.plan.tunnel.places * job.interval
}

spec fn are_on_time(stays: [Stay], job: Job) -> Bool {
  stays.size <= job.loads.size and every at, stay in stays {
    stay.number == at
      and identical(stay.load_kg, job.loads[at])
      and stay.sizes.size == job.plan.fruit.sizes.size
      and stay.in_minute == minute_to_go_in(stays, job, at)
      and stay.in_minute < stay.out_minute <= last_minute(job, stay.in_minute)
      and (at == 0 or stays[at - 1].out_minute <= stay.out_minute)
  }
}

spec fn none_left_early(stays: [Stay], job: Job) -> Bool {
  every stay in stays {
    stay.out_minute == last_minute(job, stay.in_minute) or every exit in stay.sizes {
      exit.moisture_percent <= job.plan.limits.max_moisture_percent
    }
  }
}

// Rule 5 of NOTES.md, for the figures that are reported.
pub spec fn Schedule.is_balanced(self, plan: Plan) -> Bool {
  paid_kj = @fuel * plan.heat.kwh_per_fuel_unit * plan.heat.efficiency_percent / 100.0 * 3600.0
  found_kj = @air_gained_kj + @stays.sum(stay => stay.carried_off_kj)
  paid_kj.is_finite()
    and (@lost_kg() - @air_gained_kg).abs() <= 1e-6 * @load_kg()
    and (paid_kj - found_kj).abs() <= 1e-6 * (paid_kj + 2501.0 * @load_kg())
}

pub fn run(job: Job) -> Schedule {
  claim if succeeds { result.is_of(job) and result.is_balanced(job.plan) }

  // The burner runs for each minute until the last cart leaves.
  claim if succeeds { Tunnel.run_minute.calls.size == result.minutes() }
  claim before Tunnel.run_minute(_, used, length) {
    identical(used, job.plan) and length == job.interval
  }

  // Rule 8 of NOTES.md: each minute is simulated with just the carts that the rows say are inside.
  claim if succeeds {
    every RunningLot.advance(ran) returned _ {
      every at, stay in result.stays {
        ran.tunnel.holds(at) == (stay.in_minute < ran.now <= stay.out_minute)
      }
    }
  }

  // The packer is never told to put a cart in when every place is taken.
  claim if succeeds {
    every at in job.plan.tunnel.places..job.loads.size {
      result.stays[at - job.plan.tunnel.places].out_minute <= result.stays[at].in_minute
    }
  }

  // Nor to take out fruit that's too wet while it still has time to dry.
  claim if succeeds { none_left_early(result.stays, job) }

  // Starting with more carts never puts a cart in later, and starting with one never makes any
  // wait.
  claim if succeeds {
    every at, stay in result.stays {
      stay.in_minute <= at * job.interval
        and if job.start == 1 { stay.in_minute == at * job.interval }
    }
  }

  var running = RunningLot { tunnel: Tunnel.new(job.plan) }
  var sums = Sums {}, duct = Duct { water_kg: 0.0, heat_kj: 0.0 }
  while running.stays.size < job.loads.size {
    invariant running.is_sound(job)
    invariant Tunnel.run_minute.calls.size == running.now
    invariant every RunningLot.advance(ran) returned _ {
      1 <= ran.now <= running.now and every at in 0..job.loads.size {
        ran.tunnel.holds(at) == running.had_inside(at, ran.now - 1)
      }
    }

    cycle = running.advance(job)
    sums.add(cycle)
    duct = cycle.duct  // Only the last minute's counts, since the air of earlier ones has moved on.

    running.take_out_due(job)
  }

  schedule = Schedule {
    interval: job.interval,
    stays: running.stays,
    fuel: heater.fuel_for(job.plan.heat, sums.heat_kj),
    air_gained_kg: sums.vented_kg + duct.water_kg,
    air_gained_kj: sums.vented_kj + duct.heat_kj,
  }

  schedule.check_balances(job.plan)
  schedule
}

// What the burner has given and the vent has let out, over a lot's minutes so far.
type Sums { heat_kj: F64 = 0.0, vented_kg: F64 = 0.0, vented_kj: F64 = 0.0 }

fn Sums.add(edit self, cycle: Cycle) {
  @heat_kj += cycle.heat_kj
  @vented_kg += cycle.vented_kg
  @vented_kj += cycle.vented_kj
}

// A lot that's part of the way through the tunnel.
type RunningLot {
  tunnel: Tunnel,
  now: Int = 0,
  in_minutes: List<Int> = [],  // of the carts that have gone in
  stays: List<Stay> = [],      // of those that have come out
}

// So far each cart has gone in and come out at its time, and none is overdue.
spec fn RunningLot.is_sound(self, job: Job) -> Bool {
  (entered, departed) = (@tunnel.track.entered, @tunnel.track.departed)
  @tunnel.follows(job.plan)
    and @in_minutes.size == entered <= job.loads.size
    and @stays.size == departed
    and (every at, minute in @in_minutes {
      minute == minute_to_go_in(@stays, job, at) and minute <= @now
    })
    and (@is_full(job)
      or entered == job.loads.size
      or @now <= minute_to_go_in(@stays, job, entered))
    and (every minute in @in_minutes[departed..] { @now <= last_minute(job, minute) })
    and are_on_time(@stays, job)
    and none_left_early(@stays, job)
    and every stay in @stays { stay.out_minute <= @now }
}

// No cart that's inside has had its full stay.
spec fn RunningLot.has_time_left(self, job: Job) -> Bool {
  every minute in @in_minutes[@stays.size..] { @now < last_minute(job, minute) }
}

spec fn RunningLot.had_inside(self, number: Int, minute: Int) -> Bool {
  0 <= number < @in_minutes.size
    and @in_minutes[number] <= minute
    and (number >= @stays.size or minute < @stays[number].out_minute)
}

fn RunningLot.is_full(self, job: Job) -> Bool { @tunnel.track.carts.size == job.plan.tunnel.places }

// Puts in any carts that are due, and runs for a minute.
fn RunningLot.advance(edit self, job: Job) -> Cycle {
  proved require @is_sound(job) and @has_time_left(job)
  claim if succeeds {
    @is_sound(job) and @now == old @now + 1 and identical(@stays, old @stays)
  }

  claim if succeeds {
    every minute in @in_minutes { minute < @now }
  }

  claim if succeeds { Tunnel.run_minute.calls.size == 1 }
  claim every Tunnel.run_minute(simulated) returned _ { identical(simulated, @tunnel) }
  claim if succeeds {
    every at in 0..job.loads.size {
      @tunnel.holds(at) == @had_inside(at, old @now) and every minute in 0..old @now {
        @had_inside(at, minute) == (old self).had_inside(at, minute)
      }
    }
  }

  claim before Tunnel.run_minute(_, used, length) {
    identical(used, job.plan) and length == job.interval
  }

  // A cart whose turn has come waits while every place is taken.
  while @in_minutes.size < job.loads.size and not @is_full(job) {
    invariant @is_sound(job) and @has_time_left(job)

    next = @in_minutes.size
    if @now < turn_minute(job, next) { break }

    @tunnel.put_in(job.plan, job.loads[next])
    @in_minutes.push(@now)
  }

  @now += 1
  @tunnel.run_minute(job.plan, job.interval)
}

// The first `start` carts go in together, or as many as fit. One more follows after each interval.
fn turn_minute(job: Job, number: Int) -> Int {
  max(number + 1 - min(job.start, job.plan.tunnel.places), 0) * job.interval
}

fn RunningLot.take_out_due(edit self, job: Job) {
  proved require @is_sound(job)
  proved require every minute in @in_minutes { minute < @now }
  claim @is_sound(job) and @now == old @now
  claim @has_time_left(job)
  claim every at in 0..job.loads.size {
    every minute in 0..@now { @had_inside(at, minute) == (old self).had_inside(at, minute) }
  }

  claim if @stays.size > old @stays.size { @stays[@stays.size - 1].out_minute == @now }

  // No cart is kept in that could come out.
  claim if @tunnel.track.carts.first() is some(front) {
    not is_due(job, front.load, @now - @in_minutes[front.number])
  }

  while @tunnel.track.carts.first() is some(front) {
    in_minute = @in_minutes[front.number]
    if not is_due(job, front.load, @now - in_minute) { break }

    cart = @tunnel.take_out()
    @stays.push(measure(job, cart, in_minute, @now))
  }
}

// Whether the front cart comes out, after `stayed` minutes inside.
fn is_due(job: Job, load: Load, stayed: Int) -> Bool {
  claim result
    == (stayed >= job.plan.tunnel.places * job.interval or every batch in load.batches {
      batch.moisture_percent() <= job.plan.limits.max_moisture_percent
    })

  stayed >= job.plan.tunnel.places * job.interval
    or not load.exits().any(exit => has_fault(job.plan.limits, exit, :too_wet))
}

fn measure(job: Job, cart: Cart<Load>, in_minute: Int, out_minute: Int) -> Stay {
  load_kg = job.loads[cart.number]
  Stay {
    number: cart.number,
    load_kg,
    in_minute,
    out_minute,
    sizes: cart.load.exits(),
    dried_kg: cart.load.weight_kg(),
    carried_off_kj: cart.load.stored_kj() - Load.weighing(job.plan, load_kg).stored_kj(),
  }
}

fn Schedule.check_balances(self, plan: Plan) {
  claim succeeds == @is_balanced(plan)

  balance = Balance {
    span: :lot,
    load_kg: @load_kg(),
    fruit_lost_kg: @lost_kg(),
    air_gained_kg: @air_gained_kg,
    heat_kj: heat_from_fuel_kj(plan.heat, @fuel),
    found_kj: @air_gained_kj + @stays.sum(stay => stay.carried_off_kj),
  }

  balance.check_water()

  // Infinite fuel would make the heat's tolerance infinite too.
  if not balance.heat_kj.is_finite() { fail Overflow {} }
  balance.check_heat()
}
