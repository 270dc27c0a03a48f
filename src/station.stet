// Wires the controller to the simulated plant, and runs them through a day's demand.
import ./control/panel { Panel, staying_capacity }
import ./control/unit { Answer, shut_down }
import ./demand { Profile }
import ./orders { Entry }
import ./plant/plant { Plant }
import ./ratings { Machine }
import ./service { Change, Service }
import ./wiring { Demand, Load, Nominal }

pub data Reply { entry: Entry, answer: Answer }

pub type Station {
  pub readonly machines: List<Machine>,
  pub readonly nominal: Nominal,
  pub readonly panel: Panel,
  pub readonly plant: Plant,
  pub readonly time: Duration,  // since midnight
  pub readonly demand: Load = 0,
  pub readonly change: Change? = none,     // in the latest cycle
  pub readonly replies: List<Reply> = [],  // to the latest cycle's orders
  orders: List<Entry>,
  answered: Size = 0,  // how many of the orders have been
  profile: Profile,
  service: Service = :unreported,
}

// The day begins with every engine stopped and the supply dead.
pub fn Station.new(
  take machines: List<Machine>,
  take profile: Profile,
  nominal: Nominal,
  seed: Int,
  take orders: List<Entry> = [],
) -> Station {
  panel = Panel(machines.map(machine => machine.rating()), nominal)
  plant = Plant(machines, nominal, seed)
  Station { machines, nominal, panel, plant, time: profile.start, orders, profile }
}

// The day ends when the demand has, and every machine has been shut down.
pub fn Station.is_finished(self) -> Bool {
  @time >= @profile.end and @panel.units.all(unit => unit.stage is :stopped | :out_of_service)
}

// Runs one cycle. The controller goes last, so its events are beside the readings that caused them.
pub fn Station.step(edit self) {
  // After a normal shutdown, the machines that stay are rated for the next five minutes' demand.
  claim every at, unit in @panel.units {
    if shut_down((old @panel.units)[at], unit, @plant.readings.machines[at]) {
      every later in 0..=300_000 {
        if @time + later * 1ms < @profile.end {
          @profile.wanted((@time - @profile.start).ms() + later) <= staying_capacity(@panel.units)
        }
      }
    }
  }

  // Orders and the controller go by this cycle's waves, and the orders come first.
  claim Panel.measure.calls.size == 1
  claim before Station.answer_orders { Panel.measure returned _ }
  claim before Panel.step { Station.answer_orders returned _ }

  for at, machine in @machines {
    if machine.fails_at is some(time) and @time >= time.since_midnight() { @plant.fail_engine(at) }
  }

  was_live = @plant.is_live()
  @plant.step(@panel.load, at => @panel.units[at].controls())
  @time += @nominal.cycle() * 1us
  demand = @profile.at(@time)
  @panel.measure(@plant.readings)
  @answer_orders(demand)
  if @time >= @profile.end { @panel.hand_back_all() }
  @panel.step(@plant.readings, demand)
  @demand = demand.now
  (@service, @change) = @review_service(was_live)
}

fn Station.answer_orders(edit self, demand: Demand) {
  // The orders that have come due are each answered once, in order, and the next isn't due.
  claim @answered == old @answered + @replies.size and Panel.obey.calls.size == @replies.size
  claim every at, reply in @replies {
    @orders.get(old @answered + at) == reply.entry and reply.entry.time <= @time
  }

  claim if @orders.get(@answered) is some(next) { next.time > @time }

  // No order moves a machine on or off the supply by itself.
  claim @panel.units.size == old @panel.units.size
  claim every at, unit in @panel.units {
    (unit.stage is :closed(_)) == ((old @panel.units)[at].stage is :closed(_))
  }

  @replies.clear()
  while @orders.get(@answered) is some(entry) and entry.time <= @time {
    own = @machines[entry.machine].settings()
    answer = @panel.obey(entry.machine, entry.order, own, @plant.readings, demand)
    @replies.push(Reply { entry, answer })
    @answered += 1
  }
}

fn Station.review_service(self, was_live: Bool) -> (Service, Change?) {
  before = if @service is :short and @has_demand_ceased() { Service.unreported } else { @service }
  service.after_cycle(
    before,
    has_demand: @demand > 0,
    has_supply_died: was_live and not @plant.is_live(),
    is_short: @is_short(),
  )
}

// A load that follows the demand at full ramp can be a hair behind it in every other cycle. So a
// shortage begins with a shortfall that the next cycle couldn't make up, and ends with none.
fn Station.is_short(self) -> Bool {
  @panel.load < @demand and (@service is :short or not @panel.can_catch_up(@demand))
}

// Whether the demand was zero at any instant of this cycle. It may only touch zero, at a row's
// whole minute, and at 60 Hz that falls between two readings.
fn Station.has_demand_ceased(self) -> Bool {
  minute = @time.seconds() / 60 * 1m
  @demand == 0 or (@time - minute < @nominal.cycle() * 1us and @profile.at(minute).now == 0)
}
