// Reads the file of technicians' orders.
import csv
import ./columns
import ./control/manual { Order }
import ./day_time { Instant }
import ./demand { Profile }
import ./ratings { Machine }

type Verb = start | speed | volts | close | stop | auto | look | test
type Amount = Decimal(3)
data Row { time: Instant, machine: Text, order: Verb, amount: Amount? = none }

Row is csv.Csv

// `machine` is a place in the list of machines.
pub data Entry { time: Duration, machine: Size, order: Order }

pub type Problem =
  | unknown_machine(Text)
  | out_of_order(Instant)
  | outside_day(Instant)
  | missing_amount(Instant, verb: Text)
  | needless_amount(Instant, verb: Text)

pub Problem is Shown {
  fn text(self) -> Text {
    match self {
      :unknown_machine(name) => "no machine is named \"{name}\""
      :out_of_order(time) => "{time} is earlier than the row before it"
      :outside_day(time) => "{time} isn't from the demand's first row to before its last"
      :missing_amount(time, verb) => "{verb} at {time} needs an amount"
      :needless_amount(time, verb) => "{verb} at {time} takes no amount"
    }
  }
}

pub fn parse(text: Str, machines: [Machine], profile: Profile) -> List<Entry> {
  var entries = List<Entry>()
  for row in columns.decode<Row>(text, optional: ["amount"]) {
    time = row.time.since_midnight
    if not (profile.start <= time < profile.end) { fail Problem.outside_day(row.time) }
    if entries.last() is some(last) and time < last.time { fail Problem.out_of_order(row.time) }
    machine = machines.find_where(each => each.name == row.machine)
      else fail Problem.unknown_machine(row.machine)
    entries.push(Entry { time, machine, order: row.to_order() })
  }

  entries
}

fn Row.to_order(self) -> Order {
  match (@order, @amount) {
    (:start, none) => :start
    (:speed, some(hertz)) => :speed(hertz.units)
    (:volts, some(volts)) => :volts(volts.units)
    (:close, none) => :close
    (:stop, none) => :stop
    (:auto, none) => :auto
    (:look, none) => :look
    (:test, none) => :test
    (_, none) => fail Problem.missing_amount(@time, @order.name)
    (_, some(_)) => fail Problem.needless_amount(@time, @order.name)
  }
}
