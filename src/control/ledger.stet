// The controller's account of the cartons that it has admitted.
pub module

import ../line/layout { ZoneId }
import ../line/wiring { CartonLength }

// What the caller said about a carton.
pub data Ticket { length: CartonLength, exit: ZoneId? }

pub type Fate = delivered | lost

pub type Ledger {
  pub readonly admitted: Size = 0,
  pub readonly traveling: Map<Int, Ticket> = Map(),  // by the carton's number
  pub readonly delivered: Size = 0,
  pub readonly lost: Size = 0,
}
  // Every admitted carton is counted once.
  claim @admitted == @traveling.size + @delivered + @lost
  claim every number, _ in @traveling { number <= @admitted }

  // A carton that was delivered or lost never travels again, so it can't be counted twice.
  claim every method {
    every number, _ in @traveling { (old @traveling).has(number) or number > old @admitted }
  }
  claim every method {
    @admitted >= old @admitted and @delivered >= old @delivered and @lost >= old @lost
  }

pub fn Ledger.new() -> Ledger { Ledger {} }

// Returns the carton's number. They count up from 1.
pub fn Ledger.admit(edit self, ticket: Ticket) -> Int {
  claim result == @admitted and @admitted == old @admitted + 1
  claim @traveling.get(result) == ticket

  @admitted += 1
  @traveling[@admitted] = ticket
  @admitted
}

pub fn Ledger.ticket(self, number: Int) -> Ticket {
  @traveling.get(number) else panic("a carton that occupies a zone is traveling")
}

pub fn Ledger.assign(edit self, number: Int, exit: ZoneId) {
  @traveling[number] = Ticket { ..@ticket(number), exit }
}

pub fn Ledger.settle(edit self, number: Int, fate: Fate) {
  require @traveling.has(number)
  claim not @traveling.has(number)
  claim @delivered == old @delivered + if fate is :delivered { 1 } else { 0 }
  claim @lost == old @lost + if fate is :lost { 1 } else { 0 }

  _ = @traveling.swap_remove(number)
  match fate {
    :delivered => @delivered += 1
    :lost => @lost += 1
  }
}
