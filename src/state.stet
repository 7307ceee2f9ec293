// The stored data. Every change to it follows the rules in rules/, which are filed by table.
part rules/users, rules/permits, rules/tickets, rules/loads, rules/pay, rules/shared

import error
import server/saved_state { Tx }
import server/store
import ./advances { Advance }
import ./ledger
import ./loads { Load }
import ./overruns
import ./permits { Permit }
import ./rates { RateHistory }
import ./settlement
import ./subtotals { Subtotals }
import ./tickets { Ticket }
import ./users { Role, Stamp, User, admin_code }
import ./values { CubicMeters, Reason }

pub type Totals = store.Table<(Text, Text), CubicMeters>  // by permit and species

pub type State {
  pub users: store.Table<Text, User, store.InMemory, UserIndexes> = store.Table(),  // by name
  pub permits: store.Table<Text, Permit> = store.Table(),                           // by id
  pub loads: store.Table<Text, Load, store.InMemory, LoadIndexes> = store.Table(),  // by id
  pub used: Totals = store.Table(),
  pub subtotals: Subtotals = store.Table(),
  pub last_arrival: Int = 0,
  // by number
  pub tickets: store.Table<Int, Ticket, store.InMemory, TicketIndexes> = store.Table(),
  pub rates: store.Table<(Text, Text), RateHistory> = store.Table(),  // by permit and crew
  // by permit, crew and id
  pub advances: store.Table<(Text, Text, Text), Advance, store.InMemory, AdvanceIndexes> =
    store.Table(),
}

pub State is store.Tables

pub const database = saved_state.Database<State>.new()

pub data UserIndexes { token_hash: store.Index<Text> }

UserIndexes is store.Indexes<Text, User> {
  fn add_keys(edit self, _name: Text, user: User) {
    if user.token_hash is some(hash) { @token_hash.add_unique(hash) }
  }
}

pub data TicketIndexes {
  permit: store.Index<Text>,
  crew: store.Index<Text>,
  holder: store.Index<(Text, Text)>,  // by permit, and each crew that has had it
}

TicketIndexes is store.Indexes<Int, Ticket> {
  fn add_keys(edit self, _number: Int, ticket: Ticket) {
    claim every id: Text {
      @permit.has(id) == ((old @permit).has(id) or id == ticket.permit)
    }

    claim every name: Text {
      @crew.has(name) == ((old @crew).has(name) or name == ticket.crew)
    }

    claim every id: Text, name: Text {
      @holder.has((id, name))
        == ((old @holder).has((id, name))
          or (id == ticket.permit and tickets.has_had(ticket, name)))
    }

    @permit.add(ticket.permit)
    @crew.add(ticket.crew)
    for at, handover in ticket.handovers {
      invariant every id: Text, name: Text {
        @holder.has((id, name))
          == ((old @holder).has((id, name))
            or (id == ticket.permit and any done in ticket.handovers[..at] { done.from == name }))
      }

      @holder.add((ticket.permit, handover.from))
    }

    @holder.add((ticket.permit, ticket.crew))
  }
}

// A canceled load is only in `permit` and `canceled`.
pub data LoadIndexes {
  ticket: store.Index<Int>,
  permit: store.Index<Text>,
  arrival: store.Index<(Text, Int)>,  // within its permit
  unreported: store.Index<Text>,      // by permit
  canceled: store.Index<Text>,        // by permit
}

LoadIndexes is store.Indexes<Text, Load> {
  fn add_keys(edit self, _id: Text, load: Load) {
    @permit.add(load.permit)
    if load.canceled is not none {
      @canceled.add(load.permit)
      return
    }

    @ticket.add(load.ticket)
    if load.haul is none and not load.measurements.is_empty() { @unreported.add(load.permit) }
    if load.arrival is some(arrival) { @arrival.add((load.permit, arrival)) }
  }
}

pub data AdvanceIndexes { uncanceled: store.Index<Text> }  // by permit

AdvanceIndexes is store.Indexes<(Text, Text, Text), Advance> {
  fn add_keys(edit self, key: (Text, Text, Text), advance: Advance) {
    if advance.canceled is none { @uncanceled.add(key.0) }
  }
}

pub State is saved_state.Stored {
  // A token may be revoked after its request has signed in.
  fn check_caller(self, user: saved_state.AppUser, _now: Moment) {
    hash = user.key_hash else return
    if @users.get(user.id)?.token_hash != hash { fail error.new(401, code: "token_revoked") }
  }

  fn rules(before: State, after: State, edit tx: Tx) {
    // A new table won't compile until it's listed here.
    State {
      users: _,
      permits: _,
      tickets: _,
      loads: _,
      used: _,
      subtotals: _,
      last_arrival: _,
      rates: _,
      advances: _,
    } = after

    // Call each of these directly. The prover doesn't follow a rule through a second function.
    keep_user_rules(before, after, edit tx)
    keep_permit_rules(before, after, edit tx)
    keep_total_rules(before, after, edit tx)
    keep_ticket_rules(before, after, edit tx)
    keep_load_entry_rules(before, after, edit tx)
    keep_load_decision_rules(before, after, edit tx)
    keep_load_history_rules(before, after, edit tx)
    keep_rate_rules(before, after, edit tx)
    keep_advance_rules(before, after, edit tx)
    keep_shared_rules(before, after, edit tx)

    // These are about every row, so they're proved and never run.
    if not tx.skips_proof {
      proved require if ledger.is_balanced(before) { ledger.is_balanced(after) }
      proved require if overruns.is_in_order(before) { overruns.is_in_order(after) }
      proved require if subtotals.are_right(before) { subtotals.are_right(after) }
      proved require every id: Text {
        if after.is_settled(id) and not before.is_settled(id) {
          settlement.is_accounted_for(before, id)
            and if overruns.is_in_order(before) { settlement.is_priced(before, id) }
        }
      }
    }
  }
}

pub fn State.is_settled(self, permit: Str?) -> Bool {
  permit is some(id) and @permits.get(id)?.settled is not none
}
