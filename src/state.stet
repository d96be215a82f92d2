// The stored data, and the rules that every change to it has to follow.
part courtesy, facts, history, permissions, punctuality

import server/saved_state { Tx }
import server/store
import ./driving
import ./homes { Home, Homes }
import ./rounds { Rounds }
import ./showings { Book, Showing, Visit }
import ./slots
import ./tours { Stop, Tour, Tours }

pub type State {
  pub homes: Homes = store.Table(),
  pub tours: Tours = store.Table(),
  pub book: Book = Book(),
  pub rounds: Rounds = store.Table(),
  pub agents: store.Table<Text, ()> = store.Table(),  // the ids of the members who are approved
}

pub State is store.Tables

pub fn State.is_agent(self, member: Str) -> Bool { @agents.has(member) }

// These two are for an id that's stored or was just checked. A caller's goes through access.stet.
pub fn State.home(self, id: Str) -> Home { @homes.get(id) else panic("a home is never removed") }

pub fn State.tour(self, id: Str) -> Tour {
  @tours.get(id) else panic("a tour outlasts the times that it can hold")
}

pub const manager_role = 1

pub const database = saved_state.Database<State>.new()

pub State is saved_state.Stored {
  keeps_members = true

  // This runs after every change, whichever route or job made it. If a rule is broken, nothing is
  // saved. Both kinds of rule are checked like that, and the difference is what's proved:
  // - The `keep_` functions use `keeps_rule`, and the `proved require` after each shows that no
  //   route or job can break it, whatever was stored before.
  // - The `guard_` functions use `guard_rule`. Their rules hang on what the planner chose, on the
  //   clock or on what's stored already, and only `respects_approvals` has a proof.
  fn rules(before: State, after: State, edit tx: Tx) {
    // A new table won't compile until it's listed here.
    State { homes: _, tours: _, book: _, rounds: _, agents: _ } = after

    keep_permissions(before, after, edit tx)
    keep_facts(before, after, edit tx)
    guard_approvals(before, after, edit tx)
    guard_courtesy(before, after, edit tx)
    guard_punctuality(before, after, edit tx)
    guard_history(before, after, edit tx)
    guard_quotas(after, edit tx)

    // These never run. With `new_state_is_sound`, they cover every state that the server can reach.
    if not tx.skips_proof {
      proved require if before.book.is_free_of_clashes() { after.book.is_free_of_clashes() }
      proved require every id: Text {
        if before.has_time_to_drive(id) { after.has_time_to_drive(id) }
      }

      proved require if before.has_true_copies() { after.has_true_copies() }
      proved require if before.has_true_copies() { respects_approvals(before, after, tx) }
    }
  }
}

pub proof fn new_state_is_sound() {
  claim State {}.book.is_free_of_clashes() and State {}.has_true_copies()
  claim every id: Text { State {}.has_time_to_drive(id) }
}

// An honest request can break these, so they have a message, and it gets 409 and not 500. They come
// last, so that they never hide a bug.
fn guard_quotas(after: State, edit tx: Tx) {
  tx.guard_rule(
    "a member lists at most 1,000 homes",
    after.homes.count_by(it => it.occupant, tx.user_id) <= 1_000,
    message: "You have too many homes.",
  )

  tx.guard_rule(
    "a member has at most 1,000 tours",
    after.tours.all_by(it => it.agent).under(tx.user_id).count() <= 1_000,
    message: "You have too many tours.",
  )
}
