// The stored data, and the rules that every change to it has to follow.
import server/saved_state { Tx }
import server/store
import ./homes { Homes }
import ./showings { Book }
import ./tours { Tours }

pub type State {
  pub homes: Homes = store.Table(),
  pub tours: Tours = store.Table(),
  pub book: Book = Book(),
}

pub State is store.Tables

pub const database = saved_state.Database<State>.new()

pub State is saved_state.Stored {
  keeps_members = true

  // This runs after every change, whichever route or job made it. If a rule is broken, nothing is
  // saved.
  fn rules(before: State, after: State, edit tx: Tx) {
    State { homes, tours, book } = after  // A new table won't compile until it's listed here.

    only_own_homes = homes.all_old_rows(before.homes, home => home.occupant == tx.user_id)
      and homes.all_new_values(before.homes, home => home.occupant, id => id == tx.user_id)
    tx.guard_rule("only its occupant can list or change a home", only_own_homes)

    approvals_hold = book.respects_approvals(before.book, tx.user_id, tx.now)
    tx.guard_rule(
      "only the occupant accepts a showing, which then never moves, and only its parties end it",
      approvals_hold,
    )

    tx.guard_rule(
      "a member lists at most 1,000 homes",
      homes.count_by(it => it.occupant, tx.user_id) <= 1_000,
      message: "You have too many homes.",
    )

    tx.guard_rule(
      "a member has at most 1,000 tours",
      tours.all_by(it => it.agent).under(tx.user_id).count() <= 1_000,
      message: "You have too many tours.",
    )

    // With `new_state_is_free_of_clashes`, this covers every state that the server can reach.
    if not tx.skips_proof {
      proved require if before.book.is_free_of_clashes() { book.is_free_of_clashes() }
    }
  }
}

pub proof fn new_state_is_free_of_clashes() { claim State {}.book.is_free_of_clashes() }
