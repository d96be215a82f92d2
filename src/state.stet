// The stored data, and the rules that every change to it has to follow.
part courtesy, facts

import server/saved_state { Tx }
import server/store
import ./driving
import ./homes { Home, Homes }
import ./rounds { Rounds }
import ./showings { Book, Showing, Visit }
import ./slots
import ./tours { Stop, Tour, Tours }

pub type State {
  pub homes: Homes = store.Table(),
  pub tours: Tours = store.Table(),
  pub book: Book = Book(),
  pub rounds: Rounds = store.Table(),
  pub agents: store.Table<Text, ()> = store.Table(),  // the ids of the members who are approved
}

pub State is store.Tables

pub fn State.is_agent(self, member: Str) -> Bool { @agents.has(member) }

pub const manager_role = 1

pub const database = saved_state.Database<State>.new()

pub State is saved_state.Stored {
  keeps_members = true

  // This runs after every change, whichever route or job made it. If a rule is broken, nothing is
  // saved.
  fn rules(before: State, after: State, edit tx: Tx) {
    // A new table won't compile until it's listed here.
    State { homes, tours, book, rounds: _, agents } = after

    by_manager = agents.all_changes(before.agents, (_, _, _) => tx.role >= manager_role)
    kept_by_manager = tx.keeps_rule("only a manager decides who is an agent", by_manager)
    proved require kept_by_manager

    is_agent = before.is_agent(tx.user_id)
    started_by_agent = tours.all_changes(before.tours, (_, was, new) => match (was, new) {
      (none, some(tour)) => is_agent and tour.agent == tx.user_id
      else => true
    })

    kept_started_by_agent = tx.keeps_rule("only an agent starts a tour", started_by_agent)
    proved require kept_started_by_agent

    moved_by_agent = book.all_changes(before.book, (was, new) => {
      if showings.opens_move(was, new) { is_agent and new?.visit.agent == tx.user_id } else { true }
    })

    kept_moved_by_agent = tx.keeps_rule("only an agent asks for a move", moved_by_agent)
    proved require kept_moved_by_agent

    revised_by_agent = tours.all_changes(before.tours, (_, was, new) => {
      if is_revised(was, new) { is_agent and was?.agent == tx.user_id } else { true }
    })

    kept_revised_by_agent =
      tx.keeps_rule("only its agent revises a tour or retries a home", revised_by_agent)
    proved require kept_revised_by_agent

    only_own_homes = homes.all_old_rows(before.homes, home => home.occupant == tx.user_id)
      and homes.all_new_values(before.homes, home => home.occupant, id => id == tx.user_id)
    kept_only_own_homes =
      tx.keeps_rule("only its occupant can list or change a home", only_own_homes)
    proved require kept_only_own_homes

    homes_stay = homes.all_changes(before.homes, (_, was, new) => is_same_home(was, new))
    kept_homes_stay =
      tx.keeps_rule("a home is never removed, and only its terms change", homes_stay)
    proved require kept_homes_stay

    tours_stay = tours.all_changes(before.tours, (_, was, new) => is_same_tour(was, new))
    kept_tours_stay = tx.keeps_rule("a tour keeps its agent, buyer and privacy", tours_stay)
    proved require kept_tours_stay

    visits_are_true = book.all_new_visits(before.book, visit => after.agrees_with(visit))
    kept_visits_are_true =
      tx.keeps_rule("a new showing follows its home and its tour", visits_are_true)
    proved require kept_visits_are_true

    approvals_hold = book.all_changes(
      before.book,
      (was, new) => showings.respects_approval(was, new, tx.user_id, tx.now),
    )
    tx.guard_rule(
      "only the occupant accepts a showing, which then never moves, and only its parties end it",
      approvals_hold,
    )

    tx.guard_rule(
      "a showing keeps its visit, and one that has begun or ended stays as it is",
      book.all_edits(before.book, (was, new) => showings.keeps_settled(was, new, tx.now)),
    )

    tx.guard_rule(
      "an occupant is only asked on their own terms, and not too often",
      book.all_changes(before.book, (was, new) => after.asks_fairly(was, new, tx.now)),
    )

    tx.guard_rule(
      "a new time leaves the agent time to drive there",
      book.all_changes(before.book, (was, new) => after.is_in_reach(before.book, was, new, tx.now)),
    )

    tx.guard_rule(
      "a tour never forgets a home, an approval, a decline or how often it has asked",
      book.all_changes(before.book, (was, new) => after.notes_lost_approval(was, new))
        and book.all_changes(before.book, (was, new) => after.notes_decline(was, new))
        and tours.all_changes(before.tours, (_, was, new) => remembers(was, new)),
    )

    rearranged = after.rearranged_tours(before)
    tx.guard_rule(
      "a tour holds just the times of its stops",
      rearranged.all(id => after.holds_just_its_stops(id)),
    )

    tx.guard_rule(
      "a tour's times are in its window, and have its stops' lengths",
      rearranged.all(id => after.holds_only_times_that_fit(id)),
    )

    tx.guard_rule(
      "a member lists at most 1,000 homes",
      homes.count_by(it => it.occupant, tx.user_id) <= 1_000,
      message: "You have too many homes.",
    )

    tx.guard_rule(
      "a member has at most 1,000 tours",
      tours.all_by(it => it.agent).under(tx.user_id).count() <= 1_000,
      message: "You have too many tours.",
    )

    // With `new_state_is_sound`, these cover every state that the server can reach.
    if not tx.skips_proof {
      proved require if before.book.is_free_of_clashes() { book.is_free_of_clashes() }
      proved require every id: Text {
        if before.has_time_to_drive(id) { after.has_time_to_drive(id) }
      }

      proved require if before.has_true_copies() { after.has_true_copies() }
      proved require if before.has_true_copies() { approvals_hold }
    }
  }
}

pub proof fn new_state_is_sound() {
  claim State {}.book.is_free_of_clashes() and State {}.has_true_copies()
  claim every id: Text { State {}.has_time_to_drive(id) }
}
