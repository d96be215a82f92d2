// The rules about who may make each change.
part of state

fn keep_permissions(before: State, after: State, edit tx: Tx) {
  by_manager = after.agents.all_changes(before.agents, (_, _, _) => tx.role >= manager_role)
  kept_by_manager = tx.keeps_rule("only a manager decides who is an agent", by_manager)
  proved require kept_by_manager

  is_agent = before.is_agent(tx.user_id)
  started_by_agent = after.tours.all_changes(before.tours, (_, was, new) => match (was, new) {
    (none, some(tour)) => is_agent and tour.agent == tx.user_id
    else => true
  })

  kept_started_by_agent = tx.keeps_rule("only an agent starts a tour", started_by_agent)
  proved require kept_started_by_agent

  moved_by_agent = after.book.all_changes(before.book, (was, new) => {
    if showings.opens_move(was, new) { is_agent and new?.visit.agent == tx.user_id } else { true }
  })

  kept_moved_by_agent = tx.keeps_rule("only an agent asks for a move", moved_by_agent)
  proved require kept_moved_by_agent

  revised_by_agent = after.tours.all_changes(before.tours, (_, was, new) => {
    if is_revised(was, new) { is_agent and was?.agent == tx.user_id } else { true }
  })

  kept_revised_by_agent =
    tx.keeps_rule("only its agent revises a tour or retries a home", revised_by_agent)
  proved require kept_revised_by_agent

  only_own_homes = after.homes.all_old_rows(before.homes, home => home.occupant == tx.user_id)
    and after.homes.all_new_values(before.homes, home => home.occupant, id => id == tx.user_id)
  kept_only_own_homes = tx.keeps_rule("only its occupant can list or change a home", only_own_homes)
  proved require kept_only_own_homes
}

fn guard_approvals(before: State, after: State, edit tx: Tx) {
  tx.guard_rule(
    "only the occupant accepts a showing, which then never moves, and only its parties end it",
    respects_approvals(before, after, tx),
  )

  tx.guard_rule(
    "a showing keeps its visit, and one that has begun or ended stays as it is",
    after.book.all_edits(before.book, (was, new) => showings.keeps_settled(was, new, tx.now)),
  )
}

// This is proved too, at the end of `State.rules`. It can't use `keeps_rule`, since its proof needs
// each stored showing to name its true occupant and agent, which is `has_true_copies`.
inline fn respects_approvals(before: State, after: State, tx: Tx) -> Bool {
  after.book.all_changes(
    before.book,
    (was, new) => showings.respects_approval(was, new, tx.user_id, tx.now),
  )
}
