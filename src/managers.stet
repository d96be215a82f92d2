// Who is a manager. Only the settings add one, who then replaces any that came before.
import server/members
import server/saved_state { Draft }
import ./state { database, manager_role }

// The earlier managers lose their role in the change that adds the new one, so a crash can't leave
// both or neither. The library never adds a name twice, so they can't come back.
pub fn replace_from_settings() {
  members.add_admin_from_env_with(
    "ADMIN_NAME",
    "ADMIN_PASSWORD",
    database,
    role: manager_role,
    on_added: (Draft { tx, .. }, added) => {
      for member in tx.members.list().items {
        if member.role >= manager_role and member.id != added.id {
          members.set_role(edit tx, member.id, 0, members.allowed_by_app(), database)
        }
      }
    },
  )
}
