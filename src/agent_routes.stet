// The routes with which a manager decides who is an agent.
import error
import json { Json }
import server/http { Request, Response, Staff }
import server/verbs { Verbs }
import ./state { database }

pub fn add_routes(edit router: http.Router<Text>) {
  router.write("PUT /agents/:name", approve)
  router.write("DELETE /agents/:name", revoke)
}

fn approve(manager: Staff<Text>, request: Request, name: Str) -> Response {
  decide(manager, request, name, is_agent: true)
}

fn revoke(manager: Staff<Text>, request: Request, name: Str) -> Response {
  decide(manager, request, name, is_agent: false)
}

data Standing is Json { name: Text, is_agent: Bool }

fn decide(manager: Staff<Text>, request: Request, name: Str, is_agent: Bool) -> Response {
  database.write(request, manager, (state, tx) => {
    // `by_name` would miss a member whose name looks like an email address, though they can log in.
    member = error.found(tx.members.any_by_name(name))
    if is_agent { state.agents.put(member.id, ()) } else { state.agents.remove(member.id) }
    http.json_of(200, Standing { name: member.name, is_agent })
  })
}
