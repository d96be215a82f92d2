// The facts about homes and tours that showings rely on, and what it means to keep them.
part of state

// In these two, none stands for a row that isn't there.
fn is_same_home(before: Home?, after: Home?) -> Bool {
  was = before else return true
  after is some(new)
    and new.occupant == was.occupant
    and new.address == was.address
    and new.place == was.place
}

fn is_same_tour(before: Tour?, after: Tour?) -> Bool {
  (some(was), some(new)) = (before, after) else return true
  new.agent == was.agent
    and new.window == was.window
    and new.speed == was.speed
    and new.is_private == was.is_private
}

// What every function that rearranges a tour claims, so that `State.rules` can be proved of any
// sequence of them.
pub spec fn State.keeps_facts_of(self, earlier: State) -> Bool {
  identical(@homes, earlier.homes)
    and (every id: Text {
      (@tours.row(id) is none) == (earlier.tours.row(id) is none)
        and is_same_tour(earlier.tours.row(id), @tours.row(id))
    })
    and (if earlier.book.is_free_of_clashes() { @book.is_free_of_clashes() })
}
