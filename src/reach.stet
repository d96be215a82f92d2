// How long an agent may need to get to a home. The service can't know where they are, so it allows
// for their being at any home where the tour has had a showing accepted.
import ./driving { Speed }
import ./homes { Homes }
import ./showings { Book }
import ./tours { Tour }

// The homes that the agent may have to drive from.
pub fn origins(book: Book, id: Str, tour: Tour) -> List<Text> {
  book.accepted_by(id).map(visit => visit.home) + tour.once_accepted
}

// The minutes of the longest drive to this home from another of `origins`, or 0 if there's none.
pub fn longest_drive(homes: Homes, origins: [Text], home: Str, speed: Speed) -> Int {
  to = homes.get(home) else panic("a home is never removed")
  var longest = 0
  for origin in origins {
    from = homes.get(origin) else panic("a home is never removed")
    if origin != home {
      longest = max(longest, driving.minutes(from.place, to.place, speed))
    }
  }

  longest
}
