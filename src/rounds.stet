// What's left to do at a home that too many tours want for one change to wake them all. A job goes
// round the rest.
import server/store
import ./slots { Slot }

// What has changed at a home. `times` covers every time that may have become free.
pub data News { times: Slot, has_new_terms: Bool }

fn News.along_with(self, other: News) -> News {
  News {
    times: Slot {
      start: min(@times.start, other.times.start),
      end: max(@times.end, other.times.end),
    },
    has_new_terms: @has_new_terms or other.has_new_terms,
  }
}

// Tours are taken in order of id, and `last_tour` is how far the round has come.
pub data Round { news: News, due: Moment, last_tour: Text? = none, must_repeat: Bool = false }

// The round finishes before it starts again, so that more news can't keep it from the last tours.
pub fn Round.add(edit self, news: News) {
  @news = @news.along_with(news)
  @must_repeat = true
}

pub data RoundIndexes { due: store.Due }

pub RoundIndexes is store.Indexes<Text, Round> {
  fn add_keys(edit self, _home: Text, round: Round) { @due.add(round.due) }
}

// By home.
pub type Rounds = store.Table<Text, Round, store.InMemory, RoundIndexes>
