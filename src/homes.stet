// The homes that can be shown.
import server/store
import ./driving { Place }
import ./terms { Terms }

pub type Address = Text where not it.is_blank() and it.size <= 500

// Tours rely on a home's address and place, so those never change.
pub data Home { occupant: Text, address: Address, place: Place, terms: Terms }

pub data HomeIndexes { occupant: store.Index<Text> }

pub HomeIndexes is store.Indexes<Text, Home> {
  fn add_keys(edit self, _id: Text, home: Home) { @occupant.add(home.occupant) }
}

pub type Homes = store.Table<Text, Home, store.InMemory, HomeIndexes>
