// Birds and holes for the tests.
import ./birds { Bird, Tree }
import ./nesting { Hole, HoleId, Resident }

pub type Card = Int where 1 <= it <= 60
pub type Width = Int where 1 <= it <= 9
pub data Site { tree: Tree, width: Width }

pub fn card(strength: Int) -> Bird { birds.deck()[strength - 1] }

pub fn hole(tree: Tree, width: Size) -> Hole { Hole { tree, width } }

pub fn holes_at(sites: [Site]) -> List<Hole> { sites.map(site => hole(site.tree, site.width)) }

pub fn resident(strength: Int, home: HoleId? = none) -> Resident {
  Resident { bird: card(strength), owner: 0, last_spring: 1, home }
}

// Returns each card once, in the order given.
pub fn distinct(cards: [Card]) -> List<Bird> { Set.of(cards).keys().map(card) }
