// All that's saved about a cave, apart from its shape. The rules for changing it are in cave.stet.
import json { Json }
import ./grid { Cell }
import ./tally { Tally }

// Each visit gets a number that's never used again, so a dead explorer can't be mistaken for a
// living one, as could happen with a process id.
pub type Id = Size

// A name is shown on other people's terminals.
pub type Name = Text where is_name(it), "must be some printable text"

fn is_name(text: Str) -> Bool {
  not text.is_blank() and text.char_list().all(char => not char.is_unsafe_to_print())
}

// What an explorer shows to the others. A hauler's flame is low, so nobody shows both.
pub type Signal = call | beacon

pub data Explorer { name: Name, at: Cell, signal: Signal? = none }

pub fn Explorer.is_calling(self) -> Bool { @signal is some(:call) }

pub fn Explorer.end_call(edit self) {
  if @is_calling() { @signal = none }
}

// A hoard has one of each, and the later ones lie deeper.
pub table Kind | title: Str       | gold: Size {
  cup          | "tin cup"        | 5
  bell         | "bronze bell"    | 10
  harp         | "silver harp"    | 15
  mask         | "jade mask"      | 20
  idol         | "amber idol"     | 30
  orrery       | "crystal orrery" | 50
  crown        | "moon crown"     | 70
}

// A treasure has just one of these, so it can't be both carried and dropped.
pub type Whereabouts = lying(Cell) | carried(Id) | home

pub data Treasure { kind: Kind, whereabouts: Whereabouts, tally: Tally = Tally.new() }

// Saved caves have this name for it. In the code, a place is only where a name comes back.
pub Treasure is Json { whereabouts as "place" }

pub type News =
  | entered(Name)
  | went_out(Name)
  | dropped(Name, Kind)
  | brought_home(Name, Kind)
  | new_hoard
  | earned(Name, Size)
  | came_back(Name)

pub data Ledger {
  explorers: Map<Id, Explorer> = Map(),
  next_id: Id = 0,
  treasures: List<Treasure> = [],
  hoards_cleared: Size = 0,
  scores: Map<Name, Size> = Map(),       // the gold that each name has ever brought home or earned
  news: List<News> = [],                 // the latest, oldest first
  last_places: Map<Name, Cell> = Map(),  // where each name's last light went out
}

pub Ledger is Json { is_saved = true }

// The position in `treasures` of what this explorer is hauling.
pub fn Ledger.load_index(self, id: Id) -> Int? {
  @treasures.find_where(treasure => treasure.whereabouts == :carried(id))
}

// The position in `treasures` of something that lies on this cell.
pub fn Ledger.treasure_index_at(self, cell: Cell) -> Int? {
  @treasures.find_where(treasure => treasure.whereabouts == :lying(cell))
}

// Of those who call for a beacon, the one with the richest treasure.
pub fn Ledger.richest_caller(self) -> Explorer? {
  calls = @treasures.filter_map(treasure => {
    :carried(id) = treasure.whereabouts else return none
    hauler = try @explorers.get(id)
    if hauler.is_calling() { (hauler, treasure.kind.gold) } else { none }
  })

  calls.max_by(((_, gold)) => gold)?.0
}

pub fn Ledger.home_count(self) -> Int {
  @treasures.count(treasure => treasure.whereabouts is :home)
}

// Whether an explorer or a treasure is on this cell.
pub fn Ledger.occupies(self, cell: Cell) -> Bool {
  @explorers.any((_, explorer) => explorer.at == cell) or @treasure_index_at(cell) is not none
}

const news_kept = 5

pub fn announce(edit news: List<News>, take item: News) {
  news.push(item)
  if news.size > news_kept { _ = news.remove(0) }
}

expect Name.of("Zoë") is not none
expect Name.of(" ") is none
expect Name.of("a\x1b[2J") is none
