// All the words on the game's screen, from top to bottom. What `look` prints is in lookout.stet,
// and each error is worded beside its type.
import ./actions { Refusal }
import ./lantern { full_tank }
import ./ledger { Ledger, News }
import ./messages { Message }
import ./sight { Sight }

const gauge_width = 10

pub fn status(sight: Sight) -> Text {
  ledger = sight.cave.ledger
  filled = (gauge_width * sight.lantern.oil.ms()).ceil_div(full_tank.ms())
  gauge = "=".repeat(filled).pad_end(gauge_width)
  gold = ledger.scores.get(sight.name()) else 0
  "Oil [{gauge}] {sight.lantern.flame.name.pad_end(6)}   {progress(ledger)}   Gold {gold}   {ledger.explorers.size} in the cave"
}

pub fn progress(ledger: Ledger) -> Text {
  "Hoard {ledger.hoards_cleared + 1}: {ledger.home_count()} of {ledger.treasures.size} home"
}

pub fn message(chosen: Message) -> Text {
  match chosen {
    :stalled => "Another process is holding the cave still. Nobody can move till it lets go."
    :notice(:no_place) => "You start at the entrance."
    :notice(:refused(refusal)) => reason_for(refusal)
    :notice(:rumble_nearby) => "Stone grinds in the dark, close by."
    :hauling(kind) => "You're hauling the {kind.title}. Take it to the entrance, <<."
    :on_the_trail(kind, way) => "You're hauling the {kind.title}. Steps home: {way.steps_home}, of which {way.cells.size} lit."
    :treasure_at_feet(kind) =>
      "The {kind.title} lies here, worth {kind.gold} gold. Press g to lift it."
    :out_of_oil => out_of_oil
    :call(name) => "{name} calls for a beacon, at the !"
    :flame(:beacon) => "You stand as a beacon. Nothing in your light can shift."
    :flame(:ember) => "You feel your way. Rest beside rubble, and it may give."
    :flame(:low | :bright) => "Treasure glints in the dark, at each *."
  }
}

const out_of_oil = "You're out of oil. There's more at the entrance."

table reason_for(refusal: Refusal) -> Str {
  :blocked(:rock)      => "Solid rock. It will never shift."
  :blocked(:way_out)   => "That's the way out. Press q to leave."
  :blocked(:rubble(_)) => "The way is blocked. Rubble can shift, if you rest with no light on it."
  :nothing_to_lift     => "There's nothing here to lift."
  :no_oil              => out_of_oil
  :hands_full          => "You can't hold the lantern up while you haul. Call for a beacon."
  :not_hauling         => "Only a hauler can call for a beacon."
}

pub fn news(item: News) -> Text {
  match item {
    :entered(name) => "{name} came into the cave."
    :came_back(name) => "{name} came back into the cave."
    :went_out(name) => "{name}'s light went out."
    :dropped(name, kind) => "The {kind.title} fell where {name} stood."
    :brought_home(name, kind) => "{name} brought the {kind.title} home, for {kind.gold} gold."
    :earned(name, gold) => "{name} earned {gold} gold as a beacon."
    :new_hoard => "The whole hoard is home! Far off in the dark, something new glints."
  }
}

pub const key_help =
  "arrows walk  space rest  g lift/drop  - dim  + bright  b beacon  c call  q quit"
