// The sentences that players read.
import ./app { Notice }
import ./ledger { Ledger, News }

pub fn news(item: News) -> Text {
  match item {
    :entered(name) => "{name} came into the cave."
    :came_back(name) => "{name} came back into the cave."
    :went_out(name) => "{name}'s light went out."
    :dropped(name, kind) => "The {kind.title} fell where {name} stood."
    :brought_home(name, kind) => "{name} brought the {kind.title} home, for {kind.gold} gold."
    :earned(name, gold) => "{name} earned {gold} gold as a beacon."
    :new_hoard => "The whole hoard is home! Far off in the dark, something new glints."
  }
}

pub table notice(notice: Notice) -> Str {
  :refused(:blocked(:rock))      => "Solid rock. It will never shift."
  :refused(:blocked(:way_out))   => "That's the way out. Press q to leave."
  :refused(:blocked(:rubble(_))) => "The way is blocked. Rubble can shift, if you rest with no light on it."
  :refused(:nothing_to_lift)     => "There's nothing here to lift."
  :refused(:no_oil)              => "You're out of oil. There's more at the entrance."
  :refused(:hands_full)          => "You can't hold the lantern up while you haul. Call for a beacon."
  :refused(:not_hauling)         => "Only a hauler can call for a beacon."
  :rumble_nearby                 => "Stone grinds in the dark, close by."
  :stalled(_)                    => "Another process is holding the cave still. Nobody can move till it lets go."
}

pub fn progress(ledger: Ledger) -> Text {
  "Hoard {ledger.hoards_cleared + 1}: {ledger.home_count()} of {ledger.treasures.size} home"
}
