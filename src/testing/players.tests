// Players with no screen, who take their turns directly, and the one way that any player dies.
import random
import ../actions { Action }
import ../ledger { Name }
import ../player { Player }

pub fn enter_as(name: Name, resume: Bool = false, path: Path = "cave", seed: Int = 1) -> Player {
  player.enter(path, name, random.new(seed), resume)
}

// None of the actions may be refused.
pub fn play(edit visitor: Player, actions: [Action]) {
  for action in actions { expect visitor.take_turn(action, 1s).refusal is none }
}

// Ends a Player, an App or a Light, as a kill or a quit would. Nobody has noticed yet.
pub fn kill<T>(take _visitor: T) {}
