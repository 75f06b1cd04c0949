import system { FakeDisk }
import ./actions { Action }
import ./app { App }
import ./ledger { Name }
import ./testing/caves { create_sketch }
import ./testing/games { join, walk }
import ./testing/players { enter_as, kill, play }
import ./testing/seed_seven { bell, create_still_cave, cup, harp }
import ./testing/sketches { at }

with Fs, Disk, FileInfo, FileControl = FakeDisk.new()

test "a look shows what's lit, who's there and the scores, and changes nothing" {
  create_sketch(["...%"], [at(1, 0), at(1, 0), at(1, 0), at(1, 0), at(2, 0)])
  fetch: List<Action> = [:step(:east), :lift_or_put_down, :step(:west)]
  var ann = enter_as("ann")
  play(edit ann, fetch)
  kill(ann)
  var bob = enter_as("bob")
  play(edit bob, fetch + fetch + fetch[..2])
  expect look("cave") == """
    ########
    . @ $ %%
    ########

    Hoard 1: 3 of 5 home
    bob is hauling the tin cup.

    Gold brought home:
        10  bob
         5  ann

    """

  kill(bob)
  before = io.read("cave")
  expect look("cave").starts_with("The cave is dark.\n\nHoard 1: 3 of 5 home\n\nGold")
  expect io.read("cave") == before
}

fn bring_home(name: Name, treasures: [Cell]) -> App {
  var game = join(name)
  for treasure in treasures {
    walk(edit game, treasure)
    game.perform(:lift_or_put_down)
    walk(edit game, grid.entrance)
  }

  game
}

test "equal scores are listed in the order of their names' bytes" {
  create_still_cave()
  amy = bring_home("amy", [harp])
  zed = bring_home("Zed", [cup, bell])
  kill(amy)
  kill(zed)
  expect look("cave") == """
    The cave is dark.

    Hoard 1: 3 of 7 home

    Gold brought home:
        15  Zed
        15  amy

    """
}
