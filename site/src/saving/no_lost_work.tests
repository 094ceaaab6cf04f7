// Goes among several duets in two tabs at random, and checks that no work on any of them is lost.
// The only edit is to the tempo, so a duet can be told from the others by its pattern.
import json
import random
import test_tabs { BrowserTab, open_tab }
import ../music/grooves { Groove }
import ./archive { ArchiveJson }

with test_tabs

type Move =
  | change
  | undo
  | redo
  | reload
  | go_home
  | open_link(Groove)
  // A tab that the browser has frozen isn't told of what others save.
  | miss_a_save(Groove)

fn random_moves(seed: Int, count: Int) -> List<(Int, Move)> {
  var dice = random.new(seed), moves = List<(Int, Move)>(), tab = 0
  for _ in 0..count {
    if dice.below(4) == 0 { tab = 1 - tab }
    groove = Groove.all[dice.below(Groove.all.size)]
    move: Move = match dice.below(13) {
      0 => :reload
      1 => :go_home
      2 => :miss_a_save(groove)
      3..=4 => :change
      5..=6 => :redo
      7..=9 => :undo
      else => :open_link(groove)
    }

    moves.push((tab, move))
  }

  moves
}

fn stored(tab: BrowserTab) -> ArchiveJson {
  json.decode<ArchiveJson>(tab.stored(:unsent, "saves") else "\{}")
}

fn expect_nothing_lost_through(moves: [(Int, Move)]) {
  tabs = [open_tab("/"), open_tab("/")]

  // For each pattern, the code that was last saved.
  var latest = Map<Text, Text>()
  for turn, (which, move) in moves {
    tab = tabs[which]
    match move {
      :change => tab.type("Tempo", "{90 + turn}")
      :undo => tab.press("ctrl+z")
      :redo => tab.press("ctrl+shift+z")
      :reload => tab.reload()
      :go_home => tab.visit("/#")
      :open_link(groove) => tab.visit("/#{groove.notation}.60.0.5.0")
      :miss_a_save(groove) => {
        // It's this test that writes over the saved duet here, and not the page.
        before = stored(tab)
        latest.retain((_, code) => code != before.latest)
        missed = ArchiveJson { ..before, latest: "{groove.notation}.{90 + turn}.0.5.0" }
        tab.store(:unsent, "saves", json.encode(missed), is_heard: false)
      }
    }

    after = stored(tab)
    code = after.latest else continue
    if move is :change { expect code.contains(".{90 + turn}.") }
    latest[code[..32]] = code
    expect latest.values().filter(it => it != code and not after.earlier.has(it)) == []
  }
}

test "Undo and Redo don't lose the saved duet by stepping to a linked one" {
  steps: List<Move> = each([:undo, :redo], [:open_link(:clave), :undo], [:go_home, :undo])
  opening: List<Move> = [:change, :open_link(:rumba)]
  expect_nothing_lost_through((opening + steps).map(move => (0, move)))
}

test "a tab that's showing a link doesn't lose what another has saved meanwhile" {
  expect_nothing_lost_through([(0, :open_link(:rumba)), (1, :change), (0, each(:change, :undo))])
}

test "a tab that has missed a save doesn't lose it" {
  expect_nothing_lost_through([(0, :change), (0, :miss_a_save(:rumba)), (0, each(:change, :undo))])
}

test "the latest work on each duet is kept, however the player goes among them" {
  set_time_limit(180s)
  expect_nothing_lost_through(random_moves(each(0..6), 40))
}
