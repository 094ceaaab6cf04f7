// Duets that are identical, for a moment or for good, are still kept apart.
import random
import test_tabs { BrowserTab, open_tab }
import ../test_helpers/controls { press_all }
import ../test_helpers/reading { earlier_duets, player_part, tenant_part }

with test_tabs

// The first test goes among duets in two tabs at random, and compares what's kept with a plain
// model. The duets differ only in tempo, and there are just three tempos, so they're often
// identical.

// Two duets are the same one only if they have the same name.
data Named { name: Int, tempo: Int }

// A tab shows the latest duet, unless it has opened a link.
data Model { latest: Named, listed: List<Named> = [], linked: List<Named?> = [none, none] }

fn Model.shown_in(self, tab: Int) -> Named { @linked[tab] else @latest }

fn Model.is_saved(self, duet: Named) -> Bool { duet == @latest or @listed.has(duet) }

// A link that's identical to a saved duet counts as that duet.
fn Model.open(edit self, tab: Int, link: Named) {
  @linked[tab] = ([@latest] + @listed).first_where(duet => duet.tempo == link.tempo) else link
}

// Changing a duet replaces only that duet.
fn Model.change(edit self, tab: Int, to: Named) {
  before = @shown_in(tab)
  name = if @is_saved(before) { before.name } else { to.name }
  @listed = (@listed + [@latest]).filter(duet => duet != before)
  @latest = Named { ..to, name }
  @linked[tab] = none
}

fn link_at(tempo: Int) -> Text { "/#B-s-----------------------------.{tempo}.0.5.0" }

test "a saved duet goes only when it's deleted or changed, however alike the others are" {
  set_time_limit(180s)
  var dice = random.new(each(0..4))
  tabs = [open_tab(link_at(60)), open_tab("/")]
  tabs[0].type("Tempo", "61")
  var model = Model { latest: Named { name: 0, tempo: 61 } }
  for turn in 1..=30 {
    which = if dice.below(4) == 0 { 1 } else { 0 }
    (tab, shown) = (tabs[which], model.shown_in(which))
    other = Named { name: turn, tempo: 60 + (shown.tempo + 1 + dice.below(2)) % 3 }
    row = dice.below(model.listed.size + 1)
    match (dice.below(8), model.listed.get(row)) {
      (0, _) => {
        tab.reload()
        if model.linked[which] is not none { model.open(which, Named { ..shown, name: turn }) }
      }
      (1, some(_)) => {
        press_all(tab, ["Grooves", "Delete earlier duet {row + 1}", "Delete"])
        _ = model.listed.remove(row)
      }
      (2 | 3, some(entry)) => {
        press_all(tab, ["Grooves", "Earlier duet {row + 1}, at {entry.tempo} bpm"])
        model.linked[which] = entry
      }
      (1..=4, _) => {
        tab.visit(link_at(other.tempo))
        model.open(which, other)
      }
      else => {
        tab.type("Tempo", "{other.tempo}")
        model.change(which, other)
      }
    }

    for i, page in tabs { expect page.value("Tempo") == "{model.shown_in(i).tempo}" }
    expect earlier_duets(tab) == List.filled_by(model.listed.size, i => {
      "Earlier duet {i + 1}, at {model.listed[i].tempo} bpm"
    })
  }
}

const my_pattern = "B-ss--s-B--bS---B-ss--------S-s-"
const friends_pattern = "B-ss--s-B--bS---B-ssb-------S-s-"
const friends_bass = "Bass on bar 2, beat 2"
const friends_link = "/#n83.{friends_pattern}.88.8.5.73.16_20_24_28_16.28_31_13_16_28.0_4_7_11_0"

fn write_my_duet() -> BrowserTab {
  tab = open_tab("/")
  tab.press_in("Slap on bar 1, beat 2&", "enter")
  tab
}

test "my duet is kept though a friend's is the same as it for a moment" {
  set_time_limit(120s)
  tab = write_my_duet()
  mine = (player_part(tab), tenant_part(tab))
  tab.visit(friends_link)
  tab.press_in(friends_bass, "enter")
  expect (player_part(tab), tenant_part(tab)) == mine and mine.0 == my_pattern
  (reloads, button) = each((false, friends_bass), (false, "Undo"), (true, friends_bass))
  if reloads { tab.reload() }
  tab.press_in(button, "enter")

  tab.reload()
  expect player_part(tab) == friends_pattern
  expect earlier_duets(tab) == ["Earlier duet 1, at 88 bpm"]
  press_all(tab, ["Grooves", "Earlier duet 1, at 88 bpm"])
  expect (player_part(tab), tenant_part(tab)) == mine
}

test "an earlier duet stays listed while another's tempo passes through its own" {
  set_time_limit(120s)
  tab = write_my_duet()
  tab.visit("/#{my_pattern}.92.8.5.73.16_20_24_28_16.28_31_13_16_28.28_31_20_23_28.6_13_9_10_6")
  for _ in 0..5 { tab.press_in("Tempo", "left") }
  tab.reload()
  expect tab.value("Tempo") == "87" and earlier_duets(tab) == ["Earlier duet 1, at 88 bpm"]

  press_all(tab, ["Grooves", "Earlier duet 1, at 88 bpm"])
  tab.press_in(friends_bass, "enter")
  expect earlier_duets(tab) == ["Earlier duet 1, at 87 bpm"]
}
