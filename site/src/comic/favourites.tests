// Whose favourite thing is on which table.
import ../art/inventory
import ../rules/favour { Favour }
import ../rules/games { june, whole_month }
import ../rules/month { Month, Tally, restore }
import ../rules/owing
import ../story/cast { Person, household }
import ../story/favourites { Favourite, favourite }
import ../story/things { Thing }
import ./panel { Exhibit, Panel }
import ./reader { panels, row_of_favour }

// This is written out again, so that a slip in the script's table would show.
const as_given: List<(Person, Thing, Text)> = [
  (:mum, :pie, "Mum is crimping the pie."),
  (:dad, :gnome, "Dad is having a word with the gnome."),
  (:gran, :teapot, "Gran is polishing the teapot."),
  (:rory, :diary, "Rory is sighing into the diary."),
  (:bea, :phone, "Aunt Bea is on the phone to the florist."),
  (:clive, :ring_box, "Clive is checking on the ring box."),
  (:sneed, :report_card, "Mr Sneed is adding to the report card."),
  (:vicar, :accordion, "The vicar is trying a hymn on the accordion."),
  (:biscuit, :sock, "Biscuit is guarding the lucky sock."),
]

fn given_to(who: Person) -> (Person, Thing, Text) {
  as_given.first_where(it => it.0 == who) else panic("Pip has no favourite thing")
}

test "each of the nine has their own favourite thing and caption" {
  expect as_given.map(it => it.0) == household
  for (who, thing, caption) in as_given { expect favourite(who) == Favourite { thing, caption } }
}

// A panel's caption, and what's on its table.
data Setting { caption: Text, things: List<Exhibit> }

fn setting(panel: Panel) -> Setting {
  Setting { caption: panel.caption, things: inventory.on_table(panel) }
}

fn plain(thing: Thing, caption: Str = "") -> Setting {
  Setting { caption, things: [Exhibit { thing, condition: none }] }
}

fn bare(caption: Str = "") -> Setting { Setting { caption, things: [] } }

// The two talking panels of the favour that was asked on `day`.
fn asking(month: Month, day: Int) -> List<Setting> { row_of_favour(month, day)[..2].map(setting) }

test "Rory is caught with the diary, Dad with the gnome and Biscuit with the sock" {
  for (month, thing, caption, stars, days_grounded) in [
    (games.band_brought_over(), Thing.diary, "Rory is sighing into the diary.", 2, 29),
    (games.toast_brought_over(), Thing.gnome, "Dad is having a word with the gnome.", 7, 27),
    (games.digging_brought_over(), Thing.sock, "Biscuit is guarding the lucky sock.", 1, 31),
  ] {
    expect asking(month, month.today) == [plain(thing, caption: caption), plain(thing)]
    expect games.finished(month).tally() == Tally { stars, days_grounded }
  }
}

// Dad is asked to call off his toast on `day`, and Pip throws the gnome again on `gnome_day`.
fn asking_dad(day: Int, gnome_day: Int) -> List<Setting> {
  whole =
    whole_month([june(2, :gnome, :roses), june(gnome_day, :gnome, :pond), june(22, :goose, :roses)])
  favour = Favour { asked_on: day, who: :dad, request: :call_off, spot: :roses, day: 29 }
  asking(restore(whole.choices, [favour], 30), day)
}

const with_the_gnome = [
  plain(:gnome, caption: "Dad is having a word with the gnome."),
  plain(:gnome),
]

test "Dad has no word with a gnome that's in the air, until the morning that it lands" {
  expect asking_dad(23, 19) == [bare(), bare()] and asking_dad(25, 19) == [bare(), bare()]
  expect asking_dad(26, 19) == with_the_gnome
}

test "a gnome that's thrown after the favour stays in that day's row, and is gone from the next's" {
  expect asking_dad(25, 25) == with_the_gnome and asking_dad(26, 25) == [bare(), bare()]
}

test "whoever is asked is busy with their own thing, just when it isn't in the air" (
  picks: List<u8>,
  asks: List<u8>,
) {
  month = games.played(picks, asks: asks)
  for favour in month.favours {
    (_, thing, caption) = given_to(favour.who)
    expect asking(month, favour.asked_on)
      == if games.in_the_air(month, favour.asked_on).has(thing) {
        [bare(), bare()]
      } else {
        [plain(thing, caption: caption), plain(thing)]
      }
  }
}

// The panels of the best friend and the worst enemy.
fn opinions(month: Month) -> List<Setting> {
  panels(month, 29)
    .map(setting)
    .filter(it => it.caption.contains("best friend") or it.caption.contains("worst enemy"))
}

test "at the wedding Rory has the diary, Gran the teapot and Biscuit the sock" {
  expect opinions(games.finished(games.band_brought_over())) == [
    plain(:diary, caption: "Pip's best friend is Rory."),
    plain(:teapot, caption: "Pip's worst enemy is Gran."),
  ]
  expect opinions(games.finished(games.digging_brought_over()))
    == [plain(:sock, caption: "Pip's worst enemy is Biscuit.")]
}

test "a friend or an enemy whose thing is in the air has a bare table, and the same caption" {
  friend = whole_month([june(2, :gnome, :roses), june(25, :gnome, :pond)])
  expect opinions(friend) == [bare(caption: "Pip's best friend is Dad.")]
  enemy = whole_month([june(22, :rocket, :pond), june(25, :ring_box, :roses)])
  expect opinions(enemy) == [bare(caption: "Pip's worst enemy is Clive.")]
}

test "Mum has her pie back if it lands on the wedding" {
  expect opinions(whole_month([june(22, :goose, :patio), june(22, :pie, :lawn)]))
    == [plain(:pie, caption: "Pip's worst enemy is Mum.")]
}

test "the friend and the enemy have their own things, just when those aren't in the air" (
  picks: List<u8>,
  asks: List<u8>,
) {
  month = games.played(picks, asks: asks)
  named = [owing.best_friend(month.sky, month.favours), owing.worst_enemy(month.sky, month.favours)]
  expect opinions(month).map(it => it.things) == named.filter_map(it => it).map(who => {
    thing = given_to(who).1
    if games.in_the_air(month, 29).has(thing) { bare().things } else { plain(thing).things }
  })
}
