// What a garment is made to, and when it's flagged, once staff have cleared a flag.
import calls { Seen }
import test_tabs { BrowserTab, css }
import server/scenarios { anonymous, kill, start, wait }
import ../share/lengths { Unit, centimeters, inches }
import ../share/measures { Entry }
import ./actors
import ./cast
import ./cutting
import ./helpers/page { open_review }
import ./helpers/sheets { Received, receive_anns_sheet, sample_sheet }
import ./helpers/staff { accept_lines, cut, enter, garment_named, garments, strike_as_seen }
import ./main { play }
import ./productions

// ## Against a plain model of the cloth

type Line = waist | hips

// There are few lengths, so that a figure often goes back to an earlier one.
type Growth = none_at_all | a_hair | an_inch

// A new figure comes in, and then staff may say what they did about each garment. The belt may
// spend the round struck out.
data Round {
  line: Line,
  growth: Growth,
  unit: Unit,
  skirt: Remedy?,
  belt: Remedy?,
  is_belt_out: Bool,
}

// A scene is only run a few times, so each history has to be long.
type Rounds = List<Round> where it.size == 40

// One measurement of one garment. Where the server reads a history, this just keeps what's so now.
data Seam { measure: Measure, cloth: Length, actor: Length, left_for: Length? = none }

fn Seam.is_flagged(self) -> Bool {
  @actor.nanometers() != @cloth.nanometers() and @left_for?.nanometers() != @actor.nanometers()
}

fn Seam.settle(edit self, remedy: Remedy) {
  match remedy {
    :left_as_cut => @left_for = @actor
    :recut | :altered => {
      @cloth = @actor
      @left_for = none
    }
  }
}

fn Round.entry(self) -> Entry {
  (measure, first) = if @line is :waist { (Measure.waist, 30) } else { (Measure.hips, 40) }
  whole_inches = if @growth is :an_inch { first + 1 } else { first }
  exact = whole_inches * (if @unit is :inches { 1000 } else { 2540 })
  thousandths = if @growth is :a_hair { exact + 1 } else { exact }
  Entry { measure, length: Length { thousandths, unit: @unit } }
}

// The model's cloth knows nothing of striking out, which only hides the belt for a while.
fn expect_flags(ann: Received, model: [List<Seam>], is_belt_out: Bool) {
  var expected = model.map(seams => {
    seams
      .filter(it => it.is_flagged())
      .map(it => Flag { measure: it.measure, made_to: it.cloth, now: it.actor })
  })

  if is_belt_out { expected[1].clear() }
  expect garments(ann).map(it => it.flags) == expected
  if is_belt_out { expected.truncate(1) }
  expect ann.designer.send(Server.cutting.for_production(ann.production_id)).map(it => it.flags)
    == expected
  flagged = expected.count(flags => not flags.is_empty())
  expect ann.designer.send(Server.cast.list(ann.production_id)).rows[0].flagged == flagged
  expect ann.designer.send(Server.productions.list())[0].flagged == flagged
}

test "every list and count of flags follows the cloth, whatever is measured and done" (
  rounds: Rounds,
) with scenarios {
  play(() => {
    ann = receive_anns_sheet()
    accept_lines(ann, [:waist, :hips])
    cut(ann, "Skirt", [:waist, :hips])
    cut(ann, "Belt", [:waist])
    waist = Seam { measure: :waist, cloth: inches("30"), actor: inches("30") }
    hips = Seam { measure: :hips, cloth: inches("40"), actor: inches("40") }
    var model: List<List<Seam>> = [[waist, hips], [waist]]
    for round in rounds {
      belt = garment_named(ann, "Belt")
      if belt.is_struck_out != round.is_belt_out {
        strike_as_seen(ann, belt, if round.is_belt_out { :struck_out } else { :put_back })
      }

      entry = round.entry()
      enter(ann, entry.measure, entry.length)
      for edit seams in model {
        for edit seam in seams {
          if seam.measure == entry.measure { seam.actor = entry.length }
        }
      }

      expect_flags(ann, model, round.is_belt_out)
      for i, shown in garments(ann) {
        remedy = [round.skirt, round.belt][i] else continue
        if shown.flags.is_empty() { continue }
        ann.designer.send(Server.cutting.settle(ann.id, shown.id, Seen.of(shown.flags), remedy))
        for edit seam in model[i] {
          if seam.is_flagged() { seam.settle(remedy) }
        }
      }

      expect_flags(ann, model, round.is_belt_out)
    }
  })
}

// ## On the sample, through the page

// Priya's doublet and breeches were cut to a waist of 27½ in, which is now 29 in.
fn leave_doublet_and_alter_breeches() -> (Received, BrowserTab) {
  priya = sample_sheet("Priya Raman")
  tab = open_review(priya)
  tab.click("Left as cut: Doublet")
  tab.click("Altered: Breeches")
  tab.click("Record it anyway")
  expect flags_on(tab).is_empty()
  (priya, tab)
}

fn enter_on_page(tab: BrowserTab, label: Str, typed: Str) {
  tab.click("Enter {label}")
  tab.type(label, typed)
  tab.click("Add the figure")
}

// Each flagged garment's name, followed by its flags.
fn flags_on(tab: BrowserTab) -> List<Text> { tab.texts(css(".flagged h3, .flag")) }

test "a garment that was left as cut isn't flagged by the length that it was cut to"
    with scenarios, test_tabs {
  play(() => {
    (_, tab) = leave_doublet_and_alter_breeches()
    enter_on_page(tab, "Waist", "27½")
    expect flags_on(tab) == ["Breeches", "Waist has gone from 29 in to 27½ in."]
    expect tab.is_visible("Cut from a figure that has since been corrected: Breeches")
    tab.visit("/wardrobe")
    expect tab.is_visible("1 garment flagged")
    tab.click("Twelfth Night (sample)")
    expect tab.texts(css(".stats dd"))[3] == "1" and tab.is_visible("1 flagged")
    tab.click("Garments")
    expect flags_on(tab) == ["Breeches", "Waist has gone from 29 in to 27½ in."]
  })
}

test "a flag starts from the length that the garment was made to, even after a restart"
    with scenarios, test_tabs {
  play(() => {
    (_, tab) = leave_doublet_and_alter_breeches()
    enter_on_page(tab, "Waist", "30")
    if each(false, true) {
      kill()
      start([])
      tab.reload()
    }

    expect flags_on(tab) == [
      "Doublet", "Waist has gone from 27½ in to 30 in.",
      "Breeches", "Waist has gone from 29 in to 30 in.",
    ]
  })
}

test "a garment stays left for that length, in either unit, whatever figures come between"
    with scenarios, test_tabs {
  play(() => {
    (priya, tab) = leave_doublet_and_alter_breeches()
    send_waist(priya.link, centimeters("73.66"))
    expect flags_on(tab).is_empty()
    send_waist(priya.link, centimeters("69.85"))
    expect flags_on(tab) == ["Breeches", "Waist has gone from 29 in to ≈ 27½ in."]
    send_waist(priya.link, inches("29"))
    expect flags_on(tab).is_empty()
  })
}

// The wait lets an open page hear of it.
fn send_waist(link: Str, length: Length) {
  anonymous().send(Server.actors.add_figures(link, [Entry { measure: :waist, length }]))
  wait(3s)
}

test "a garment that's left as cut twice is only left for the second length"
    with scenarios, test_tabs {
  play(() => {
    (_, tab) = leave_doublet_and_alter_breeches()
    enter_on_page(tab, "Waist", "30")
    tab.click("Left as cut: Doublet")
    enter_on_page(tab, "Waist", "29")
    expect flags_on(tab) == ["Doublet", "Waist has gone from 27½ in to 29 in."]
  })
}

test "an altered garment that's then left as cut keeps its altered length, and its record"
    with scenarios, test_tabs {
  play(() => {
    (_, tab) = leave_doublet_and_alter_breeches()
    enter_on_page(tab, "Waist", "30")
    tab.click("Left as cut: Breeches")
    enter_on_page(tab, "Waist", "31")
    expect flags_on(tab) == [
      "Doublet", "Waist has gone from 27½ in to 31 in.",
      "Breeches", "Waist has gone from 29 in to 31 in.",
    ]

    enter_on_page(tab, "Waist", "29")
    expect flags_on(tab).is_empty()
    expect tab.texts(css(".garment:nth-child(2) .cut-from dd")) == ["27½ in", "37 in", "10½ in"]
    expect tab.texts(css(".garment:nth-child(2) .settlement")) == [
      "Altered for waist 29 in (Admin, Mar 1, 2027)",
      "Left as cut for waist 30 in (Admin, Mar 1, 2027)",
    ]
  })
}

test "altering a garment for one measurement leaves another as it was cut"
    with scenarios, test_tabs {
  play(() => {
    (_, tab) = leave_doublet_and_alter_breeches()
    enter_on_page(tab, "Chest", "35")
    expect flags_on(tab) == ["Doublet", "Chest has gone from 34 in to 35 in."]
    tab.click("Altered: Doublet")
    tab.click("Record it anyway")
    enter_on_page(tab, "Waist", "30")
    expect flags_on(tab) == [
      "Doublet", "Waist has gone from 27½ in to 30 in.",
      "Breeches", "Waist has gone from 29 in to 30 in.",
    ]
  })
}
