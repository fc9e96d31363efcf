// What a garment is made to, and when it's flagged, once staff have cleared a flag.
import test_tabs { BrowserTab, css }
import server/scenarios { anonymous, kill, start, wait }
import ../share/lengths { centimeters, inches }
import ../share/measures { Entry }
import ./account { signed_in }
import ./cast { Received }
import ./main { play }
import ./review { open_review }
import ./sample
import ./contact
import ./actors

// ## On the sample, through the page

// Priya's doublet and breeches were cut to a waist of 27½ in, which is now 29 in.
fn leave_doublet_and_alter_breeches() -> (Received, BrowserTab) {
  designer = signed_in("admin")
  production_id = designer.send(Server.sample.load())
  rows = designer.send(Server.cast.list(production_id)).rows
  id = rows.first_where(row => row.name == "Priya Raman")?.id else panic("she's in the sample")
  priya = Received {
    designer,
    production_id,
    id,
    link: designer.send(Server.contact.details(id)).link,
  }

  tab = open_review(priya)
  tab.click("Left as cut: Doublet")
  tab.click("Altered: Breeches")
  expect flags_on(tab).is_empty()
  (priya, tab)
}

fn enter(tab: BrowserTab, label: Str, typed: Str) {
  tab.click("Enter {label}")
  tab.type(label, typed)
  tab.click("Add the figure")
}

// Each flagged garment's name, followed by its flags.
fn flags_on(tab: BrowserTab) -> List<Text> { tab.texts(css(".flagged h3, .flag")) }

test "a garment that was left as cut isn't flagged by the length that it was cut to"
    with scenarios, test_tabs {
  play(() => {
    (_, tab) = leave_doublet_and_alter_breeches()
    enter(tab, "Waist", "27½")
    expect flags_on(tab) == ["Breeches", "Waist has gone from 29 in to 27½ in."]
    expect tab.is_visible("Cut from a figure that has since been corrected: Breeches")
    tab.visit("/wardrobe")
    expect tab.is_visible("1 garment flagged")
    tab.click("Twelfth Night (sample)")
    expect tab.texts(css(".stats dd"))[3] == "1" and tab.is_visible("1 flagged")
    tab.click("Garments")
    expect flags_on(tab) == ["Breeches", "Waist has gone from 29 in to 27½ in."]
  })
}

test "a flag starts from the length that the garment was made to, even after a restart"
    with scenarios, test_tabs {
  play(() => {
    (_, tab) = leave_doublet_and_alter_breeches()
    enter(tab, "Waist", "30")
    if each(false, true) {
      kill()
      start([])
      tab.reload()
    }

    expect flags_on(tab) == [
      "Doublet", "Waist has gone from 27½ in to 30 in.",
      "Breeches", "Waist has gone from 29 in to 30 in.",
    ]
  })
}

test "a garment stays left for that length, in either unit, whatever figures come between"
    with scenarios, test_tabs {
  play(() => {
    (priya, tab) = leave_doublet_and_alter_breeches()
    send_waist(priya.link, centimeters("73.66"))
    expect flags_on(tab).is_empty()
    send_waist(priya.link, centimeters("69.85"))
    expect flags_on(tab) == ["Breeches", "Waist has gone from 29 in to ≈ 27½ in."]
    send_waist(priya.link, inches("29"))
    expect flags_on(tab).is_empty()
  })
}

// The wait lets an open page hear of it.
fn send_waist(link: Str, length: Length) {
  anonymous().send(Server.actors.add_figures(link, [Entry { measure: :waist, length }]))
  wait(3s)
}

test "a garment that's left as cut twice is only left for the second length"
    with scenarios, test_tabs {
  play(() => {
    (_, tab) = leave_doublet_and_alter_breeches()
    enter(tab, "Waist", "30")
    tab.click("Left as cut: Doublet")
    enter(tab, "Waist", "29")
    expect flags_on(tab) == ["Doublet", "Waist has gone from 27½ in to 29 in."]
  })
}

test "an altered garment that's then left as cut keeps its altered length, and its record"
    with scenarios, test_tabs {
  play(() => {
    (_, tab) = leave_doublet_and_alter_breeches()
    enter(tab, "Waist", "30")
    tab.click("Left as cut: Breeches")
    enter(tab, "Waist", "31")
    expect flags_on(tab) == [
      "Doublet", "Waist has gone from 27½ in to 31 in.",
      "Breeches", "Waist has gone from 29 in to 31 in.",
    ]

    enter(tab, "Waist", "29")
    expect flags_on(tab).is_empty()
    expect tab.texts(css(".garment:nth-child(2) .cut-from dd")) == ["27½ in", "37 in", "10½ in"]
    expect tab.texts(css(".garment:nth-child(2) .settlement")) == [
      "Altered for waist 29 in (Admin, Mar 1, 2027)",
      "Left as cut for waist 30 in (Admin, Mar 1, 2027)",
    ]
  })
}

test "altering a garment for one measurement leaves another as it was cut"
    with scenarios, test_tabs {
  play(() => {
    (_, tab) = leave_doublet_and_alter_breeches()
    enter(tab, "Chest", "35")
    expect flags_on(tab) == ["Doublet", "Chest has gone from 34 in to 35 in."]
    tab.click("Altered: Doublet")
    enter(tab, "Waist", "30")
    expect flags_on(tab) == [
      "Doublet", "Waist has gone from 27½ in to 30 in.",
      "Breeches", "Waist has gone from 29 in to 30 in.",
    ]
  })
}
