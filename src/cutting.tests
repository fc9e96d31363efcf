import tasks
import test_tabs { css }
import server/scenarios { anonymous, kill, start, wait }
import ../share/lengths { centimeters, inches }
import ./account { joined }
import ./actors
import ./deletion
import ./helpers/actor { in_inches, send_corrections, send_in }
import ./helpers/page { open_review }
import ./helpers/sheets { Received, receive_anns_sheet, sample_sheet }
import ./helpers/staff {
  accept_lines, cut, enter, garment_named, garments, outline_of, seen_lines, send_lines_back,
  strike_as_seen,
}
import ./main { play }
import ./people { invited }
import ./review

fn flagged(ann: Received) -> List<Text> {
  garments(ann).filter(it => not it.flags.is_empty()).map(it => it.name)
}

fn struck_out(ann: Received) -> List<Text> {
  garments(ann).filter(it => it.is_struck_out).map(it => it.name)
}

// Ann's waist is 30 inches, and her hips are 40.
fn with_three_garments() -> Received {
  ann = receive_anns_sheet()
  accept_lines(ann, [:waist, :hips])
  cut(ann, "Skirt", [:waist, :hips])
  cut(ann, "Belt", [:waist])
  cut(ann, "Bustle", [:hips])
  ann
}

fn settle_as_seen(ann: Received, garment: ShownGarment) {
  ann.designer.send(Server.cutting.settle(ann.id, garment.id, Seen.of(garment.flags), :altered))
}

test "a correction keeps both figures and flags just the garments that it affects, through a restart"
    with scenarios {
  play(() => {
    ann = with_three_garments()
    send_corrections(send_in(ann.production_id, "Bo", [(:hips, "44")]), [(:hips, "45")])
    if each(true, false) {
      send_corrections(ann.link, [(:waist, "32")])
    } else {
      enter(ann, :waist, inches("32"))
    }

    accept_lines(ann, [:waist])
    kill()
    start([])
    expect flagged(ann) == ["Skirt", "Belt"]
    expect garments(ann)[0].cut_from == in_inches([(:waist, "30"), (:hips, "40")])
    expect garments(ann)[0].flags
      == [Flag { measure: :waist, made_to: inches("30"), now: inches("32") }]
  })
}

test "a retake that gives the same length, in either unit, flags nothing" with scenarios {
  play(() => {
    ann = with_three_garments()
    same = Entry { measure: :waist, length: each(inches("30"), centimeters("76.2")) }
    anonymous().send(Server.actors.add_figures(ann.link, [same]))
    expect flagged(ann).is_empty()
  })
}

test "a settled garment is flagged again by the next correction, even back to what it was cut from"
    with scenarios {
  play(() => {
    ann = with_three_garments()
    for typed in ["32", "30", "32"] {
      send_corrections(ann.link, [(:waist, typed)])
      expect flagged(ann).has("Skirt")
      settle_as_seen(ann, garments(ann)[0])
      expect not flagged(ann).has("Skirt")
    }

    expect flagged(ann) == ["Belt"]
    expect settle_as_seen(ann, garments(ann)[0]) fails e
      and e.message == "This garment isn't flagged."
  })
}

test "settling from an old screen doesn't hide a newer correction" with scenarios {
  play(() => {
    ann = with_three_garments()
    send_corrections(ann.link, [(:waist, "32")])
    as_seen = copy garments(ann)[0]
    send_corrections(ann.link, [(:hips, "43")])
    expect settle_as_seen(ann, as_seen) fails e and e.code == "changed_elsewhere"
    expect garments(ann)[0].flags.size == 2
  })
}

test "of two people who clear a flag at once, just one has their remedy recorded" with scenarios {
  play(() => {
    (ann, (cutter, _)) = (with_three_garments(), invited("cutter", :staff))
    send_corrections(ann.link, [(:waist, "32")])
    skirt = copy garments(ann)[0]
    (seen, designer_goes) = (Seen.of(skirt.flags), each(0, 1))
    replies = tasks.map_index(2, i => if i == designer_goes {
      ann.designer.post_call(Server.cutting.settle(ann.id, skirt.id, seen, :recut))
    } else {
      cutter.post_call(Server.cutting.settle(ann.id, skirt.id, seen, :left_as_cut))
    })

    expect replies.count(reply => reply.contains("flags have just changed")) == 1
    winner: Text = if replies[designer_goes].status() == 200 {
      "Admin: recut"
    } else {
      "cutter: left_as_cut"
    }

    expect garments(ann)[0].settlements.map(it => "{it.settled_by}: {it.remedy.name}") == [winner]
    expect flagged(ann) == ["Belt"]
  })
}

test "a garment that's recorded just as its figure is corrected is flagged" with scenarios {
  play(() => {
    ann = receive_anns_sheet()
    accept_lines(ann, [:waist])
    cutter_goes = each(0, 1)
    replies = tasks.map_index(2, i => if i == cutter_goes {
      ann.designer.post_call(Server.cutting.record(ann.id, [0], "Belt"))
    } else {
      anonymous().post_call(Server.actors.add_figures(ann.link, in_inches([(:waist, "32")])))
    })

    expect replies.all(reply => reply.status() == 200) and flagged(ann) == ["Belt"]
  })
}

test "a correction is saved once, and flags its garments, even if the server crashes"
    with scenarios {
  play(() => {
    ann = with_three_garments()
    actor = anonymous().with_header("idempotency-key", "7c1f0b6e5a9d4e23b8f1c0d2a6e49b57")
    correcting = Server.actors.add_figures(ann.link, in_inches([(:hips, "42")]))
    _ = simulate(() => actor.post_call(correcting))
    actor.send(correcting)
    expect flagged(ann) == ["Skirt", "Bustle"]
    expect ann.designer.send(Server.review.open(ann.id)).lines[Int(Measure.hips)].figures.size == 2
  })
}

test "only staff cut, and only from accepted figures" with scenarios {
  play(() => {
    ann = with_three_garments()
    send_corrections(ann.link, [(:hips, "41")])
    for measure in [Measure.hips, :whole_arm] {
      expect cut(ann, "Coat", [:waist, measure]) fails e
        and e.message.contains("has to be accepted")
    }

    expect cut(ann, "Coat", []) fails e and e.message == "Tick at least one figure."
    expect cut(ann, "Coat", [:waist, :waist]) fails e and e.message.contains("only one figure")
    expect ann.designer.send(Server.cutting.record(ann.id, [each(-1, 6)], "Coat")) fails e
      and e.message == "That figure isn't on this sheet."
    recording = Server.cutting.record(ann.id, [0], "Coat")
    expect joined("bo").send(recording) fails e and e.kind is :forbidden
  })
}

test "a sheet that cloth was cut from can't be deleted" with scenarios {
  play(() => {
    ann = with_three_garments()
    seen = Seen.of(outline_of(ann))
    expect ann.designer.send(Server.deletion.delete_sheet(ann.id, seen)) fails e
      and e.message == "Garments were cut from this sheet, so it has to be kept."
  })
}

// ## Through the page

test "the designer records a cut, sees it flagged as a correction comes in, and settles it"
    with scenarios, test_tabs {
  play(() => {
    ann = receive_anns_sheet()
    accept_lines(ann, [:waist, :hips])
    tab = open_review(ann)
    tab.click("Record a cut")
    expect tab.is_disabled("Whole arm 26 in")
    tab.type("Garment", "Skirt")
    tab.click("Hips 40 in")
    tab.click("Waist 30 in")
    tab.click("Record it")
    expect not tab.is_visible("Flagged") and not tab.is_visible("Delete this sheet")

    send_corrections(ann.link, [(:waist, "31 1/2")])
    wait(3s)
    expect tab.texts(css(".cut-from > *")) == ["Waist", "30 in", "Hips", "40 in"]
    expect tab.texts(css(".flag")) == ["Waist has gone from 30 in to 31½ in."]
    expect tab.texts(css(".history li"))
      == ["31½ in from Ann, Mar 1, 2027", "30 in from Ann, Mar 1, 2027 · used for Skirt"]

    expect tab.is_visible("Cut from a figure that has since been corrected: Skirt")
    tab.click("Recut: Skirt")
    tab.click("Record it anyway")
    expect not tab.is_visible("Flagged")
    expect tab.texts(css(".settlement")) == ["Recut for waist 31½ in (Admin, Mar 1, 2027)"]
  })
}

test "a production counts its flagged garments, and lists them first" with scenarios, test_tabs {
  play(() => {
    ann = with_three_garments()
    send_corrections(ann.link, [(:hips, "42")])
    tab = ann.designer.open_tab("/wardrobe")
    expect tab.is_visible("2 garments flagged")
    tab.click("Hamlet")
    expect tab.texts(css(".stats dd"))[3] == "2" and tab.is_visible("2 flagged")
    tab.click("Garments")
    expect tab.texts(css(".garment h3")) == ["Skirt", "Bustle", "Belt"]
    tab.click("Remove Bustle")
    tab.click("Remove it")
    expect tab.texts(css(".flagged h3")) == ["Skirt"]
  })
}

test "a cut that's recorded late can name the earlier figure, and is flagged at once"
    with scenarios, test_tabs {
  play(() => {
    ann = receive_anns_sheet()
    accept_lines(ann, [:waist])
    send_corrections(ann.link, [(:waist, "32")])
    tab = open_review(ann)
    tab.click("Record a cut")
    expect tab.is_disabled("Waist 32 in")
    tab.type("Garment", "Belt")
    tab.click("Waist (earlier) 30 in")
    tab.click("Record it")
    expect tab.texts(css(".flag")) == ["Waist has gone from 30 in to 32 in."]
  })
}

test "a flag is shown in the chosen unit, unless that would hide the difference"
    with scenarios, test_tabs {
  play(() => {
    ann = with_three_garments()
    send_corrections(ann.link, [(:waist, "30.01"), (:hips, "41")])
    tab = open_review(ann)
    tab.click("centimeters")
    expect tab.is_visible("Waist has gone from 30 in to 30.01 in.")
    expect tab.is_visible("Hips has gone from ≈ 101.6 cm to ≈ 104.1 cm.")
  })
}

test "a flag shows the difference when just one of its figures would be converted"
    with scenarios, test_tabs {
  play(() => {
    ann = with_three_garments()
    correction = Entry { measure: :waist, length: centimeters("76.3") }
    anonymous().send(Server.actors.add_figures(ann.link, [correction]))
    expect open_review(ann).is_visible("Waist has gone from 30 in to 76.3 cm.")
  })
}

test "a slow Remove doesn't erase an alteration that was recorded meanwhile"
    with scenarios, test_tabs {
  play(() => {
    ann = with_three_garments()
    tab = open_review(ann)
    tab.click("Remove Skirt")
    tab.set_network(:late_request(5s))
    tab.click("Remove it")
    send_corrections(ann.link, [(:waist, "32")])
    settle_as_seen(ann, garments(ann)[0])
    wait(20s)
    expect garments(ann).map(it => it.settlements.size) == [1, 0, 0]
    expect struck_out(ann).is_empty()
  })
}

test "whatever happens to a garment while Remove is on its way stops it, until that has been seen"
    with scenarios, test_tabs {
  play(() => {
    ann = with_three_garments()
    tab = open_review(ann)
    tab.click("Remove Skirt")
    tab.set_network(:late_request(5s))
    tab.click("Remove it")
    send_corrections(ann.link, [(:waist, "32")])
    if each(false, true) {
      skirt = copy garments(ann)[0]
      remedy = each(Remedy.all)
      ann.designer.send(Server.cutting.settle(ann.id, skirt.id, Seen.of(skirt.flags), remedy))
    }

    tab.set_network(:ok)
    wait(20s)
    expect garments(ann).size == 3 and struck_out(ann).is_empty()
    tab.click("Remove Skirt")
    tab.click("Remove it")
    expect struck_out(ann) == ["Skirt"]
  })
}

// ## Striking out

test "a removed garment stays on its sheet and counts for nothing, even after a restart"
    with scenarios, test_tabs {
  play(() => {
    tab = open_review(sample_sheet("Priya Raman"))
    tab.click("Remove Doublet")
    tab.click("Remove it")
    if each(false, true) {
      kill()
      start([])
      tab.reload()
    }

    expect tab.texts(css(".garment h3")) == ["Breeches", "Page's cap", "Doublet"]
    expect tab.texts(css(".struck-out .cut-from dd")) == ["34 in", "27½ in", "22 in"]
    expect tab.texts(css(".struck-out .badge, .struck-out .flag, .struck-out button"))
      == ["Struck out", "Put back"]
    expect tab.is_visible("Cut from a figure that has since been corrected: Breeches")
    expect tab.texts(css(".history li"))[1]
      == "27½ in from Priya Raman, Feb 23, 2027 · used for Breeches"
    tab.click("Twelfth Night (sample)")
    expect tab.texts(css(".stats dd"))[3] == "1" and tab.is_visible("1 flagged")
    tab.click("Garments")
    expect tab.texts(css(".garment h3")) == ["Breeches", "Mourning gown", "Page's cap"]
    tab.click("Productions")
    expect tab.is_visible("1 garment flagged")
  })
}

test "a garment that's put back is flagged by what came in meanwhile, and its card has the story"
    with scenarios, test_tabs {
  play(() => {
    (priya, (cutter, _)) = (sample_sheet("Priya Raman"), invited("cutter", :staff))
    strike_as_seen(priya, garment_named(priya, "Doublet"), :struck_out)
    enter(priya, :waist, inches("30"))
    wait(24h)
    tab = cutter.open_tab("/wardrobe/sheets/{priya.id}")
    tab.click("Put back Doublet")
    expect tab.texts(css(".garment:first-child :is(h3, .settlement, .flag)")) == [
      "Doublet",
      "Struck out (Admin, Mar 1, 2027)",
      "Put back (cutter, Mar 2, 2027)",
      "Waist has gone from 27½ in to 30 in.",
    ]

    tab.click("Twelfth Night (sample)")
    expect tab.texts(css(".stats dd"))[3] == "2"
    tab.click("Priya Raman")
    tab.click("Left as cut: Doublet")
    tab.click("Remove Doublet")
    tab.click("Remove it")
    expect tab.texts(css(".struck-out .settlement"))[1..] == [
      "Put back (cutter, Mar 2, 2027)",
      "Left as cut for waist 30 in (cutter, Mar 2, 2027)",
      "Struck out (cutter, Mar 2, 2027)",
    ]
  })
}

test "a garment that's struck out takes no remedy" with scenarios {
  play(() => {
    ann = with_three_garments()
    send_corrections(ann.link, [(:waist, "32")])
    as_flagged = garment_named(ann, "Skirt")
    strike_as_seen(ann, as_flagged, :struck_out)
    expect settle_as_seen(ann, as_flagged) fails e and e.code == "changed_elsewhere"
    expect settle_as_seen(ann, garment_named(ann, "Skirt")) fails e
      and e.message == "This garment isn't flagged."
  })
}

test "an old screen can't strike out or put back, even if the garment is again as it was"
    with scenarios {
  play(() => {
    ann = with_three_garments()
    as_cut = garment_named(ann, "Belt")
    expect strike_as_seen(ann, as_cut, :put_back) fails e and e.kind is :invalid
    strike_as_seen(ann, as_cut, :struck_out)
    as_struck = garment_named(ann, "Belt")
    expect strike_as_seen(ann, as_struck, :struck_out) fails e and e.kind is :invalid
    strike_as_seen(ann, as_struck, :put_back)
    expect strike_as_seen(ann, as_cut, :struck_out) fails e and e.code == "changed_elsewhere"
    strike_as_seen(ann, garment_named(ann, "Belt"), :struck_out)
    expect strike_as_seen(ann, as_struck, :put_back) fails e and e.code == "changed_elsewhere"
    expect garment_named(ann, "Belt").strikings.map(it => it.stroke)
      == [:struck_out, :put_back, :struck_out]
  })
}

test "of two people who strike out or put back at once, just one is recorded" with scenarios {
  play(() => {
    (ann, (cutter, _)) = (with_three_garments(), invited("cutter", :staff))
    for stroke in Stroke.all {
      belt = garment_named(ann, "Belt")
      call = Server.cutting.strike(ann.id, belt.id, Seen.of(belt), stroke)
      replies = tasks.map_index(2, i => if i == 0 {
        ann.designer.post_call(call)
      } else {
        cutter.post_call(call)
      })

      expect replies.count(reply => reply.status() == 200) == 1
    }

    expect garment_named(ann, "Belt").strikings.map(it => it.stroke) == [:struck_out, :put_back]
  })
}

// ## Figures that are in doubt

test "a garment warns of a retake without being flagged, and another can still be cut"
    with scenarios, test_tabs {
  play(() => {
    (helene, warning) = (sample_sheet("Hélène Duval"), "Waist is out for a retake.")
    send_lines_back(helene, [:waist, :head])
    tab = open_review(helene)
    expect tab.texts(css(".garment :is(h3, .alert, .flag)")) == ["Mourning gown", warning]
    tab.click("Twelfth Night (sample)")
    expect tab.texts(css(".stats dd"))[3] == "2"
    tab.click("Garments")
    expect tab.texts(css(".garment :is(h3, .alert)"))
      == ["Doublet", "Breeches", "Mourning gown", warning, "Page's cap"]

    tab.click("Hélène Duval")
    tab.click("Record a cut")
    expect tab.texts(css(".choices .badge")) == ["sent back", "sent back"]
    tab.type("Garment", "Skirt")
    tab.click("Waist sent back ≈ 29⅛ in")
    tab.click("Record it")
    expect tab.texts(css(".garment :is(h3, .alert, .flag)"))
      == ["Mourning gown", warning, "Skirt", warning]

    as_before = Entry { measure: :waist, length: centimeters("74") }
    anonymous().send(Server.actors.add_figures(helene.link, [as_before]))
    wait(3s)
    expect tab.texts(css(".garment :is(h3, .alert, .flag)")) == ["Mourning gown", "Skirt"]
  })
}

test "a sent-back line's earlier figures are marked too, but a struck-out garment isn't"
    with scenarios, test_tabs {
  play(() => {
    priya = sample_sheet("Priya Raman")
    send_lines_back(priya, [:waist])
    strike_as_seen(priya, garment_named(priya, "Doublet"), :struck_out)
    tab = open_review(priya)
    expect tab.texts(css(".garment :is(h3, .alert)"))
      == ["Breeches", "Waist is out for a retake.", "Page's cap", "Doublet"]
    tab.click("Record a cut")
    expect tab.is_disabled("Waist sent back 29 in")
    expect tab.is_enabled("Waist (earlier) sent back 27½ in")
  })
}

test "Recut asks about a circled figure, canceling saves nothing, and Left as cut doesn't ask"
    with scenarios, test_tabs {
  play(() => {
    priya = sample_sheet("Priya Raman")
    enter(priya, :waist, inches("3"))
    (tab, before) = (open_review(priya), garments(priya))
    tab.click("Recut: Doublet")
    expect tab.is_visible("Doublet: recut to a figure that isn't accepted?")
    expect tab.is_visible("Waist is now 3 in, which is circled.")
    tab.click("Cancel")
    expect garments(priya) == before
    tab.click("Left as cut: Breeches")
    expect tab.texts(css(".flagged h3, .flag"))
      == ["Doublet", "Waist has gone from 27½ in to 3 in."]
  })
}

test "going ahead clears the flag and accepts nothing, and an accepted figure isn't asked about"
    with scenarios, test_tabs {
  play(() => {
    priya = sample_sheet("Priya Raman")
    tab = open_review(priya)
    tab.click("Altered: Breeches")
    expect tab.is_visible("Waist is now 29 in, which is unchecked.")
    tab.click("Record it anyway")
    expect flagged(priya) == ["Doublet"]
    expect seen_lines(priya, [:waist]).value[0].status is :unchecked
    tab.click("Accept Waist")
    tab.click("Altered: Doublet")
    expect flagged(priya).is_empty()
  })
}

test "the question names just the flagged lines that aren't accepted" with scenarios, test_tabs {
  play(() => {
    priya = sample_sheet("Priya Raman")
    cut(priya, "Cloak", [:head, :neck, :hips, :height, :upper_arm])
    send_corrections(priya.link, [(:head, "22"), (:neck, "34"), (:hips, "38")])
    accept_lines(priya, [:head])
    send_lines_back(priya, [:neck, :hips, :height])
    tab = priya.designer.open_tab("/wardrobe/productions/{priya.production_id}")
    tab.click("Garments")
    tab.click("Recut: Cloak")
    expect tab.is_visible(
      "Neck is now 34 in, which is circled and sent back. Hips is now 38 in, which is sent back."
    )
  })
}

test "a screen that hasn't heard that a line was sent back still asks" with scenarios, test_tabs {
  play(() => {
    priya = sample_sheet("Priya Raman")
    accept_lines(priya, [:waist])
    tab = open_review(priya)
    send_lines_back(priya, [:waist])
    expect not tab.is_visible("Waist is out for a retake.")
    tab.click("Recut: Doublet")
    expect tab.is_visible("Waist is now 29 in, which is sent back.")
  })
}

test "going ahead is refused if the flags have changed since the question, and then asks afresh"
    with scenarios, test_tabs {
  play(() => {
    priya = sample_sheet("Priya Raman")
    tab = open_review(priya)
    tab.click("Recut: Doublet")
    send_corrections(priya.link, [(:waist, "3")])
    has_heard = each(false, true)
    if has_heard { wait(3s) }
    expect tab.received_text().contains(`"thousandths":3000,`) == has_heard
    tab.click("Record it anyway")
    expect garment_named(priya, "Doublet").settlements.is_empty()
    expect tab.screen().contains("changed")
    tab.click("Recut: Doublet")
    expect tab.is_visible("Waist is now 3 in, which is circled.")
    tab.click("Record it anyway")
    expect tab.texts(css(".settlement")) == ["Recut for waist 3 in (Admin, Mar 1, 2027)"]
  })
}

test "the question is withdrawn if someone else deals with the garment" with scenarios, test_tabs {
  play(() => {
    priya = sample_sheet("Priya Raman")
    tab = open_review(priya)
    if each(false, true) {
      tab.visit("/wardrobe/productions/{priya.production_id}?show=garments")
    }

    tab.click("Recut: Doublet")
    doublet = garment_named(priya, "Doublet")
    if each(false, true) {
      strike_as_seen(priya, doublet, :struck_out)
    } else {
      settle_as_seen(priya, doublet)
    }

    dealt_with = garments(priya)
    wait(3s)
    expect not tab.is_visible("Record it anyway") and garments(priya) == dealt_with
  })
}
