import tasks
import test_tabs { BrowserTab, css, open_tab }
import server/scenarios { anonymous, checkpoint, kill, start, wait }
import ../share/lengths { centimeters, inches }
import ./account { joined }
import ./actors
import ./cast
import ./cutting
import ./decisions
import ./deletion
import ./garment
import ./helpers/actor { in_inches, own_line, send_corrections }
import ./helpers/page { on_line, open_review, warns_of_lost_text }
import ./helpers/sheets { Received, beside, listed_cy, receive_anns_sheet, sample_sheet }
import ./helpers/staff {
  accept_lines, cut, enter, garment_named, outline_of, remove_newest_on, seen_lines,
  send_lines_back, strike_as_seen, undo,
}
import ./main { play }
import ./merging
import ./people { invited }
import ./review

fn newest(sheet: Received, measure: Measure) -> Int {
  seen_lines(sheet, [measure]).value[0].figure else panic("the line isn't blank")
}

fn ask(sheet: Received, measure: Measure) -> Removal {
  sheet.designer.send(Server.removal.preview(sheet.id, newest(sheet, measure)))
}

fn go_ahead(sheet: Received, asked: Removal) {
  sheet.designer.send(Server.removal.remove(sheet.id, Seen.of(asked)))
}

// What the actor's link has for a line.
fn reading(sheet: Received, measure: Measure) -> Text {
  line = own_line(sheet.link, measure)
  "{line.length?.written() else "blank"}, {line.status.name}"
}

test "figures are removed in turn, down to one that's accepted, and nobody is mailed"
    with scenarios {
  play(() => {
    (since, ann) = (checkpoint(), receive_anns_sheet())
    accept_lines(ann, [:hips])
    before = ann.designer.send(Server.review.open(ann.id))
    send_corrections(ann.link, [(:hips, "41")])
    enter(ann, :hips, inches("42"))
    remove_newest_on(ann, :hips)
    expect reading(ann, :hips) == "41 in, unchecked"
    remove_newest_on(ann, :hips)
    expect ann.designer.send(Server.review.open(ann.id)) == before
    wait(1m)
    expect since.outgoing_calls("MAIL").is_empty()
  })
}

test "a direct call removes no accepted figure, earlier one or blank" with scenarios {
  play(() => {
    ann = receive_anns_sheet()
    (waist, hips, arm) = (ask(ann, :waist), ask(ann, :hips), ask(ann, :whole_arm))
    accept_lines(ann, [:waist])
    if each(false, true) { send_lines_back(ann, [:waist]) }
    send_corrections(ann.link, [(:hips, "41")])
    go_ahead(ann, arm)
    before = ann.designer.send(Server.review.open(ann.id))
    for (asked, reason) in [
      (waist, "An accepted figure"),
      (hips, "just changed"),
      (arm, "just changed"),
      (Removal { ..arm, number: 99 }, "isn't on this sheet"),
      (Removal { ..arm, number: -1 }, "isn't on this sheet"),
      (Removal { ..arm, number: newest(ann, :hips) }, "just changed"),
    ] {
      expect go_ahead(ann, asked) fails e and e.message.contains(reason)
    }

    expect ann.designer.send(Server.review.open(ann.id)) == before
  })
}

type Change = same_figure | figure_removed_again | acceptance | retake

test "a removal is refused after any change to its line, and not for one to another"
    with scenarios {
  play(() => {
    ann = receive_anns_sheet()
    (waist, hips) = (ask(ann, :waist), ask(ann, :hips))
    match each(Change.all) {
      :same_figure => send_corrections(ann.link, [(:waist, "30")])
      :figure_removed_again => {
        send_corrections(ann.link, [(:waist, "31")])
        remove_newest_on(ann, :waist)
      }
      :acceptance => accept_lines(ann, [:waist])
      :retake => send_lines_back(ann, [:waist])
    }

    expect go_ahead(ann, waist) fails _
    expect own_line(ann.link, :waist).length == inches("30")
    go_ahead(ann, hips)
    expect reading(ann, :hips) == "blank, blank"
  })
}

test "a visitor, a member and the actor's own link remove nothing" with scenarios {
  play(() => {
    (marcus, member) = (sample_sheet("Marcus Bell"), joined("bo"))
    (asked, id) = (ask(marcus, :head), each(marcus.id, marcus.link))
    asking = Server.removal.preview(id, asked.number)
    removing = Server.removal.remove(id, Seen.of(asked))
    expect anonymous().send(asking) fails e and e.kind is :signed_out
    expect anonymous().send(removing) fails e and e.kind is :signed_out
    expect member.send(asking) fails e and e.kind is :forbidden
    expect member.send(removing) fails e and e.kind is :forbidden
    expect reading(marcus, :head) == "23 in, unchecked"
  })
}

test "of two removals and an acceptance at once, just one goes through" with scenarios {
  play(() => {
    (ann, (cutter, _)) = (receive_anns_sheet(), invited("cutter", :staff))
    send_corrections(ann.link, [(:waist, "37")])
    (asked, seen, first) = (Seen.of(ask(ann, :waist)), seen_lines(ann, [:waist]), each(0..3))
    statuses = tasks.map_index(3, i => match (i + first) % 3 {
      0 => cutter.post_call(Server.decisions.accept(ann.id, seen)).status()
      1 => cutter.post_call(Server.removal.remove(ann.id, asked)).status()
      else => ann.designer.post_call(Server.removal.remove(ann.id, asked)).status()
    })

    is_accepted = statuses[(3 - first) % 3] == 200
    expect statuses.count(it => it == 200) == 1
    expect reading(ann, :waist)
      == (if is_accepted { "37 in, accepted" } else { "30 in, unchecked" })
  })
}

// ## Garments

test "a figure that was cut from stays, even once it's unaccepted and its garment is struck out"
    with scenarios {
  play(() => {
    ann = receive_anns_sheet()
    asked = ask(ann, :waist)
    accept_lines(ann, [:waist])
    cut(ann, "Belt", [:waist])
    undo(ann, :waist)
    if each(false, true) { strike_as_seen(ann, garment_named(ann, "Belt"), :struck_out) }
    expect ask(ann, :waist) fails e and e.message.contains("used for Belt")
    expect go_ahead(ann, asked) fails e and e.message.contains("used for Belt")
    expect reading(ann, :waist) == "30 in, unchecked"
  })
}

test "a garment that was altered for a figure is flagged when that's removed" with scenarios {
  play(() => {
    helene = sample_sheet("Hélène Duval")
    enter(helene, :waist, inches("37"))
    (gown, remedy) = (garment_named(helene, "Mourning gown"), each(garment.Remedy.all))
    helene.designer.send(Server.cutting.settle(helene.id, gown.id, Seen.of(gown.flags), remedy))
    remove_newest_on(helene, :waist)
    flags = garment_named(helene, "Mourning gown").flags
    expect flags.map(it => (it.made_to, it.now))
      == (if remedy is :left_as_cut { [] } else { [(inches("37"), centimeters("74"))] })
  })
}

test "a removed figure can't be accepted or cut from" with scenarios {
  play(() => {
    ann = receive_anns_sheet()
    (number, seen) = (newest(ann, :waist), seen_lines(ann, [:waist]))
    remove_newest_on(ann, :waist)
    expect ann.designer.send(Server.decisions.accept(ann.id, seen)) fails e
      and e.code == "changed_elsewhere"
    expect ann.designer.send(Server.cutting.record(ann.id, [number], "Belt")) fails e
      and e.message == "That figure isn't on this sheet."
  })
}

// ## What follows a removal

test "a sheet that's left with no figure is listed just as it was before it had one"
    with scenarios {
  play(() => {
    cy = listed_cy()
    (listing, opening) = (Server.cast.list(cy.production_id), Server.actors.own_sheet(cy.link))
    (listed, opened) = (cy.designer.send(listing), anonymous().send(opening))
    enter(cy, :height, inches("70"))
    remove_newest_on(cy, :height)
    expect cy.designer.send(listing) == listed and anonymous().send(opening) == opened
    expect outline_of(cy).contents.figure_count == 0
  })
}

test "a removed figure doesn't count toward a line's ten" with scenarios {
  play(() => {
    ann = receive_anns_sheet()
    for i in 31..=39 { send_corrections(ann.link, [(:waist, "{i}")]) }
    remove_newest_on(ann, :waist)
    send_corrections(ann.link, [(:waist, "40")])
    expect send_corrections(ann.link, [(:waist, "41")]) fails e and e.message.contains("too often")
  })
}

test "a removal and a new figure don't cancel out, for whoever is deleting or merging the sheet"
    with scenarios {
  play(() => {
    marcus = sample_sheet("Marcus Bell")
    (designer, gus) = (marcus.designer, beside(marcus, "Gus Lindqvist"))
    outline = Seen.of(outline_of(gus))
    previewed = Seen.of(designer.send(Server.merging.preview(marcus.id, gus.id)))
    same = own_line(gus.link, :neck).length else panic("he sent it")
    remove_newest_on(gus, :neck)
    enter(gus, :neck, same)
    expect designer.send(Server.deletion.delete_sheet(gus.id, outline)) fails e
      and e.code == "changed_elsewhere"
    expect designer.send(Server.merging.merge(marcus.id, gus.id, previewed)) fails e
      and e.code == "changed_elsewhere"
  })
}

test "a link that's left with no figure keeps its typing, and asks for remarks only if it has none"
    with scenarios, test_tabs {
  play(() => {
    (cy, remarks) = (listed_cy(), each("", "No wool"))
    sending = Server.actors.add_figures(cy.link, in_inches([(:height, "70")]), remarks: remarks)
    anonymous().send(sending)
    own = open_tab("/sheet#{cy.link}", browser: "phone")
    own.click("Add Waist")
    own.type(on_line(:waist, "input"), "30")
    remove_newest_on(cy, :height)
    own.hide()
    wait(1m)
    own.show()
    wait(1m)
    expect own.count(css(".line input")) == 20 and not warns_of_lost_text(own)
    expect own.count(css("textarea")) == (if remarks.is_empty() { 1 } else { 0 })
    own.click("Send to the wardrobe")
    expect reading(cy, :waist) == "30 in, unchecked"
    expect cy.designer.send(Server.review.open(cy.id)).remarks == remarks
  })
}

// ## Through the page

fn remove_on_page(tab: BrowserTab, measure: Measure) {
  tab.click("Remove {measure.label}")
  tab.click("Remove it")
}

fn question(tab: BrowserTab) -> List<Text> { tab.texts(css("dialog :is(h2, p)")) }

// A line's verdict, its figure and any earlier ones.
fn shown(tab: BrowserTab, measure: Measure) -> List<Text> {
  tab.texts(on_line(measure, ":is(.verdict, .figure, .history li)"))
}

// To check, circled, retakes, flagged and not sent yet.
fn counts(sheet: Received) -> List<Text> {
  sheet.designer.open_tab("/wardrobe/productions/{sheet.production_id}").texts(css(".stats dd"))
}

test "removing Hélène's mistaken waist leaves her accepted one, and clears her gown's flag"
    with scenarios, test_tabs {
  play(() => {
    helene = sample_sheet("Hélène Duval")
    enter(helene, :waist, inches("37"))
    tab = open_review(helene)
    tab.click("Remove Waist")
    expect question(tab) == [
      "Remove 37 in from this line?",
      "Waist will then read 74 cm, which is accepted. This can't be undone.",
    ]
    tab.click("Cancel")
    expect reading(helene, :waist) == "37 in, unchecked" and tab.count(css(".garment.flagged")) == 1

    tab.click("centimeters")
    tab.click("Remove Waist")
    tab.set_network(each(:ok, :lost_reply(1)))
    tab.click("Remove it")
    wait(1m)
    for _ in 0..2 {
      expect shown(tab, :waist) == ["✓ Accepted", "74 cm"]
        and tab.count(css(".garment.flagged")) == 0
      expect reading(helene, :waist) == "74 cm, accepted"
      expect counts(helene) == ["3", "9", "3", "2", "0"]
      kill()
      start([])
      tab.reload()
    }
  })
}

test "June's chest back is made blank again, and nothing is circled" with scenarios, test_tabs {
  play(() => {
    june = sample_sheet("June Park")
    enter(june, :chest_back, centimeters("30"))
    tab = open_review(june)
    expect tab.count(on_line(:chest_back, ".circled")) == 1
    tab.click("Remove Chest back")
    expect question(tab)[1] == "Chest back will then be blank. This can't be undone."
    tab.click("Remove it")
    expect shown(tab, :chest_back) == ["blank"] and tab.count(css(".figure.circled, .doubt")) == 0
  })
}

test "Marcus's whole arm is removed, and he adds another" with scenarios, test_tabs {
  play(() => {
    marcus = sample_sheet("Marcus Bell")
    tab = open_review(marcus)
    remove_on_page(tab, :whole_arm)
    expect shown(tab, :whole_arm) == ["blank"] and tab.count(css(".figure.circled")) == 0
    expect counts(marcus)[1] == "6"

    own = open_tab("/sheet#{marcus.link}", browser: "phone")
    own.click("Add Whole arm")
    own.type("Whole arm", "25½")
    own.click("Send to the wardrobe")
    wait(3s)
    expect shown(tab, :whole_arm) == ["25½ in"] and tab.count(css(".figure.circled")) == 0
    expect reading(marcus, :whole_arm) == "25½ in, unchecked"
  })
}

test "Remove goes back a figure at a time, and isn't offered for an accepted one or a blank"
    with scenarios, test_tabs {
  play(() => {
    helene = sample_sheet("Hélène Duval")
    for typed in ["101", "102"] { enter(helene, :hips, centimeters(typed)) }
    tab = open_review(helene)
    tab.click("Remove Hips")
    expect question(tab)[1].starts_with("Hips will then read 101 cm, which is unchecked.")
    tab.click("Remove it")
    expect reading(helene, :hips) == "101 cm, unchecked"
    remove_on_page(tab, :hips)
    expect reading(helene, :hips) == "100 cm, accepted" and not tab.is_visible("Remove Hips")
    send_lines_back(helene, [:hips])
    wait(3s)
    expect shown(tab, :hips)[0].starts_with("Sent back") and not tab.is_visible("Remove Hips")

    june = open_review(beside(helene, "June Park"))
    expect shown(june, :chest_back) == ["blank"] and not june.is_visible("Remove Chest back")
  })
}

test "a line that's sent back stays so, and a retake that was answered doesn't return"
    with scenarios, test_tabs {
  play(() => {
    tom = sample_sheet("Tom Okafor")
    tab = open_review(tom)
    tab.click("Remove Neck")
    expect question(tab)[1].starts_with("Neck will then be blank. It stays sent back.")
    tab.click("Remove it")
    expect shown(tab, :neck)
      == ["Sent back: Please use the inch side of the tape, and ask someone to help.", "blank"]

    send_corrections(tom.link, [(:inside_leg, "32")])
    wait(3s)
    remove_on_page(tab, :inside_leg)
    expect shown(tab, :inside_leg) == ["28 in"] and tab.count(on_line(:inside_leg, ".circled")) == 1
    expect reading(tom, :inside_leg) == "28 in, unchecked"
  })
}

test "going ahead is refused if the line changes while the question is open"
    with scenarios, test_tabs {
  play(() => {
    marcus = sample_sheet("Marcus Bell")
    tab = open_review(marcus)
    tab.click("Remove Head")
    send_corrections(marcus.link, [(:head, "23½")])
    wait(each(0s, 5s))
    expect question(tab)[0] == "Remove 23 in from this line?"
    tab.click("Remove it")
    expect tab.is_visible(changed) and reading(marcus, :head) == "23½ in, unchecked"
  })
}

test "a figure that's accepted under the question stays, and the question closes once that shows"
    with scenarios, test_tabs {
  play(() => {
    marcus = sample_sheet("Marcus Bell")
    tab = open_review(marcus)
    tab.click("Remove Head")
    accept_lines(marcus, [:head])
    if each(false, true) {
      wait(5s)
    } else {
      tab.click("Remove it")
      expect tab.is_visible("An accepted figure can't be removed.")
    }

    expect question(tab).is_empty() and reading(marcus, :head) == "23 in, accepted"
  })
}

test "Cy is not sent yet once his only figure is removed, and can be reminded"
    with scenarios, test_tabs {
  play(() => {
    cy = listed_cy()
    enter(cy, :height, inches("70"))
    tab = open_review(cy)
    remove_on_page(tab, :height)
    tab.click("Twelfth Night (sample)")
    expect tab.texts(css("tbody a"))[0] == "Cy Dunn"
    expect tab.texts(css("tbody .status"))[0] == "Not sent yet"
    tab.click("Send reminders")
    expect tab.has_text(css("dialog"), "Cy Dunn")
  })
}

test "Remove says why a figure that was cut from is kept" with scenarios, test_tabs {
  play(() => {
    tab = open_review(sample_sheet("Hélène Duval"))
    tab.click("Undo Waist")
    tab.click("Remove Waist")
    expect tab.is_visible(
      "This figure was used for Mourning gown, so it has to be kept. Enter the right one instead."
    )
    expect not tab.is_visible("Remove it")
  })
}

test "a line that has every button still fits on a phone" with scenarios, test_tabs {
  set_time_limit(120s)
  play(() => {
    tab = open_review(sample_sheet("Tom Okafor"))
    tab.resize(each(360, 390), 800)
    expect tab.is_visible("Remove Neck") and not tab.overflows_horizontally(css(".sheet"))
  })
}
