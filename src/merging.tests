import email { Email }
import tasks
import test_tabs { BoundingBox, BrowserTab, css, open_tab }
import server/scenarios { anonymous, checkpoint, kill, last_as_reply, set_peer, start, wait }
import ../share/lengths { centimeters, inches }
import ../share/measures { Entry }
import ./account { joined }
import ./actors { Actor }
import ./cast
import ./cast_list
import ./cutting
import ./decisions
import ./helpers/actor { in_inches, own_line, send_corrections, send_in }
import ./helpers/page { on_line, open_review, warns_of_lost_text }
import ./helpers/sheets {
  Received, add_production, beside, listed_sheet, sample_sheet, sheet_named,
}
import ./helpers/staff {
  accept_lines, cut, edit_particulars, enter, garments, merge_into, replace_link, seen_lines,
  send_lines_back, strike_as_seen,
}
import ./main { play, play_without_mail }
import ./notes
import ./people { invited }
import ./review

// A minute later, a visitor sends the form of this sheet's production.
fn sent_again(first: Received, actor: Actor, entries: List<Entry>) -> Received {
  wait(1m)
  _ = anonymous().send(Server.actors.send_sheet(first.production_id, entries, actor))
  beside(first, actor.name)
}

fn just_named(name: Str) -> Actor { Actor { name, part: "", email: none, remarks: "" } }

fn previewed(kept: Received, other: Received) -> Preview {
  kept.designer.send(Server.merging.preview(kept.id, other.id))
}

fn merge_as_seen(kept: Received, other: Received, seen: Preview) {
  kept.designer.send(Server.merging.merge(kept.id, other.id, Seen.of(seen)))
}

fn rows(sheet: Received) -> List<cast.CastRow> {
  sheet.designer.send(Server.cast.list(sheet.production_id)).rows
}

test "a form is merged into a listed sheet, whose link is mailed, and the form's link opens nothing"
    with scenarios {
  play(() => {
    (since, listed) = (checkpoint(), listed_sheet("Ana Silva"))
    visitor = Actor { ..just_named("Ana Silva"), email: Email.read("other@example.com") }
    sent = sent_again(listed, visitor, in_inches([(:waist, "28")]))
    merge_into(listed, sent)
    expect rows(listed).filter(it => it.name == "Ana Silva").map(it => (it.part, it.has_namesake))
      == [("Maria", false)]
    waist = own_line(listed.link, :waist)
    expect waist.length == inches("28") and waist.status is :unchecked

    expect since.outgoing_calls("MAIL").size == 1
    mail = last_as_reply(since.outgoing_calls("MAIL ana@example.com"))
    expect mail.body.lines().has("https://app.example/sheet#{listed.link}")
    expect not mail.contains(sent.link)
    refusals = [sent.link[..], "0".repeat(32)[..]].map(
      link => anonymous().post_call(Server.actors.own_sheet(link))
    )
    expect refusals[0].status() == 404 and refusals[0].body == refusals[1].body
    expect send_corrections(sent.link, [(:waist, "30")]) fails e and e.kind is :not_found
  })
}

test "a retake stays owed unless the other sheet's figure stands, and notes come across"
    with scenarios {
  play(() => {
    (tom, (cutter, _)) = (sample_sheet("Tom Okafor"), invited("cutter", :staff))
    entries = in_inches([(:neck, "15½")]) + [Entry { measure: :head, length: centimeters("57") }]
    again = sent_again(tom, just_named("Tom Okafor"), entries)
    cutter.send(Server.decisions.send_back(again.id, seen_lines(again, [:head]), "Again, please"))
    cutter.send(Server.notes.add(again.id, "Has had a haircut"))
    written = copy cutter.send(Server.notes.list(again.id))[0]
    wait(1m)
    merge_into(tom, again)

    (neck, head) = (own_line(tom.link, :neck), own_line(tom.link, :head))
    expect neck.length == inches("15½") and neck.status is :unchecked
    expect head.length == centimeters("57") and head.status is :sent_back
    expect head.message == "Again, please"
    expect own_line(tom.link, :rise).message.starts_with("Please use the inch side")
    expect own_line(tom.link, :inside_leg).status is :sent_back
    expect rows(tom).sum(it => it.sent_back) == 3
    kept_notes = cutter.send(Server.notes.list(tom.id))
    expect kept_notes[0] == written and written.author == "cutter"
    expect kept_notes[1..].map(it => "{it.author}: {it.text}")
      == ["Admin: Merged in the sheet of Tom Okafor (no email)."]
    expect cutter.send(Server.notes.list(again.id)).is_empty()
  })
}

test "a merge brings every figure, with who took it and when, however many a line then has"
    with scenarios {
  play(() => {
    gus = sample_sheet("Gus Lindqvist")
    again = sent_again(gus, just_named("Gus"), in_inches([(:waist, "31")]))
    for i in 32..=39 { send_corrections(again.link, [(:waist, "{i}")]) }
    enter(again, :waist, inches("40"))
    last_figure_at = rows(gus).last()?.last_figure_at
    merge_into(gus, again)
    merge_into(gus, beside(gus, "June Park"))

    waists = copy gus.designer.send(Server.review.open(gus.id)).lines[Int(Measure.waist)].figures
    expect waists.map(it => it.length.written()).join(", ")
      == "40 in, 39 in, 38 in, 37 in, 36 in, 35 in, 34 in, 33 in, 32 in, 31 in, 45 in, 67 cm"
    expect waists[0].taken_by == "Admin" and waists[1].taken_by == "Gus Lindqvist"
    expect waists[0].at == last_figure_at and waists.all(it => not it.is_accepted)
    expect rows(gus).first_where(it => it.id == gus.id)?.last_figure_at == last_figure_at
  })
}

test "the longest name, address and remarks fit in a merge's note" with scenarios {
  play(() => {
    gus = sample_sheet("Gus Lindqvist")
    addresses = List.filled_by(400, size => {
      domain = "{"d".repeat(size % 60 + 1)}{".{"e".repeat(59)}".repeat(size / 60)}.com"
      Email.read("{"a".repeat(64)}@{domain}")
    })

    email = addresses.last_where(it => it is not none) else none
    actor = Actor { name: "é".repeat(80), part: "", email, remarks: "é".repeat(500) }
    merge_into(gus, sent_again(gus, actor, in_inches([(:waist, "31")])))
    expect gus.designer.send(Server.notes.list(gus.id))[0].text.char_count() > 80 + 250 + 500
  })
}

fn described(flags: [GarmentFlag]) -> List<Text> {
  flags.map(it => "{it.garment} {it.flag.measure.name} {it.flag.now.written()}")
}

test "a preview gives the lengths that will change, and the flags that will be raised or cleared"
    with scenarios {
  play(() => {
    priya = sample_sheet("Priya Raman")
    same_chest = Entry { measure: :chest, length: centimeters("86.36") }
    back =
      sent_again(priya, just_named("A"), in_inches([(:waist, "27½"), (:head, "22")]) + [same_chest])
    clearing = previewed(priya, back)
    expect clearing.changes.map(it => it.measure) == [Measure.head, :waist]
    expect described(clearing.raised) == ["Page's cap head 22 in"]
    expect described(clearing.cleared) == ["Doublet waist 29 in", "Breeches waist 29 in"]

    strike_as_seen(priya, garments(priya)[1], :struck_out)
    moving = previewed(priya, sent_again(priya, just_named("B"), in_inches([(:waist, "30")])))
    expect described(moving.raised) == ["Doublet waist 30 in"] and moving.cleared.is_empty()
  })
}

// ## Refusals

test "no merge takes away a sheet that has garments, crosses productions or has just one sheet"
    with scenarios {
  play(() => {
    priya = sample_sheet("Priya Raman")
    (marcus, helene) = (beside(priya, "Marcus Bell"), beside(priya, "Hélène Duval"))
    hamlet = add_production(priya.designer)
    _ = send_in(hamlet, "Marcus Bell", [(:waist, "30")])
    abroad = sheet_named(priya.designer, hamlet, "Marcus Bell")
    if each(false, true) {
      for garment in garments(priya) { strike_as_seen(priya, garment, :struck_out) }
    }

    (before, seen) = (rows(priya) + rows(abroad), previewed(priya, marcus))
    for (kept, other, reason) in [
      (marcus, priya, "Garments were cut"), (helene, priya, "Garments were cut"),
      (priya, helene, "Garments were cut"), (marcus, marcus, "itself"),
      (abroad, marcus, "same production"), (marcus, abroad, "same production"),
    ] {
      expect previewed(kept, other) fails e and e.message.contains(reason)
      expect merge_as_seen(kept, other, seen) fails e and e.message.contains(reason)
    }

    expect rows(priya) + rows(abroad) == before
  })
}

test "nobody but staff previews or merges" with scenarios {
  play(() => {
    (marcus, member) = (sample_sheet("Marcus Bell"), joined("bo"))
    gus = beside(marcus, "Gus Lindqvist")
    asking = Server.merging.preview(marcus.id, gus.id)
    merging = Server.merging.merge(marcus.id, gus.id, Seen.of(previewed(marcus, gus)))
    expect anonymous().send(asking) fails e and e.kind is :signed_out
    expect anonymous().send(merging) fails e and e.kind is :signed_out
    expect member.send(asking) fails e and e.kind is :forbidden
    expect member.send(merging) fails e and e.kind is :forbidden
    expect rows(marcus).size == 6
  })
}

type Change = same_figure | acceptance | retake | name | part | email | link | note | cut

fn make_change(sheet: Received, change: Change) {
  match change {
    :same_figure => send_corrections(sheet.link, [(:neck, "16")])
    :acceptance => accept_lines(sheet, [:hips])
    :retake => send_lines_back(sheet, [:hips])
    :name => edit_particulars(sheet, it => { it.name = "Al" })
    :part => edit_particulars(sheet, it => { it.part = "Curio" })
    :email => edit_particulars(sheet, it => { it.email = Email.read("al@example.com") })
    :link => replace_link(sheet)
    :note => sheet.designer.send(Server.notes.add(sheet.id, "These are two people"))
    :cut => cut(sheet, "Hat", [:head])
  }
}

test "a merge is refused if anything on either sheet has changed since its preview" with scenarios {
  set_time_limit(120s)
  play(() => {
    marcus = sample_sheet("Marcus Bell")
    gus = beside(marcus, "Gus Lindqvist")
    changed = each(marcus, gus)
    accept_lines(changed, [:head])
    for change in Change.all {
      seen = previewed(marcus, gus)
      make_change(changed, change)
      before = rows(marcus)
      expect merge_as_seen(marcus, gus, seen) fails e
        and (e.code == "changed_elsewhere" or (change is :cut and changed.id == gus.id))
      expect rows(marcus) == before
    }
  })
}

test "a merge is refused if a garment's record has changed since its preview" with scenarios {
  play(() => {
    priya = sample_sheet("Priya Raman")
    (gus, doublet) = (beside(priya, "Gus Lindqvist"), copy garments(priya)[0])
    seen = previewed(priya, gus)
    if each(false, true) {
      priya.designer.send(
        Server.cutting.settle(priya.id, doublet.id, Seen.of(doublet.flags), :left_as_cut)
      )
    } else {
      strike_as_seen(priya, doublet, :struck_out)
      strike_as_seen(priya, garments(priya)[2], :put_back)
    }

    expect merge_as_seen(priya, gus, seen) fails e and e.code == "changed_elsewhere"
  })
}

test "two merges that cross, and a figure that's sent meanwhile, lose nothing" with scenarios {
  play(() => {
    marcus = sample_sheet("Marcus Bell")
    gus = beside(marcus, "Gus Lindqvist")
    (one_way, other_way) = (Seen.of(previewed(marcus, gus)), Seen.of(previewed(gus, marcus)))
    first = each(0..3)
    statuses = tasks.map_index(3, i => match (i + first) % 3 {
      0 => marcus.designer.post_call(Server.merging.merge(marcus.id, gus.id, one_way)).status()
      1 => marcus.designer.post_call(Server.merging.merge(gus.id, marcus.id, other_way)).status()
      else => anonymous()
        .post_call(Server.actors.add_figures(gus.link, in_inches([(:waist, "44")])))
        .status()
    })

    is_figure_taken = statuses[(5 - first) % 3] == 200
    left = rows(marcus).filter(it => it.id == marcus.id or it.id == gus.id)
    figure_count =
      left.sum(it => marcus.designer.send(Server.as_seen.outline(it.id)).contents.figure_count)
    expect statuses.has(200) and figure_count == (if is_figure_taken { 41 } else { 40 })
  })
}

// ## Through the page

fn open_preview(other: Received, kept_name: Str) -> BrowserTab {
  tab = open_review(other)
  tab.click("Merge into another sheet")
  tab.type("The sheet to keep", kept_name)
  tab.press("enter")
  tab
}

// Priya has used the form again, and her waist has since been taken at a fitting.
fn priyas_two_sheets() -> (Received, Received) {
  priya = sample_sheet("Priya Raman")
  visitor = Actor {
    name: "P. Raman",
    part: "",
    email: Email.read("other@example.com"),
    remarks: "New shoes",
  }

  again = sent_again(priya, visitor, in_inches([(:chest, "36"), (:waist, "30")]))
  wait(1m)
  accept_lines(again, [:chest])
  wait(1m)
  enter(priya, :waist, inches("28"))
  wait(1m)
  accept_lines(priya, [:waist])
  (priya, again)
}

fn flags_shown(tab: BrowserTab) -> List<Text> { tab.texts(css(".garment h3, .garment .flag")) }

test "merging Priya's second sheet flags her doublet, as the preview said"
    with scenarios, test_tabs {
  play(() => {
    (priya, again) = priyas_two_sheets()
    tab = open_preview(again, "priya")
    expect tab.texts(css(".sides > *")) == [
      "Kept, with its link",
      "Priya Raman",
      "Viola · no email · 22 figures",
      "Goes, with its link",
      "P. Raman",
      "other@example.com · 2 figures",
    ]
    expect tab.texts(css(".change")) == ["Chest, from 34 in to 36 in"]
    expect tab.texts(css("dialog h3, .garment-flag > *")) == [
      "Lengths that will change", "Flags that will be raised",
      "Doublet:", "Chest has gone from 34 in to 36 in.",
    ]
    tab.set_network(each(:ok, :lost_reply(1)))
    tab.click("Merge them")
    wait(1m)
    expect tab.address().ends_with("/wardrobe/sheets/{priya.id}")

    waist_flag = "Waist has gone from 27½ in to 28 in."
    for _ in 0..2 {
      expect tab.texts(on_line(:chest, ":is(.figure.circled, .verdict)")) == ["36 in"]
      expect tab.texts(on_line(:waist, ":is(.figure, .verdict)")) == ["✓ Accepted", "28 in"]
      expect tab.texts(on_line(:waist, ".history li")).map(it => it.cut(',').0.lower_ascii()) == [
        "28 in from admin",
        "30 in from priya raman",
        "29 in from priya raman",
        "27½ in from priya raman",
      ]
      expect flags_shown(tab) == [
        "Doublet",
        "Chest has gone from 34 in to 36 in.",
        waist_flag,
        "Breeches",
        waist_flag,
        "Page's cap",
      ]
      expect tab.count(css(".note")) == 2 and not tab.is_visible("Merge into another sheet")
      kill()
      start([])
      tab.reload()
    }
  })
}

test "Priya keeps her own link and no email, and isn't shown the merge's note"
    with scenarios, test_tabs {
  play(() => {
    (since, (priya, again)) = (checkpoint(), priyas_two_sheets())
    tab = open_preview(again, "priya")
    expect tab.is_visible("No email will go out, so pass on the kept link yourself.")
    tab.click("Merge them")
    wait(1m)
    expect tab.is_visible("Merged. No email went out, so pass on the kept link.")
    expect tab.is_visible("Priya Raman gave no email, so pass on the link yourself.")
    expect tab.is_visible(
      "Merged in the sheet of P. Raman (other@example.com). Its remarks were “New shoes”"
    )
    expect rows(priya).size == 6 and since.outgoing_calls("MAIL").is_empty()

    own = open_tab("/sheet#{priya.link}", browser: "phone")
    expect own.texts(on_line(:chest, ".figure")) + own.texts(on_line(:waist, ".figure"))
      == ["36 in", "28 in"]
    for secret in ["P. Raman", "other@example.com", "New shoes", again.link] {
      expect not own.received_text().contains(secret)
    }

    send_corrections(priya.link, [(:chest, "34")])
    wait(3s)
    waist_flag = "Waist has gone from 27½ in to 28 in."
    expect flags_shown(tab) == ["Doublet", waist_flag, "Breeches", waist_flag, "Page's cap"]
  })
}

test "Marcus's remarks head M. Bell's sheet after a merge, but don't replace Priya's"
    with scenarios, test_tabs {
  play(() => {
    marcus = sample_sheet("Marcus Bell")
    _ = marcus.designer.send(Server.cast_list.paste(marcus.production_id, "M. Bell, Orsino"))
    (kept, remarks) = each(
      ("M. Bell", "“Wool makes me itch.”"),
      ("Priya Raman", "“Shoes are a 7. I have a sword fight in Act III, so I'll need to lunge.”"),
    )
    tab = open_preview(marcus, kept)
    tab.click("Merge them")
    expect tab.texts(css("h1")) == [kept] and tab.texts(css(".remarks")) == [remarks]
    expect tab.is_visible(
      "Merged in the sheet of Marcus Bell (no email). Its remarks were “Wool makes me itch.”"
    )
    own = anonymous().post_call(Server.actors.own_sheet(beside(marcus, kept).link))
    expect own.status() == 200 and not own.contains("Wool")
  })
}

test "a namesake is offered first, and a merge's mail that fails warns though nothing is owed"
    with scenarios, test_tabs {
  play(() => {
    dee = listed_sheet("Dee Ford")
    edit_particulars(dee, it => { it.email = Email.read("dee@example.com") })
    tab = open_review(sent_again(dee, just_named("dee ford"), in_inches([(:waist, "28")])))
    tab.click("Merge into another sheet")
    expect tab.texts(css("[role=option]"))[..2]
      == ["Dee Ford Not sent yet", "Ana Silva Maria · Not sent yet"]
    expect tab.count(css("[role=option]")) == 9
    tab.press_in("The sheet to keep", "enter")
    expect tab.texts(css(".change")) == ["Waist, from blank to 28 in"]
    expect tab.is_visible("The kept link will be emailed to dee@example.com.")
    set_peer("smtp", :status(550))
    tab.click("Merge them")
    wait(1m)
    expect tab.is_visible(
      "The email with this sheet's link may not have gone out, so pass it on yourself."
    )
  })
}

test "with no mail, staff are told to pass on the kept link" with scenarios, test_tabs {
  play_without_mail(() => {
    tab = open_preview(listed_sheet("Ben Cho"), "Ana")
    expect tab.is_visible("No email will go out, so pass on the kept link yourself.")
  })
}

test "a figure that comes in under a preview stops the merge, until it has been seen"
    with scenarios, test_tabs {
  play(() => {
    gus = sample_sheet("Gus Lindqvist")
    tab = open_preview(gus, "Marcus")
    send_corrections(each(gus, beside(gus, "Marcus Bell")).link, [(:neck, "17")])
    wait(each(0s, 5s))
    tab.click("Merge them")
    wait(5s)
    expect rows(gus).size == 6
    tab.click("Merge them")
    expect rows(gus).size == 5
  })
}

// ## What a preview has on screen

// Lists M. Bell, and opens the search from Marcus Bell's sheet in a window of this size.
fn search_from_marcus(width: Int = 1280, height: Int = 800) -> (Received, BrowserTab) {
  marcus = sample_sheet("Marcus Bell")
  listing = Server.cast_list.paste(marcus.production_id, "M. Bell, Orsino, mb@example.com")
  _ = marcus.designer.send(listing)
  tab = open_review(marcus)
  tab.resize(width, height)
  tab.click("Merge into another sheet")
  (marcus, tab)
}

fn bottom_of(box: BoundingBox) -> F64 { box.y + box.height }

fn is_inside(box: BoundingBox, frame: BoundingBox) -> Bool {
  frame.y <= box.y
    and bottom_of(box) <= bottom_of(frame)
    and frame.x <= box.x
    and box.x + box.width <= frame.x + frame.width
}

fn dialog_shows(tab: BrowserTab, target: Str) -> Bool {
  is_inside(tab.bounding_box(target), tab.bounding_box(css("dialog")))
}

fn scroll_preview(tab: BrowserTab, pixels: F64) {
  tab.scroll_by(css("dialog section", showing: "Lengths that will change"), 0.0, pixels)
}

test "a long preview opens at its top, and still names both sheets at its foot"
    with scenarios, test_tabs {
  set_time_limit(120s)
  play(() => {
    (width, height) = each((1280, 800), (390, 844))
    (_, tab) = search_from_marcus(width: width, height: height)
    kept = each("M. Bell", "Priya Raman")
    tab.type("The sheet to keep", kept)
    tab.press("enter")
    sides = tab.texts(css(".sides"))[0].cut_text("Goes")
    expect sides.0.starts_with("Kept") and sides.0.contains(kept)
    expect (sides.1 else "").contains("Marcus Bell")
    expect dialog_shows(tab, css(".sides")) and dialog_shows(tab, css(".change", showing: "Head,"))

    scroll_preview(tab, 5000.0)
    expect dialog_shows(tab, "Merge them") and dialog_shows(tab, css(".sides"))
  })
}

fn says_more_is_below(tab: BrowserTab) -> Bool {
  sign = css(".more-below", text: "Scroll down for more")
  is_covered = is_inside(tab.bounding_box(sign), tab.bounding_box(css(".merge-buttons")))
  dialog_shows(tab, sign) and not is_covered
}

test "a long preview says that there's more below, until its buttons are in view"
    with scenarios, test_tabs {
  set_time_limit(120s)
  play(() => {
    (width, height) = each((1280, 800), (390, 844))
    (_, tab) = search_from_marcus(width: width, height: height)
    tab.type("The sheet to keep", "M. Bell")
    tab.press("enter")
    expect says_more_is_below(tab)
    scroll_preview(tab, 5000.0)
    expect dialog_shows(tab, "Merge them") and not says_more_is_below(tab)
    scroll_preview(tab, -100.0)
    expect says_more_is_below(tab)
  })
}

test "a preview that fits doesn't say that there's more, until its window shrinks"
    with scenarios, test_tabs {
  set_time_limit(120s)
  play(() => {
    tab = open_preview(listed_sheet("Ben Cho"), "Ana")
    expect dialog_shows(tab, "Merge them") and not says_more_is_below(tab)
    tab.resize(844, 390)
    expect says_more_is_below(tab)
  })
}

// Scrolls a preview from top to foot, a little at a time.
fn read_through_preview(tab: BrowserTab, window: BoundingBox) {
  lines = css(".change, .garment-flag")
  expect tab.bounding_box(css("dialog h2")).y >= tab.bounding_box(css("dialog")).y
  var unread = Set.of(List.filled_by(tab.count(lines), i => i))
  var earlier: BoundingBox? = none
  loop {
    (frame, sides) = (tab.bounding_box(css("dialog")), tab.bounding_box(css(".sides")))
    button = tab.bounding_box("Merge them")
    expect is_inside(frame, window)
    if button.overlaps(frame) { expect is_inside(sides, frame) }
    for i, line in tab.bounding_boxes(lines) {
      if is_inside(line, frame) and line.y >= bottom_of(sides) { _ = unread.swap_remove(i) }
    }

    if earlier == button {
      expect unread.size == 0 and is_inside(button, frame) and not button.overlaps(sides)
      return
    }

    earlier = button
    scroll_preview(tab, (bottom_of(frame) - max(frame.y, bottom_of(sides))) / 3.0)
  }
}

test "in any window, and however long the names, a merge can't be confirmed without both in view"
    with scenarios, test_tabs {
  set_time_limit(5m)
  play(() => {
    (width, height) = each((1280, 800), (390, 844), (360, 640), (844, 390))
    (marcus, tab) = search_from_marcus(width: width, height: height)
    kept = beside(marcus, each("M. Bell", "Priya Raman"))
    if each(false, true) {
      for sheet in [marcus, kept] {
        edit_particulars(sheet, it => {
          it.name = "Wilhelmina ".repeat(8).first_bytes(80)
          it.part = "W".repeat(80)
          it.email = Email.read("{"a".repeat(64)}@{"{"b".repeat(60)}.".repeat(3)}com")
        })
      }
    }

    wait(3s)
    seen = previewed(kept, marcus)
    tab.type("The sheet to keep", seen.kept.contact.name)
    tab.press("enter")
    expect tab.count(css(".change")) == seen.changes.size
    expect tab.count(css(".garment-flag")) == seen.raised.size + seen.cleared.size
    read_through_preview(tab, BoundingBox {
      x: 0.0,
      y: 0.0,
      width: F64(width),
      height: F64(height),
    })
  })
}

test "pressing Enter twice in the search merges nothing" with scenarios, test_tabs {
  play(() => {
    (marcus, tab) = search_from_marcus()
    tab.type("The sheet to keep", "M. B")
    tab.press("enter")
    tab.press("enter")
    wait(1m)
    expect tab.is_visible("Merge them") and rows(marcus).size == 7
  })
}

// ## Choosing the sheet to keep

test "clicking the sheet that a search found gives no warning of lost text"
    with scenarios, test_tabs {
  play(() => {
    (marcus, tab) = search_from_marcus()
    tab.type("The sheet to keep", "M. B")
    tab.click(css("[role=option]", showing: "M. Bell"))
    wait(5s)
    expect tab.is_visible("Merge them") and not warns_of_lost_text(tab)
    tab.click("Merge them")
    wait(5s)
    expect rows(marcus).size == 6 and not warns_of_lost_text(tab)
  })
}

type Way = enter | arrows | click | tap | escape | cancel

test "however the search ends, and whatever arrives next, nothing is said to be lost"
    with scenarios, test_tabs {
  set_time_limit(5m)
  play(() => {
    (marcus, tab) = search_from_marcus()
    (way, found) = (each(Way.all), css("[role=option]", showing: "M. Bell"))
    tab.type("The sheet to keep", each("M. B", "bell"))
    match way {
      :enter => tab.press("enter")
      :arrows => for key in ["down", "up", "enter"] { tab.press(key) }
      :click => tab.click(found)
      :tap => tab.tap(found)
      :escape => tab.press("escape")
      :cancel => tab.click("Cancel")
    }

    expect not warns_of_lost_text(tab)
    send_corrections(marcus.link, [(:neck, "17")])
    wait(5s)
    expect tab.is_visible("Merge them") == (way is not :escape | :cancel)
    expect not warns_of_lost_text(tab)
  })
}

test "a note that's being typed on a sheet that's merged away does get that warning"
    with scenarios, test_tabs {
  play(() => {
    marcus = sample_sheet("Marcus Bell")
    tab = open_review(marcus)
    tab.type("New note", "Check his arm")
    merge_into(beside(marcus, "Gus Lindqvist"), marcus)
    expect warns_of_lost_text(tab)
  })
}

test "Enter in a search that finds nothing leaves it as it is" with scenarios, test_tabs {
  play(() => {
    (_, tab) = search_from_marcus()
    tab.type("The sheet to keep", "Nobody")
    tab.press("enter")
    wait(5s)
    expect tab.is_visible("No other sheet matches.") and tab.value("The sheet to keep") == "Nobody"
  })
}
