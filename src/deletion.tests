import test_tabs { css }
import server/scenarios { TestClient, wait }
import ../share/lengths { inches }
import ./cast
import ./helpers/actor { own_line, send_corrections }
import ./helpers/page { open_review }
import ./helpers/sheets { Received, receive_anns_sheet, sample_sheet }
import ./helpers/staff { cut, enter, garment_named, garments, outline_of, strike_as_seen }
import ./main { play }
import ./notes
import ./people { invited }

test "deleting a sheet ends its link, and takes its notes with it" with scenarios, test_tabs {
  play(() => {
    ann = receive_anns_sheet()
    ann.designer.send(Server.notes.add(ann.id, "Sent twice"))
    tab = open_review(ann)
    tab.click("Delete this sheet")
    tab.click("Delete it")
    expect tab.has_text(css("main"), "No sheets have come in yet.")
    expect ann.designer.send(Server.notes.list(ann.id)).is_empty()
    expect own_line(ann.link, :waist) fails e and e.kind is :not_found
  })
}

test "a sheet isn't deleted if it has gained a figure since it was seen" with scenarios {
  play(() => {
    ann = receive_anns_sheet()
    seen = Seen.of(outline_of(ann))
    send_corrections(ann.link, [(:neck, "14")])
    expect ann.designer.send(Server.deletion.delete_sheet(ann.id, seen)) fails e
      and e.code == "changed_elsewhere"
  })
}

test "a sheet isn't deleted along with a note that was written after the question was asked"
    with scenarios, test_tabs {
  play(() => {
    ann = receive_anns_sheet()
    tab = open_review(ann)
    tab.click("Delete this sheet")
    ann.designer.send(Server.notes.add(ann.id, "Keep this one. The other is the mistake."))
    wait(3s)
    tab.click("Delete it")
    expect ann.designer.send(Server.notes.list(ann.id)).size == 1
  })
}

type Addition = correction | fitting | note | note_in_place_of_another

test "whatever is added while Delete is on its way stops it, until that has been seen"
    with scenarios, test_tabs {
  play(() => {
    ann = receive_anns_sheet()
    ann.designer.send(Server.notes.add(ann.id, "Sent twice?"))
    tab = open_review(ann)
    tab.click("Delete this sheet")
    tab.set_network(:late_request(5s))
    tab.click("Delete it")
    match each(Addition.all) {
      :correction => send_corrections(ann.link, [(:waist, "30")])
      :fitting => enter(ann, :neck, inches("14"))
      :note => ann.designer.send(Server.notes.add(ann.id, "No"))
      :note_in_place_of_another => {
        first = copy ann.designer.send(Server.notes.list(ann.id))[0]
        ann.designer.send(Server.notes.remove(ann.id, first.id))
        ann.designer.send(Server.notes.add(ann.id, "No"))
      }
    }

    tab.set_network(:ok)
    wait(20s)
    listing = Server.cast.list(ann.production_id)
    expect ann.designer.send(listing).rows.size == 1
    tab.click("Delete this sheet")
    tab.click("Delete it")
    expect ann.designer.send(listing).rows.is_empty()
  })
}

// ## A sheet whose garments are struck out

fn delete_as(caller: TestClient, sheet: Received) {
  seen = Seen.of(caller.send(Server.as_seen.outline(sheet.id)))
  caller.send(Server.deletion.delete_sheet(sheet.id, seen))
}

fn strike(sheet: Received, name: Str) {
  strike_as_seen(sheet, garment_named(sheet, name), :struck_out)
}

test "only an admin deletes a sheet whose garments are all struck out, and is warned of them"
    with scenarios, test_tabs {
  play(() => {
    (helene, (cutter, _)) = (sample_sheet("Hélène Duval"), invited("cutter", :staff))
    tab = open_review(helene)
    expect not tab.is_visible("Delete this sheet")
    expect delete_as(helene.designer, helene) fails e and e.message.contains("has to be kept")

    cutters_tab = cutter.open_tab("/wardrobe/sheets/{helene.id}")
    cutters_tab.click("Remove Mourning gown")
    cutters_tab.click("Remove it")
    expect not cutters_tab.is_visible("Delete this sheet")
    expect delete_as(cutter, helene) fails e and e.kind is :forbidden

    tab.reload()
    tab.click("Delete this sheet")
    expect tab.is_visible(
      "This can't be undone. Its struck-out garments will go too, with their records: Mourning gown."
    )
    tab.click("Delete it")
    expect tab.texts(css("tbody a"))
      == ["Gus Lindqvist", "June Park", "Marcus Bell", "Priya Raman", "Tom Okafor"]
    tab.click("Garments")
    expect tab.texts(css(".garment h3")) == ["Doublet", "Breeches", "Page's cap"]
  })
}

test "one garment that isn't struck out keeps its sheet, even from an admin" with scenarios {
  play(() => {
    priya = sample_sheet("Priya Raman")
    for garment in garments(priya) { strike(priya, garment.name) }
    strike_as_seen(priya, garments(priya)[each(0..3)], :put_back)
    expect delete_as(priya.designer, priya) fails e and e.message.contains("has to be kept")
  })
}

test "staff who aren't admins can delete a sheet that has no garments" with scenarios, test_tabs {
  play(() => {
    ann = receive_anns_sheet()
    tab = invited("cutter", :staff).0.open_tab("/wardrobe/sheets/{ann.id}")
    tab.click("Delete this sheet")
    expect tab.is_visible("This can't be undone.")
    tab.click("Delete it")
    expect own_line(ann.link, :waist) fails e and e.kind is :not_found
  })
}

type Meanwhile = put_back | put_back_and_struck_again | another_cut_and_struck

test "an admin's Delete doesn't erase a garment or a record that they weren't warned of"
    with scenarios, test_tabs {
  play(() => {
    helene = sample_sheet("Hélène Duval")
    strike(helene, "Mourning gown")
    tab = open_review(helene)
    tab.click("Delete this sheet")
    tab.set_network(:late_request(5s))
    tab.click("Delete it")
    meanwhile = each(Meanwhile.all)
    if meanwhile is :another_cut_and_struck {
      cut(helene, "Veil", [:head])
      strike(helene, "Veil")
    } else {
      strike_as_seen(helene, garments(helene)[0], :put_back)
      if meanwhile is :put_back_and_struck_again { strike(helene, "Mourning gown") }
    }

    wait(20s)
    expect garments(helene)[0].name == "Mourning gown"
  })
}
