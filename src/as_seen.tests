// Which changes to a sheet refuse which of staff's actions, if they haven't been seen.
import calls { Edit, Seen }
import email { Email }
import test_tabs { BrowserTab }
import server/scenarios { wait }
import ../share/lengths { inches }
import ./contact { Particulars }
import ./deletion
import ./helpers/actor { own_line, send_in }
import ./helpers/page { open_review }
import ./helpers/sheets { Received, beside, receive_anns_sheet, sample_sheet }
import ./helpers/staff {
  accept_lines, cut, edit_particulars, enter, garment_named, garments, link_now, outline_of,
  remove_newest_on, replace_link, send_lines_back, strike_as_seen,
}
import ./main { play }
import ./merging
import ./notes

type Action = replace_link | wrong_email | change_email | delete | merge

type Change =
  | name
  | part
  | email
  | link
  | figure
  | removal
  | note
  | striking_out
  | putting_back
  | cut
  | acceptance
  | first_retake

table refuses(change: Change, action: Action) -> Bool {
  _                        | :merge                         => true
  :first_retake            | :replace_link or :change_email => true
  :name or :part or :email | :change_email                  => true
  _                        | :change_email                  => false
  :part or :cut            | _                              => false
  :acceptance              | _                              => false
  :first_retake            | _                              => false
  _                        | _                              => true
}

// Ann has a belt, and a sash that's struck out.
fn make_change(ann: Received, change: Change) {
  match change {
    :name => edit_particulars(ann, it => { it.name = "Amy" })
    :part => edit_particulars(ann, it => { it.part = "Curio" })
    :email => edit_particulars(ann, it => { it.email = Email.read("amy@example.com") })
    :link => replace_link(ann)
    :figure => enter(ann, :hips, inches("40"))
    :removal => remove_newest_on(ann, :hips)
    :note => ann.designer.send(Server.notes.add(ann.id, "Keep this one"))
    :striking_out => strike_as_seen(ann, garment_named(ann, "Belt"), :struck_out)
    :putting_back => strike_as_seen(ann, garment_named(ann, "Sash"), :put_back)
    :cut => cut(ann, "Skirt", [:waist])
    :acceptance => accept_lines(ann, [:hips])
    :first_retake => send_lines_back(ann, [:hips])
  }
}

// Looks at the sheet, has the change made, and then goes ahead on what was seen.
fn act_across(ann: Received, action: Action, change: Change) {
  Received { designer, id, .. } = ann
  other_id = beside(ann, "Bo").id
  seen = Seen.of(outline_of(ann))
  saved = designer.send(Server.contact.particulars(id))
  readdressing = Edit.of(saved, Particulars { ..saved, email: none })
  previewed = Seen.of(designer.send(Server.merging.preview(id, other_id)))
  make_change(ann, change)
  match action {
    :replace_link => designer.send(Server.contact.replace_link(id, seen, false))
    :wrong_email => designer.send(Server.contact.remove_email(id, seen))
    :change_email => _ = designer.send(Server.contact.correct(id, readdressing, false))
    :delete => designer.send(Server.deletion.delete_sheet(id, seen))
    :merge => designer.send(Server.merging.merge(id, other_id, previewed))
  }
}

const owing_changed = "This sheet has just changed. Look it over, and try again."

test "each action is refused by just the changes that are listed for it" with scenarios {
  set_time_limit(120s)
  play(() => {
    change = each(Change.all)
    for action in Action.all {
      ann = receive_anns_sheet()
      _ = send_in(ann.production_id, "Bo", [(:waist, "36")])
      accept_lines(ann, [:waist])
      for name in ["Belt", "Sash"] { cut(ann, name, [:waist]) }
      strike_as_seen(ann, garment_named(ann, "Sash"), :struck_out)
      if refuses(change, action) {
        expect act_across(ann, action, change) fails e
          and (e.code == "changed_elsewhere" or e.message == owing_changed)
      } else if action is :delete {
        expect act_across(ann, action, change) fails e and e.message.contains("has to be kept")
      } else {
        act_across(ann, action, change)
      }
    }
  })
}

// ## Through the page

fn replace_on_page(tab: BrowserTab) {
  tab.click("Replace link")
  tab.click("Replace it")
}

fn delete_on_page(tab: BrowserTab) {
  tab.click("Delete this sheet")
  tab.click("Delete it")
}

test "a note under the question stops \"Replace link\" once, and an acceptance doesn't"
    with scenarios, test_tabs {
  play(() => {
    tom = sample_sheet("Tom Okafor")
    tab = open_review(tom)
    tab.click("Replace link")
    is_note = each(true, false)
    if is_note { make_change(tom, :note) } else { accept_lines(tom, [:neck]) }
    wait(each(0s, 5s))
    tab.click("Replace it")
    if is_note {
      expect link_now(tom) == tom.link
      replace_on_page(tab)
    }

    expect link_now(tom) != tom.link
  })
}

test "a retake that arrived before the question doesn't stop \"Replace link\""
    with scenarios, test_tabs {
  play(() => {
    ann = receive_anns_sheet()
    tab = open_review(ann)
    make_change(ann, :first_retake)
    wait(5s)
    replace_on_page(tab)
    expect link_now(ann) != ann.link
  })
}

test "one change stops one press, whether that's for the link or for deleting"
    with scenarios, test_tabs {
  play(() => {
    ann = receive_anns_sheet()
    tab = open_review(ann)
    make_change(ann, :note)
    wait(5s)
    if each(false, true) { replace_on_page(tab) } else { delete_on_page(tab) }
    expect link_now(ann) == ann.link
    delete_on_page(tab)
    expect own_line(ann.link, :waist) fails e and e.kind is :not_found
  })
}

test "the striking out that brings \"Delete this sheet\" stops its first press too"
    with scenarios, test_tabs {
  play(() => {
    helene = sample_sheet("Hélène Duval")
    tab = open_review(helene)
    strike_as_seen(helene, garments(helene)[0], :struck_out)
    wait(5s)
    delete_on_page(tab)
    expect link_now(helene) == helene.link
    delete_on_page(tab)
    expect own_line(helene.link, :waist) fails e and e.kind is :not_found
  })
}
