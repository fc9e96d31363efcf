import calls { Seen }
import server/access_test { Customer }
import server/scenarios { TestClient, anonymous }
import server/two_worlds
import ../share/lengths { inches }
import ./account { joined, signed_in }
import ./actors
import ./as_seen
import ./cast
import ./cast_list
import ./contact
import ./cutting
import ./decisions
import ./helpers/actor { actor_named, in_inches }
import ./helpers/sheets { add_production, sheet_named }
import ./helpers/staff { enter }
import ./main { play }
import ./merging
import ./people { invited }
import ./productions
import ./review

// This fails if a user can see or change what's another's, or use what's only for staff. It finds
// each export by itself. What the app means to share is listed here.
test "each route keeps users apart" with scenarios {
  set_time_limit(5m)
  access_test.run(play, set_up_users, [
    :shared("/_calls/account/join"),
    :shared("/_calls/reset/*"),
    :shared("/_calls/actors/send_sheet"),
    :shared_input("/_calls/actors/open_production", "production_id"),
    :shared_input("/_calls/actors/*", "link"),
  ])
}

// The test above lets a `:shared` route send anything. This one plays a scene twice, changing only
// a secret, and fails if any route then sends an outsider something different.
test "only staff can tell what a member's email address is" with scenarios {
  set_time_limit(5m)
  two_worlds.run(play, worlds => {
    (admin, (bo, _)) = (signed_in("admin"), invited("bo"))
    _ = worlds.secretly_either(
      owner: admin,
      outsiders: [bo, anonymous()],
      () => admin.post_call(Server.people.invite("Ann", "ann@example.com", :member)),
      () => admin.post_call(Server.people.invite("Ann", "amy@example.com", :member)),
    )

    // The test can't make up these arguments by itself.
    waist = review.Standing { measure: :waist, figure: none, status: :blank, is_circled: false }
    for outsider in [bo, anonymous()] {
      _ = outsider.post_call(Server.decisions.send_back("a sheet", Seen.of([waist]), ""))
      try_renaming(outsider, "a sheet")
    }
  })
}

test "no visitor, member or other actor can tell what's on an actor's sheet" with scenarios {
  set_time_limit(5m)
  two_worlds.run(play, worlds => {
    (admin, actor, member) = (signed_in("admin"), anonymous(), joined("cy"))
    (sender, hamlet) = (joined("di"), add_production(admin))
    as_ann = Server.actors.send_sheet(hamlet, in_inches([(:waist, "30")]), actor_named("Ann"))
    as_amy = Server.actors.send_sheet(hamlet, in_inches([(:hips, "41")]), actor_named("Amy"))
    _ = worlds.secretly_either(
      owner: sender,
      outsiders: [actor, member],
      () => sender.post_call(as_ann),
      () => sender.post_call(as_amy),
    )

    // Outsiders try every word of the scene, which includes that sheet's link, so it's replaced.
    // They'd be handed the new one too if the secret's owner could read it, as staff can.
    id = copy admin.send(Server.cast.list(hamlet)).rows[0].id
    outline = admin.send(Server.as_seen.outline(id))
    _ = sender.send(Server.actors.own_sheet(outline.contact.link))
    admin.send(Server.contact.replace_link(id, Seen.of(outline), false))
    for outsider in [actor, member] { try_pairs_of_ids(outsider, id) }

    // A sheet with the same name, address and figure would find any check for duplicates.
    link = actor.send(as_ann)
    actor.send(Server.actors.add_figures(link, in_inches([(:hips, "41")])))
    _ = actor.send(Server.actors.own_sheet(link))
  })
}

test "no visitor or member can tell who's listed, even by sending the form in that name"
    with scenarios {
  set_time_limit(5m)
  two_worlds.run(play, worlds => {
    (admin, actor, member) = (signed_in("admin"), anonymous(), joined("cy"))
    (hamlet, (cutter, cutter_id)) = (add_production(admin), invited("cutter", :staff))
    _ = worlds.secretly_either(
      owner: cutter,
      outsiders: [actor, member],
      () => cutter.post_call(Server.cast_list.paste(hamlet, "Ann, Ghost, ann@example.com")),
      () => cutter.post_call(Server.cast_list.paste(hamlet, "Amy")),
    )

    // As above, outsiders would be handed any link that the secret's owner could read.
    id = copy cutter.send(Server.cast.list(hamlet)).rows[0].id
    admin.send(Server.people.set_role(cutter_id, :member))
    seen = Seen.of(admin.send(Server.as_seen.outline(id)))
    admin.send(Server.contact.replace_link(id, seen, false))
    for outsider in [actor, member] { try_pairs_of_ids(outsider, id) }

    _ = actor.send(Server.actors.open_production(hamlet))
    link =
      actor.send(Server.actors.send_sheet(hamlet, in_inches([(:waist, "30")]), actor_named("Ann")))
    actor.send(Server.actors.add_figures(link, in_inches([(:hips, "41")])))
    _ = actor.send(Server.actors.own_sheet(link))
  })
}

// Outsiders are handed the secret production's id, which is its form's address. So this one is
// closed, and privacy.stet proves that a form or a link gives away no other open one.
test "no visitor, member or actor can tell a closed production from none at all" with scenarios {
  set_time_limit(5m)
  two_worlds.run(play, worlds => {
    (admin, actor, member) = (signed_in("admin"), anonymous(), joined("cy"))
    hamlet = add_production(admin)
    our_town = productions.Details { title: "Our Town", due: none, is_open: false }
    _ = worlds.secretly(
      owner: admin,
      outsiders: [actor, member],
      () => admin.post_call(Server.productions.add(our_town)),
    )

    _ = actor.send(Server.actors.open_production(hamlet))
    link =
      actor.send(Server.actors.send_sheet(hamlet, in_inches([(:waist, "30")]), actor_named("Ann")))
    actor.send(Server.actors.add_figures(link, in_inches([(:hips, "41")])))
    _ = actor.send(Server.actors.own_sheet(link))
    for outsider in [actor, member] { try_renaming(outsider, "a sheet") }
  })
}

// The tests above can't make up these arguments by themselves.
fn try_renaming(outsider: TestClient, id: Str) {
  ann = contact.Particulars { name: "Ann", part: "", email: none }
  _ = outsider.post_call(Server.contact.correct(id, calls.Edit.of(ann, ann), false))
}

// A test can't try every pair of the scene's words by itself.
pub fn try_pairs_of_ids(outsider: TestClient, sheet_id: Str) {
  _ = outsider.post_call(Server.merging.preview(sheet_id, sheet_id))
  _ = outsider.post_call(Server.cutting.doubtful_flags(sheet_id, sheet_id))
}

// List what a lower role may use after `except`, so that a route that's added later is refused too.
const only_for_admins = """
  /_calls/people/* except /_calls/people/list /_calls/people/invite /_calls/people/withdraw
  /_calls/people/set_disabled
  """

// This is called for each of two users, on one server. If the test can't make an export work, it
// prints a line to add here, and a release waits for that.
fn set_up_users(name: Str) -> Customer {
  (user, signed_out, admin) = (joined(name), joined("old-{name}"), signed_in("admin"))
  expect signed_out.post("/_calls/sign_out", "").status() == 204
  ((clerk, _), (leaver, leaver_id)) =
    (invited("clerk-{name}", :staff), invited("left-{name}", :staff))
  production_id = add_production(admin)
  _ = user.send(Server.actors.open_production(production_id))
  link = user.send(
    Server.actors.send_sheet(production_id, in_inches([(:waist, "30")]), actor_named(name))
  )
  user.send(Server.actors.add_figures(link, in_inches([(:hips, "40")])))
  _ = user.send(Server.actors.own_sheet(link))
  sheet = sheet_named(admin, production_id, name)
  enter(sheet, :head, inches("22"))
  enter(sheet, :neck, inches("14"))

  // These replace a link, so they get a sheet of their own.
  _ = admin.send(Server.cast_list.paste(production_id, "Understudy"))
  listed_id = copy admin.send(Server.cast.list(production_id)).rows[1].id
  seen = Seen.of(admin.send(Server.as_seen.outline(listed_id)))
  admin.send(Server.contact.replace_link(listed_id, seen, false))
  saved = admin.send(Server.contact.particulars(listed_id))
  typed = contact.Particulars { ..saved, email: actor_named("Understudy").email }
  _ = admin.send(Server.contact.correct(listed_id, calls.Edit.of(saved, typed), false))
  Customer {
    people: [user],
    staff: [copy admin, copy clerk],  // They may see every user's data.
    staff_only: [
      "/_calls/as_seen/*", "/_calls/cast/*", "/_calls/cast_list/*", "/_calls/contact/*",
      "/_calls/cutting/*", "/_calls/decisions/*", "/_calls/deletion/*", "/_calls/merging/*",
      "/_calls/notes/*", "/_calls/people/*", "/_calls/productions/*", "/_calls/reminders/*",
      "/_calls/removal/*", "/_calls/review/*", "/_calls/sample/*",
    ],
    refused: [(signed_out, "/_calls/account/my_name"), (clerk, only_for_admins)],
    leavers: [(leaver, admin.new_call(Server.people.set_disabled(leaver_id, true)))],
  }
}
