import tasks
import test_tabs { css, open_tab }
import server/scenarios { anonymous, kill, start, wait }
import ../share/lengths { centimeters, inches }
import ./account { signed_in }
import ./helpers/actor { actor_named, in_inches, own_line, send_corrections, send_in }
import ./helpers/page { on_line }
import ./helpers/sheets { add_production, close_production }
import ./main { play }

test "each link opens its own sheet, even after a restart, and nothing else opens one"
    with scenarios {
  play(() => {
    hamlet = add_production(signed_in("admin"))
    (ann, bo) = (send_in(hamlet, "Ann", [(:waist, "30")]), send_in(hamlet, "Bo", [(:waist, "36")]))
    kill()
    start([])
    expect own_line(ann, :waist).length == inches("30")
    expect own_line(bo, :waist).length == inches("36")
    for guess in ["", hamlet[..], ann.first_bytes(31), links.fingerprint(ann)[..]] {
      expect anonymous().send(Server.actors.own_sheet(guess)) fails e and e.kind is :not_found
    }
  })
}

test "actors who send corrections at once each change just their own sheet" with scenarios {
  play(() => {
    hamlet = add_production(signed_in("admin"))
    (ann, bo) = (send_in(hamlet, "Ann", [(:waist, "30")]), send_in(hamlet, "Bo", [(:waist, "36")]))
    sent = [(ann, Measure.waist, "31"), (bo, Measure.hips, "44"), (ann, Measure.hips, "40")]
    replies = tasks.map_index(3, i => {
      (link, measure, typed) = sent[i]
      anonymous().post_call(Server.actors.add_figures(link, in_inches([(measure, typed)])))
    })

    expect replies.all(reply => reply.status() == 200)
    expect own_line(ann, :waist).length == inches("31")
    expect own_line(ann, :hips).length == inches("40")
    expect own_line(bo, :waist).length == inches("36")
    expect own_line(bo, :hips).length == inches("44")
  })
}

test "a sheet keeps each figure in its own unit" with scenarios {
  play(() => {
    hamlet = add_production(signed_in("admin"))
    mixed =
      in_inches([(:neck, "15 1/8")]) + [Entry { measure: :waist, length: centimeters("81.35") }]
    link = anonymous().send(Server.actors.send_sheet(hamlet, mixed, actor_named("Ann")))
    expect own_line(link, :neck).length?.written() == "15⅛ in"
    expect own_line(link, :waist).length?.written() == "81.35 cm"
  })
}

test "a sheet needs a measurement, and has each only once" with scenarios {
  play(() => {
    hamlet = add_production(signed_in("admin"))
    expect send_in(hamlet, "Ann", []) fails e and e.message == "Enter at least one measurement."
    expect send_in(hamlet, "Ann", [(:waist, "30"), (:waist, "31")]) fails e
      and e.message == "Enter each measurement only once."
  })
}

test "a late sheet is taken until the production is closed, and its link outlasts that"
    with scenarios {
  play(() => {
    hamlet = add_production(signed_in("admin"))
    wait(72h)
    link = send_in(hamlet, "Ann", [(:waist, "30")])
    close_production(signed_in("admin"))
    expect send_in(hamlet, "Bo", [(:waist, "36")]) fails e
      and e.message.contains("no longer taking")
    expect anonymous().send(Server.actors.open_production(hamlet)) is none
    expect own_line(link, :waist).status is :unchecked
  })
}

test "a link still works over a year later" with scenarios {
  play(() => {
    link = send_in(add_production(signed_in("admin")), "Ann", [(:waist, "30")])
    kill()
    wait(24h * 400)
    start([])
    send_corrections(link, [(:waist, "31")])
    expect own_line(link, :waist).length == inches("31")
  })
}

test "strangers can't send a production more than 300 sheets" with scenarios {
  set_time_limit(120s)
  play(() => {
    hamlet = add_production(signed_in("admin"))
    for _ in 0..300 { _ = send_in(hamlet, "Ann", [(:waist, "30")]) }
    expect send_in(hamlet, "Bo", [(:waist, "36")]) fails e and e.message.contains("no room")
  })
}

// ## Through the page

test "an actor's link shows their figures in either unit, beside what they entered"
    with scenarios, test_tabs {
  play(() => {
    link = send_in(add_production(signed_in("admin")), "Ann", [(:waist, "30.3")])
    tab = open_tab("/sheet#{link}")
    expect tab.is_visible("Ann") and tab.texts(on_line(:hips, ".figure")) == ["blank"]
    for _ in 0..3 {
      expect tab.texts(on_line(:waist, ".reading > *")) == ["30.3 in"]
      tab.click("centimeters")
      expect tab.texts(on_line(:waist, ".reading > *")) == ["≈ 77 cm", "entered as 30.3 in"]
      tab.click("inches")
    }

    tab.click("Copy my link")
    expect (tab.copied() else "").ends_with("/sheet#{link}")
    tab.visit("/sheet#wrong")
    expect tab.is_visible("This link doesn't open a sheet. Ask the wardrobe for a new one.")
  })
}

test "the figure has a numbered tape for every line, and picks out the one in hand"
    with scenarios, test_tabs {
  play(() => {
    tab = open_tab("/sheet#{send_in(add_production(signed_in("admin")), "Ann", [(:waist, "30")])}")
    expect tab.count(css(".tape")) == 20
    expect tab.texts(css(".tape")) == tab.texts(css(".line-number"))
    tab.hover(on_line(:whole_arm, ".question"))
    expect tab.texts(css(".tape.active")) == ["11"]
  })
}

test "the elbow is bent under the arm's tapes, and in no other drawing" with scenarios, test_tabs {
  play(() => {
    tab = open_tab("/measure/{add_production(signed_in("admin"))}")
    is_lopsided = ["body", "arm", "back", "leg"].map(section => {
      side = "figure.{section} .outline path"
      tab.attribute(css("{side}[transform]"), "d")
        != tab.attribute(css("{side}:not([transform])"), "d")
    })

    expect is_lopsided == [false, true, false, false]
  })
}

test "an actor's sheet reads the same whether or not their numbers agree"
    with scenarios, test_tabs {
  play(() => {
    hamlet = add_production(signed_in("admin"))
    screens = ["23", "26"].map(arm => {
      link = send_in(hamlet, "Ann", [
        (:shoulder_to_elbow, "13"),
        (:elbow_to_wrist, "10"),
        (:whole_arm, arm),
      ])
      tab = open_tab("/sheet#{link}")
      expect tab.is_visible("{arm} in") and tab.count(css(".circled, .doubted")) == 0
      tab.screen().replace("{arm} in", "the arm").replace(link, "the link")
    })

    expect screens[0] == screens[1]
  })
}
