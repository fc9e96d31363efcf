import tasks
import test_tabs { css, open_tab }
import server/scenarios { TestClient, anonymous, checkpoint, wait }
import ./account { joined, signed_in }
import ./actors { Actor }
import ./cast
import ./helpers/actor { in_inches, own_line, send_corrections, send_in }
import ./helpers/sheets {
  Received, add_production, close_production, four_lines, listed_sheet, names_and_emails,
  sample_sheet, sheet_named,
}
import ./helpers/staff { send_lines_back }
import ./main { play }

fn names_in(designer: TestClient, production_id: Str) -> List<Text> {
  designer.send(Server.cast.list(production_id)).rows.map(it => it.name)
}

fn sent_twice(designer: TestClient, production_id: Str) -> List<Text> {
  designer.send(Server.cast.list(production_id)).rows
    .filter(it => it.has_namesake)
    .map(it => it.name)
}

fn send_as(production_id: Str, name: ActorName) {
  actor = Actor { name, part: "", email: none, remarks: "" }
  _ = anonymous().send(Server.actors.send_sheet(production_id, in_inches([(:waist, "30")]), actor))
}

fn described(text: Str) -> List<Text> {
  read_list(text).map(it => "{it.line}|{it.name}|{it.part}|{it.email.map(to => "{to}") else ""}")
}

test "a line is split at its tabs, or else at its commas" {
  expect described(four_lines) == [
    "1|Ana Silva|Maria|ana@example.com",
    "2|Ben Cho|Sebastian, her twin|",
    "3|priya raman|Viola|",
    "4|Dee Ford||",
  ]
  expect described("Cho, Ben, Jr.\t\t") == ["1|Cho, Ben, Jr.||"]
  expect described("\r\n \t \n\u{a0}Ana ,, Ana@Example.com \r\n\n") == ["3|Ana||ana@example.com"]
  expect described("{"é".repeat(80)},{"é".repeat(80)}").size == 1
}

test "a bad name, part or email, or a fourth field, is refused by its line's number" {
  long = "é".repeat(81)
  for bad in [
    ", Maria", "\tMaria", "\u{a0},Maria", long, "Ana, {long}", "Ana, Maria, ana",
    "Ana, Maria, ana@example.com, 28", "Ana\tMaria\tana@example.com\t",
  ] {
    expect read_list("Eve\n\n{bad}\nFlo") fails e and e.message.starts_with("Line 3 ")
  }

  expect read_list(" \n\n") fails e and e.message.contains("at least one name")
}

// It's longer than a part may be.
const long_address = "{"a".repeat(60)}@{"b".repeat(30)}.com"

table Cell | typed: Str {
  blank    | " "
  words    | " Gil Hay"
  long     | long_address
  short    | " g@example.com "
  garbled  | "Gil <g@example.com>"
}

test "in any layout of columns, an address becomes the email or else the line is refused" {
  separator = each(",", "\t")
  cells = List.filled_by(each(1..=4), _ => each(Cell.all))
  typed = "Eve\n{cells.map(it => it.typed).join(separator)}"
  expected = match cells {
    [:words] | [:words, :blank] | [:words, :blank, :blank] => some("2|Gil Hay||")
    [:words, :words] | [:words, :words, :blank] => some("2|Gil Hay|Gil Hay|")
    [:words, :long] | [:words, :blank, :long] => some("2|Gil Hay||{long_address}")
    [:words, :short] | [:words, :blank, :short] => some("2|Gil Hay||g@example.com")
    [:words, :words, :long] => some("2|Gil Hay|Gil Hay|{long_address}")
    [:words, :words, :short] => some("2|Gil Hay|Gil Hay|g@example.com")
    else => none
  }

  if expected is some(listed) {
    expect described(typed) == ["1|Eve||", listed]
  } else if typed.trim() == "Eve" {
    expect described(typed) == ["1|Eve||"]
  } else {
    expect described(typed) fails e and e.message.starts_with("Line 2 ")
  }
}

test "a name is skipped if it's taken or came earlier, whatever its case or its accents' spelling" {
  (newcomers, skipped) =
    sift(read_list("HE\u{301}LE\u{300}NE\nBo\nHelene\nbo, Ghost"), ["Ann", " Hélène"])
  expect newcomers.map(it => it.name) == ["Bo", "Helene"]
  expect skipped.map(it => it.line) == [1, 4]
}

test "names that look the same are matched, in a paste and for \"Sent twice?\", and kept as typed"
    with scenarios {
  play(() => {
    Received { designer, production_id, .. } = sample_sheet("Marcus Bell")
    typed = "Marcus  Bell\nMarcus\u{a0}Bell\nPat O'Neil\nPat O’Neil\nHelene Duval"
    pasted = designer.send(Server.cast_list.paste(production_id, typed))
    expect pasted.added == 2 and pasted.skipped.map(it => it.line) == [1, 2, 4]
    expect names_in(designer, production_id)[6..] == ["Pat O'Neil", "Helene Duval"]
    expect sent_twice(designer, production_id).is_empty()

    send_as(production_id, "pat o’neil")
    expect sent_twice(designer, production_id) == ["Pat O'Neil", "pat o’neil"]
  })
}

// Unicode's spaces, with the two that have no width.
const spaces: List<Char> = [
  ' ', '\t', '\u{a0}', '\u{1680}', '\u{2000}', '\u{2001}', '\u{2002}', '\u{2003}', '\u{2004}',
  '\u{2005}', '\u{2006}', '\u{2007}', '\u{2008}', '\u{2009}', '\u{200a}', '\u{200b}', '\u{202f}',
  '\u{205f}', '\u{3000}', '\u{feff}',
]

// Each is someone else, and none differs from the first by much.
const people: List<Text> = [
  "Zoé d'Arc O'Neil", "Zoe d'Arc O'Neil", "Zoé d'ArcO'Neil", "Zoé d'Arc ONeil", "Zoé d' Arc O'Neil",
  "Zoé d'Arc-O'Neil",
]

// Types a name in one of many ways that all read alike. Each of `choices` settles one detail.
fn respelled(name: Str, choices: [u8]) -> ActorName {
  var typed = "", at = 0
  for letter in " {name} ".chars {
    choice = Int(choices[at % choices.size])
    match letter {
      ' ' => {
        count = choice % 3 + (if at == 0 or at > name.char_count() { 0 } else { 1 })
        for i in 0..count { typed.push_char(spaces[(choice + i * 7) % spaces.size]) }
      }
      '\'' => typed.add(["'", "‘", "’"][choice % 3])
      'é' => typed.add(["é", "É", "e\u{301}"][choice % 3])
      else => typed.push_char(if choice % 2 == 0 { letter } else { unicode.upper_char(letter) })
    }

    at += 1
  }

  ActorName.of(typed) else panic("that's short enough")
}

test "however two names are typed, a paste skips the second just if they're one person's" (
  first: List<u8>,
  second: List<u8>,
) {
  saved = respelled(people[0], first + [0])
  for index, person in people {
    listed = Listed { line: 1, name: respelled(person, second + [0]), part: "", email: none }
    expect sift([listed], [saved]).1.size == (if index == 0 { 1 } else { 0 })
  }
}

test "however two names are typed, their sheets say \"Sent twice?\" just if they're one person's"
    with scenarios {
  set_time_limit(120s)
  play(() => {
    designer = signed_in("admin")
    for choice in 0..spaces.size {
      production_id = add_production(designer)
      names = people.map(it => respelled(it, [0])) + [respelled(people[0], [u8(choice)])]
      for name in names { send_as(production_id, name) }
      expect sent_twice(designer, production_id) == [names[0], names[people.size]]
    }
  })
}

test "staff paste a cast, and see who hasn't sent a sheet" with scenarios, test_tabs {
  play(() => {
    (since, tab) = (checkpoint(), signed_in("admin").open_tab("/wardrobe"))
    tab.click("Load the sample")
    for (added, skipped) in [
      ("3 actors added", "priya raman (line 3)"),
      (
        "0 actors added",
        "Ana Silva (line 1), Ben Cho (line 2), priya raman (line 3), Dee Ford (line 4)",
      ),
    ] {
      tab.click("Paste the cast")
      expect tab.value("Actors") == ""
      tab.type(css("textarea"), four_lines)
      tab.click("Add them")
      expect tab.is_visible(added) and tab.texts(css(".skipped li")).join(", ") == skipped
      tab.click("Done")
      wait(1m)
    }

    expect tab.texts(css("tbody a"))[..3] == ["Ana Silva", "Ben Cho", "Dee Ford"]
    expect tab.texts(css("tbody .status"))[..4]
      == ["Not sent yet", "Not sent yet", "Not sent yet", "To check"]
    expect tab.has_text(css("tbody tr", showing: "Ben Cho"), "Sebastian, her twin")
    expect tab.texts(css(".stats dd")) == ["3", "9", "3", "2", "3"]
    tab.click("Productions")
    expect tab.texts(css(".progress")) == ["9 sheets, 3 to check, 3 not sent yet"]
    expect since.outgoing_calls("MAIL").is_empty()
  })
}

test "one bad line refuses the paste, which is still there to mend" with scenarios, test_tabs {
  play(() => {
    Received { designer, production_id, .. } = sample_sheet("Priya Raman")
    tab = designer.open_tab("/wardrobe/productions/{production_id}")
    typed = "Eve Hart, Curio\nFlo King, Valentine, not-an-email"
    tab.click("Paste the cast")
    tab.type(css("textarea"), typed)
    tab.click("Add them")
    expect tab.is_visible(
      "Line 2 has something other than an email address after the part. Nobody was added."
    )
    expect tab.value(css("textarea")) == typed and names_in(designer, production_id).size == 6
  })
}

test "a name and an email list an actor who has no part, and who can be reminded"
    with scenarios, test_tabs {
  play(() => {
    Received { designer, production_id, .. } = sample_sheet("Priya Raman")
    tab = designer.open_tab("/wardrobe/productions/{production_id}")
    tab.click("Paste the cast")
    expect tab.has_text(css("dialog"), "Just a name and an email will do.")
    tab.paste(css("textarea"), names_and_emails)
    tab.click("Add them")
    expect tab.is_visible("4 actors added")
    expect designer.send(Server.cast.list(production_id)).rows[6..].map(it => (it.name, it.part))
      == [("Cy Dunn", ""), ("Di Eng", ""), ("Ed Fox", "Curio"), ("Flo King", "")]

    tab.click("Done")
    tab.click("Send reminders")
    expect tab.texts(css(".mailed :is(b, span)"))
      == ["Cy Dunn", "cy@example.com", "Di Eng", "di@example.com", "Flo King", "flo@example.com"]
    expect tab.texts(css(".by-hand b")) == ["Tom Okafor", "Ed Fox"]
  })
}

test "an @ in a name or a part refuses the paste, by its line's number" with scenarios {
  play(() => {
    Received { designer, production_id, .. } = sample_sheet("Priya Raman")
    for bad in [
      "gil@example.com", "Gil Hay <gil@example.com>", "gil@example.com, Gil Hay",
      "Gil Hay, gil@example.com, Curio", "Gil Hay, gil@example.com,", "Gil Hay, gil@@example.com",
    ] {
      pasting = Server.cast_list.paste(production_id, "Ana Silva, Maria\n{bad}")
      expect designer.send(pasting) fails e and e.message.starts_with("Line 2 ")
      expect names_in(designer, production_id).size == 6
    }
  })
}

test "a closed production can be listed up to 300 sheets, and the links work" with scenarios {
  set_time_limit(120s)
  play(() => {
    Received { designer, production_id, .. } = sample_sheet("Priya Raman")
    close_production(designer)
    chorus = List.filled_by(293, i => "Chorus {i}").join("\n")
    _ = designer.send(Server.cast_list.paste(production_id, chorus))
    expect designer.send(Server.cast_list.paste(production_id, "Eve\nFlo")) fails e
      and e.message.contains("301 sheets")
    expect names_in(designer, production_id).size == 299
    expect designer.send(Server.cast_list.paste(production_id, "Eve\nTom Okafor"))
      == Pasted { added: 1, skipped: [Skipped { line: 2, name: "Tom Okafor" }] }
    expect names_in(designer, production_id).size == 300

    eve = sheet_named(designer, production_id, "Eve")
    send_corrections(eve.link, [(:waist, "28")])
    expect own_line(eve.link, :waist).status is :unchecked
  })
}

test "staff who paste at once list each actor once, and another production doesn't count"
    with scenarios {
  play(() => {
    designer = signed_in("admin")
    hamlet = add_production(designer)
    _ = send_in(add_production(designer, title: "Our Town"), "Ann", [(:waist, "30")])
    pastes = ["Ann\nBo", "Bo\nCy", "Cy\nAnn"]
    replies = tasks.map_index(3, i => designer.post_call(Server.cast_list.paste(hamlet, pastes[i])))
    expect replies.all(reply => reply.status() == 200)
    expect names_in(designer, hamlet).sorted() == ["Ann", "Bo", "Cy"]
  })
}

test "nobody but staff pastes a cast, and only into a production" with scenarios {
  play(() => {
    Received { designer, production_id, .. } = sample_sheet("Priya Raman")
    pasting = Server.cast_list.paste(production_id, "Eve")
    expect anonymous().send(pasting) fails e and e.kind is :signed_out
    expect joined("bo").send(pasting) fails e and e.kind is :forbidden
    expect designer.send(Server.cast_list.paste("nowhere", "Eve")) fails e and e.kind is :not_found
    expect names_in(designer, production_id).size == 6
  })
}

test "a listed actor's link opens ready to fill in, with the form's instructions and due date"
    with scenarios, test_tabs {
  play(() => {
    ana = listed_sheet("Ana Silva")
    if each(false, true) { send_lines_back(ana, [:hips]) }
    tab = open_tab("/sheet#{ana.link}", browser: "phone")
    expect tab.count(css(".answer input")) == 20 and not tab.is_visible("Nothing needs retaking.")
    expect tab.is_visible("Please send this by Mar 11, 2027.")
    expect tab.has_text(css("form"), "You'll need a soft tape")
    expect not tab.received_text().contains(ana.production_id)

    tab.type("Waist", "28")
    tab.press_in("Waist", "enter")
    expect tab.is_focused("Hips") and own_line(ana.link, :waist).length is none
    tab.click("Send to the wardrobe")
    expect tab.is_visible("28 in") and tab.is_visible("Add Head")
    expect not tab.has_text(css("form"), "You'll need a soft tape")
    expect ana.designer.open_tab("/wardrobe").texts(css(".progress"))
      == ["9 sheets, 4 to check, 2 not sent yet"]
  })
}

test "the form answers a listed name as it does any other, and leaves the listed sheet blank"
    with scenarios, test_tabs {
  play(() => {
    ana = listed_sheet("Ana Silva")
    link = send_in(ana.production_id, "Ana Silva", [(:waist, "28")])
    expect link != ana.link and own_line(ana.link, :waist).length is none
    tab = ana.designer.open_tab("/wardrobe/productions/{ana.production_id}")
    expect tab.texts(css("tbody tr:has(.badge.warning) .status")) == ["Not sent yet", "To check"]
    expect tab.texts(css("tbody .badge.warning")) == ["Sent twice?", "Sent twice?"]
  })
}
