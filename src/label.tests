import json
import keys
import server/scenarios { Reply }
import ./helpers {
  HandLoad, Yard, admin, group_body, open_sampled_yard, open_yard, post_account, refusal, test_keys,
  void, with_server, write_by_hand,
}

with scenarios
with Keys, keys.KeyChecks = test_keys()

// All that has to be unique.
type Field = ticket | truck | pile | season | species | cutting_area | hauler

fn add_named(yard: Yard, field: Field, name: Str) -> Reply {
  named = json.object().put("name", name).finish()
  match field {
    :ticket => yard.record(name, yard.ann)
    :truck => {
      ticket = "load {admin().get("/loads").int_at("items.size")}"
      yard.weigh_in(yard.record(ticket, yard.ann).int_at("id"), name)
    }
    :hauler => post_account(name, "hauler")
    :pile => admin().post("/piles", named)
    :season => admin().post("/seasons", named)
    :species => admin().post("/groups", group_body(yard.season, name))
    :cutting_area => admin().post("/groups", group_body(yard.season, "fir").replace("CP-7", name))
  }
}

const letters = ["T", "7", "-", "É", "è", "ç", "œ", "ệ", "x\u{331}", "ʔ", "ᐃ", "한", "³"]

const unseen = [
  "\u{ad}",
  "\u{34f}",
  "\u{378}",
  "\u{200b}",
  "\u{200d}",
  "\u{2060}",
  "\u{2800}",
  "\u{3164}",
  "\u{e000}",
  "\u{fe0f}",
  "\u{feff}",
  "\u{fff9}",
  "\u{ffff}",
  "\u{13430}",
  "\u{1d159}",
]

const gaps = ["  ", "\u{a0}", "\u{2003}", "\u{2009}", "\u{202f}", "\u{2800}", "\u{3000}"]

type Pick = Int where 0 <= it < 100
type Blank = other_gap(Pick) | hidden(Pick, Pick)
type Disguise = other_case | loose_accents | blank(Blank)

fn name_of(picks: [Pick]) -> Text {
  "no " + picks.map(pick => letters[pick % letters.size]).join("")
}

// Returns a text that a person would read as the same name.
fn disguised(name: Str, disguise: Disguise) -> Text {
  match disguise {
    :other_case => name.upper_ascii()
    :loose_accents => unicode.nfd(name)
    :blank(blank) => with_blank(name, blank)
  }
}

fn with_blank(name: Str, blank: Blank) -> Text {
  match blank {
    :other_gap(gap) => name.replace(" ", gaps[gap % gaps.size])
    :hidden(mark, at) => {
      var parts = name.char_list().map(c => "{c}")
      parts.insert(at % (parts.size + 1), unseen[mark % unseen.size])
      parts.join("")
    }
  }
}

test "a name is accepted once, however it's typed" (picks: [Pick; 3], disguise: Disguise) {
  set_time_limit(120s)
  name = name_of(picks)
  with_server(() => {
    yard = open_yard()
    for field in Field.all {
      expect add_named(yard, field, name).status() == if field == :truck { 200 } else { 201 }
      expect add_named(yard, field, disguised(name, disguise)).status() is 400 | 409
    }
  })
}

test "an older build's ticket with blanks in it holds the plain one until it's void" (
  picks: [Pick; 3],
  blanks: [Blank; 2],
) {
  set_time_limit(120s)
  name = name_of(picks)
  older = with_blank(with_blank(name, blanks[0]), blanks[1])
  with_server(() => {
    yard = open_yard()
    write_by_hand(yard.inserting(HandLoad { ticket: older }))
    for same in [name, name.upper_ascii()] {
      expect refusal(yard.record(same, yard.ann)) == "409 ticket_taken"
    }

    for other in [name + "木", name.replace("no ", "no 木")] {
      expect yard.record(other, yard.ann).status() == 201
    }

    void(1)
    expect yard.record(name, yard.ann).status() == 201
  })
}

test "an older build's hauler keeps their name, however it was typed" (
  picks: [Pick; 3],
  disguise: Disguise,
) {
  set_time_limit(120s)
  name = name_of(picks)
  older = disguised(name, disguise)
  with_server(() => {
    yard = open_yard()
    write_by_hand("insert into account (name, role) values ({older}, 'hauler')")

    expect refusal(add_named(yard, :hauler, name)) == "409 name_taken"
    expect add_named(yard, :hauler, name + "木").status() == 201
  })
}

// The characters that a pattern's \p{property} matches.
fn chars_with(property: Str) -> List<Char> {
  ranges = unicode.property_ranges(property) else panic("Unicode has that property")
  var chars = List<Char>()
  for at in 0..ranges.size by 2 {
    for code in ranges[at]..=ranges[at + 1] {
      if Char.of(u32(code)) is some(c) { chars.push(c) }
    }
  }

  chars
}

fn is_accepted(c: Char) -> Bool { PlainLabel.of(unicode.nfc("K{c}7")) is not none }

// Unicode's charts draw nothing for these letters, marks and symbols, though no property says so.
const drawn_empty = "\u{2800}\u{fffc}\u{13441}\u{13442}\u{16fe4}\u{1d159}"

test "no character without a mark of its own gets into a new name" {
  for property in ["Cc", "Cf", "Co", "Cn", "Z", "Default_Ignorable_Code_Point"] {
    expect chars_with(property).filter(c => c != ' ' and is_accepted(c)).first() is none
  }

  expect not drawn_empty.chars.any(c => is_accepted(c))
}

test "every other letter, accent, number, punctuation mark and symbol does" {
  ignorable = Set.of(chars_with("Default_Ignorable_Code_Point"))
  for property in ["L", "M", "N", "P", "S"] {
    for c in chars_with(property) {
      expect is_accepted(c) or ignorable.has(c) or drawn_empty.contains("{c}")
    }
  }
}

test "an older group still takes loads, though its name would now be refused" {
  with_server(() => {
    write_by_hand("insert into season (name) values ('Autumn')")
    write_by_hand("insert into wood_group values (default, 1, 'jack  pine', 'CP-7', 1.2, 2, 20, 1)")
    yard = open_yard()
    expect admin().post("/seasons/1/open", "").status() == 200
    expect yard.record("T-1", yard.ann, "jack  pine").int_at("group_id") == 1
  })
}

test "a blank character doesn't get a ticket paid twice, or make a new name" {
  with_server(() => {
    yard = open_sampled_yard()
    _ = yard.deliver("Z-1", yard.ann, 40_000)
    for blank in "\u{2800}\u{fff9}\u{13430}\u{1d159}\u{e000}\u{ffff}".chars {
      expect yard.record("Z-1{blank}", yard.ann).status() == 400
    }

    for ticket in ["\u{2800}", "É 1\u{200b}", "\u{feff}É 1", "É\u{a0}1", "E\u{301} 1"] {
      expect yard.record(ticket, yard.ann).status() == 400
    }

    expect yard.run_pay().json_at("statements.0.total") == "960.00"
    for field in Field.all { expect add_named(yard, field, "K7\u{2800}").status() == 400 }
    for name in ["Épinette", "N° 4", "A&B #2", "Tŝilhqot’in", "Sḵwx̱wú7mesh", "ᐃᓄᒃ", "木材"] {
      expect add_named(yard, :pile, name).status() == 201
    }
  })
}

test "a name has up to 100 characters, however many bytes they take" {
  with_server(() => {
    yard = open_yard()
    expect add_named(yard, :pile, "é".repeat(100)).status() == 201
    expect add_named(yard, :pile, "é".repeat(101)).status() == 400
  })
}

test "a hauler's name is refused in the same words as a pile's" {
  with_server(() => {
    yard = open_yard()
    (pile, hauler) = (add_named(yard, :pile, "Acme  Ltd"), add_named(yard, :hauler, "Acme  Ltd"))
    expect pile.status() == 400 and pile.text_at("field") == "name"
    expect hauler.status() == 400 and hauler.body == pile.body
  })
}
