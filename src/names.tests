import sim
import server/scenarios { anonymous }
import ./main { with_server }
import ./testing/fixtures { alike, team }
import ./testing/scenes {
  RaceForm, enter_team, is_conflict, lay_out, logged_in, send_race, send_team, signed_up, tour,
}

// The tour, once with this name for the race, and once with it for each stage.
fn tours_using(name: Str) -> List<RaceForm> {
  var forms = List.filled(3, tour)
  forms[0].name = name
  forms[1].stages[0].name = name
  forms[2].stages[1].name = name
  forms
}

// What a reader sees in a name. Each can be typed in several ways.
type Glyph = r | e_acute | sigma | seven | dash | space
type Look = List<Glyph> where it.size <= 3

fn typed_as(glyph: Glyph) -> List<Str> {
  match glyph {
    :r => ["r", "R"]
    :e_acute => ["\u{e9}", "\u{c9}", "e\u{301}", "E\u{34f}\u{301}"]
    :sigma => ["\u{3c3}", "\u{3a3}", "\u{3c2}"]
    :seven => ["7"]
    :dash => ["-"]
    :space => [" ", "  ", "\u{a0}", "\u{3000}", " \u{200b} "]
  }
}

// Some of these count as letters, and some as marks.
const invisibles: [Str] = [
  "\u{ad}",
  "\u{34f}",
  "\u{115f}",
  "\u{180e}",
  "\u{200b}",
  "\u{200d}",
  "\u{2060}",
  "\u{3164}",
  "\u{fe0f}",
  "\u{feff}",
  "\u{ffa0}",
  "\u{e0041}",
]

// One way to type a name with this look. It has an invisible character at each end.
fn disguised(look: Look) -> Text {
  glyphs = look.map(glyph => sim.one_of(typed_as(glyph)))
  between = sim.one_of(["", sim.one_of(invisibles)])
  "{sim.one_of(invisibles)}{glyphs.join(between)}{sim.one_of(invisibles)}"
}

fn looks_readable(look: Look) -> Bool { look.any(glyph => glyph is not :dash | :space) }

fn words_in(look: Look) -> List<List<Glyph>> {
  look
    .split_where(glyph => glyph is :space)
    .filter(word => not word.is_empty())
    .map(word => copy word)
}

test "a name has up to 60 characters, however many bytes they take" with scenarios {
  with_server(() => {
    organizer = logged_in("workshop")
    expect send_race(organizer, RaceForm { ..tour, name: "\u{e9}".repeat(60) }).status() == 201
    expect send_race(organizer, RaceForm { ..tour, name: "\u{e9}".repeat(61) }).status() == 400
  })
}

test "a team can't pass for a rival" with scenarios {
  with_server(() => {
    (race, cy) = (lay_out(tour), signed_up("cy"))
    _ = enter_team(race, "ann", team("Red", [("Ada", :rouleur)]))
    _ = enter_team(race, "bo", team("Les Bleus", [("Ada", :rouleur)]))
    for name in ["Red\u{200b}", "Re\u{ad}d", "les  bleus"] {
      expect is_conflict(send_team(cy, race, team(name, [("Cal", :rouleur)])), "name_taken")
    }

    // The joiner and the selector in this emoji are invisible characters.
    typed = "Team \u{1f6b4}\u{200d}\u{2640}\u{fe0f}"
    expect send_team(cy, race, team(typed, [("Cal  Mac\u{ad}Rae", :rouleur)])).status() == 201
    shown = anonymous().get("{race}/teams")
    expect shown.text_at("teams.2.name") == typed
    expect shown.text_at("teams.2.riders.0.name") == "Cal  Mac\u{ad}Rae"
  })
}

test "no race, stage, team or rider can look nameless" with scenarios {
  with_server(() => {
    (race, organizer, ann) = (lay_out(tour), logged_in("workshop"), signed_up("ann"))
    for name in ["\u{200b}", "\u{3164}", "\u{2800}"] {
      for form in tours_using(name) { expect send_race(organizer, form).status() == 400 }
      expect send_team(ann, race, team(name, [("Ada", :rouleur)])).status() == 400
      expect send_team(ann, race, team("Red", alike(:rouleur, ["Ada", name]))).status() == 400
    }
  })
}

test "two riders of one team can't share a name" with scenarios {
  with_server(() => {
    (race, red) = (lay_out(tour), team("Red", alike(:rouleur, ["Ada", "Bea", "ada"])))
    expect send_team(signed_up("ann"), race, red).status() == 400
  })
}

test "however names are typed, they're refused exactly when they look nameless or alike" (
  look: Look,
  other: Look?,
) with scenarios {
  run_as_written()
  with_server(() => {
    (race, organizer) = (lay_out(tour), logged_in("workshop"))
    status = if looks_readable(look) { 201 } else { 400 }
    for at in 0..3 {
      expect send_race(organizer, tours_using(disguised(look))[at]).status() == status
    }

    first_team = team(disguised(look), [("Ada", :rouleur)])
    blue = team("Blue", alike(:rouleur, ["Ada", disguised(look)]))
    expect send_team(signed_up("ann"), race, first_team).status() == status
    expect send_team(signed_up("bo"), race, blue).status() == status
    second = other else look
    if not looks_readable(look) or not looks_readable(second) { return }

    is_alike = words_in(look) == words_in(second)
    second_team = team(disguised(second), [("Ada", :rouleur)])
    green = team("Green", alike(:rouleur, [disguised(look), "Ada", disguised(second)]))
    expect send_team(signed_up("cy"), race, second_team).status()
      == if is_alike { 409 } else { 201 }
    expect send_team(signed_up("di"), race, green).status() == if is_alike { 400 } else { 201 }
  })
}
