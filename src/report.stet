// Lays out the torque table, and a section for each joint.
import unicode
import ./entry { Analysis, Entry, HouseOutcome, Round }
import ./explain { newtons }
import ./joint { Joint }
import ./window { Choice }
import ./wrench { Torque }

// A joint and its own entry.
pub type Item { joint: Joint, entry: Entry }
  claim if @entry is :analysed(_, :given(choice, _, house)) {
    (house is :taken) == @joint.is_house_torque(choice.chosen)
  }

pub fn Item.new(joint: Joint) -> Item { Item { joint, entry: entry.of(joint) } }

const page_width = 80

fn indented(text: Str, margin: Str) -> Text {
  text.lines().map(line => "{margin}{line}\n").join("")
}

// Fills lines with pieces, and never splits a piece.
fn filled(pieces: [Str], margin: Str) -> Text {
  var text = "", width = 0
  for piece in pieces {
    needed = unicode.display_width(piece)
    if width > 0 and width + 1 + needed <= page_width {
      text += " {piece}"
      width += 1 + needed
    } else {
      text += "{if width > 0 { "\n" } else { "" }}{margin}{piece}"
      width = margin.size + needed
    }
  }

  text + "\n"
}

// A number stays on the same line as its unit.
fn paragraph(text: Str, margin: Str = "    ") -> Text {
  var pieces = List<Text>()
  for word in text.words() {
    if word.trim_chars(punctuation) is "N" | "°C" | "µm" and edit pieces.last() is some(number) {
      number += " {word}"
    } else {
      pieces.push(word)
    }
  }

  filled(pieces.map(piece => piece[..]), margin)
}

const punctuation = ascii_set(".,")

fn Item.choice(self) -> Choice? {
  if @entry is :analysed(_, :given(choice, _, _)) { choice } else { none }
}

fn torque_table(items: [Item]) -> Text {
  var rows: List<List<Text>> = [["Joint", "Bolts", "Wrench", "Torque", "Settings that pass"]]
  for item in items {
    Joint { name, wrench, bolts, stack, .. } = item.joint
    (torque, range) = match item.choice() {
      some(choice) if choice.lowest == choice.highest => (wrench.show(choice.chosen), "no other")
      some(choice) => (
        wrench.show(choice.chosen),
        "{wrench.show(choice.lowest)} to {wrench.show(choice.highest)}",
      )
      none => ("withheld", "none")
    }

    rows.push([name, "{bolts.size} × {stack.bolt.name}", wrench.name, torque, range])
  }

  "Torque table\n============\n" + unicode.format_table(rows, [:left, :left, :left, :right])
}

fn tightening_order(joint: Joint, rounds: [Round]) -> Text {
  var text = "  Tightening order, with {joint.wrench.name}\n"
  for index, round in rounds {
    action = match round.step {
      :snug => "run down until snug"
      :tighten(torque) => "tighten to {joint.wrench.show(torque)}"
      :check(torque) => "check at {joint.wrench.show(torque)}"
    }

    var names = List<Text>()
    for place, bolt in round.bolts {
      names.push(joint.bolts[bolt].name + if place + 1 < round.bolts.size { "," } else { "" })
    }

    text += "    Round {index + 1}, {action}:\n" + filled(names.map(name => name[..]), "      ")
  }

  text
}

fn force_limits(joint: Joint, analysis: Analysis) -> Text {
  "  Safe clamping force for each bolt\n"
    + paragraph(explain.lower_limit(joint, analysis))
    + paragraph(explain.upper_limit(joint, analysis))
}

fn forces_given(joint: Joint, analysis: Analysis, setting: Torque) -> Text {
  wrench = joint.wrench
  var rows: List<List<Text>> = [["Thread", "Head", "Least", "Most", "Most that's safe"]]
  for extreme in analysis.extremes {
    rows.push([
      "{extreme.thread}",
      "{extreme.head}",
      newtons(extreme.weakest_clamp(wrench, setting)),
      newtons(extreme.strongest_clamp(wrench, setting)),
      newtons(extreme.most.force),
    ])
  }

  scatter = wrench.scatter_percent.text().without_trailing_zeros()
  "  Clamping force from {wrench.show(setting)} ±{scatter}%, at each extreme of friction\n"
    + indented(unicode.format_table(rows, [:left, :left, :right, :right, :right]), "    ")
}

fn load_shares(joint: Joint, analysis: Analysis) -> Text {
  var tensions = List.filled(joint.bolts.size, 0.0), shears = List.filled(joint.bolts.size, 0.0)
  for demand in analysis.demands {
    tensions[demand.bolt] = max(tensions[demand.bolt], demand.tension)
    shears[demand.bolt] = max(shears[demand.bolt], demand.shear)
  }

  var rows: List<List<Text>> = [["Bolt", "Tension", "Shear"]]
  for index, bolt in joint.bolts {
    rows.push([bolt.name, newtons(tensions[index]), newtons(shears[index])])
  }

  "  Each bolt's greatest share of any load, with the load factor\n"
    + indented(unicode.format_table(rows, [:left, :right, :right]), "    ")
}

fn heel_table(joint: Joint) -> Text? {
  heels = joint.heels()
  if heels.is_empty() { return none }

  var rows: List<List<Text>> = [["Load", "Lever", "Push"]]
  for (load, heel) in heels {
    rows.push([load, "{heel.lever.to_fixed(1)} mm", newtons(heel.push)])
  }

  "  Loads that press on a heel, with the load factor\n"
    + indented(unicode.format_table(rows, [:left, :right, :right]), "    ")
}

fn assumptions(joint: Joint) -> Text {
  given = joint.assumptions
  source = if given.settling_um is none { " (estimated)" } else { "" }
  caveat = if joint.loads.size >= 2 { " Loads act one at a time." } else { "" }
  "  Assumptions\n" + paragraph(
    "Load factor {given.load_factor}, yield use {given.yield_use}, load introduction "
      + "{given.load_introduction}, settling {joint.settling_um()} µm{source}, seal "
      + "{newtons(given.seal_n)}, {given.slip_faces.with_noun("slip face", "slip faces")} with "
      + "friction {joint.friction.faces.min}.{caveat}"
  )
}

fn final_torque(joint: Joint, choice: Choice, house: HouseOutcome) -> Text {
  proved require (house is :taken) == joint.is_house_torque(choice.chosen)

  // The mark is there just when the torque is exactly the one that the fastener was given.
  claim result
    == if joint.is_house_torque(choice.chosen) {
      joint.wrench.show(choice.chosen) + " (house torque)"
    } else {
      joint.wrench.show(choice.chosen)
    }

  mark = if house is :taken { " (house torque)" } else { "" }
  joint.wrench.show(choice.chosen) + mark
}

fn house_note(joint: Joint, house: HouseOutcome) -> Text {
  :unused(reason) = house else return ""
  paragraph(explain.unused_house_torque(joint.wrench, reason), "  ") + "\n"
}

fn section(item: Item) -> Text {
  joint = item.joint
  match item.entry {
    :unresisted(load) => heading(joint, "withheld") + paragraph(explain.unresisted(load), "  ")
    :analysed(analysis, verdict) => {
      var parts: List<Text> = match verdict {
        :given(choice, rounds, house) => [
          heading(joint, final_torque(joint, choice, house))
            + house_note(joint, house)
            + tightening_order(joint, rounds),
          force_limits(joint, analysis),
          forces_given(joint, analysis, choice.chosen),
        ]
        :withheld(conflict) => [
          heading(joint, "withheld") + paragraph(explain.conflict(joint, analysis, conflict), "  "),
          force_limits(joint, analysis),
        ]
      }

      parts.push(load_shares(joint, analysis))
      if heel_table(joint) is some(heels) { parts.push(heels) }
      parts.push(assumptions(joint))
      parts.join("\n")
    }
  }
}

fn heading(joint: Joint, outcome: Str) -> Text {
  title = "{joint.name}: {outcome}"
  "{title}\n{"-".repeat(unicode.display_width(title))}\n"
}

pub fn withheld_count(items: [Item]) -> Int { items.count(item => item.choice() is none) }

pub fn text(items: [Item]) -> Text { ([torque_table(items)] + items.map(section)).join("\n") }
