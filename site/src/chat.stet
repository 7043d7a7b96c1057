// A gathering's lists as plain text, for the people who will never open this page.
import ./rules/family { Gathering }
import ./rules/packing { Packing }
import ./rules/register { Register }
import ./words

pub fn message(gathering: Gathering, packing: Packing, register: Register) -> Text {
  var parts: List<Text> = ["Hand-me-downs for {gathering.name}, {words.date(gathering.on)}"]
  for bag in packing.bags {
    lines =
      bag.moves.map(move => "{move.item.name} ({move.item.size}), {words.errand(move, register)}")
    if not lines.is_empty() {
      parts.push(bulleted("{bag.household.name}, please bring:", lines))
    }
  }

  if parts.size == 1 { parts.push("Nobody needs to bring anything.") }
  for outlook in packing.outlooks {
    lines = outlook.lacks.map(lack => words.lack(lack))
    if not lines.is_empty() {
      parts.push(bulleted("{outlook.wearer.name} will still lack:", lines))
    }
  }

  parts.join("\n\n")
}

fn bulleted(heading: Str, lines: [Text]) -> Text {
  heading + lines.map(line => "\n• {line}").join("")
}
