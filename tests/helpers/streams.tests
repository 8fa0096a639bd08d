// Builds streams that no encoder wrote, from bits spelled as text or by harming a good one.
import random
import ./slow_reader { Model, fan_limit }

pub fn spell(value: Int, width: Int) -> Text {
  List.filled_by(width, place => "{(value >> place) & 1}").join("")
}

// Numbers are spelled at their widest, which a reader has to accept.
pub fn spell_number(number: Int) -> Text { "1111" + spell(number, 32) }

fn spell_offset(offset: Int) -> Text {
  "11" + spell_number(if offset >= 0 { 2 * offset } else { -2 * offset - 1 })
}

pub fn packed(text: Str) -> List<u8> {
  var bytes = List.filled(text.size.ceil_div(8), u8(0))
  for at, digit in text.bytes { bytes[at / 8] |= (digit - '0') << (at % 8) }
  bytes
}

// Spells a stream of version 2 from its labels' numbers, with up to three triangles after each.
pub fn labeled(total: Int, labels: [(Int, Int)]) -> List<u8> {
  var text = spell(2, 8) + spell_number(100) + spell_number(total)
  for (skipped, extra) in labels {
    text.add(spell_number(skipped) + spell_number(extra) + "11111000".repeat(min(extra + 1, 3)))
  }

  packed(text)
}

// Spells a form, which may name nothing. The loose ones go among the vertices that are just about
// to lose their fans, or just have, where an encoder seldom goes.
pub fn random_form(model: Model, edit rng: random.Rng) -> Text {
  if rng.below(4) > 0 {
    edges: List<Text> = ["110", "110", "1110", "11110" + spell(rng.below(16), 4)]
    tips: List<Text> = ["00", "10", "110", "111", "010" + spell(rng.below(16), 4)]
    return edges[rng.below(edges.size)] + tips[rng.below(tips.size)]
  }

  var text = "11111", previous = model.vertices[0], used = model.used
  for _ in 0..3 {
    vertex = if rng.below(5) == 0 { used } else { max(0, used - fan_limit - 2 + rng.below(8)) }
    text.add(if vertex == used { "0" } else { spell_offset(vertex - previous) })
    (previous, used) = (vertex, max(used, vertex + 1))
  }

  text
}

pub type Harm = flip(u16) | add(u8) | nothing

pub fn harmed(take bytes: List<u8>, harm: Harm) -> List<u8> {
  match harm {
    :flip(bit) => bytes[Int(bit) / 8 % bytes.size] ^= u8(1) << (bit % 8)
    :add(byte) => bytes.push(byte)
    :nothing => {}
  }

  bytes
}
