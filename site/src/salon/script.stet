// What's said: the cutters' remarks, and a commentary for whoever is watching.
import ../rules/sides { Side }
import ./sitting { Sitting }
import ./stance { snip_in_view }

const mild: List<Text> = ["Just a hair.", "Nearly.", "A whisker.", "So close.", "One moment."]

const firm: List<Text> = [
  "Snip.",
  "Just evening it up.",
  "Allow me.",
  "Not quite.",
  "Ahem.",
  "If I may.",
  "Hold still.",
]

const furious: List<Text> = ["Amateur!", "That does it.", "You call that LEVEL?", "Give it HERE."]

pub fn remark(sitting: Sitting, side: Side) -> Text? {
  match sitting.scene {
    :tugging(cutter) if cutter == side => pick(furious, sitting.overreactions)
    :aiming(cutter) if cutter == side => {
      gap = snip_in_view(sitting)?.gap else 0
      pick(if gap < 14 { mild } else { firm }, sitting.head.haircut.bands.size)
    }
    :agreeing => if side == :left { "Level?" } else { "Level." }
    :bowing => if side == :left { "Perfectly even." } else { "Our finest work." }
    else => none
  }
}

fn pick(lines: [Text], turn: Int) -> Text { lines[turn % lines.size] }

pub fn commentary(sitting: Sitting, sitter: Str) -> Text {
  match sitting.scene {
    :tugging(side) => "{side.title} overreacts!"
    :agreeing => "They agree. Nobody move."
    :sneezing => "{sitter} sneezes."
    :bowing | :leaving | :gone => "Even at last."
    else => {
      bands = sitting.head.haircut.bands
      last = bands.last() else return "Just a trim, please."
      "Snip {bands.size}: {last.cutter.title} takes {last.tiles.size.with_noun("tile", "tiles")}."
    }
  }
}
