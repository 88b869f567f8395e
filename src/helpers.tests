import random
import ./order { Order }

// Makes an order whose colors are named c0, c1 and so on, and whose sizes are s0, s1 and so on.
pub fn order_of(quantities: [Int], ratios: [Int]) -> Order {
  var text = "kind,name,amount\n"
  for color, quantity in quantities { text.add("color,c{color},{quantity}\n") }
  for size, ratio in ratios { text.add("size,s{size},{ratio}\n") }
  Order.parse(text)
}

pub fn pick<T: Copy>(edit rng: random.Rng, choices: [T]) -> T { choices[rng.below(choices.size)] }

// How many amounts to draw. Each is below one of the limits in `below`, which it picks for itself.
pub data Draw { fewest: Int, most: Int, below: List<Int> }

pub fn exactly(count: Int, below: [Int]) -> Draw { between(count, count, below) }
pub fn between(fewest: Int, most: Int, below: [Int]) -> Draw { Draw { fewest, most, below } }

fn Draw.amounts(self, edit rng: random.Rng) -> List<Int> {
  count = @fewest + rng.below(@most - @fewest + 1)
  List.filled_by(count, _ => {
    limit = pick(edit rng, @below)
    rng.below(limit)
  })
}

// Returns an order's quantities and ratios. An order needs a size above 0, so `last_ratios` follow
// the ones that are drawn.
pub fn random_order(
  edit rng: random.Rng,
  colors: Draw,
  sizes: Draw,
  last_ratios: [Int] = [1],
) -> (List<Int>, List<Int>) {
  (colors.amounts(edit rng), sizes.amounts(edit rng) + last_ratios)
}

// A plain model of how a section is lined up, for cells that are all ASCII.
pub fn model_section(title: Str, rows: [List<Text>], label_count: Int) -> Text {
  var section = "{title}\n"
  for row in rows {
    var line = ""
    for column, cell in row {
      width = rows.map(other => other[column].size).max() else panic("there's a header")
      line.add(if column < label_count { cell.pad_end(width) } else { cell.pad_start(width) })
      line.add("  ")
    }

    section.add("{line.trim_end()}\n")
  }

  section
}
