import random
import ./comparison { Comparison }
import ./helpers { between, model_section, order_of, pick, random_order }
import ./packing { Method, PackTooLarge, Packing }
import ./report

test "the last carton's number can be the largest Int" {
  order = order_of([Int.max_value() - 1, 1], [1])
  packing = Packing { capacity: 1, method: each(Method.all) }
  list = PackingList.of(order, [[Int.max_value() - 1], [1]], packing)
  most = "9223372036854775807"
  all_but_one = "9223372036854775806"
  kind = if packing.method is :ratio { "Ratio" } else { "Solid" }
  expect packing_rows(order, list.batches)[1..] == [
    ["1-{all_but_one}", kind, "c0", "1", "1", all_but_one, all_but_one],
    [most, kind, "c1", "1", "1", "1", "1"],
    ["Total", "", "", "", "", most, most],
  ]
}

test "an order with no pieces has just the packing list's header and its Total" {
  order = order_of([0, 0], [1, 0])
  list = PackingList.of(order, [[0, 0], [0, 0]], Packing { capacity: 5, method: each(Method.all) })
  expect packing_section(order, list).body == """
    Cartons  Kind  Color  s0  s1  Each  Count  Pieces
    Total                                   0       0

    """
}

// The packing model follows README.md and NOTES.md, and moves one piece at a time.

data ModelPiece { color: Int, size: Int }
data ModelCarton { kind: Text, pieces: List<ModelPiece> }

// Returns the smallest numbers that are in the ratio.
fn model_pack(ratios: [Int]) -> List<Int> {
  for divisor in reverse 2..=ratios.sum() {
    if ratios.all(ratio => ratio % divisor == 0) { return ratios.map(ratio => ratio / divisor) }
  }

  ratios
}

fn model_pieces(color: Int, counts: [Int]) -> List<ModelPiece> {
  var pieces = List<ModelPiece>()
  for size, count in counts {
    pieces.append(List.filled(count, ModelPiece { color, size }))
  }

  pieces
}

// Returns the pieces of each size in each ratio or solid carton that a color could have.
fn model_full_cartons(ratios: [Int], packing: Packing) -> List<List<Int>> {
  if packing.method is :solid {
    return List.filled_by(ratios.size, only => {
      List.filled_by(ratios.size, size => if size == only { Int(packing.capacity) } else { 0 })
    })
  }

  pack = model_pack(ratios)
  var packs = 1
  while (packs + 1) * pack.sum() <= packing.capacity { packs += 1 }
  [pack.map(pieces => pieces * packs)]
}

fn model_cartons(cells: [List<Int>], ratios: [Int], packing: Packing) -> List<ModelCarton> {
  kind = if packing.method is :ratio { "Ratio" } else { "Solid" }
  var cartons = List<ModelCarton>(), leftovers = List<ModelPiece>()
  for color, row in cells {
    var left = copy row
    for wanted in model_full_cartons(ratios, packing) {
      while every size, count in wanted { left[size] >= count } {
        for size, count in wanted { left[size] -= count }
        cartons.push(ModelCarton { kind, pieces: model_pieces(color, wanted) })
      }
    }

    leftovers.append(model_pieces(color, left))
  }

  for piece in leftovers {
    has_room = cartons.last() is some(open)
      and open.kind == "Mixed"
      and open.pieces.size < packing.capacity
      and (open.pieces[0].color == piece.color or not packing.one_color)
    if not has_room { cartons.push(ModelCarton { kind: "Mixed", pieces: [] }) }
    cartons[cartons.size - 1].pieces.push(piece)
  }

  cartons
}

fn model_packing_list(cells: [List<Int>], ratios: [Int], packing: Packing) -> Text {
  cartons = model_cartons(cells, ratios, packing)
  sizes = List.filled_by(ratios.size, size => "s{size}")
  var rows: List<List<Text>> = [["Cartons", "Kind", "Color"] + sizes + ["Each", "Count", "Pieces"]]
  var first = 1
  for at, carton in cartons {
    if carton.kind != "Mixed" and at + 1 < cartons.size and cartons[at + 1] == carton { continue }
    last = at + 1
    count = last - first + 1
    for line, pieces in carton.pieces.chunks_by(piece => piece.color) {
      labels: List<Text> = [
        if first == last { "{last}" } else { "{first}-{last}" },
        carton.kind,
        "c{pieces[0].color}",
      ]
      by_size = List.filled_by(sizes.size, size => "{pieces.count(piece => piece.size == size)}")
      shown_count = if line == 0 { "{count}" } else { "" }
      rows.push(labels + by_size + ["{pieces.size}", shown_count, "{pieces.size * count}"])
    }

    first = last + 1
  }

  total = cells.sum(row => row.sum())
  rows.push(["Total", "", ""] + sizes.map(_ => "") + ["", "{cartons.size}", "{total}"])
  model_section("Packing list, up to {packing.capacity} in a carton", rows, 3)
}

test "the report ends with a plain model's packing list" (seed: u64) {
  var rng = random.new(seed)
  largest = pick(edit rng, [4, 30, 200])
  colors = between(1, 6, below: [largest])
  (quantities, parts) = random_order(edit rng, colors, between(1, 5, below: [4]), last_ratios: [])
  factor = 1 + rng.below(6)
  ratios = parts.map(part => factor * part)
  if ratios.sum() == 0 { return }

  order = order_of(quantities, ratios)
  comparison = Comparison.of(order, 3)
  cells = comparison.new_cells.map(row => row.map(cell => Int(cell)))
  capacity = 1 + rng.below([5, 40][rng.below(2)])
  pack_pieces = model_pack(ratios).sum()
  for method in Method.all {
    for one_color in [false, true] {
      packing = Packing { capacity, method, one_color }
      if method is :ratio and pack_pieces > capacity {
        expect PackingList.of(order, comparison.new_cells, packing) fails PackTooLarge {
          pieces: pack_pieces,
        }
      } else {
        expect report.text(comparison, PackingList.of(order, comparison.new_cells, packing))
          == "{report.text(comparison)}\n{model_packing_list(cells, ratios, packing)}"
      }
    }
  }
}
