// Draws the valley with its wires, and lists what more would cost.
import ./company { Company }
import ./network { Network }
import ./prose { dollars }
import ./valley { Link, Village }

const width = 72
const height = 13

// The column and row of the middle of each village's name.
table position(village: Village) -> (Int, Int) {
  :ashby    => (9, 3)
  :bramley  => (36, 0)
  :coldwell => (36, 6)
  :dunmere  => (63, 3)
  :elmstead => (54, 12)
  :foxley   => (18, 12)
}

pub fn page(firm: Company) -> Text {
  "{picture(firm.network)}\nCircuits now (and the price of one more):\n{price_list(firm)}"
}

fn picture(network: Network) -> Text {
  var canvas = List.filled(height, List.filled(width, u8(' ')))
  for link in Link.all {
    if network.circuits(link) > 0 { draw_wire(edit canvas, link) }
  }

  for village in Village.all {
    (column, row) = position(village)
    label = " {village.title.upper_ascii()} "
    for at, letter in label.bytes { canvas[row][column - label.size / 2 + at] = letter }
  }

  canvas.map(row => "{row.trim_end().utf8_lossy()}\n").join("")
}

fn draw_wire(edit canvas: List<List<u8>>, link: Link) {
  (column, row) = position(link.one)
  (last_column, last_row) = position(link.other)
  across = last_column - column
  down = last_row - row
  dots = max(across.abs() / 3, down.abs())
  for dot in 1..dots {
    canvas[row + nearest(down * dot, dots)][column + nearest(across * dot, dots)] = '.'
  }
}

fn nearest(numerator: Int, denominator: Int) -> Int {
  (2 * numerator + denominator).floor_div(2 * denominator)
}

fn price_list(firm: Company) -> Text {
  var rows: List<List<Text>> = [
    [""] + Village.all.map(village => "{village.initial}") + ["Operators"],
  ]
  for from in Village.all {
    cells =
      Village.all.map(to => if from == to { "-" } else { offer(firm, Link.between(from, to)) })
    rows.push(["{from.title}"] + cells + ["{firm.network.operators(from)}"])
  }

  prose.columns(rows, numbers: Village.all.size + 1)
}

fn offer(firm: Company, link: Link) -> Text {
  "{firm.network.circuits(link)} ({dollars(firm.price(:wire(link, 1)))})"
}
