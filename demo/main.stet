// Reads lines such as "950 home/rent" from standard input, and writes their treemap as SVG. Its one
// argument, which is optional, is the tiling: squarified or strips.

import io
import markup
import treemap { Layout, Node, Options, Rect, Tile, Tiling, Tree }

const canvas = Rect { width: 960, height: 600 }
const font_size = 11
const character_width = 7
const label_height = 16

data BadLine { number: Int, reason: Text }

BadLine is Shown {
  fn text(self) -> Text { "line {@number}: {@reason}" }
}

fn main() -> u8 {
  tiling = match Env.args() {
    [] => Tiling.squarified
    [name] if Tiling.from_name(name.utf8_lossy()) is some(named) => named
    else => {
      Log.line("usage: demo [squarified | strips] < sizes.txt > treemap.svg")
      return 2
    }
  }

  tree = read_tree(io.read_stdin().utf8_lossy())
  layout = Layout(tree, canvas, Options { tiling, header_height: label_height, padding: 2 })
  Console.print(draw(tree, layout).xml())
  0
}

// Each folder in a path becomes a group.
fn read_tree(text: Str) -> Tree<Text> fails BadLine {
  var tree = Tree<Text>.new("all"), groups = Map<(Node, Text), Node>()
  for index, line in text.lines() {
    if line.is_blank() { continue }
    number = index + 1
    (digits, some(path)) = line.trim().cut(' ')
      else fail BadLine { number, reason: "expected a weight and a path" }
    weight = digits.to_int() else fail BadLine { number, reason: "expected a whole number" }

    names = path.trim().split('/').list()
    var parent = tree.root()
    for name in names[..names.size - 1] {
      around = parent
      parent = groups.get_or_insert_by((around, name), () => tree.add_group(around, name))
    }

    _ = tree.add_leaf(parent, names[names.size - 1], weight) catch e {
      fail BadLine { number, reason: "{e}" }
    }
  }

  tree
}

fn draw(tree: Tree<Text>, layout: Layout) -> Html {
  var hues = List<Int>(), shapes = List<Html>()
  for at, tile in layout.tiles {
    // Each of the root's children picks a color, and hands it down.
    hues.push(
      if tile.depth > 1 and tile.parent is some(parent) {
        hues[parent]
      } else {
        (210 + at * 137) % 360
      }
    )
    shapes.push(draw_tile(tree, tile, hues[at]))
  }

  """
    <svg xmlns="http://www.w3.org/2000/svg" width="{canvas.width}" height="{canvas.height}" font-family="monospace" font-size="{font_size}">
    {shapes}</svg>
    """
}

fn draw_tile(tree: Tree<Text>, tile: Tile, hue: Int) -> Html {
  match tile.kind {
    :leaf(node) => shape(tile, tree.item(node), "hsl({hue} 55% 78%)", tile.rect, "black")
    :group(node, frame) => {
      fill = "hsl({hue} 35% {min(20 + 8 * tile.depth, 52)}%)"
      shape(tile, tree.item(node), fill, frame.header, "white")
    }
    :remainder(nodes) => shape(tile, "{nodes.size} more", "hsl({hue} 8% 88%)", tile.rect, "black")
  }
}

fn shape(tile: Tile, name: Str, fill: Str, label_area: Rect?, ink: Str) -> Html {
  Rect { x, y, width, height } = tile.rect
  title = "{name}: {tile.weight.with_commas()}"
  label: Html = if label_area is some(area) { draw_label(name, area, ink) } else { "" }
  """
    <rect x="{x}" y="{y}" width="{width}" height="{height}" fill="{fill}" stroke="#0004"><title>{title}</title></rect>{label}

    """
}

// Shows as much of a name as fits, unless that's too little to read.
fn draw_label(name: Str, area: Rect, ink: Str) -> Html {
  room = (area.width - 4) / character_width
  if room < 3 or area.height < label_height { return "" }

  shown = name.first_bytes(room)
  """
    <text x="{area.x + 3}" y="{area.y + font_size + 1}" fill="{ink}">{shown}</text>
    """
}
