// The lines that eddies leave behind them. They outlast the eddies, and build up into a map of
// where the storms go.
import gpu
import graphics { RenderPass }
import shading { Quad, Rgb, Vec2, abs, mix, smoothstep, srgb }
import ./eddies { Eddy }
import ./spot { Spot }
import ./turntable { View }

// That's several minutes of storms. After that, each new piece takes the place of the oldest.
const most_pieces = 15_000

const piece_length: F32 = 1

// An eddy that lasts for fewer ticks than this leaves no line.
const least_age = 40

// `number` counts up from the first piece that was laid.
data Piece { from: Vec2, to: Vec2, color: Rgb, width: F32, number: u32 }

// `pens` has the place where each living eddy's line ends, by its id. `drawn` is the GPU's copy of
// the pieces, which a browser may take away.
pub type Tracks {
  pub readonly pieces: List<Piece>,
  drawn: gpu.Buffer<Piece>,
  pub readonly laid: u32 = 0,
  pens: Map<Int, Vec2> = Map(),
}
  claim every method { @keeps(old self) }

pub fn Tracks.new() -> Tracks {
  blank = Piece { from: Vec2.zero(), to: Vec2.zero(), color: shading.black, width: 0, number: 0 }
  pieces = List.filled(most_pieces, blank)
  Tracks { drawn: gpu.Buffer.of(pieces), pieces }
}

pub spec fn Tracks.looks_same_as(self, earlier: Tracks) -> Bool {
  identical(self, Tracks { ..earlier, pens: @pens })
}

// Whether each place that a piece had been laid to is still on record.
pub spec fn Tracks.keeps(self, earlier: Tracks) -> Bool {
  every end: Spot { @records(end) or not earlier.records(end) }
}

spec fn Tracks.records(self, end: Spot) -> Bool {
  any piece in @pieces { piece.width > 0 and Spot(piece.to) == end }
}

pub fn Tracks.move_to_new_gpu(edit self) { @drawn = gpu.Buffer.of(@pieces) }

pub fn Tracks.extend(edit self, eddies: [Eddy]) {
  claim before Tracks.lay(_, piece) {
    any eddy in eddies {
      identical(piece.to, eddy.place()) and identical(piece.color, srgb(eddy.turning.color))
    }
  }

  @end_lines_except(eddies)
  for eddy in eddies {
    if eddy.life.age < least_age { continue }
    (from, to) = (@pens.get_or_insert(eddy.id, eddy.place()), eddy.place())
    if (to - from).length() < piece_length { continue }
    width = 0.14 + min(eddy.life.speed, 0.1) * 1.5
    @lay(Piece { from, to, color: srgb(eddy.turning.color), width, number: @laid })
    @pens[eddy.id] = to
  }
}

pub fn Tracks.end_lines_except(edit self, eddies: [Eddy]) {
  @pens.retain((id, _) => eddies.any(eddy => eddy.id == id))
}

fn Tracks.lay(edit self, piece: Piece) {
  slot = Int(@laid) % most_pieces
  @pieces[slot] = piece
  @drawn.each((k, edit kept) => {
    if k == slot { kept = piece }
  })

  @laid += 1
}

// Fresh lines are bright. They soon settle to `lasting_opacity`, and fade slowly before they're
// replaced.
pub fn Tracks.draw(self, edit pass: RenderPass, view: View, lasting_opacity: F32) {
  laid = @laid
  pass.draw_quads(
    @drawn,
    :alpha,
    piece => piece.quad(view),
    (pixel, piece) => {
      later_pieces = F32(laid -% piece.number)
      opacity = mix(0.95, lasting_opacity, smoothstep(0, 500, later_pieces))
        * smoothstep(most_pieces, most_pieces / 4, later_pieces)
      aside = abs(pixel.uv.y * 2 - 1) * (piece.width / 2 + view.pixel)
      piece.color.with_alpha(opacity * view.coverage(aside - piece.width / 2))
    },
  )
}

// A piece has square ends, so that it doesn't overlap the next and leave a bead.
fn Piece.quad(self, view: View) -> Quad {
  (from, to) = (view.from_pan(@from), view.from_pan(@to))
  aside = (to - from).normalize_or_zero().perpendicular() * (@width / 2 + view.pixel)
  Quad { center: from.mix(to, 0.5), across: (to - from) / 2, down: aside }
}
