// The lines that eddies leave behind them. They outlast the eddies, and build up into a map of
// where the storms go.
import gpu
import graphics { RenderPass }
import shading { Quad, Rgb, Vec2, abs, mix, smoothstep, srgb }
import ./circling { Turning }
import ./eddies { Eddy }
import ./spot { Spot }
import ./trackmap { TrackMap }
import ./turntable { View }

// That's several minutes of storms. After that, each new piece takes the place of the oldest, which
// goes on the map.
const most_pieces = 15_000

const piece_length: F32 = 1

// An eddy that lasts for fewer ticks than this leaves no line.
const least_age = 40

// `number` counts up from the first piece that was laid. It may wrap, as only differences are used.
// `color` is settled as the piece is laid, since a proof can't follow a choice that a shader makes.
data Piece { from: Vec2, to: Vec2, turning: Turning, color: Rgb, width: F32, number: u32 }

// `pens` has the place where each living eddy's line ends, by its id. `drawn` is the GPU's copy of
// the pieces, which a browser may take away.
pub type Tracks {
  pub readonly pieces: List<Piece>,
  drawn: gpu.Buffer<Piece>,
  pub readonly map: TrackMap,
  pub readonly laid: Size = 0,
  pens: Map<Int, Vec2> = Map(),
}
  claim every method { @keeps(old self) }
  // A line has the color of its turning for as long as it lasts.
  claim every piece in @pieces {
    piece.width == 0 or identical(piece.color, srgb(piece.turning.color))
  }

pub fn Tracks.new() -> Tracks {
  blank = Piece {
    from: Vec2.zero(),
    to: Vec2.zero(),
    turning: :clockwise,
    color: shading.black,
    width: 0,
    number: 0,
  }

  pieces = List.filled(most_pieces, blank)
  Tracks { drawn: gpu.Buffer.of(pieces), pieces, map: TrackMap() }
}

pub spec fn Tracks.looks_same_as(self, earlier: Tracks) -> Bool {
  identical(self, Tracks { ..earlier, pens: @pens })
}

// Whether each place that a piece had been laid to is still on record, with its turning.
pub spec fn Tracks.keeps(self, earlier: Tracks) -> Bool {
  every end: Spot {
    every turning: Turning { @records(end, turning) or not earlier.records(end, turning) }
  }
}

spec fn Tracks.records(self, end: Spot, turning: Turning) -> Bool {
  @map.records(end, turning) or any piece in @pieces {
    piece.width > 0 and Spot(piece.to) == end and piece.turning == turning
  }
}

pub fn Tracks.move_to_new_gpu(edit self) {
  @drawn = gpu.Buffer.of(@pieces)
  @map.move_to_new_gpu()
}

pub fn Tracks.extend(edit self, eddies: [Eddy]) {
  claim before Tracks.lay(_, piece) {
    any eddy in eddies {
      identical(piece.to, eddy.place())
        and piece.turning == eddy.turning
        and identical(piece.color, srgb(eddy.turning.color))
    }
  }

  @end_lines_except(eddies)
  for eddy in eddies {
    if eddy.life.age < least_age { continue }
    (from, to) = (@pens.get_or_insert(eddy.id, eddy.place()), eddy.place())
    if (to - from).length() < piece_length { continue }
    width = 0.14 + min(eddy.life.speed, 0.1) * 1.5
    color = srgb(eddy.turning.color)
    @lay(Piece { from, to, turning: eddy.turning, color, width, number: u32.wrap(@laid) })
    @pens[eddy.id] = to
  }
}

// An eddy that's been moved while paused starts a new line, or the move would be laid on resuming.
pub fn Tracks.end_moved_lines(edit self, earlier: [Eddy], now: [Eddy]) {
  unmoved = now.filter(eddy => earlier.any(was => was.id == eddy.id and was.center == eddy.center))
  @end_lines_except(unmoved)
}

fn Tracks.end_lines_except(edit self, eddies: [Eddy]) {
  @pens.retain((id, _) => eddies.any(eddy => eddy.id == id))
}

fn Tracks.lay(edit self, piece: Piece) {
  proved require identical(piece.color, srgb(piece.turning.color))

  slot = @laid % most_pieces
  oldest = replace(edit @pieces[slot], piece)
  if oldest.width > 0 { @map.add(oldest.from, oldest.to, oldest.turning) }
  @drawn.edit_items((edit all) => gpu.each(edit all[slot..slot + 1], (_, edit kept) => {
    kept = piece
  }))

  @laid += 1
}

pub fn Tracks.draw(self, edit pass: RenderPass, view: View, track_opacity: F32) {
  if @laid > most_pieces {
    pass.fill_with_alpha(
      :alpha,
      pixel => @map.color_at(view.to_pan(pixel.position_2d()), track_opacity),
    )
  }

  laid = u32.wrap(@laid)
  pass.draw_quads(
    @drawn,
    :alpha,
    piece => piece.quad(view),
    (pixel, piece) => {
      opacity = line_opacity(F32(laid -% piece.number), track_opacity)
      aside = abs(pixel.uv.y * 2 - 1) * (piece.width / 2 + view.pixel)
      piece.color.with_alpha(opacity * view.coverage(aside - piece.width / 2))
    },
  )
}

// Fresh lines are bright. They soon dim to `track_opacity`, and then slowly settle to a fifth of
// that, so that they hide neither the fresh ones nor the map.
fn line_opacity(later_pieces: F32, track_opacity: F32) -> F32 {
  mix(0.95, track_opacity, smoothstep(0, 500, later_pieces))
    * mix(1, 0.2, smoothstep(500, most_pieces / 4, later_pieces))
}

// A piece has square ends, so that it doesn't overlap the next and leave a bead.
fn Piece.quad(self, view: View) -> Quad {
  (from, to) = (view.from_pan(@from), view.from_pan(@to))
  aside = (to - from).normalize_or_zero().perpendicular() * (@width / 2 + view.pixel)
  Quad { center: from.mix(to, 0.5), across: (to - from) / 2, down: aside }
}
