// Gives a grid's pieces their places on the page, in lines and columns, and joins those that touch.
// A line is a row that's drawn, or a collapsed run.

import ./grid { Grid, Owner, Piece, RowLength }
import ./options { Direction }
import ./span { Span }

// Where a piece is. `left` and `right` count columns from the left, whatever the numbering.
pub data Strip { line: Size, left: Int, right: Int, is_collapsed: Bool }

// The pieces of a field or a gap that touch, one to a line.
pub data Patch { owner: Owner, span: Span, strips: List<Strip> }

// A whole field or gap, whose patches are those from `first` up to `end`. It has two if it wraps
// once and its two pieces have no column in common. Otherwise it has one.
pub data Stretch { owner: Owner, first: Size, end: Size } where first < end

pub fn Stretch.is_split(self) -> Bool { @end - @first > 1 }

// A panel's patches in order of position, and which of them make up each field or gap.
pub type Patchwork { pub readonly patches: List<Patch>, pub readonly stretches: List<Stretch> }
  claim are_stretches_of(@stretches, @patches)
  claim every i in 0..@patches.size {
    every j in 0..i { @patches[j].span.end <= @patches[i].span.start }
  }

// Returns the first piece of each line.
pub fn first_pieces(grid: Grid) -> List<Piece> {
  grid.pieces.filter(piece => begins_line(piece, grid))
}

fn begins_line(piece: Piece, grid: Grid) -> Bool {
  piece.span.start == grid.span.start or piece.span.start % grid.row_length == 0
}

pub fn join_pieces(grid: Grid, direction: Direction) -> Patchwork {
  claim every patch in result.patches { grid.span.contains(patch.span) }
  claim every piece in grid.pieces {
    any patch in result.patches {
      patch.owner == piece.owner and patch.span.contains(piece.span)
    }
  }

  var patches = List<Patch>(), stretches = List<Stretch>(), line = 0
  patches.reserve(grid.pieces.size)
  stretches.reserve(grid.pieces.size)
  for at, piece in grid.pieces {
    invariant are_stretches_of(stretches, patches)
    invariant every patch in patches {
      grid.span.start <= patch.span.start and patch.span.end <= grid.pieces[at - 1].span.end
    }

    // A patch only grows, so a piece stays in the one that it joined.
    invariant every earlier in grid.pieces[..at] {
      any patch in patches {
        patch.owner == earlier.owner and patch.span.contains(earlier.span)
      }
    }

    if at > 0 and begins_line(piece, grid) { line += 1 }
    strip = strip_of(piece, line, grid.row_length, direction)

    if edit stretches.last() is some(stretch) and stretch.owner == piece.owner {
      edit patch = patches[stretch.end - 1]
      if patch.touches(strip) {
        patch.span.end = piece.span.end
        patch.strips.push(strip)
        continue
      }

      stretch.end += 1
    } else {
      stretches.push(Stretch { owner: piece.owner, first: patches.size, end: patches.size + 1 })
    }

    patches.push(Patch { owner: piece.owner, span: piece.span, strips: [strip] })
  }

  Patchwork { patches, stretches }
}

fn strip_of(piece: Piece, line: Size, row_length: RowLength, direction: Direction) -> Strip {
  start = Int(piece.span.start % row_length)
  end = Int((piece.span.end - 1) % row_length) + 1
  (left, right) = direction.from_left(start, end, row_length)
  Strip { line, left, right, is_collapsed: piece.is_collapsed() }
}

// Pieces that only meet at a corner don't count, since their outline would cross itself.
fn Patch.touches(self, below: Strip) -> Bool {
  @strips.last() is some(above) and max(above.left, below.left) < min(above.right, below.right)
}

// A rectangle of lines and columns.
pub data Room { top: Size, lines: Size, left: Int, right: Int }

pub fn Room.columns(self) -> Int { @right - @left }

pub fn Room.area(self) -> i128 { i128(@columns()) * @lines }

// Returns rectangles inside the patch and above any collapsed run, where a reader looks first.
// Among them are all of those that can't be made larger. There are few, since only a patch's end
// rows can be partly filled.
pub fn Patch.rooms(self) -> List<Room> {
  shown = @strips.find_where(strip => strip.is_collapsed) else @strips.size
  blocks = @strips[..shown].chunks_by(strip => (strip.left, strip.right))
  var rooms = List<Room>()
  for first, top in blocks {
    var room = Room { top: top[0].line, lines: 0, left: top[0].left, right: top[0].right }
    for block in blocks[first..] {
      room.lines += block.size
      room.left = max(room.left, block[0].left)
      room.right = min(room.right, block[0].right)
      if room.columns() <= 0 { break }
      rooms.push(room)
    }
  }

  rooms
}

// Says how many patches are in the stretches before the one at this index.
pub spec fn Patchwork.patches_before(self, stretch: Int) -> Int {
  @stretches.get(stretch - 1)?.end else 0
}

// The stretches share out the patches in order, and a new one begins just where the owner changes.
pub spec fn are_stretches_of(stretches: [Stretch], patches: [Patch]) -> Bool {
  (stretches.first()?.first else 0) == 0
    and (stretches.last()?.end else 0) == patches.size
    and (every i in 1..stretches.size {
      stretches[i - 1].end == stretches[i].first and stretches[i - 1].owner != stretches[i].owner
    })
    and every stretch in stretches {
      stretch.end <= patches.size
        and every at in stretch.first..stretch.end { patches[at].owner == stretch.owner }
    }
}
