// A slow model of which blocks meet. It paints the top in squares of an eighth of an inch, and
// then looks rightward and downward from every square of every block.
import ./layout { Spot }
import ./plan/plan { plan }
import ./quilt { Quilt }
import ./tiles { Area, border_strips, tiles }

// A strip has the spot of the block that it's sewn to.
type Square = bare | block(Spot) | patch | strip(Spot) | border

data Picture { width: Int, height: Int, squares: List<Square> }

// `x` and `y` are the first square of the second block, or of its frame, that's seen from the
// first.
pub data Touch {
  first: Spot,
  second: Spot,
  is_downward: Bool,
  is_across_strip: Bool,
  x: Int,
  y: Int,
  length: Int,
}

fn Picture.at(self, x: Int, y: Int) -> Square {
  if 0 <= x < @width and 0 <= y < @height { @squares[y * @width + x] } else { :bare }
}

fn Picture.paint(edit self, area: Area, square: Square) {
  for y in area.y..area.y + area.height {
    for x in area.x..area.x + area.width {
      if not (0 <= x < @width and 0 <= y < @height) { panic("a piece is off the top") }
      if @at(x, y) != :bare { panic("two pieces overlap") }
      @squares[y * @width + x] = square
    }
  }
}

fn painted(quilt: Quilt) -> Picture {
  top = plan(quilt)
  (width, height) = (top.whole_width(), top.whole_height())
  var picture = Picture { width, height, squares: List.filled(width * height, Square.bare) }
  for tile in tiles(top) {
    picture.paint(tile.area, if tile.placed is none { :patch } else { :block(tile.spot) })
    for strip in tile.strips() { picture.paint(strip, :strip(tile.spot)) }
  }

  for strip in border_strips(top) { picture.paint(strip, :border) }
  if picture.squares.has(:bare) { panic("the top has a hole") }
  picture
}

pub fn touches(quilt: Quilt) -> List<Touch> {
  picture = painted(quilt)
  var found = Map<(Spot, Spot, Bool, Bool), Touch>()
  for i, square in picture.squares {
    :block(first) = square else continue
    for (right, down) in [(1, 0), (0, 1)] {
      var x = i % picture.width + right, y = i / picture.width + down, is_across_strip = false
      while picture.at(x, y) == :strip(first) {
        (x, y, is_across_strip) = (x + right, y + down, true)
      }

      (seam_x, seam_y) = (x, y)

      // Past a block's own frame, there's its neighbor's to look across.
      if quilt.frames > 0 and picture.at(x, y) is :strip(neighbor) {
        while picture.at(x, y) == :strip(neighbor) { (x, y) = (x + right, y + down) }
      }

      :block(second) = picture.at(x, y) else continue
      if second == first { continue }
      is_downward = down == 1
      touch = Touch { first, second, is_downward, is_across_strip, x: seam_x, y: seam_y, length: 0 }
      found.get_or_insert((first, second, is_downward, is_across_strip), touch).length += 1
    }
  }

  found.values()
}
