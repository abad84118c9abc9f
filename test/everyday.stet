// Checks the owner's limits for color adjustments and everyday edits of the studio's original, at
// its usual size and at 24 megapixels.
import /src/archive { Version }
import /src/catalog
import /src/crop { Crop }
import /src/difference
import /src/studio/canvas { Rectangle }
import /src/studio/handwork { Curve, cut, duotone, moved, shaded, sharpened, with_curve }
import /src/studio/sitting { Look, Order }
import ./harness

// Lengths are `scale` times those for 1000 x 1500, and the limits grow with the area.
data Checks { scale: Int, original: List<u8>, faults: List<Text> = [] }

fn Checks.area(self, x: Int, y: Int, width: Int, height: Int) -> Rectangle {
  Rectangle { x: @scale * x, y: @scale * y, width: @scale * width, height: @scale * height }
}

fn Checks.under(edit self, limit: Int, name: Str, finished: [u8]) {
  size = difference.pack(@original, finished).file.size
  if size >= @scale * @scale * limit { @faults.push("{name} takes {size} bytes") }
}

// The difference of this area has to be under 4% of its size alone.
fn Checks.nearly_free(edit self, name: Str, area: Rectangle, finished: [u8]) {
  (ledger, alone) = (difference.pack(@original, finished).ledger, harness.size_alone(finished))
  if ledger.crop != (Crop { x: area.x, y: area.y }) { @faults.push("{name} loses its crop") }
  if 100 * ledger.file_size >= 4 * alone {
    @faults.push("{name} takes {ledger.file_size} bytes, and {alone} alone")
  }
}

// A color profile, two mixes in linear light, and levels that clip.
fn Checks.looks(edit self) {
  area = @area(0, 0, 1000, 1500)
  for look in [Look.converted, :linear_vivid, :linear_gray, :punchy] {
    @nearly_free("{look}", area, sitting.finish(@original, Order { area, look }))
  }
}

fn Checks.corners(edit self) {
  for curve in Curve.all {
    curved = with_curve(@original, curve)
    close = cut(curved, @area(90, 115, 800, 1000))
    @under(200_000, "{curve} with dark corners", shaded(curved, :dark_corners))
    @under(110_000, "a cut of {curve} with dark corners", shaded(close, :dark_corners))
  }
}

fn Checks.face(edit self) {
  @under(3000, "a light box", shaded(@original, :light_box))
  @under(3000, "a dark box", shaded(@original, :dark_box))
  @under(3000, "gamma with a light box", shaded(with_curve(@original, :gamma), :light_box))

  // Its soft rim has eight steps to pay for.
  @under(5000, "a light oval", shaded(@original, :light_oval))
}

fn Checks.moved_head(edit self) {
  master = sharpened(moved(@original, @area(200, 200, 600, 700), 12 * @scale, 0))
  head = cut(master, @area(250, 250, 500, 600))
  kept = archive.make(@original, [
    Version { name: "head".bytes, file: head },
    Version { name: "master".bytes, file: master },
  ])
  stored = catalog.parse(kept).catalog.entries[0].difference
  if stored != difference.pack(master, head).file {
    @faults.push("the cut of a moved head takes {stored.size} bytes")
  }
}

fn Checks.school_colors(edit self) {
  for (name, black, white) in [
    ("navy to gold", [0.0, 0.0, 128.0], [255.0, 215.0, 0.0]),
    ("maroon to cyan", [128.0, 0.0, 0.0], [100.0, 255.0, 255.0]),
    ("blue to red", [0.0, 0.0, 255.0], [255.0, 0.0, 0.0]),
  ] {
    toned = duotone(@original, black, white)
    for area in [@area(0, 0, 1000, 1500), @area(90, 115, 800, 1000)] {
      @nearly_free(name, area, cut(toned, area))
    }
  }
}

type Group = looks | corners | face | moved_head | school_colors

fn faults(scale: Int) -> List<Text> {
  var checks = Checks { scale, original: sitting.photograph(1000 * scale, 1500 * scale) }
  for group in harness.to_run(Group.all, group => scale == 1 or group is :looks) {
    match group {
      :looks => checks.looks()
      :corners => checks.corners()
      :face => checks.face()
      :moved_head => checks.moved_head()
      :school_colors => checks.school_colors()
    }
  }

  checks.faults.map(fault => "at scale {scale}, {fault}")
}

fn main() -> u8 { harness.report(faults(1) + faults(4)) }
