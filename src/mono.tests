import ./studio/canvas { whole_of }
import ./studio/handwork { duotone }
import ./studio/scenes { Grade, Style, Texture }
import ./studio/trials { Trial }

fn masks_of(file: [u8]) -> Masks { Mono.of(picture.parse(file)).masks }

test "a channel that runs against another is inverted" {
  scene = scenes.scene(1, 30, 30, :even, :fine_grain)
  expect masks_of(duotone(scene, [0.0, 0.0, 255.0], [255.0, 0.0, 0.0])) == [0, 0, 255]
  expect masks_of(duotone(scene, [200.0, 0.0, 0.0], [0.0, 150.0, 255.0])) == [255, 0, 0]
  expect masks_of(duotone(scene, [255.0, 0.0, 255.0], [0.0, 255.0, 0.0])) == [255, 0, 255]
}

test "other adjustments, and a single pixel, are seen as they are" {
  scene = scenes.scene(1, 20, 20, :even, each(Texture.all))
  for style in Style.all {
    expect masks_of(Grade.new(1, style).finish(scene, whole_of(scene))) == [0, 0, 0]
  }

  expect masks_of("P6 1 1 255\nabc") == [0, 0, 0]
}

test "a smooth picture's mix isn't taken for a duotone" {
  set_time_limit(120s)
  trial = Trial { seed: 85, style: :mix_then_curves, lighting: :flat, texture: :smooth }
  expect masks_of(trial.draw().finished) == [0, 0, 0]
}

fn gray_file(samples: [u8; 6]) -> List<u8> {
  picture.to_file(3, 2, List.filled_by(18, place => samples[place / 3]))
}

// Each picture is 3 by 2, so it has two squares.
fn votes_of(before: [u8; 6], after: [u8; 6]) -> Votes {
  (original, finished) = (gray_file(before), gray_file(after))
  whole = Area { left: 0, top: 0, right: 3, bottom: 2 }
  compare_grain(
    Mono.of(picture.parse(original)),
    Crop { x: 0, y: 0 },
    Mono.of(picture.parse(finished)),
    whole,
  )
}

test "grain votes by its sign, and shading has no vote" {
  speck: [u8; 6] = [10, 11, 10, 10, 10, 10]
  shading: [u8; 6] = [0, 50, 100, 30, 80, 130]
  expect votes_of(speck, [0, 53, 100, 30, 80, 130]) == Votes { lead: 2, count: 2 }
  expect votes_of(speck, [255, 0, 255, 0, 255, 0]) == Votes { lead: -2, count: 2 }
  expect votes_of(speck, shading) == Votes { lead: 0, count: 0 }
  expect votes_of(shading, shading) == Votes { lead: 0, count: 0 }
}
