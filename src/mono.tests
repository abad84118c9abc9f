import ./studio/handwork { duotone }
import ./studio/scenes { Grade, Style, Texture }
import ./studio/trials { Trial }

fn masks_of(file: [u8]) -> Masks { Mono.of(picture.parse(file)).masks }

test "a channel that runs against another is inverted" {
  scene = scenes.scene(1, 30, 30, :even, :fine_grain)
  expect masks_of(duotone(scene, [0.0, 0.0, 255.0], [255.0, 0.0, 0.0])) == [0, 0, 255]
  expect masks_of(duotone(scene, [200.0, 0.0, 0.0], [0.0, 150.0, 255.0])) == [255, 0, 0]
  expect masks_of(duotone(scene, [255.0, 0.0, 255.0], [0.0, 255.0, 0.0])) == [255, 0, 255]
}

test "other adjustments, and a single pixel, are seen as they are" {
  scene = scenes.scene(1, 20, 20, :even, each(Texture.all))
  for style in Style.all {
    expect masks_of(Grade.new(1, style).finish(picture.parse(scene), 0, 0, 20, 20)) == [0, 0, 0]
  }

  expect masks_of("P6 1 1 255\nabc") == [0, 0, 0]
}

test "a smooth picture's mix isn't taken for a duotone" {
  set_time_limit(120s)
  trial = Trial { seed: 85, style: :mix_then_curves, lighting: :flat, texture: :smooth }
  expect masks_of(trial.draw().finished) == [0, 0, 0]
}
