import ./studio/canvas { Rectangle }
import ./studio/scenes { Grade }

test "versions are found in each other, whether or not they're in the original" {
  set_time_limit(120s)
  scene_files = [100, 120, 110].map(side => scenes.scene(u64(side), side, side, :even, :fine_grain))
  cuts = [(2, 3, 95, 96), (20, 10, 60, 70), (25, 30, 40, 40)]
  files = scene_files.flat_map(scene => cuts.map(((x, y, width, height)) => {
    Grade.new(u64(x), :curves).finish(scene, Rectangle { x, y, width, height })
  }))

  (original, versions) = (picture.parse(scene_files[0]), files.map(file => picture.parse(file)))
  places = find(original, versions.map(version => locate.find_crop(original, version)), versions)
  expect places[2] is some(Place { within: none, crop: Crop { x: 25, y: 30 }, .. })
  expect places[5] is some(Place { within: some(3), crop: Crop { x: 23, y: 27 }, .. })
  expect places[8] is none
  for first in [0, 3, 6] {
    expect crop_between(versions, places, first, first + 1) == Crop { x: 18, y: 7 }
    expect crop_between(versions, places, first + 1, first + 2) == Crop { x: 5, y: 20 }
    expect crop_between(versions, places, first + 2, first + 1) is none
  }
}

test "a thumbnail that has no place isn't searched for in a large version" {
  files = [80, 5, 4].map(side => scenes.scene(1, side, side, :even, :fine_grain))
  versions = files.map(file => picture.parse(file))
  expect crop_between(versions, [none, none, none], 0, 1) is not none
  expect crop_between(versions, [none, none, none], 0, 2) is none
}
