import ./picture

fn gray_file(samples: [u8; 6]) -> List<u8> {
  picture.to_file(3, 2, List.filled_by(18, place => samples[place / 3]))
}

// Each picture is 3 by 2, so it has two squares.
fn votes_of(before: [u8; 6], after: [u8; 6]) -> Votes {
  (original, finished) = (gray_file(before), gray_file(after))
  whole = Area { left: 0, top: 0, right: 3, bottom: 2 }
  compare(
    Mono.of(picture.parse(original)),
    Crop { x: 0, y: 0 },
    Mono.of(picture.parse(finished)),
    whole,
  )
}

test "grain votes by its sign, and shading has no vote" {
  speck: [u8; 6] = [10, 11, 10, 10, 10, 10]
  shading: [u8; 6] = [0, 50, 100, 30, 80, 130]
  expect votes_of(speck, [0, 53, 100, 30, 80, 130]) == Votes { lead: 2, count: 2 }
  expect votes_of(speck, [255, 0, 255, 0, 255, 0]) == Votes { lead: -2, count: 2 }
  expect votes_of(speck, shading) == Votes { lead: 0, count: 0 }
  expect votes_of(shading, shading) == Votes { lead: 0, count: 0 }
}
