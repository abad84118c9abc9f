import ./container { Contents }

fn stub(header: Str, colors_size: Size) -> List<u8> {
  colors = List.filled(colors_size, u8(0))
  Contents {
    original_checksum: 0,
    finished_checksum: 0,
    header,
    crop: none,
    colors,
    bands: [],
  }.to_file()
}

test "the list has the owner's form" {
  (crop, master) = (stub("P6 2880 4000 255\n", 210), stub("P6 3200 4000 255\n", 12_507_078))
  entries: List<Entry> = [
    Entry { name: "5x7.ppm", base: 1, difference: crop },
    Entry { name: "master.ppm", base: none, difference: master },
  ]
  file = Catalog { original_checksum: 0, entries }.to_file()
  expect as_text(catalog.parse(file), file.size) == """
          bytes
            259  5x7.ppm, 2880 x 4000, from master.ppm
     12,507,129  master.ppm, 3200 x 4000, from the original
             48  names and checksums
     12,507,436  in all

    """
}
