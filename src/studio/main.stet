// Saves a made-up sitting, to try the coder on.
import cli
import io
import /src/picture
import ./sitting { Order }

// Saves an original portrait and four finished versions of it, as PPM files.
data Options {
  folder: cli.File,
  height: Height = 1500,  // the original's height in pixels
}

type Height = Int where 30 <= it <= picture.max_side

Options is cli.Cli { folder as "FOLDER" }

fn main() -> u8 {
  options = cli.read<Options>("studio") catch e { return cli.report(e) }
  (folder, height) = (options.folder.path(), options.height)
  width = 2 * height / 3
  original_file = sitting.photograph(width, height)
  io.make_folders(folder)
  io.save("{folder}/original.ppm", original_file, durable: false)

  original = picture.parse(original_file)
  whole = Order { x: 0, y: 0, width, height }
  close = Order { x: width / 11, y: height / 13, width: 4 * width / 5, height: 2 * height / 3 }
  orders = [
    ("proof", Order { ..whole, look: :contrast }),
    ("retouched", Order { ..close, look: :warm, heals_spots: true }),
    ("sepia", Order { ..close, look: :sepia, heals_spots: true }),
    ("backdrop", Order { ..close, look: :film, heals_spots: true, has_new_backdrop: true }),
  ]
  for (name, order) in orders {
    io.save("{folder}/{name}.ppm", sitting.finish(original, order), durable: false)
  }

  0
}
