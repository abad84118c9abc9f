// Saves a made-up sitting, to try the coder on.
import cli
import io
import /src/picture
import ./canvas { Rectangle }
import ./handwork
import ./products
import ./sitting { Order }

// Saves an original portrait and four finished versions of it, as PPM files.
data Options {
  folder: cli.File,
  height: Height = 1500,  // the original's height in pixels
  products: Bool,         // also save a sharpened master and what's made from it, in products/
}

type Height = Int where 30 <= it <= picture.max_side

Options is cli.Cli { folder as "FOLDER" }

fn main() -> u8 {
  options = cli.read<Options>("studio") catch e { return cli.report(e) }
  (folder, height) = (options.folder.path(), options.height)
  width = 2 * height / 3
  original = sitting.photograph(width, height)
  io.make_folders(folder)
  io.save("{folder}/original.ppm", original, durable: false)

  whole = Rectangle { x: 0, y: 0, width, height }
  close = Rectangle { x: width / 11, y: height / 13, width: 4 * width / 5, height: 2 * height / 3 }
  retouched = Order { area: close, look: :warm, heals_spots: true }
  orders = [
    ("proof", Order { area: whole, look: :contrast }),
    ("retouched", retouched),
    ("sepia", Order { area: close, look: :sepia, heals_spots: true }),
    ("backdrop", Order { area: close, look: :film, heals_spots: true, has_new_backdrop: true }),
  ]
  for (name, order) in orders {
    io.save("{folder}/{name}.ppm", sitting.finish(original, order), durable: false)
  }

  if options.products { save_products("{folder}/products", original, retouched) }
  0
}

fn save_products(folder: Path, original: [u8], retouched: Order) {
  master = handwork.sharpened(sitting.finish(original, retouched))
  io.make_folders(folder)
  io.save("{folder}/master.ppm", master, durable: false)

  for (name, order) in products.orders(master) {
    io.save("{folder}/{name}.ppm", sitting.finish(master, order), durable: false)
  }

  for number in 1..=14 {
    file = products.with_backdrop(original, master, retouched.area.x, retouched.area.y, u64(number))
    io.save("{folder}/backdrop{number.zero_pad(2)}.ppm", file, durable: false)
  }
}
