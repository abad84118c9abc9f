// Finds where each version lies in each other one, without a full search for every pair. Two that
// were both found in the same picture need no search at all.
import parallel
import ./chains { Base }
import ./crop { Crop }
import ./locate
import ./picture { Picture }

// A picture that a version plainly shares its grain with, and where.
pub data Place { within: Base, crop: Crop }

// Places each version in the original, given its crop there. If a master was resized, mirrored or
// given a border, none of its products is in the original. So the rest are looked for in the
// largest of them.
pub fn find(original: Picture, crops: [Crop?], versions: [Picture]) -> List<Place?> {
  places = parallel.filled_by(versions.size, at => place(none, original, crops[at], versions[at]))
  lost = List.filled_by(versions.size, at => at).filter(at => places[at] is none)
  largest = lost.max_by(at => versions[at].pixels.size) else return places
  whole = versions[largest]
  parallel.filled_by(versions.size, at => {
    places[at] else place(largest, whole, locate.find_crop(whole, versions[at]), versions[at])
  })
}

fn place(within: Base, whole: Picture, found: Crop?, part: Picture) -> Place? {
  crop = try found
  if locate.is_plain_match(whole, crop, part) { Place { within, crop } } else { none }
}

// The smaller the part, the longer a search takes and the less it can save. Looking for thumbnails
// in every full-size version would take longer than all the rest.
const max_search_ratio = 256

// Returns where `part` was probably cut from `whole`, if it seems to lie inside it.
pub fn crop_between(versions: [Picture], places: [Place?], whole: Size, part: Size) -> Crop? {
  if places[whole] is some(outer) and places[part] is some(inner) and outer.within == inner.within {
    x = try Size.of(inner.crop.x - outer.crop.x)
    y = try Size.of(inner.crop.y - outer.crop.y)
    crop = Crop { x, y }
    if crop.fits(versions[whole], versions[part].width, versions[part].height) {
      crop
    } else {
      none
    }
  } else if versions[whole].pixels.size <= max_search_ratio * versions[part].pixels.size {
    locate.guess_crop(versions[whole], versions[part])
  } else {
    none
  }
}
