// Finds where each version lies in each other one, without a full search for every pair. Two that
// were both found in the same picture seldom need one.
import parallel
import ./chains { Base }
import ./crop { Crop }
import ./locate
import ./picture { Picture }

// A picture that a version plainly shares its grain with, where, and how much of it.
pub data Place { within: Base, crop: Crop, score: Int }

// Places each version in the original, given its crop there. If a master was resized, mirrored or
// given a border, none of its products is in the original. So the rest are looked for in the
// largest of them.
pub fn find(original: Picture, crops: [Crop?], versions: [Picture]) -> List<Place?> {
  places = parallel.filled_by(versions.size, at => place(none, original, crops[at], versions[at]))
  lost = List.filled_by(versions.size, at => at).filter(at => places[at] is none)
  largest = lost.max_by(at => versions[at].pixels.size) else return places
  whole = versions[largest]
  parallel.filled_by(versions.size, at => {
    places[at] else place(largest, whole, locate.find_crop(whole, versions[at]), versions[at])
  })
}

fn place(within: Base, whole: Picture, found: Crop?, part: Picture) -> Place? {
  crop = try found
  Place { within, crop, score: try locate.plain_score(whole, crop, part) }
}

// Returns where `part` was probably cut from `whole`, if it seems to lie inside it.
pub fn crop_between(versions: [Picture], places: [Place?], whole: Size, part: Size) -> Crop? {
  if places[whole] is some(outer) and places[part] is some(inner) and outer.within == inner.within {
    crop_by_places(versions[whole], outer, versions[part], inner)
  } else if is_worth_a_search(versions[whole], versions[part]) {
    locate.guess_crop(versions[whole], versions[part])
  } else {
    none
  }
}

// The two places only suggest a crop, since a retoucher may have moved what the part shows. It's
// borne out if the part matches there nearly as well as it does at its own place.
fn crop_by_places(whole: Picture, outer: Place, part: Picture, inner: Place) -> Crop? {
  var suggested: Crop? = none, score = 0
  if Size.of(inner.crop.x - outer.crop.x) is some(x)
      and Size.of(inner.crop.y - outer.crop.y) is some(y) {
    crop = Crop { x, y }
    if crop.fits(whole, part.width, part.height) {
      if part.pixels.size == whole.pixels.size { return crop }
      (suggested, score) = (crop, locate.plain_score(whole, crop, part) else 0)
    }
  }

  if 4 * score >= 3 * inner.score or not is_worth_a_search(whole, part) { return suggested }

  // A part that seems to stick out usually does, so it only gets a quick search.
  found = try if suggested is none {
    locate.guess_crop(whole, part)
  } else {
    locate.find_crop(whole, part)
  }

  if (locate.plain_score(whole, found, part) else 0) > score { found } else { suggested }
}

// The smaller the part, the longer a search takes and the less it can save. Looking for thumbnails
// in every full-size version would take longer than all the rest.
const max_search_ratio = 256

fn is_worth_a_search(whole: Picture, part: Picture) -> Bool {
  whole.pixels.size <= max_search_ratio * part.pixels.size
}
