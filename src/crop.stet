// Where the finished picture was cut from the original.
import ./picture { Picture, Side }

// The original's pixel that became the finished picture's top left one.
pub data Crop { x: Size, y: Size }

// Whether a picture of this size lies inside the original when it's cut from here.
pub fn Crop.fits(self, original: Picture, width: Side, height: Side) -> Bool {
  @x + width <= original.width and @y + height <= original.height
}
