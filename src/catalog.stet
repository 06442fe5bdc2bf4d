// The photo library's catalog, as it's written in JSON.
import json { Json }
import scan
import unicode
import ./geometry { Length, Outline, Rect, max_pixels }

// Names and ids go into captions and report lines, so none is blank or has an ASCII control code.
pub type Name = Text where is_name(it), "can't be blank or have control characters"

pub fn is_name(text: Str) -> Bool {
  not unicode.trim(text).is_empty() and text.bytes.all(byte => byte >= ' ' and byte != 0x7f)
}

pub data Catalog { photos: List<Photo>, albums: List<Album> }

pub data Album {
  name: Name,
  items: List<Name> = [],  // the ids of photos and versions
  albums: List<Album> = [],
}

pub data Photo {
  id: Name,
  file: Name,
  width: Length,
  height: Length,
  labels: List<Label> = [],
  versions: List<Version> = [],      // oldest first
  preferred: Name? = none,           // the id of a version, or the photo's own for the original
  details: Map<Name, Text> = Map(),  // a title, a place, a date or anything else
}

pub data Version {
  id: Name,
  based_on: Name? = none,  // an earlier version, or else the original
  edits: List<Edit> = [],
  labels: List<Label> = [],  // drawn on the edited picture
}

pub type Edit =
  | rotate(Degrees)  // clockwise
  | mirror           // swaps left and right
  | flip             // swaps top and bottom
  | crop(Area)
  | adjust(Name)  // a change that moves nothing, such as "sepia"

pub type Degrees = F64 where -360.0 <= it <= 360.0, "must be -360 to 360"

pub data Label { name: Name, box: Area }

// A box that's drawn by hand may hang over any edge of its picture.
pub type Offset = Int where -max_pixels <= it <= max_pixels
pub data Area { left: Offset, top: Offset, width: Length, height: Length }

Catalog is Json

pub fn Area.of(rect: Rect) -> Area {
  claim result.outline() == rect

  Area { left: rect.left, top: rect.top, width: rect.width(), height: rect.height() }
}

pub fn Area.outline(self) -> Outline {
  claim every x: Int, y: Int {
    result.has_pixel(x, y) == (0 <= x - @left < @width and 0 <= y - @top < @height)
  }

  Outline { left: @left, top: @top, right: @left + @width, bottom: @top + @height }
}

// The catalog, or the resident's file, is malformed or contradicts itself.
pub data Invalid { message: Text }

pub fn Invalid.of(error: json.Error, source: [u8]) -> Invalid {
  at = error.offset else return Invalid { message: error.public_message() }
  line = "line {scan.position(source.utf8_lossy(), at).line}: "

  // Some of the reader's messages have the line in the middle already.
  Invalid { message: line + error.public_message().replace(line, "") }
}

// An unknown field is refused, because a misspelled "labels" would otherwise lose its names unseen.
pub fn parse(source: [u8]) -> Catalog {
  json.decode_strict<Catalog>(source) catch e { fail Invalid.of(e, source) }
}
