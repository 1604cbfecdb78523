// Values that several modules' tests share.
import json
import ./brief { Brief }
import ./length { Mm }
import ./obstacle
import ./outline
import ./painter { Painter }
import ./phrase

pub const painter_file: [u8] = embed "../painter.json"

pub fn shop() -> Painter { json.decode_strict<Painter>(painter_file) }

// Builds a brief from answers as a customer would type them.
pub fn brief_of(surface: Str, margin: Mm, obstacles: [Str], phrases: [Str]) -> Brief {
  known = shop().alphabet
  Brief {
    outline: outline.read(surface.words().list()),
    margin,
    obstacles: obstacles.map(answer => obstacle.read(answer.words().list())),
    min_height: 40,
    phrases: phrases.map(answer => phrase.read(answer.words().list(), known)),
  }
}
