// Values that several modules' tests share.
import json
import ./painter { Painter }

pub const painter_file: [u8] = embed "../painter.json"

pub fn shop() -> Painter { json.decode_strict<Painter>(painter_file) }
