// The painter's file, which is read once at startup.
import json { Json }
import ./alphabet { Alphabet }

pub data Painter is Json { alphabet: Alphabet }
