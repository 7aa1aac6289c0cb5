// Places and the areas that they lie in. These values are saved with each decision, so a note can
// still be shown and routed after its place has left the list.
import json { Json }

const max_id_size = 64
const max_name_size = 200

// No two counties, parishes or places share an id.
pub type Id = Text where 1 <= it.size <= max_id_size
pub type Name = Text where 1 <= it.size <= max_name_size

// A parish or a county.
pub data Area is Json { id: Id, name: Name }

pub data Place is Json { id: Id, name: Name, parish: Area, county: Area }
