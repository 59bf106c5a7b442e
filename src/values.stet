// Small types that many parts of the register use.
import json { Json }
import sql { Row }

// A name, an address or the like.
pub type Line = Text
  where not it.is_blank() and it.char_count() <= 200, "must have 1 to 200 characters"

// The reply to a request that adds a row.
pub data Added is Json, Row { id: Int }
