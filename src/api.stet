// What several routes' requests and replies have in common.
import json { Json }
import sql { Row }
import time { Date }
import server/owned
import ./pickup

pub type Name = Text where 1 <= it.char_count() <= 100

// Reads a list's `after` and `limit` from the query string.
pub type Paging = owned.Wanted<100>

pub data Added { id: Int }
pub Added is Json, Row

pub fn today() -> Date { pickup.date_in_jakarta(Clock.now()) }
