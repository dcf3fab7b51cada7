// A side isn't a row of its own. It's a leaf and a face, so no leaf can lack one or have a third.
import json { Json }
import sql { Row }
import server/row_ids { Id }
import ./access { Leaves }

pub type Face = front | back
pub Face is Json
pub Face is Row

pub data Side { leaf: Id<Leaves>, face: Face }
pub Side is Json
pub Side is Row
