// What one side's captures amount to.
import json { Json }
import sql { Row }

pub type Verdict = pending | accepted | rejected
pub Verdict is Json
pub Verdict is Row
