// How far a blast has got, from its first grant to the sentries' release.
import sql { Row }

pub type Wait = Int where 1 <= it <= 86_400  // in seconds

pub data Firing is Row { wait_seconds: Wait, misfire_wait_seconds: Wait }
