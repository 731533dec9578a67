// What a rebuild's time depends on, besides the file's pages.
import ./drive { Drive }

// The time to stop the programs that use a file, and to start them again once it's rebuilt.
pub type Changeover = Duration where 0s <= it <= 1h, "has to be from 0s to 1h"

pub data Timing { drive: Drive, changeover: Changeover }
