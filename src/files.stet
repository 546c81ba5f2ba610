// What the volume keeps for each file.

import ./passes { Passes }
import ./storage { Layout }
import ./stream { ByteRange }

pub data File {
  name: Text,
  layout: Layout = Layout(),
  last_read: ByteRange? = none,
  passes: Passes = Passes(),
}

// The files by their ids.
pub type Files = Map<Int, File>
