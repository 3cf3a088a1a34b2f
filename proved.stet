// Laws about several calls. They're proved because this file imports them, and users can't.

import ./laws/comparison
import ./laws/order
import ./laws/streams
