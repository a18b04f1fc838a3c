// Lists the laws that no export calls on. Stet looks for a file of this name, and proves what it
// imports along with the library.

import ./core/laws/marks
import ./core/laws/steady_motion
