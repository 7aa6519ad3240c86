// An emulator for a processor whose operands are array descriptors.

pub module

import ./src/trap
import ./src/view

pub type Rank = view.Rank

pub type Axis = view.Axis
pub type Trap = trap.Trap
pub type View = view.View
