// Where an entry belongs in a stay.
import time { Date }
import ./care { Outcome, Slot }

// One day's meal or playtime.
pub data Place { date: Date, slot: Slot }

// What's ticked for one meal or playtime. `outcome` is none if the entry is missing.
pub data Tick { date: Date, slot: Slot, outcome: Outcome? }

pub fn Tick.place(self) -> Place { Place { date: @date, slot: @slot } }
