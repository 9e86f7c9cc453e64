// The channel's timing. Boats have to agree on when a slot begins, but not on its number: a report
// only counts slots from the one that it's sent in.

pub module

pub const slot_length = 25ms
pub const slots_per_cycle = 2400

pub const bits_per_second = 9600

// The part of each slot that's kept for the modem: to ramp up, to train the receiver, and to allow
// for the signal's travel and for clocks that differ.
pub const modem_bits = 96

// A slot's position in the cycle, as one boat counts.
pub type Slot = Int where 0 <= it < slots_per_cycle

expect slot_length * slots_per_cycle == 60s

// A boat divides its cycle into evenly spaced selection windows, and holds at most one slot in
// each.
pub const windows_per_cycle = 24
pub const window_spacing = slots_per_cycle / windows_per_cycle
pub const window_size = 50

pub type Window = Int where 0 <= it < windows_per_cycle

// A slot's position in its window.
pub type Place = Int where 0 <= it < window_size

pub fn slot_at(window: Window, place: Place) -> Slot { window * window_spacing + place }
