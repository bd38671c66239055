// The canal's figures, which the real model and the fast copy share. The tests' plain model has its
// own, so that it catches a slip here.

// Heights are in hundredths of a millimetre, which is how far one millilitre raises a chamber.
pub const millimetre = 100

// These hold on every canal.

// The depth that a boat needs, and the most that a pond can hold.
pub const draught = 20 * millimetre
pub const bank = 60 * millimetre

// The boats that fit in a chamber.
pub const capacity: u8 = 3

// The millilitres that the pump lifts in a tick.
pub const pump_rate = 80

// A gate takes this many ticks to swing.
pub const wide_open: u8 = 6

// The ticks that a boat takes to pass a gate, and to cruise a chamber's length.
pub const passage_ticks: u8 = 6
pub const ticks_per_length = 5

// These are the usual canal's, which is all that the fast copy has. A canal's file gives other
// lifts and lengths, and `--depth` another depth, but the two end ponds always have the usual
// length.

pub const usual_lift = 60 * millimetre

// How deep a pond is in the morning.
pub const usual_depth = 40 * millimetre

// A pond's length in chambers, which is also its surface, and the ticks that it takes to cross.
pub const usual_length = 6
pub const usual_crossing = ticks_per_length * usual_length

// These are the limits on other canals.

// The fast copy's sets are just large enough for this, as fast/lock_set.stet claims.
pub const most_locks = 255
pub type LockCount = Int where 1 <= it <= most_locks

// How far a pond's bed is above the next one's. A chamber's floor is level with the bed below.
pub type Lift = Int where 40 * millimetre <= it <= 100 * millimetre

pub const longest_pond = 24
pub type Length = Int where 2 <= it <= longest_pond

// A pond never starts deeper than usual.
pub type Depth = Int where draught <= it <= usual_depth
