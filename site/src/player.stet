// The player owns the playhead.
import ./rules/depth { depth_of }
import ./rules/playhead { Playhead }

// The piece opens with three rings, so there's a tune to hear and somewhere to go either way.
pub var playhead = Playhead(depth_of(:slenthem))
