// Registration marks, and how a scanned one is paired with its reference.
import ./geometry { Position }

// One cross of one plate: where the layout puts it, and where it landed.
pub data Pair { label: Text, reference: Position, scanned: Position }
