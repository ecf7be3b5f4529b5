// The view of a whole division that its stages share. It's only for proofs.

import ../numbers/span { Span }

pub spec data Hearing { stretch: Span, claimants: Int }
