// The village's limits on fences.
import json { Json }
import ./length { Length }

// A setback is a distance from the boundary.
pub data Limit { max_height: Length, min_setback: Length }

pub data Limits { front: Limit, side: Limit, rear: Limit }

// Every resident may read all of this, and a clerk sets all of it, so it's sent as it's saved.
pub Limits is Json
