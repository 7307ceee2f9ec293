// Request bodies that the routes of several modules share.
import json { Json }
import ../values { ReadableReason }

pub data Canceling is Json { reason: ReadableReason }
