// The parts of a reply that several routes share.
import json { Json }
import ./records { Stamp }

pub data StampReply is Json { by: Text, at: Moment }

pub fn stamp(stored: Stamp) -> StampReply { StampReply { by: stored.name, at: stored.at } }
