// A walker's usual day, and what a coordinator has made of it.
import json { Json }
import ./scoring { UsualSteps }

pub type Note = Text
  where not it.is_blank() and it.char_count() <= 300, "Say why, in up to 300 characters."

pub type Review = waiting | sent_back(Note) | approved

pub data Usual { steps: UsualSteps, review: Review }

// Whoever may see any of it may see all of it.
pub Usual is Json
pub Review is Json

pub fn Usual.is_locked(self, has_started: Bool) -> Bool { @review is :approved and has_started }
