// What the clerk says of a ticket that's wrong in itself. The ticket stays as it was recorded.
import json { Json }

// Says why, and goes on the hauler's statement.
pub type Note = Text where not it.is_blank()

pub data Voiding is Json { ticket: Text, note: Note }
