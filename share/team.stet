// A team, as everyone sees it.
import json { Json }

pub type TeamName = Text
  where not it.is_blank() and it.char_count() <= 40, "Enter a name of up to 40 characters."

// The page gives each one a picture and a color.
pub type Mascot = rabbit | turtle | squirrel | bird | cat | dog | fish | snail

pub data Team { name: TeamName, mascot: Mascot }

// It's saved and sent whole, so add nothing private to it.
pub Team is Json
pub Mascot is Json
