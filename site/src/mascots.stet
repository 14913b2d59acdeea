// A team's picture. Its color is --team, which the class "mascot-NAME" sets in style.css.
import icons { Icon }
import ../../share/team { Mascot }

pub view Emblem(mascot: Mascot, ...span) {
  <span class="emblem mascot-{mascot.name}" ...><Icon name={drawing(mascot)}/></span>
}

table drawing(mascot: Mascot) -> icons.Drawing {
  :rabbit   => icons.rabbit
  :turtle   => icons.turtle
  :squirrel => icons.squirrel
  :bird     => icons.bird
  :cat      => icons.cat
  :dog      => icons.dog
  :fish     => icons.fish
  :snail    => icons.snail
}
