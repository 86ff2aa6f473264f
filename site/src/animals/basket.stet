import ../leather/figure { Figure }
import ../rules/animal { Animal }
import ./dragon { dragon }
import ./elephant { elephant }
import ./fox { fox }
import ./hare { hare }
import ./monkey { monkey }
import ./rooster { rooster }

// Cutting a figure takes a moment, so keep the result.
pub fn cut_figure(animal: Animal) -> Figure {
  match animal {
    :fox => fox()
    :hare => hare()
    :rooster => rooster()
    :monkey => monkey()
    :elephant => elephant()
    :dragon => dragon()
  }
}
