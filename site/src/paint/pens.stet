import browser
import ../rules/animal { Animal }
import ../rules/lamps { Glass }

pub type Pen = CanvasRenderingContext2D

// A pen for a canvas that isn't on the page.
pub fn spare_pen(width: Int, height: Int) -> Pen? {
  canvas = document.create_element("canvas")
  canvas.width = width
  canvas.height = height
  canvas.get_context("2d")
}

pub fn light_of(glass: Glass, brightness: F64 = 1.0, opacity: F64 = 1.0) -> Text {
  channels =
    [glass.red, glass.green, glass.blue].map(level => (F64(level) * brightness).to_fixed(0))
  "rgb({channels.join(" ")} / {opacity})"
}

// The color that a puppet's leather is dyed, which only shows from behind the screen.
pub table dye_of(animal: Animal) -> Literal {
  :fox      => "#f0894a"
  :hare     => "#f3ddb0"
  :rooster  => "#f0706a"
  :monkey   => "#e3b94e"
  :elephant => "#b3a2ee"
  :dragon   => "#62c7a2"
}
