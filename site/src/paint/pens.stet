import browser
import ../rules/animal { Animal }
import ../rules/lamps { Glass }

pub type Pen = CanvasRenderingContext2D

// When the browser resets its graphics, it gives each canvas back blank, in no set order. This
// counts them, so whatever isn't painted at every frame has to be painted again when it changes.
pub var wipes = 0

// Its wipes are counted for as long as the task or the `on.mount` that asks for it lasts.
pub fn pen_of(canvas: HTMLCanvasElement) -> Pen? {
  canvas.on_contextrestored(_ => @wipes += 1)
  canvas.get_context("2d")
}

// A pen for a canvas that isn't on the page.
pub fn spare_pen(width: Int, height: Int) -> Pen? {
  canvas = document.create_element("canvas")
  canvas.width = width
  canvas.height = height
  pen_of(canvas)
}

pub fn light_of(glass: Glass, brightness: F64 = 1.0, opacity: F64 = 1.0) -> Text {
  channels =
    [glass.red, glass.green, glass.blue].map(level => (F64(level) * brightness).to_fixed(0))
  "rgb({channels.join(" ")} / {opacity})"
}

// The color that a puppet's leather is dyed, which only shows from behind the screen.
pub table dye_of(animal: Animal) -> Literal {
  :fox      => "#f0894a"
  :hare     => "#f3ddb0"
  :rooster  => "#f0706a"
  :monkey   => "#e3b94e"
  :elephant => "#b3a2ee"
  :dragon   => "#62c7a2"
}
