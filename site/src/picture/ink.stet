// The rings' colors, and the few strokes of the pen that the picture is made from.
import browser
import math { tau }
import ../rules/ring { Ring }
import ./camera { Circle }

pub type Pen = CanvasRenderingContext2D

// The rings run from the warmth of old bronze to cool water.
pub table hue_of(ring: Ring) -> Int {
  :gong     => 40
  :kempul   => 24
  :slenthem => 4
  :saron    => 334
  :bonang   => 282
  :gender   => 222
  :peking   => 188
  :gambang  => 150
}

pub fn tint(ring: Ring, lightness: Int, opacity: F64 = 1.0) -> Text {
  "hsl({hue_of(ring)} 78% {lightness}% / {opacity.to_fixed(3)})"
}

pub fn trace_circle(pen: Pen, circle: Circle) {
  pen.begin_path()
  pen.arc(circle.center.x, circle.center.y, circle.radius, 0, tau)
}

pub fn fill_circle(pen: Pen, circle: Circle, color: Str) {
  trace_circle(pen, circle)
  pen.fill_style = color
  pen.fill()
}

pub fn stroke_circle(pen: Pen, circle: Circle, color: Str, width: F64) {
  trace_circle(pen, circle)
  pen.stroke_style = color
  pen.line_width = width
  pen.stroke()
}

// Fills a circle with light that's brightest in its middle.
pub fn fill_glow(pen: Pen, circle: Circle, middle: Str, edge: Str) {
  (x, y) = (circle.center.x, circle.center.y)
  light = pen.create_radial_gradient(x, y, 0, x, y, circle.radius)
  light.add_color_stop(0, middle)
  light.add_color_stop(1, edge)
  trace_circle(pen, circle)
  pen.fill_style = light
  pen.fill()
}

// Fills a circle as a dome of metal, lit from the upper left.
pub fn fill_dome(pen: Pen, circle: Circle, lit: Str, shaded: Str) {
  (x, y, radius) = (circle.center.x, circle.center.y, circle.radius)
  light = pen.create_radial_gradient(x - radius * 0.35, y - radius * 0.4, 0, x, y, radius * 1.1)
  light.add_color_stop(0, lit)
  light.add_color_stop(1, shaded)
  trace_circle(pen, circle)
  pen.fill_style = light
  pen.fill()
}
