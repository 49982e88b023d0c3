// The tools' shapes, which the canvas and the buttons share.
import browser
import ../rules/aim { Tool }
import ../rules/units { Point }
import ./pen { Pen, ink, placed }

pub const steel: Literal = "#d5deee"

// Two SVG paths in a box from -24 to 24: the bare metal, and the painted part that goes over it.
pub data Shape { metal: Str, painted: Str, color: Literal }

pub fn shape_of(tool: Tool) -> Shape {
  match tool {
    :flashlight => Shape {
      metal: "M5-5 13-10h7v20h-7L5 5zM-6-8h7v4h-7z",
      painted: "M-18-5H6V5h-24q-3-5 0-10z",
      color: "#ffe066",
    }
    :wrench => Shape {
      metal: "M-10-3H4C7-13 20-12 23-4H13v8h10C20 12 7 13 4 3h-14z",
      painted: "M-19-4H0v8h-19a4 4 0 0 1 0-8z",
      color: "#5cb8ff",
    }
    :hammer => Shape {
      metal: "M-4-2.5h14v-4Q10-13 3-17q16 0 17 12V7h1v9H9V7h1V2.5H-4z",
      painted: "M-19-4H1v8h-20a4 4 0 0 1 0-8z",
      color: "#ff9150",
    }
    :drill => Shape {
      metal: "M6-14h7l3 3.5h8v3h-8L13-4H6zM-4-2h5v6h-5zM-19 12H1v7h-20z",
      painted: "M-15-17H7v15H-3l-2 14h-11l2-14q-7 0-7-7t6-8z",
      color: "#f58ad8",
    }
    :battery => Shape {
      metal: "M-13-17h8v6h-8zM5-17h8v6H5zM-18-12h36v27h-36z",
      painted: "M-19-7h38v23h-38zM3-4-6 6h5l-2 7L6 3H1z",
      color: "#9d8cff",
    }
  }
}

pub fn draw_tool(pen: Pen, tool: Tool, center: Point, degrees: F64) {
  shape = shape_of(tool)
  placed(pen, center, degrees, () => {
    pen.scale(0.015, 0.015)
    pen.stroke_style = ink
    pen.line_width = 4
    for (outline, color) in [(shape.metal, steel), (shape.painted, shape.color)] {
      path = Path2D(outline)
      pen.fill_style = color
      pen.stroke(path)
      pen.fill(path, :nonzero)
    }
  })
}
