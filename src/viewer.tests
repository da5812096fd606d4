// Reads a saved picture back, to tell which color a viewer would see at a place on a strip.

data Mark { color: Text, left: Int, width: Int, top: Int, bottom: Int }

// `marks` is in the order that they're painted.
pub type Strip { pub readonly labels: List<Text>, marks: List<Mark> }

pub fn Strip.has_marks_of(self, other: Strip) -> Bool { @marks == other.marks }

// Text that's fitted to a length.
pub data Tag { text: Text, left: Int, length: Int }

pub type Picture {
  pub readonly width: Int,
  pub readonly tags: List<Tag>,
  legend: Map<Text, Text>,  // The label of each color.
  pub readonly monitor: Strip,
  pub readonly strips: List<Strip>,
}

fn between(text: Str, opening: Str, closing: Str) -> Text {
  (_, some(rest)) = text.cut_text(opening) else panic("there's no {opening}")
  rest.cut_text(closing).0
}

fn number(text: Str) -> Int { text.to_int() else panic("{text} isn't a number") }

// Returns what follows each `tag`, up to the next one.
fn elements(svg: Str, tag: Str) -> List<Text> {
  svg.split_text(tag).list()[1..].map(one => "{one}")
}

fn read_strip(group: Str) -> Strip {
  var marks = List<Mark>()
  for path in elements(group, "<path ") {
    for outline in elements(between(path, "d='", "'"), "M") {
      marks.push(Mark {
        color: between(path, "fill='", "'"),
        left: number(outline.cut(' ').0),
        width: number(between(outline, "h", "V")),
        top: number(between(outline, " ", "h")),
        bottom: number(between(outline, "V", "h")),
      })
    }
  }

  Strip { labels: elements(group, "<text ").map(text => between(text, ">", "<")), marks }
}

pub fn look_at(svg: Str) -> Picture {
  swatches = elements(svg, "<rect ").filter(rect => rect.contains(`width="14"`))
  rows = elements(svg, "<g transform=").map(group => read_strip(group.cut_text("</g>").0))
  fitted = elements(svg, "<text ").filter(text => text.contains("textLength="))
  Picture {
    width: number(between(svg, ` width="`, `"`)),
    tags: fitted.map(text => Tag {
      text: between(text, ">", "<"),
      left: number(between(text, `x="`, `"`)),
      length: number(between(text, `textLength="`, `"`)),
    }),
    legend: Map.of(swatches, swatch => {
      (between(swatch, `fill="`, `"`), between(elements(swatch, "<text ")[0], ">", "<"))
    }),
    monitor: rows[0],
    strips: rows[1..],
  }
}

// Returns the x of the middle of one of the period's minutes.
pub fn Picture.middle_of(self, minute: Int, minutes: Int) -> Int {
  whole = @strips[0].marks[0]
  whole.left + (2 * minute + 1) * whole.width / (2 * minutes)
}

// Returns the legend's label for the topmost color at `x`, at a height that all marks reach.
pub fn Picture.legend_at(self, strip: Strip, x: Int) -> Text {
  mark = strip.marks.last_where(one => 0 <= x - one.left < one.width and one.top <= 14 < one.bottom)
    else return "nothing"
  @legend[mark.color]
}
