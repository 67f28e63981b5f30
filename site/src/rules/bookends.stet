// The opening and the closing that go round every note.

import json { Json }
import ../english/person { Person }
import ./template { Template }

pub table End | title: Str {
  opening     | "Opening"
  closing     | "Closing"
}

// `left_off` has the ids of the players who don't get it.
pub data Bookend { template: Template = Template {}, left_off: List<Int> = [] }
pub Bookend is Json

pub fn Bookend.is_blank(self) -> Bool { @template.pieces.is_empty() }

pub fn Bookend.text_for(self, child: Person) -> Text {
  if @left_off.has(child.id) { "" } else { @template.text_for(child) }
}

pub fn Bookend.leave_off(edit self, id: Int, is_off: Bool) {
  claim @template == old @template and @left_off.has(id) == is_off
  claim every other: Int {
    other == id or @left_off.has(other) == (old @left_off).has(other)
  }

  @left_off.retain(other => other != id)
  if is_off { @left_off.push(id) }
}

pub data Bookends { opening: Bookend = Bookend {}, closing: Bookend = Bookend {} }
pub Bookends is Json

pub fn Bookends.at(self, end: End) -> edit Bookend {
  match end {
    :opening => @opening
    :closing => @closing
  }
}
