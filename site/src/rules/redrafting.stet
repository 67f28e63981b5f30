// Turns what the coach has typed for one child into an opening or a closing for everyone.

import unicode
import ../english/names { Cast }
import ../english/person { Person }
import ./revision { Revision }
import ./template { Template }
import ./template_reading { Standing }
import ../english/words

pub fn redraft(text: Str, child: Person, cast: Cast) -> Revision {
  pieces = words.split(unicode.trim(text)).flat_map(template.fixed_pieces)
  Revision.typed(Template { pieces }, pieces.map(_ => Standing.fresh), child, cast)
}
