// INFO's END. Indexes take it for REF's last position, so it has to move with its record's site.

import ./header { Declaration }
import ./letters { is_dna, is_spelled }
import ./rules/row as rules
import ./site { Site }
import ./values { Values }

// The values that a row gives END, and whether the header declares it as a Character.
pub data End { values: Values, is_character: Bool }

pub fn End.new(take values: Values, declaration: Declaration?) -> End {
  End { values, is_character: declaration?.value_type is some(:character) }
}

// Writes END's value in the record for one alternative, at its rewritten site. It's left as it came
// if it's missing or a list, or if the alternative isn't spelled out, as <DEL> has an end of its
// own.
pub fn End.write(self, edit out: Text, alternative: Size, site: Site) {
  claim out == old out + @written_for(alternative, site)

  if @values.for_alternative(alternative) is [given] and given != "." and is_dna(site.alternative) {
    last = site.position + site.reference.size - 1

    // A Character has room for just one digit, and a record has to fit its header.
    if @is_character and last > 9 { out.push('.') } else { out.add_int(last) }
  } else {
    @values.write(edit out, alternative)
  }
}

pub spec fn End.written_for(self, alternative: Int, site: Site) -> [u8] {
  picked = @values.picked_for(alternative)
  is_moved = picked.size == 1 and picked[0] != "." and is_spelled(site.alternative)
  if is_moved { rules.end_for(site, @is_character) } else { @values.written_for(alternative) }
}
