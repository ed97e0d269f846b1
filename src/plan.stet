// What every wrapper of a run has to agree on: who takes part, and when the run ends.
import json { Json }
import unicode
import ./virtual_time { Time }

// A name is one word in the protocol, and part of a file's name in the shared folder.
pub type Name = Text
  where is_name(it), "has to be letters, digits, - and _, beginning with a letter"

fn is_name(text: Str) -> Bool {
  chars = text.char_list()
  first = chars.first() else return false
  unicode.is_letter(first) and chars.all(c => unicode.is_letter(c) or c is '0'..='9' | '-' | '_')
}

pub type Names = List<Name>
  where it.size > 0 and Set.of(it).size == it.size, "has to be one or more different names"

// A name has to fit in a file's name. Plan has no such limit (see older.stet).
pub type NewNames = Names
  where it.all(name => name.size <= 200), "can have at most 200 bytes each in UTF-8"

// Steps at exactly `until` are the run's last.
pub data Plan { names: Names, until: Time }

pub Plan is Json { is_saved = true }

// The text needn't be a valid name.
pub fn Plan.has_member(self, name: Str) -> Bool { @names.any(member => member[..] == name) }

expect is_name(each("lift", "Förderband-2", "gripper_left"))
expect not is_name(each("", "-x", "2", ".hidden", "a b", "a/b", "a.b", "a\n"))
