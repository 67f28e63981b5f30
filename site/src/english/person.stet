import json { Json }
import ./pronouns { Pronouns }
import ./words { NameForm }

pub data Person {
  key id: Int,
  name: Text,
  surname: Text = "",
  nickname: Text = "",
  pronouns: Pronouns,
}

pub Person is Json

// A form that this person doesn't have falls back on their first name.
pub fn Person.called(self, form: NameForm) -> Text {
  match form {
    :full if not @surname.is_empty() => "{@name} {@surname}"
    :nickname if not @nickname.is_empty() => @nickname
    :surname if not @surname.is_empty() => @surname
    else => @name
  }
}
