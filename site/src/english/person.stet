import json { Json }
import ./pronouns { Pronouns }
import ./words { NameForm }

pub data Person {
  key id: Int,
  name: Text,
  surname: Text = "",
  nickname: Text = "",
  pronouns: Pronouns,
}

pub Person is Json

// A form that this person doesn't have falls back on their first name.
pub fn Person.called(self, form: NameForm) -> Text {
  nickname = if @nickname.is_empty() { @name } else { @nickname }
  surname = if @surname.is_empty() { @name } else { @surname }
  match form {
    :first => @name
    :full => @with_surname(@name)
    :nickname => nickname
    :familiar => @with_surname(nickname)
    :surname => surname
    :plural if ["s", "x", "z", "ch", "sh"].any(ending => surname.ends_with(ending)) => "{surname}es"
    :plural => "{surname}s"
  }
}

fn Person.with_surname(self, name: Str) -> Text {
  if @surname.is_empty() { name } else { "{name} {@surname}" }
}
