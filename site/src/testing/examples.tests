// The people whom the tests write about.

import ../english/names { Cast }
import ../english/person { Person }

pub const maya = Person { id: 1, name: "Maya", surname: "Okafor", pronouns: :she }
pub const leo = Person { id: 2, name: "Leo", surname: "Park", pronouns: :he }
pub const sam = Person { id: 3, name: "Sam", pronouns: :they }
pub const ava = Person { id: 4, name: "Ava", surname: "Okafor", pronouns: :she }
pub const james = Person { id: 5, name: "James", nickname: "Jimmy", pronouns: :he }
pub const hope = Person { id: 6, name: "Hope", pronouns: :she }
pub const tj = Person { id: 7, name: "T.J.", pronouns: :he }
pub const zoe = Person { id: 8, name: "Zoë-May", pronouns: :they }
pub const chase = Person { id: 9, name: "Chase", pronouns: :he }
pub const april = Person { id: 10, name: "April", pronouns: :she }

pub const everyone: List<Person> = [maya, leo, sam, ava, james, hope, tj, zoe, chase, april]

pub fn cast() -> Cast { Cast(everyone) }
