// The members of the class, and the target that each has chosen.
import json { Json }
import text_search
import unicode
import ./logbook { MemberId }

// These keep a name on its button, and a target on a line or two.
pub const max_name_length = 30
pub const max_target_length = 80

// A member who is off the list has no button to tap, but keeps their miles and their postcards.
// One who wants no fuss is celebrated only on their own cards.
pub data Member is Json {
  name: Text,
  target: Text,
  is_listed: Bool = true,
  wants_no_fuss: Bool = false,
}

pub type Problem = no_name | long_name | no_target | long_target | name_taken(Member)

pub type Target = Text where not squeezed(it).is_empty() and it.char_count() <= 80

// A target that's for one check-in has the same limits as a member's.
pub fn checked_target(typed: Str) -> Target {
  spec plain = plain_spaces(typed)
  claim succeeds == (not squeezed(plain).is_empty() and plain.char_count() <= 80)
  claim if succeeds { result == plain }

  target = plain_spaces(typed)
  if problem_with_target(target) is some(problem) { fail problem }
  target
}

fn problem_with_target(target: Str) -> Problem? {
  if squeezed(target).is_empty() { return :no_target }
  if target.char_count() > max_target_length { return :long_target }
  none
}

// Nobody is ever removed, so an id in the logbook always means the same person.
pub type Crew { pub readonly members: List<Member> = [] }
  claim every method { @members.size >= old @members.size }
  // Earlier versions restored any backup, so a browser may hold a crew that isn't sound. If the
  // type required it, that voyage would be unreadable, and its names couldn't be put right.
  claim every method {
    if old @is_sound() { @is_sound() }
  }

pub Crew is Json

// The crew's rules: everyone has a name of their own and a target, and neither is too long.
pub spec fn Crew.is_sound(self) -> Bool {
  every id, member in @members { @has_room_for(member, id) }
}

// `except` is the place that the member would take.
pub spec fn Crew.has_room_for(self, member: Member, except: MemberId?) -> Bool {
  not squeezed(member.name).is_empty()
    and member.name.char_count() <= 30
    and not squeezed(member.target).is_empty()
    and member.target.char_count() <= 80
    and every id, other in @members {
      id == except or name_key(other.name) != name_key(member.name)
    }
}

pub fn Crew.new() -> Crew { Crew {} }

// The member that a form describes.
pub spec fn as_typed(name: Str, target: Str, is_listed: Bool, wants_no_fuss: Bool) -> Member {
  Member { name: plain_spaces(name), target: plain_spaces(target), is_listed, wants_no_fuss }
}

// A change to one member leaves all the others as they were.
pub spec fn changes_only(was: Crew, now: Crew, id: MemberId, member: Member) -> Bool {
  now.members.size == was.members.size and every other, found in now.members {
    found == if other == id { member } else { was.members[other] }
  }
}

pub fn Crew.add(edit self, name: Str, target: Str, wants_no_fuss: Bool = false) {
  spec added = as_typed(name, target, true, wants_no_fuss)
  claim succeeds == old @has_room_for(added, none)
  claim if succeeds { @members == old @members + [added] }
  claim if fails { identical(self, old self) }

  member = @checked(name, target, except: none)
  @members.push(Member { ..member, wants_no_fuss })
}

pub fn Crew.revise(edit self, id: MemberId, name: Str, target: Str, wants_no_fuss: Bool) {
  require id < @members.size
  spec revised = as_typed(name, target, (old @members)[id].is_listed, wants_no_fuss)
  claim succeeds == old @has_room_for(revised, id)
  claim if succeeds { changes_only(old self, self, id, revised) }
  claim if fails { identical(self, old self) }

  member = @checked(name, target, except: id)
  @members[id] = Member { ..member, is_listed: @members[id].is_listed, wants_no_fuss }
}

pub fn Crew.set_listed(edit self, id: MemberId, is_listed: Bool) {
  require id < @members.size
  claim changes_only(old self, self, id, Member { ..(old @members)[id], is_listed })

  @members[id].is_listed = is_listed
}

fn Crew.checked(self, typed_name: Str, typed_target: Str, except: MemberId? = none) -> Member {
  member = Member { name: plain_spaces(typed_name), target: plain_spaces(typed_target) }
  if @problem_with(member, except) is some(problem) { fail problem }
  member
}

// Two buttons with one name couldn't be told apart, so a name that someone else has is refused.
fn Crew.problem_with(self, member: Member, except: MemberId?) -> Problem? {
  claim (result is none) == @has_room_for(member, except)

  if squeezed(member.name).is_empty() { return :no_name }
  if member.name.char_count() > max_name_length { return :long_name }
  key = name_key(member.name)
  for id, other in @members {
    if id != except and name_key(other.name) == key { return :name_taken(other) }
  }

  problem_with_target(member.target)
}

// What's wrong with a crew that didn't come through the forms, such as a backup's.
pub fn Crew.problem(self) -> Problem? {
  claim (result is none) == @is_sound()

  for id, member in @members {
    if @problem_with(member, id) is some(problem) { return problem }
  }

  none
}

// Names that differ only in case or in spaces are one name.
fn name_key(name: Str) -> Text { unicode.name_key(squeezed(name)) }

// The crew's rules use this on text that's already saved. If it knew as many kinds of space as
// `plain_spaces` does, they'd refuse backups that were good.
fn squeezed(saved: Str) -> Text { unicode.trim(saved).words().list().join(" ") }

// How a form's text is kept. What's pasted may have any kind of space, even one with no width.
pub fn plain_spaces(typed: Str) -> Text { unicode.words(typed.replace("\u{200b}", " ")).join(" ") }

// What names are sorted by. It ignores case and accents, so Émile comes between Dot and Frank.
pub fn alphabetical(name: Str) -> Text { text_search.fold(name) }

pub fn Crew.ids(self) -> List<MemberId> { List<MemberId>.filled_by(@members.size, id => id) }

// Everyone's id, in the order of their names.
pub fn Crew.roll(self) -> List<MemberId> {
  var ids = @ids()
  ids.sort_by(id => alphabetical(@members[id].name))
  ids
}

pub fn Crew.listed(self) -> List<MemberId> { @roll().filter(id => @members[id].is_listed) }

pub fn Crew.unlisted(self) -> List<MemberId> { @roll().filter(id => not @members[id].is_listed) }
